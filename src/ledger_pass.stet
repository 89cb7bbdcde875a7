// Works out what an edit does to each block, going down the file as the edit leaves it.

part of ledger

type Pass {
  now: Revision,
  clashes: Clashes,
  // The blocks that it has gone by.
  above: File = Map(),
  // Whether any of those has been added, removed, moved or restated.
  is_scope_changed: Bool = false,
}

// A block depends only on those above it, so one pass from the top finds all that an edit affects.
fn Ledger.pass_down(self, change: Edit) -> Pass fails Problem {
  require change.fits(@entries.size)
  claim succeeds == @allows(change)
  claim if succeeds {
    result.now == @revision + 1
      and result.follows_from(@entries)
      and @is_spliced(change, result.above)
      and result.has_found_clashes(@entries)
      and @are_declared_by(change, result.clashes.watched)
  }

  now = Revision.of(@revision + 1) else panic("no file gets 2^56 revisions")
  var pass = Pass { now, clashes: Clashes.watching(@names_declared_by(change)) }
  for position in 0..@size_after(change) {
    invariant pass.now == now and pass.above.size == position and pass.follows_from(@entries)
    invariant pass.has_found_clashes(@entries) and @are_declared_by(change, pass.clashes.watched)
    invariant every at in 0..position { pass.above.value_at(at).block == @spliced(change, at) }

    block = @block_after(change, position)
    if pass.above.has(block.id) { fail :duplicate_block(block.id) }
    pass.add(self, block)
  }

  pass
}

// Goes by the next block. Nothing further down changes its entry again.
fn Pass.add(edit self, before: Ledger, block: Block) {
  proved require @now == before.revision + 1 and @follows_from(before.entries)
  proved require not @above.has(block.id) and @has_found_clashes(before.entries)
  claim @has_found_clashes(before.entries) and identical(@clashes.watched, old @clashes.watched)
  claim @now == old @now and @follows_from(before.entries)
  claim @above.size == old @above.size + 1 and @above.value_at(old @above.size).block == block
  claim every at in 0..old @above.size { @above.value_at(at) == (old @above).value_at(at) }

  var entry = before.entry_for(block, @now)
  if before.entries.position(block.id) != @above.size { @is_scope_changed = true }
  if @is_scope_changed {
    entry.change_scope(@now)
    entry.follow_uses(before, self)
  }

  if entry.stated_since == @now { @is_scope_changed = true }

  // From here down, a shared name may mean either block. The pass has already gone by the blocks in
  // between, so those keep their verdicts.
  if @clashes.meet(block, @is_scope_changed) {
    entry.make_due(@now)
    entry.restate(@now)
  }

  // Stating these of the new entry, before it's added, keeps the proof quick.
  prove entry.follows_from(before.entries, @now) and entry.block == block
  prove entry.fits_at(@above.size, before.entries, @above, @now)
  prove entry.allows_for_clashes(@above.size, before.entries, @above, @clashes.watched, @now)
  @above[block.id] = entry
}

// Dates the blocks that this edit has hidden, and forgets those that it has removed.
fn Pass.note_hidden(self, edit hidden_since: Map<BlockId, Revision>) {
  claim @is_noted_in(old hidden_since, hidden_since)

  hidden_since.retain((id, _) => @above.has(id))
  spec kept = hidden_since
  for hidden in @clashes.hidden {
    invariant every id: BlockId {
      is_done = @clashes.hidden.has(id) and not _rest.has(id)
      hidden_since.get(id) == if is_done { @now } else { kept.get(id) }
    }

    hidden_since[hidden] = @now
  }
}

// Returns a block's entry, allowing only for changes to its own text.
fn Ledger.entry_for(self, block: Block, now: Revision) -> Entry {
  previous = @entries.get(block.id)
    else return Entry { block, due_since: now, stated_since: now, scope_since: now }

  var entry = copy previous
  if block != previous.block {
    entry.block = block
    entry.make_due(now)
    if not block.has_same_statement(previous.block) { entry.restate(now) }
  }

  entry
}

// Allows for the blocks that this one used, and that the edit has restated, hidden or taken from
// above it.
fn Entry.follow_uses(edit self, before: Ledger, pass: Pass) {
  changed = @used.filter(id => not pass.has_kept(id))
  if changed.is_empty() { return }
  @make_due(pass.now)

  // A lemma only serves a theorem's proof, so that change goes no further. But a definition gives
  // meaning to the statements that mention it, and takes its own from all that it uses.
  if @block.is_definition() or changed.any(id => before.is_definition(id)) { @restate(pass.now) }

  @used.retain(id => pass.above.has(id))
}

fn Pass.has_kept(self, id: BlockId) -> Bool {
  @above.get(id) is some(entry) and entry.stated_since < @now and not @clashes.hidden.has(id)
}

fn Ledger.is_definition(self, used: BlockId) -> Bool {
  entry = @entries.get(used) else panic("a block's uses are in the file")
  entry.block.is_definition()
}
