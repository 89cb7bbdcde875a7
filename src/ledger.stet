// Keeps the blocks of a file, and what's known about each one as the file is edited.

part ledger_terms

import ./clashes { Clashes }
import ./reports { Answer, Block, BlockId, CheckId, Edit, Problem }

// The number of edits so far.
pub type Revision = Size

// A check of one block, which reads the file as it was at `revision`.
pub data Job { check: CheckId, block: BlockId, revision: Revision }

pub data Verdict { job: Job, is_verified: Bool }

pub data Entry {
  block: Block,
  // A check that began before this revision says nothing about this block.
  due_since: Revision,
  // A check that began before this revision saw another statement here, or one that meant
  // something else because of a definition behind it.
  stated_since: Revision,
  // The last revision that added, removed, moved or restated a block above this one.
  scope_since: Revision,
  // The earlier blocks that this one is known to use. They outlive its verdict, since they're the
  // best guess at its prerequisites.
  used: List<BlockId> = [],
  // Whether `used` has all that the statement's meaning rests on, as it does once a check of this
  // statement has passed.
  is_meaning_known: Bool = false,
  // This is none while the block needs a check.
  verdict: Verdict? = none,
}

fn Entry.make_due(edit self, now: Revision) {
  @due_since = now
  @verdict = none
}

fn Entry.restate(edit self, now: Revision) {
  @stated_since = now
  @is_meaning_known = false
}

fn Entry.change_scope(edit self, now: Revision) {
  @scope_since = now

  // Nothing says yet what this statement mentions, so it may be the one that changed.
  if not @is_meaning_known { @restate(now) }

  // A block may have failed for want of something that it couldn't use, such as a missing lemma.
  if @verdict is some(verdict) and not verdict.is_verified { @make_due(now) }
}

// Allows for the blocks that this one used, and that the edit has restated or taken from above it.
fn Entry.follow_uses(edit self, before: Ledger, above: Map<BlockId, Entry>, now: Revision) {
  changed = @used.filter(id => not (above.get(id) is some(other) and other.stated_since < now))
  if changed.is_empty() { return }
  @make_due(now)

  // A lemma only serves a theorem's proof, so that change goes no further. But a definition gives
  // meaning to the statements that mention it, and takes its own from all that it uses.
  if @block.is_definition() or changed.any(id => before.is_definition(id)) { @restate(now) }

  @used.retain(id => above.has(id))
}

// From here down, a shared name may mean either block. The pass has already gone by the blocks in
// between, so those keep their verdicts.
fn Entry.clash_with(
  edit self,
  namesakes: [BlockId],
  edit above: Map<BlockId, Entry>,
  now: Revision,
) {
  claim differ_only_in_dates(old above, above, now)

  if namesakes.is_empty() { return }
  @make_due(now)
  @restate(now)
  for id in namesakes {
    invariant differ_only_in_dates(old above, above, now)

    edit namesake = above.get(id) else panic("a namesake has been met, so it's above")
    namesake.stated_since = now
  }
}

pub type Ledger {
  pub readonly revision: Revision = 0,
  // These are in the order of the file.
  pub readonly entries: Map<BlockId, Entry> = Map(),
  // The file as it was at each revision.
  history: ProofOnly<List<Map<BlockId, Entry>>> = proof_only([Map()]),
}
  claim @history.size == @revision + 1
  claim every id, entry in @entries { entry.block.id == id and entry.is_dated_by(@revision) }
  claim uses_are_above(@entries)
  // An entry's dates are true of the history.
  claim every _, entry in @entries {
    every revision in entry.due_since..=@revision { @had_text(revision, entry.block) }
  }
  claim every _, entry in @entries {
    every revision in entry.stated_since..=@revision { @had_statement(revision, entry.block) }
  }
  // A verified block's check saw the statements that it used as they are now.
  claim every _, entry in @entries {
    if entry.verdict is some(verdict) and verdict.is_verified {
      every used in entry.used {
        @entries.get(used) is some(other) and @had_statement(verdict.job.revision, other.block)
      }
    }
  }

pub fn Ledger.new() -> Ledger { Ledger {} }

// Returns how many blocks the file would have after an edit.
pub fn Ledger.size_after(self, change: Edit) -> Int {
  @entries.size - (change.end - change.start) + change.blocks.size
}

fn Ledger.block_after(self, change: Edit, position: Int) -> read Block {
  require change.fits(@entries.size), 0 <= position < @size_after(change)
  claim result == @spliced(change, position)

  offset = position - change.start
  if offset < 0 { return @entries.value_at(position).block }
  if offset < change.blocks.size { return change.blocks[offset] }
  @entries.value_at(change.end + (offset - change.blocks.size)).block
}

// A block depends only on those above it, so one pass from the top finds all that an edit affects.
pub fn Ledger.apply(edit self, change: Edit) fails Problem {
  claim if fails { identical(self, old self) }
  claim if succeeds { @is_after_edit(old self, change) }
  claim @has_no_new_verdict(old self)
  claim if (old self).is_proof_edit(change) { succeeds and spares_unedited(old @entries, @entries) }

  if not change.fits(@entries.size) { fail :edit_outside_file }

  now = Revision.of(@revision + 1) else panic("no file gets 2^56 edits")
  var above = Map<BlockId, Entry>(), is_scope_changed = false
  var clashes = Clashes.watching(@names_declared_by(change))
  for position in 0..@size_after(change) {
    invariant above.size == position
    invariant every at in 0..position { above.value_at(at).block == @spliced(change, at) }
    invariant every id, entry in above {
      entry.block.id == id and entry.follows_from(@entries, now)
    }

    invariant if @is_proof_edit(change) {
      not is_scope_changed and spares_unedited(@entries, above)
    }

    invariant uses_are_above(above)
    invariant every _, entry in above {
      if entry.verdict is not none {
        every used in entry.used { is_statement_kept(used, @entries, above) }
      }
    }

    invariant if not is_scope_changed {
      every id, _ in @entries {
        if @entries.position(id) is some(at) and at < position {
          is_statement_kept(id, @entries, above)
        }
      }
    }

    block = @block_after(change, position)
    if above.has(block.id) { fail :duplicate_block(block.id) }

    var entry = @entry_for(block, now)
    if @entries.position(block.id) != position { is_scope_changed = true }
    if is_scope_changed {
      entry.change_scope(now)
      entry.follow_uses(self, above, now)
    }

    // A verdict only survives if the statements that it used do. Stating this keeps the proof
    // quick.
    prove entry.follows_from(@entries, now) and entry.block == block
    prove every used in entry.used { above.has(used) }
    prove if entry.verdict is not none {
      every used in entry.used { is_statement_kept(used, @entries, above) }
    }

    spec unclashed = above

    if entry.stated_since == now { is_scope_changed = true }
    if is_scope_changed { entry.clash_with(clashes.namesakes(block), edit above, now) }
    clashes.meet(block, forgets_namesakes: is_scope_changed)
    above[block.id] = entry

    // Neither a clash nor the new entry changes a statement above it.
    prove every id: BlockId {
      if is_statement_kept(id, @entries, unclashed) { is_statement_kept(id, @entries, above) }
    }
  }

  @history = proof_only(@history + [above])
  @entries = above
  @revision = now
}

// Returns the names that an edit declares for the first time, or may declare in another order.
fn Ledger.names_declared_by(self, change: Edit) -> List<Text> {
  is_reordered = not change.blocks.filter_map(block => @entries.position(block.id)).is_sorted()
  var names = List<Text>()
  for block in change.blocks {
    is_same = @entries.get(block.id) is some(previous) and previous.block.names == block.names
    if is_reordered or not is_same { names.extend(block.names) }
  }

  names
}

// Returns a block's entry, allowing only for changes to its own text.
fn Ledger.entry_for(self, block: Block, now: Revision) -> Entry {
  previous = @entries.get(block.id)
    else return Entry { block, due_since: now, stated_since: now, scope_since: now }

  var entry = copy previous
  if block != previous.block {
    entry.block = block
    entry.make_due(now)
    if not block.has_same_statement(previous.block) { entry.restate(now) }
  }

  entry
}

// Says whether a job's answer could still be of use.
pub fn Ledger.wants(self, job: Job) -> Bool {
  claim if result and job.revision <= @revision {
    @had_text(job.revision, @entries[job.block].block)
  }

  @entries.get(job.block) is some(entry)
    and entry.verdict is none
    and entry.due_since <= job.revision
}

// Takes a job's answer as its block's verdict, unless it's about text that has since changed.
pub fn Ledger.record(edit self, job: Job, answer: Answer) fails Problem {
  require job.revision <= @revision
  claim if fails { identical(self, old self) }
  claim @is_after_answer(old self, job, answer)

  // An answer isn't discarded if there has been no edit since its check began.
  claim if succeeds and job.revision == @revision and answer is not :stopped {
    if @entries.get(job.block) is some(entry) { entry.verdict is not none }
  }

  if not @wants(job) { return }
  (:verified(reported) | :failed(reported)) = answer else return

  // A recursive definition may list itself.
  used = reported.filter(id => id != job.block)
  is_scope_current = @entries[job.block].scope_since <= job.revision
  if used.first_where(id => not @is_above(id, job.block)) is some(stray) {
    // No edit explains it, so checking the block again would only get the same answer for ever.
    if is_scope_current { fail :not_earlier(stray) }
    return
  }

  is_verified = answer is :verified(_)
  is_current = if is_verified {
    used.all(id => @entries[id].stated_since <= job.revision)
  } else {
    is_scope_current
  }

  edit entry = @entries[job.block]
  if is_current { entry.verdict = Verdict { job, is_verified } }
  if is_current and is_verified {
    entry.used = used
    entry.is_meaning_known = true
  } else {
    // A failed check may have stopped early, and an outdated one read other text. So they only add
    // to what's known.
    entry.used = Set.of(entry.used + used).keys()
  }
}

fn Ledger.is_above(self, upper: BlockId, lower: BlockId) -> Bool {
  @entries.position(upper) is some(first)
    and @entries.position(lower) is some(second)
    and first < second
}

fn Ledger.is_definition(self, used: BlockId) -> Bool {
  entry = @entries.get(used) else panic("a block's uses are in the file")
  entry.block.is_definition()
}
