// Keeps the blocks of a file, and what's known about each one as the file is edited.

part ledger_pass, ledger_terms
part ledger_proofs_bases, ledger_proofs_dates, ledger_proofs_names, ledger_proofs_recalls

import ./clashes { Clashes, share_any_of }
import ./reports { Answer, Block, BlockId, CheckId, Edit, Problem }

// Numbers the versions of the file. An edit adds one. A recheck adds two, since it removes blocks
// and then puts them back.
pub type Revision = Size

// A check of one block, which reads the file as it was at `revision`.
pub data Job { check: CheckId, block: BlockId, revision: Revision }

pub type Source =
  | fresh(Job)
  // A remembered answer was brought back. It names no check if it was loaded.
  | remembered(CheckId?)

// It's about the file as it was at `revision`, when its check began or its answer was brought back.
pub data Verdict { revision: Revision, is_verified: Bool, source: Source }

// A remembered answer that fits a block, with the blocks that it listed.
pub data Recall { check: CheckId?, used: List<BlockId> }

pub type Recalls = Map<BlockId, Recall>

pub fn Job.verdict(self, is_verified: Bool) -> Verdict {
  Verdict { revision: @revision, is_verified, source: :fresh(self) }
}

pub data Entry {
  block: Block,
  // A check that began before this revision says nothing about this block.
  due_since: Revision,
  // A check that began before this revision saw another statement here, or one that meant
  // something else because of a definition behind it.
  stated_since: Revision,
  // The last revision that added, removed, moved or restated a block above this one.
  scope_since: Revision,
  // The earlier blocks that this one is known to use. They outlive its verdict, since they're the
  // best guess at its prerequisites.
  used: List<BlockId> = [],
  // Whether `used` has all that the statement's meaning rests on, as it does once a check of this
  // statement has passed.
  is_meaning_known: Bool = false,
  // This is none while the block needs a check.
  verdict: Verdict? = none,
}

fn Entry.make_due(edit self, now: Revision) {
  @due_since = now
  @verdict = none
}

fn Entry.restate(edit self, now: Revision) {
  @stated_since = now
  @is_meaning_known = false
}

fn Entry.change_scope(edit self, now: Revision) {
  @scope_since = now

  // Nothing says yet what this statement mentions, so it may be the one that changed.
  if not @is_meaning_known { @restate(now) }

  // A block may have failed for want of something that it couldn't use, such as a missing lemma.
  if @verdict is some(verdict) and not verdict.is_verified { @make_due(now) }
}

// The blocks of a file, in order.
pub type File = Map<BlockId, Entry>

pub type Ledger {
  pub readonly revision: Revision = 0,
  // These are in the order of the file.
  pub readonly entries: File = Map(),
  // For a block whose name was declared again below it, a check that began before this revision may
  // have taken that name to mean another block than it does now.
  hidden_since: Map<BlockId, Revision> = Map(),
  // The file as it was at each revision.
  history: ProofOnly<List<File>> = proof_only([Map()]),
  // What the checks that passed have said about each block's statement.
  bases: ProofOnly<Bases> = proof_only(Bases()),
}
  claim @history.size == @revision + 1
  claim every id, entry in @entries { entry.block.id == id and entry.is_dated_by(@revision) }
  claim every _, revision in @hidden_since { revision <= @revision }
  claim uses_are_above(@entries)
  // Each report goes through the uses, so they mustn't grow with how often a block is mentioned.
  claim every _, entry in @entries { entry.used.all_distinct(id => id) }
  // An entry's dates are true of the history.
  claim every _, entry in @entries {
    every revision in entry.due_since..=@revision { @had_text(revision, entry.block) }
  }
  claim every _, entry in @entries {
    every revision in entry.stated_since..=@revision { @had_statement(revision, entry.block) }
  }
  // So are the dates that stand for its scope, its names and its meaning.
  claim scopes_are_dated(@history, @entries)
  claim names_are_dated(@history, @entries, @hidden_since)
  claim verified_uses_are_current(@history, @entries)
  claim meanings_are_dated(@history, @entries, @bases)
  // No date has moved without a reason.
  claim dates_mark_changes(@history, @entries, @hidden_since)
  // A failed block's check saw all the statements above it as they are now.
  claim every _, entry in @entries {
    if entry.verdict is some(verdict) and not verdict.is_verified {
      entry.scope_since <= verdict.revision
    }
  }
  // A verified block's check saw the statements that it used as they are now.
  claim every _, entry in @entries {
    if entry.verdict is some(verdict) and verdict.is_verified {
      every used in entry.used {
        @entries.get(used) is some(other) and @had_statement(verdict.revision, other.block)
      }
    }
  }

pub fn Ledger.new() -> Ledger { Ledger {} }

// Returns how many blocks the file would have after an edit.
pub fn Ledger.size_after(self, change: Edit) -> Int {
  @entries.size - (change.end - change.start) + change.blocks.size
}

fn Ledger.block_after(self, change: Edit, position: Int) -> read Block {
  require change.fits(@entries.size), 0 <= position < @size_after(change)
  claim result == @spliced(change, position)

  offset = position - change.start
  if offset < 0 { return @entries.value_at(position).block }
  if offset < change.blocks.size { return change.blocks[offset] }
  @entries.value_at(change.end + (offset - change.blocks.size)).block
}

// Makes an edit, and drops each verdict that it may have made untrue.
pub fn Ledger.apply(edit self, change: Edit) fails Problem {
  claim if fails { identical(self, old self) }
  claim succeeds == (old self).allows(change)
  claim if succeeds {
    @is_after_edit(old self, change) and keeps_uses(old @entries, @entries)
  }

  claim if succeeds { spares_above(change, old @entries, @entries) }
  claim every id, entry in @entries {
    if succeeds and entry.due_since < @revision { has_same_reading(old @entries, @entries, id) }
  }

  claim every id, entry in @entries {
    if succeeds and @has_kept_statement(id) {
      (old @entries).get(id) is some(was) and was.block.statement() == entry.block.statement()
    }
  }

  claim @has_no_new_verdict(old self)
  claim if (old self).is_proof_edit(change) { succeeds and spares_unedited(old @entries, @entries) }

  if not change.fits(@entries.size) { fail :edit_outside_file }

  pass = @pass_down(change)

  prove if @is_proof_edit(change) { spares_unedited(@entries, pass.above) } by {
    // A proof edit leaves each statement in its place.
    proof_edit_keeps_outline(self, change, pass.above)

    // So the pass finds no change of scope, and only touches the edited blocks.
    same_outline_spares_all(@entries, pass)
  }

  proof pass_keeps_names(self, change, pass)
  proof pass_spares_above(self, change, pass)
  proof pass_keeps_readings(self, pass)
  @advance(pass)
}

// Treats each block from a position down as never checked, by removing them and putting them back.
pub fn Ledger.renew_from(edit self, position: Size) fails Problem {
  claim succeeds == (position <= old @entries.size)
  claim if fails { identical(self, old self) } else { @is_after_renewal(old self, position) }

  if position > @entries.size { fail :recheck_outside_file }

  blocks =
    List.filled_by(@entries.size - position, at => copy @entries.value_at(position + at).block)
  @apply(Edit { start: position, end: @entries.size, blocks: [] })
  @apply(Edit { start: position, end: position, blocks })
}

// Makes the file that a pass has left the next revision.
fn Ledger.advance(edit self, take pass: Pass) {
  proved require pass.now == @revision + 1 and pass.follows_from(@entries)
  proved require pass.keeps_names(@entries)
  claim @revision == pass.now and identical(@entries, pass.above)
  claim identical(@history, old @history + [pass.above]) and identical(@bases, old @bases)
  claim @has_no_new_verdict(old self) and keeps_uses(old @entries, @entries)

  pass.note_hidden(edit @hidden_since)
  proof edit_keeps_scopes(old self, pass)
  proof edit_marks_changes(old self, pass, @hidden_since)
  proof edit_keeps_names(old self, pass, @hidden_since)
  proof edit_keeps_verified_uses(old self, pass)
  proof edit_keeps_meanings(old self, pass)
  @history = proof_only(@history + [pass.above])
  @revision = pass.now
  @entries = pass.above
}

// Returns the names that an edit declares for the first time, or may declare in another order.
fn Ledger.names_declared_by(self, change: Edit) -> List<Text> {
  claim @are_declared_by(change, result)

  is_reordered = not change.blocks.filter_map(block => @entries.position(block.id)).is_sorted()
  proof sorted_is_in_order(@entries, change.blocks)
  var names = List<Text>()
  for block in change.blocks {
    is_same = @entries.get(block.id) is some(previous) and previous.block.names == block.names
    if is_reordered or not is_same { names.extend(block.names) }
  }

  names
}

// Says whether a job's answer could still be of use.
pub fn Ledger.wants(self, job: Job) -> Bool {
  claim if result and job.revision <= @revision {
    @had_text(job.revision, @entries[job.block].block)
  }

  @entries.get(job.block) is some(entry)
    and entry.verdict is none
    and entry.due_since <= job.revision
}

// Takes a job's answer as its block's verdict, unless it's about text that has since changed.
pub fn Ledger.record(edit self, job: Job, answer: Answer) fails Problem {
  require job.revision <= @revision
  claim if fails { identical(self, old self) }
  claim if (old self).is_possible(job, answer) { succeeds }
  claim @is_after_answer(old self, job, answer)
  claim if succeeds and (old self).wants(job) { @has_learned(old self, job.block, answer) }

  // An answer isn't discarded for edits to the proofs of other blocks.
  claim if succeeds and (old self).is_undisturbed(job) and answer is not :stopped {
    if @entries.get(job.block) is some(entry) { entry.verdict is not none }
  }

  proof undisturbed_is_current(self, job)
  if not @wants(job) { return }
  (:verified(reported) | :failed(reported)) = answer else return

  // A recursive definition may list itself, and a checker may list a block each time it meets it.
  used = Set.of(reported.filter(id => id != job.block)).keys()
  is_scope_current = @entries[job.block].scope_since <= job.revision
  proof possible_is_earlier(self, job, answer)
  if used.first_where(id => not @is_above(id, job.block)) is some(stray) {
    // No edit explains it, so checking the block again would only get the same answer for ever.
    if is_scope_current { fail :not_earlier(stray) }
    return
  }

  is_verified = answer is :verified(_)
  is_current = if is_verified {
    used.all(id => @usable_since(id) <= job.revision)
  } else {
    is_scope_current
  }

  @conclude(job.block, job.verdict(is_verified), used, is_current)
}

pub fn Ledger.has_verdict(self, block: BlockId) -> Bool {
  @entries.get(block) is some(entry) and entry.verdict is not none
}

// Says whether the last edit left a block in the file, stating and meaning what it did.
pub fn Ledger.has_kept_statement(self, block: BlockId) -> Bool {
  @entries.get(block) is some(entry) and entry.stated_since < @revision
}

// Says whether the last edit changed a block's text, or a statement above it.
pub fn Ledger.has_touched(self, entry: Entry) -> Bool {
  entry.due_since == @revision or entry.scope_since == @revision
}

// Only the edit that makes an answer fit brings it back.
pub fn Ledger.can_bring_back(self, block: BlockId) -> Bool {
  @entries.get(block) is some(entry) and entry.verdict is none and @has_touched(entry)
}

// Takes remembered answers as their blocks' verdicts. Each has to fit the file as it is now.
pub fn Ledger.bring_back(edit self, recalls: Recalls) {
  proved require @can_take(recalls)
  claim @has_brought_back(old self, recalls)

  for block, recall in recalls {
    invariant @has_same_file(old self)
    invariant every id, _ in (old @entries) {
      if recalls.get(id) is some(done) and not _rest.has(id) {
        @has_recalled(old self, id, done)
      } else {
        @knows_the_same(old self, id)
      }
    }

    verdict = Verdict { revision: @revision, is_verified: true, source: :remembered(recall.check) }
    spec last = self
    @conclude(block, verdict, recall.used, is_current: true)
    proof recall_is_learned(old self, last, self, block, recall)
    prove every id, _ in (old @entries) { id == block or @knows_the_same(last, id) }
  }
}

// Gives a block a verdict if that's current, and notes what its check used.
fn Ledger.conclude(
  edit self,
  block: BlockId,
  verdict: Verdict,
  take used: List<BlockId>,
  is_current: Bool,
) {
  require @entries.has(block)
  proved require @entries[block].verdict is none and verdict.is_about(block)
  proved require @entries[block].due_since <= verdict.revision <= @revision
  proved require used.all_distinct(id => id)
  proved require every id in used { comes_before(@entries, id, block) }
  proved require if is_current {
    if verdict.is_verified {
      every id in used { @usable_since(id) <= verdict.revision }
    } else {
      @entries[block].scope_since <= verdict.revision
    }
  }

  claim @revision == old @revision and identical(@history, old @history)
  claim identical(
    @bases,
    if is_current and verdict.is_verified {
      (old self).bases_after(block, @entries[block].used)
    } else {
      old @bases
    },
  )
  claim differ_only_in_answer(old @entries, @entries, block)
  claim @entries[block].verdict == if is_current { verdict } else { none }
  claim if is_current and verdict.is_verified { @entries[block].used == old used }
  claim every id: BlockId {
    @entries[block].used.has(id)
      == (used.has(id)
        or (not (is_current and verdict.is_verified) and (old @entries)[block].used.has(id)))
  }

  @bases =
    proof_only(if is_current and verdict.is_verified { @bases_after(block, used) } else { @bases })
  edit entry = @entries[block]
  if is_current { entry.verdict = verdict }
  if is_current and verdict.is_verified {
    entry.used = used
    entry.is_meaning_known = true
  } else {
    // A failed check may have stopped early, and an outdated one read other text. So they only add
    // to what's known.
    entry.used = Set.of(entry.used + used).keys()
  }

  proof answer_keeps_dates(old self, @entries, block)
  proof answer_keeps_names(old self, @entries, block)
  proof answer_keeps_meanings(old self, @entries, @bases, block, old used)
}

// A check that began before this revision can't be trusted if it used the block.
fn Ledger.usable_since(self, id: BlockId) -> Revision {
  require @entries.has(id)

  max(@entries[id].stated_since, @hidden_since.get(id) else 0)
}

fn Ledger.is_above(self, upper: BlockId, lower: BlockId) -> Bool {
  @entries.position(upper) is some(first)
    and @entries.position(lower) is some(second)
    and first < second
}
