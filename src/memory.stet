// Remembers the answers that were shown as verified, and brings each back when it fits again.

import ./digests
import ./fitting { Fitting, Memo }
import ./ledger { File, Job, Ledger, Recall, Recalls }
import ./meanings { MeaningId, Meanings }
import ./reports { BlockId, CheckId, Fingerprint }
import ./saving { Saved }
import ./shelf { Number, Shelf }

// How many answers are kept, besides those on display.
pub const shelf_limit = 50_000

pub type Memory {
  pub readonly meanings: Meanings = Meanings.new(),
  // The answer behind each block that's shown as verified.
  pub readonly displayed: Map<BlockId, Memo> = Map(),
  pub readonly shelf: Shelf = Shelf.new(),
  // Meanings that nothing refers to are dropped once there are this many in all.
  sweep_size: Int = 0,
}

pub fn Memory.new() -> Memory { Memory {} }

// Every answer starts on the shelf, which isn't trimmed until an edit has brought back those that
// fit.
pub fn Memory.load(take saved: Saved) -> Memory {
  Saved { memos, meanings, .. } = take saved
  var shelf = Shelf.new()
  for memo in take memos { shelf.add(Memo { ..memo, check: none }, memo.need(Map())) }
  Memory { meanings: Meanings.new(meanings), shelf }
}

pub fn Memory.save(self, checker: Fingerprint) -> Saved {
  memos = @shelf.oldest_first() + @displayed.values()
  needed = @meanings.behind(memos.flat_map(memo => copy memo.listed))
  Saved { checker, memos, meanings: @meanings.table.filter((id, _) => needed.has(id)) }
}

// Remembers a job's answer, if the ledger has just taken it as verified.
pub fn Memory.follow_answer(edit self, job: Job, ledger: Ledger) {
  proved require @meanings.outlines.size == ledger.entries.size

  if ledger.entries.get(job.block) is some(entry) and entry.verdict == job.verdict(true) {
    @display(job.block, entry.used, job.check, ledger.entries)
  }
}

// Shelves the answers that an edit has dropped, and returns those that it has made fit. They count
// as displayed from now on.
pub fn Memory.follow_edit(edit self, ledger: Ledger) -> Recalls {
  claim ledger.can_take(result) and @meanings.outlines.size == ledger.entries.size

  lacks = @meanings.follow(ledger)
  for block in @displayed.filter_map((id, _) => if ledger.has_verdict(id) { none } else { id }) {
    if @displayed.swap_remove(block) is some(memo) { @shelf.add(memo, memo.need(lacks)) }
  }

  woken = @wake(ledger)
  recalls = if woken.is_empty() { Recalls() } else { @recall(woken, ledger) }
  for block, recall in recalls { @display(block, recall.used, recall.check, ledger.entries) }

  @shelf.trim(shelf_limit)
  if @meanings.table.size >= @sweep_size { @sweep() }
  recalls
}

// Forgets every answer but those that a recheck has left on display.
pub fn Memory.follow_recheck(edit self, ledger: Ledger) {
  @meanings.follow(ledger)
  @displayed.retain((id, _) => ledger.has_verdict(id))
  @shelf = Shelf.new()
  @sweep()
}

// This goes through every answer, so the next time is put off until as many meanings have been
// added.
fn Memory.sweep(edit self) {
  var listed = List<MeaningId>()
  for _, memo in @displayed { listed.extend(memo.listed) }
  for _, item in @shelf.items { listed.extend(item.memo.listed) }
  @meanings.keep_only(listed)
  @sweep_size = 2 * @meanings.table.size + @displayed.size + @shelf.items.size
}

fn Memory.display(edit self, id: BlockId, used: [BlockId], check: CheckId?, file: File) {
  proved require @meanings.outlines.size == file.size and file.has(id)
  proved require every other in used { file.has(other) }

  @meanings.learn(id, used, file)
  var listed = List<MeaningId>()
  for other in used { listed.push(@meanings.of(other, file)) }

  block = file[id].block
  @displayed[id] = Memo {
    statement: block.copy_statement(),
    proof: block.proof_text(),
    listed,
    check,
  }
}

// Returns the answers that the last edit may have made fit, with the latest to be displayed first.
fn Memory.wake(edit self, ledger: Ledger) -> List<Number> {
  proved require @meanings.outlines.size == ledger.entries.size

  var woken = List<Number>()
  for position in 0..ledger.entries.size {
    entry = ledger.entries.value_at(position)
    if not ledger.has_touched(entry) { continue }

    statement = digests.of_statement_in(entry.block)
    @shelf.wake(statement, edit woken)
    @shelf.wake(@meanings.outlines[position], edit woken)
    if entry.verdict is none {
      @shelf.wake(digests.of_text(statement, entry.block.proof_text()), edit woken)
    }
  }

  woken.sort()
  woken.reverse()
  woken
}

// Takes from the shelf the answers that fit, and has the others wait again.
fn Memory.recall(edit self, woken: [Number], ledger: Ledger) -> Recalls {
  proved require @meanings.outlines.size == ledger.entries.size
  claim ledger.can_take(result)

  listed = woken.flat_map(number => copy @shelf.get(number).listed)
  fitting = Fitting.new(listed, @meanings, ledger.entries)
  var recalls = Recalls()
  for number in woken {
    memo = @shelf.get(number)
    if fitting.fit(memo, @meanings, ledger.entries) is some(fit)
        and ledger.can_bring_back(fit.block)
        and not recalls.has(fit.block) {
      recalls[fit.block] = Recall { check: memo.check, used: fit.used }
      @shelf.remove(number)
    } else {
      @shelf.wait(number, memo.need(fitting.lacks))
    }
  }

  // A lemma that's due for a check gets back what was known of its meaning, or its users' answers
  // would be tied to all that's above it from now on.
  for each in fitting.sightings(@meanings, ledger.entries) { @meanings.adopt(each, ledger.entries) }

  recalls
}
