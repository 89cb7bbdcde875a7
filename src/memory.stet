// Remembers the answers that were shown as verified, and brings each back when it fits again.

import ./digests { Digest }
import ./fitting { Fit, Fitting, Memo }
import ./glossary { Glossary, names_statement }
import ./ledger { File, Job, Ledger, Recall, Recalls }
import ./meanings { Lacks, MeaningId, Meanings, keeps_statements }
import ./reports { BlockId, CheckId, Fingerprint }
import ./saving { Saved }
import ./shelf { Number, Shelf }
import ./waiting { Waitlist }

// How many answers are kept, besides those on display.
const shelf_limit = 50_000

pub type Memory {
  pub readonly glossary: Glossary = Glossary.new(),
  // The answer behind each verified block. These are the ones on display, and the rest are shelved.
  pub readonly verified: Map<BlockId, Memo> = Map(),
  pub readonly shelf: Shelf = Shelf.new(),
  // The meanings that theorems had before. Like an answer on the shelf, one is tried when an edit
  // may have made it true again.
  dormant: Waitlist<MeaningId> = Waitlist.new(),
  // Meanings that nothing refers to are dropped once there are this many in all.
  sweep_size: Int = 0,
}

pub spec fn Memory.has(self, memo: Memo) -> Bool {
  @shelf.has(memo) or any _, each in @verified { each == memo }
}

// Each answer that comes back is one that was remembered, and it fits its block.
pub spec fn Memory.can_give(self, recalls: Recalls, outlines: [Digest], file: File) -> Bool {
  every block, recall in recalls {
    any memo: Memo {
      @has(memo)
        and memo.check == recall.check
        and memo.fits(Fit { block, used: recall.used }, @glossary.meanings.table, outlines, file)
    }
  }
}

// No answer is remembered that wasn't before. One that has come back is kept in its block's terms.
pub spec fn Memory.has_nothing_new(self, before: Memory, recalls: Recalls, file: File) -> Bool {
  (every _, item in @shelf.items { before.has(item.memo) }) and every block, memo in @verified {
    match recalls.get(block) {
      some(recall) =>
        memo.check == recall.check and file.get(block) is some(entry) and memo.is_about(entry.block)
      none => before.verified.get(block) == memo
    }
  }
}

// The job's answer is remembered if it's shown as verified, and nothing else is added or lost.
pub spec fn Memory.is_after_answer(self, before: Memory, job: Job, file: File) -> Bool {
  identical(@shelf, before.shelf)
    and keeps_statements(before.glossary.meanings.table, @glossary.meanings.table)
    and (every id: BlockId {
      id == job.block or @verified.get(id) == before.verified.get(id)
    })
    and if file.get(job.block) is some(entry) and entry.verdict == job.verdict(true) {
      @verified.get(job.block) is some(memo)
        and memo.check == job.check
        and memo.records(job.block, entry.used, @glossary.meanings.table, file)
    } else {
      identical(self, before)
    }
}

// All that's left is the answers that are still on display.
pub spec fn Memory.is_after_recheck(self, before: Memory, ledger: Ledger) -> Bool {
  @shelf.items.is_empty() and every id: BlockId {
    @verified.get(id) == if ledger.has_verdict(id) { before.verified.get(id) } else { none }
  }
}

pub fn Memory.new() -> Memory { Memory {} }

// Every answer starts on the shelf, which isn't trimmed until an edit has brought back those that
// fit.
pub fn Memory.load(take saved: Saved) -> Memory {
  claim result.verified.is_empty() and result.glossary.describes(Map())
  claim result.shelf.items.size == (old saved).memos.size
  claim every _, item in result.shelf.items { item.memo.check is none }

  var memos = take saved.memos, meanings = Meanings.new(take saved.meanings)
  saving.upgrade(edit memos, edit meanings)

  var memory = Memory { glossary: Glossary.new(meanings) }
  memory.set_aside(memos.filter_map(memo => memo.own), Lacks())
  for memo in take memos {
    need = memo.need(Lacks())
    memory.shelf.add(Memo { ..memo, check: none }, need)
  }

  memory
}

pub fn Memory.save(self, checker: Fingerprint) -> Saved {
  memos = @shelf.oldest_first() + @verified.values()
  needed = @glossary.meanings.behind(memos.flat_map(memo => memo.meanings()))
  Saved { checker, memos, meanings: @glossary.meanings.table.filter((id, _) => needed.has(id)) }
}

// Remembers a job's answer, if the ledger has just taken it as verified.
pub fn Memory.follow_answer(edit self, job: Job, ledger: Ledger) {
  proved require @glossary.describes(ledger.entries)
  claim @glossary.describes(ledger.entries) and @is_after_answer(old self, job, ledger.entries)

  if ledger.entries.get(job.block) is some(entry) and entry.verdict == job.verdict(true) {
    @remember(job.block, entry.used, job.check, ledger.entries)
  }
}

// Shelves the answers that an edit has dropped, and returns those that it has made fit. They count
// as displayed from now on.
pub fn Memory.follow_edit(edit self, ledger: Ledger) -> Recalls {
  proved require @glossary.can_follow(ledger)
  claim ledger.can_take(result) and @glossary.describes(ledger.entries)
  claim (old self).can_give(result, @glossary.outlines, ledger.entries)
  claim @has_nothing_new(old self, result, ledger.entries) and @shelf.items.size <= 50_000
  claim every id: BlockId {
    @verified.has(id) == (result.has(id) or ((old @verified).has(id) and ledger.has_verdict(id)))
  }

  ended = @glossary.follow(ledger)
  @set_aside(ended.ids, ended.lacks)
  @shelve_dropped(ended.lacks, ledger)
  woken = @wake(ledger)
  recalls = if woken.is_empty() { Recalls() } else { @try_woken(woken, ledger) }
  @remember_all(recalls, ledger)

  @shelf.trim(shelf_limit)
  if @glossary.meanings.table.size >= @sweep_size { @sweep() }
  recalls
}

// Forgets every answer but those that a recheck has left on display.
pub fn Memory.follow_recheck(edit self, ledger: Ledger) {
  proved require @glossary.can_follow(ledger)
  claim @glossary.describes(ledger.entries) and @is_after_recheck(old self, ledger)

  ended = @glossary.follow(ledger)
  @set_aside(ended.ids, ended.lacks)
  @verified.retain((id, _) => ledger.has_verdict(id))
  @shelf = Shelf.new()
  @sweep()
}

// This goes through every answer, so the next time is put off until as many meanings have been
// added.
fn Memory.sweep(edit self) {
  claim every file: File {
    if (old @glossary).describes(file) { @glossary.describes(file) }
  }

  var needed = List<MeaningId>()
  for _, memo in @verified { needed.append(memo.meanings()) }
  for _, item in @shelf.items { needed.append(item.memo.meanings()) }
  @glossary.keep_only(needed)
  @dormant.retain(id => @glossary.meanings.table.has(id))
  @sweep_size = 2 * @glossary.meanings.table.size + @verified.size + @shelf.items.size
}

// Has these meanings wait, if they're dormant.
fn Memory.set_aside(edit self, ids: [MeaningId], lacks: Lacks) {
  for id in @glossary.dormant_among(ids) { @dormant.add(id, @glossary.meanings.need(id, lacks)) }
}

fn Memory.shelve_dropped(edit self, lacks: Lacks, ledger: Ledger) {
  claim @has_nothing_new(old self, Recalls(), ledger.entries)
  claim every id: BlockId {
    @verified.has(id) == ((old @verified).has(id) and ledger.has_verdict(id))
  }

  dropped = @verified.filter((id, _) => not ledger.has_verdict(id))
  if dropped.is_empty() { return }

  @verified.retain((id, _) => not dropped.has(id))
  for _, memo in dropped { @shelf.add(memo, memo.need(lacks)) }
}

fn Memory.remember_all(edit self, recalls: Recalls, ledger: Ledger) {
  proved require @glossary.describes(ledger.entries) and ledger.can_take(recalls)
  claim @glossary.describes(ledger.entries)
    and identical(@glossary.outlines, old @glossary.outlines)
  claim identical(@shelf, old @shelf) and @has_nothing_new(old self, recalls, ledger.entries)
  claim every id: BlockId {
    @verified.has(id) == (recalls.has(id) or (old @verified).has(id))
  }

  for block, recall in recalls {
    invariant @glossary.describes(ledger.entries)
    invariant every id: BlockId {
      @verified.has(id) == ((recalls.has(id) and not _rest.has(id)) or (old @verified).has(id))
    }

    invariant every id, memo in @verified {
      if recalls.get(id) is some(done) and not _rest.has(id) {
        memo.check == done.check and memo.is_about(ledger.entries[id].block)
      } else {
        (old @verified).get(id) == memo
      }
    }

    @remember(block, recall.used, recall.check, ledger.entries)
  }
}

fn Memory.remember(edit self, id: BlockId, used: [BlockId], check: CheckId?, file: File) {
  proved require @glossary.describes(file) and file.has(id)
  proved require every other in used { file.has(other) }
  claim @glossary.describes(file) and identical(@glossary.outlines, old @glossary.outlines)
  claim keeps_statements(old @glossary.meanings.table, @glossary.meanings.table)
  claim every other: BlockId {
    other == id or @verified.get(other) == (old @verified).get(other)
  }

  claim @verified.get(id) is some(memo)
    and memo.check == check
    and memo.records(id, used, @glossary.meanings.table, file)

  own = @glossary.learn(id, used, file)
  var listed = List<MeaningId>()
  for done, other in used {
    invariant listed.size == done and every at, each in listed {
      names_statement(@glossary.meanings.table, each, file, used[at])
    }

    listed.push(@glossary.as_used(other, id, file))
  }

  block = file[id].block
  @verified[id] = Memo {
    statement: block.copy_statement(),
    proof: block.proof_text(),
    listed,
    check,
    own: if block.is_definition() { none } else { own },
  }
}

// The answers that an edit may have made fit, with the latest to be displayed first, and the
// dormant meanings that it may have made true.
data Woken { answers: List<Number> = [], meanings: List<MeaningId> = [] }

fn Woken.is_empty(self) -> Bool { @answers.is_empty() and @meanings.is_empty() }

fn Memory.wake(edit self, ledger: Ledger) -> Woken {
  proved require @glossary.describes(ledger.entries)
  claim identical(@shelf.items, old @shelf.items)
    and identical(@glossary.meanings.table, old @glossary.meanings.table)
  claim @glossary.describes(ledger.entries)

  var woken = Woken {}
  waiting.for_each_met(ledger, @glossary.outlines, need => {
    if need.wakes_answers() { @shelf.wake(need, edit woken.answers) }
    if need.wakes_meanings() { @dormant.wake(need, edit woken.meanings) }
  })

  woken.answers.sort()
  woken.answers.reverse()
  woken
}

// Tries all that an edit has woken against the file. Returns the answers that fit.
fn Memory.try_woken(edit self, woken: Woken, ledger: Ledger) -> Recalls {
  proved require @glossary.describes(ledger.entries)
  claim ledger.can_take(result) and (old self).can_give(result, @glossary.outlines, ledger.entries)
  claim @glossary.describes(ledger.entries)
    and identical(@glossary.outlines, old @glossary.outlines)
  claim @shelf.is_part_of(old @shelf)

  listed = woken.answers.flat_map(number => copy @shelf.get(number).listed)
  fitting = Fitting.new(listed + woken.meanings, @glossary, ledger.entries)
  recalls = @recall_answers(woken.answers, fitting, ledger)
  @restore_meanings(woken.meanings, fitting, ledger.entries)
  recalls
}

// Takes from the shelf those of these answers that fit, and has the others wait again.
fn Memory.recall_answers(
  edit self,
  numbers: [Number],
  fitting: Fitting,
  ledger: Ledger,
) -> Recalls {
  proved require fitting.is_right(@glossary.meanings.table, @glossary.outlines, ledger.entries)
  claim ledger.can_take(result) and (old self).can_give(result, @glossary.outlines, ledger.entries)
  claim identical(@glossary, old @glossary) and @shelf.is_part_of(old @shelf)

  var recalls = Recalls()
  for number in numbers {
    invariant ledger.can_take(recalls) and @shelf.is_part_of(old @shelf)
    invariant (old self).can_give(recalls, @glossary.outlines, ledger.entries)

    memo = @shelf.get(number)
    if fitting.fit(memo, @glossary, ledger.entries) is some(fit)
        and ledger.can_bring_back(fit.block)
        and not recalls.has(fit.block) {
      recalls[fit.block] = Recall { check: memo.check, used: fit.used }
      @shelf.remove(number)
    } else {
      @shelf.wait(number, memo.need(fitting.lacks))
    }
  }

  recalls
}

// Gives each block back what was known of its meaning, and has the woken meanings that no block
// takes wait again. Otherwise the answers of a lemma's users would be tied from now on to all that
// its next proof uses, and until then to all that's above it.
fn Memory.restore_meanings(edit self, woken: [MeaningId], fitting: Fitting, file: File) {
  proved require @glossary.describes(file)
  proved require fitting.is_right(@glossary.meanings.table, @glossary.outlines, file)
  claim @glossary.describes(file) and identical(@glossary.outlines, old @glossary.outlines)

  for each in fitting.sightings(@glossary, file) {
    invariant @glossary.describes(file)
      and keeps_statements(old @glossary.meanings.table, @glossary.meanings.table)

    @glossary.adopt(each, file)
  }

  @set_aside(woken, fitting.lacks)
}
