// Why an entry's dates stay true of its text, its statement and its scope, and move only for a
// reason.

part of ledger

// Neither this statement nor any above it was changed by the edit.
spec fn Entry.is_in_place(self, now: Revision) -> Bool {
  @scope_since < now and @stated_since < now
}

// An entry only keeps a date from before an edit if what that date stands for is unchanged.
spec fn Entry.follows_from(self, before: File, now: Revision) -> Bool {
  is_due = @due_since == now and @verdict is none
  is_restated = @stated_since == now and not @is_meaning_known
  was = before.get(@block.id)
    else return is_due and is_restated and @scope_since == now and @used.is_empty()
  keeps_scope = @scope_since == was.scope_since
  keeps_text = @block == was.block
    and @due_since == was.due_since
    and @verdict == was.verdict
    and @used == was.used
    and (keeps_scope or not (@verdict is some(verdict) and not verdict.is_verified))
  keeps_statement = @block.statement() == was.block.statement()
    and @stated_since == was.stated_since
    and @is_meaning_known == was.is_meaning_known
    and (keeps_scope or @is_meaning_known)
  (keeps_scope or @scope_since == now)
    and (keeps_text or is_due)
    and (keeps_statement or is_restated)
}

// The entry allows for what the edit did to the blocks above its position.
spec fn Entry.fits_at(self, at: Int, before: File, after: File, now: Revision) -> Bool {
  0 <= at <= after.size
    and (if @scope_since < now {
      before.position(@block.id) == at
        and every upper in 0..at { after.value_at(upper).is_in_place(now) }
    })
    and (every used in @used {
      after.position(used) is some(upper)
        and upper < at
        and if @due_since < now { after.value_at(upper).stated_since < now }
    })
    and (if before.get(@block.id) is some(was) {
      every used: BlockId {
        @used.has(used)
          == (was.used.has(used) and after.position(used) is some(upper) and upper < at)
      }
    })
    and if has_same_outline(before, after, at) and has_same_place(before, @block, at) {
      @is_in_place(now) and (@block != before.value_at(at).block or self == before.value_at(at))
    }
}

spec fn Pass.follows_from(self, before: File) -> Bool {
  (every id, entry in @above { entry.block.id == id and entry.follows_from(before, @now) })
    and (every at in 0..@above.size { @above.value_at(at).fits_at(at, before, @above, @now) })
    and (every _, entry in @above { entry.used.all_distinct(id => id) })
    and (@is_scope_changed or @clashes.hidden.is_empty())
    and @is_scope_changed
      == (any at in 0..@above.size { not @above.value_at(at).is_in_place(@now) })
}

proof fn proof_edit_keeps_outline(before: Ledger, change: Edit, after: File) {
  require before.is_proof_edit(change), before.is_spliced(change, after)
  claim after.size == before.entries.size and has_same_outline(before.entries, after, after.size)
}

proof fn same_outline_spares_all(before: File, pass: Pass) {
  require pass.follows_from(before), has_same_outline(before, pass.above, pass.above.size)
  claim spares_unedited(before, pass.above) and not pass.is_scope_changed
  claim every _, entry in pass.above { entry.is_in_place(pass.now) }
}

proof fn pass_spares_above(before: Ledger, change: Edit, pass: Pass) {
  require change.fits(before.entries.size), before.is_spliced(change, pass.above)
  require pass.follows_from(before.entries)
  claim spares_above(change, before.entries, pass.above)

  prove every at in 0..change.start {
    pass.above.value_at(at).block == before.entries.value_at(at).block
  }
}

proof fn pass_keeps_readings(before: Ledger, pass: Pass) {
  require pass.now == before.revision + 1, pass.follows_from(before.entries)
  claim every id, entry in pass.above {
    if entry.due_since < pass.now { has_same_reading(before.entries, pass.above, id) }
  }
}

// Only this block's verdict, and what it's known to use, may differ.
spec fn differ_only_in_answer(before: File, after: File, block: BlockId) -> Bool {
  after.size == before.size
    and (every id: BlockId { after.position(id) == before.position(id) })
    and every id, entry in after {
      before.get(id) is some(was)
        and (id == block or entry == was)
        and entry.block == was.block
        and entry.due_since == was.due_since
        and entry.stated_since == was.stated_since
        and entry.scope_since == was.scope_since
    }
}

// The statements above each block have been the same since its `scope_since`.
spec fn scopes_are_dated(history: [File], entries: File) -> Bool {
  opaque
  every id, entry in entries {
    every revision in entry.scope_since..history.size {
      has_same_scope(history[revision], entries, id)
    }
  }
}

proof fn edit_keeps_scopes(before: Ledger, pass: Pass) {
  require pass.now == before.revision + 1, pass.follows_from(before.entries)
  claim scopes_are_dated(before.history + [pass.above], pass.above)

  prove every id, entry in pass.above {
    if entry.scope_since < pass.now { has_same_scope(before.entries, pass.above, id) }
  }

  prove every id, entry in pass.above {
    every revision in entry.scope_since..pass.now {
      has_same_scope(before.history[revision], pass.above, id)
    }
  }

  prove every id, _ in pass.above { has_same_scope(pass.above, pass.above, id) }
}

// No date is later than it has to be. A proof edit only moves `due_since`, of the edited block.
spec fn dates_mark_changes(
  history: [File],
  entries: File,
  hidden_since: Map<BlockId, Revision>,
) -> Bool {
  opaque
  history.last() is some(latest)
    and differ_only_in_proofs(latest, entries)
    and (every _, entry in entries { entry.is_dated_by_changes(history) })
    and every _, revision in hidden_since { changes_outline(history, revision) }
}

spec fn Entry.is_dated_by_changes(self, history: [File]) -> Bool {
  changes_outline(history, @stated_since)
    and changes_outline(history, @scope_since)
    and (changes_outline(history, @due_since)
      or (history.get(@due_since - 1) is some(file) and file.get(@block.id)?.block != @block))
}

// The dates are those from before, with the present for each block that the pass found hidden.
spec fn Pass.is_noted_in(
  self,
  before: Map<BlockId, Revision>,
  after: Map<BlockId, Revision>,
) -> Bool {
  every id: BlockId {
    if @clashes.hidden.has(id) {
      after.get(id) == @now
    } else if @above.has(id) {
      after.get(id) == before.get(id)
    } else {
      not after.has(id)
    }
  }
}

proof fn edit_marks_changes(before: Ledger, pass: Pass, hidden_since: Map<BlockId, Revision>) {
  require pass.now == before.revision + 1, pass.follows_from(before.entries)
  require pass.is_noted_in(before.hidden_since, hidden_since)
  claim dates_mark_changes(before.history + [pass.above], pass.above, hidden_since)

  spec history = before.history + [pass.above]
  prove every revision in 0..pass.now {
    changes_outline(history, revision) == changes_outline(before.history, revision)
  }

  prove differ_only_in_proofs(pass.above, pass.above)
  prove differ_only_in_proofs(before.history[before.revision], before.entries)
  if differ_only_in_proofs(before.entries, pass.above) {
    same_outline_spares_all(before.entries, pass)
    prove every _, entry in pass.above { entry.is_dated_by_changes(history) }
  } else {
    prove changes_outline(history, pass.now)
    prove every _, entry in pass.above { entry.is_dated_by_changes(history) }
  }
}

proof fn answer_keeps_dates(before: Ledger, after: File, block: BlockId) {
  require differ_only_in_answer(before.entries, after, block)
  claim scopes_are_dated(before.history, after)
  claim dates_mark_changes(before.history, after, before.hidden_since)

  prove every at in 0..after.size {
    after.value_at(at).block == before.entries.value_at(at).block
  }
}

proof fn undisturbed_is_current(ledger: Ledger, job: Job) {
  claim if ledger.is_undisturbed(job) {
    ledger.entries[job.block].due_since <= job.revision
      and ledger.entries[job.block].scope_since <= job.revision
      and every id, _ in ledger.entries { ledger.usable_since(id) <= job.revision }
  }
}

proof fn possible_is_earlier(ledger: Ledger, job: Job, answer: Answer) {
  require ledger.entries.has(job.block)
  claim if ledger.is_possible(job, answer)
      and ledger.entries[job.block].scope_since <= job.revision {
    lists_only_earlier(ledger.entries, job.block, answer)
  }

  if ledger.is_possible(job, answer) and ledger.entries[job.block].scope_since <= job.revision {
    prove ledger.had_scope(job.revision, job.block)
    prove every used in answer.listed() {
      if ledger.history[job.revision].position(used) is some(at) and used != job.block {
        ledger.entries.value_at(at).block.id == used
      }
    }
  }
}
