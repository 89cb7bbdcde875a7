// What a pass keeps true, and why the ledger's claims follow from that.

part of ledger

// Neither this statement nor any above it was changed by the edit.
spec fn Entry.is_in_place(self, now: Revision) -> Bool {
  @scope_since < now and @stated_since < now
}

// An entry only keeps a date from before an edit if what that date stands for is unchanged.
spec fn Entry.follows_from(self, before: File, now: Revision) -> Bool {
  is_due = @due_since == now and @verdict is none
  is_restated = @stated_since == now and not @is_meaning_known
  was = before.get(@block.id)
    else return is_due and is_restated and @scope_since == now and @used.is_empty()
  keeps_scope = @scope_since == was.scope_since
  keeps_text = @block == was.block
    and @due_since == was.due_since
    and @verdict == was.verdict
    and @used == was.used
    and (keeps_scope or not (@verdict is some(verdict) and not verdict.is_verified))
  keeps_statement =
    @block.statement() == was.block.statement() and @stated_since == was.stated_since
  (keeps_scope or @scope_since == now)
    and (keeps_text or is_due)
    and (keeps_statement or is_restated)
}

// The entry allows for what the edit did to the blocks above its position.
spec fn Entry.fits_at(self, at: Int, before: File, after: File, now: Revision) -> Bool {
  0 <= at <= after.size
    and (if @scope_since < now {
      before.position(@block.id) == at
        and every upper in 0..at { after.value_at(upper).is_in_place(now) }
    })
    and (every used in @used {
      after.position(used) is some(upper)
        and upper < at
        and if @due_since < now { after.value_at(upper).stated_since < now }
    })
    and (if before.get(@block.id) is some(was) {
      every used: BlockId {
        @used.has(used)
          == (was.used.has(used) and after.position(used) is some(upper) and upper < at)
      }
    })
    and if has_same_outline(before, after, at) and has_same_place(before, @block, at) {
      @is_in_place(now) and (@block != before.value_at(at).block or self == before.value_at(at))
    }
}

spec fn Pass.follows_from(self, before: File) -> Bool {
  (every id, entry in @above { entry.block.id == id and entry.follows_from(before, @now) })
    and (every at in 0..@above.size { @above.value_at(at).fits_at(at, before, @above, @now) })
    and @is_scope_changed
      == (any at in 0..@above.size { not @above.value_at(at).is_in_place(@now) })
}

proof fn proof_edit_keeps_outline(before: Ledger, change: Edit, after: File) {
  require before.is_proof_edit(change), before.is_spliced(change, after)
  claim after.size == before.entries.size and has_same_outline(before.entries, after, after.size)
}

proof fn same_outline_spares_all(before: File, pass: Pass) {
  require pass.follows_from(before), has_same_outline(before, pass.above, pass.above.size)
  claim spares_unedited(before, pass.above)

  prove every at in 0..pass.above.size { has_same_outline(before, pass.above, at) }
}

proof fn scopes_follow(before: Ledger, pass: Pass) {
  require pass.now == before.revision + 1, pass.follows_from(before.entries)
  claim every id, entry in pass.above {
    every revision in entry.scope_since..pass.now {
      has_same_scope(before.history[revision], pass.above, id)
    }
  }

  prove every id, entry in pass.above {
    if entry.scope_since < pass.now { has_same_scope(before.entries, pass.above, id) }
  }
}
