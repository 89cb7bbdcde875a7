// Why no verdict survives a change to a definition behind a statement that it used. These proofs go
// by each block's Basis, and say nothing of the Meanings that remembered answers refer to.

part of ledger

// Each statement has meant the same since its `stated_since`. This says so one link at a time.
spec fn meanings_are_dated(history: [File], entries: File, bases: Bases) -> Bool {
  opaque
  every id, entry in entries {
    (every upper, other in entries {
      if comes_before(entries, upper, id) { other.stated_since <= entry.scope_since }
    })
      and if entry.is_meaning_known {
        bases.get(id) is some(basis) and entry.rests_on(basis, history, entries)
      } else {
        entry.scope_since <= entry.stated_since
      }
  }
}

spec fn Entry.rests_on(self, basis: Basis, history: [File], entries: File) -> Bool {
  @stated_since <= basis.revision < history.size
    and (every revision in @stated_since..=basis.revision {
      has_same_scope(history[revision], history[basis.revision], @block.id)
    })
    and every used in basis.blocks {
      @used.has(used)
        and may_rest_on(entries, @block.id, used)
        and entries[used].stated_since <= @stated_since
        and every revision in @stated_since..history.size {
          has_no_new_hider(history[revision], entries, used, @block.id)
        }
    }
}

proof fn edit_keeps_meanings(before: Ledger, pass: Pass) {
  require pass.now == before.revision + 1, pass.follows_from(before.entries)
  require pass.keeps_names(before.entries)
  claim meanings_are_dated(before.history + [pass.above], pass.above, before.bases)

  prove every id, entry in pass.above {
    every upper, other in pass.above {
      if comes_before(pass.above, upper, id) { other.stated_since <= entry.scope_since }
    }
  }

  prove every id, entry in pass.above {
    if entry.is_meaning_known {
      before.bases.get(id) is some(basis)
        and entry.rests_on(basis, before.history + [pass.above], pass.above)
    }
  } by {
    edit_keeps_basis(before, pass, id)
  }
}

proof fn edit_keeps_basis(before: Ledger, pass: Pass, id: BlockId) {
  require pass.now == before.revision + 1, pass.follows_from(before.entries)
  require pass.keeps_names(before.entries), pass.above.has(id), pass.above[id].is_meaning_known
  claim before.bases.get(id) is some(basis)
    and pass.above[id].rests_on(basis, before.history + [pass.above], pass.above)

  spec entry = pass.above[id]
  prove before.entries.has(id) and before.entries[id].is_meaning_known and before.bases.has(id)
  if before.bases.get(id) is some(basis) {
    prove before.entries[id].rests_on(basis, before.history, before.entries)
    prove every used in basis.blocks { entry.still_trusts(used, before.entries, pass.now) }
    prove every used in basis.blocks {
      entry.used.has(used)
        and may_rest_on(pass.above, id, used)
        and pass.above[used].stated_since <= entry.stated_since
    }

    prove every used in basis.blocks {
      every revision in entry.stated_since..pass.now {
        has_no_new_hider(before.history[revision], pass.above, used, id)
      }
    }
  }
}

proof fn answer_keeps_meanings(
  before: Ledger,
  after: File,
  bases: Bases,
  block: BlockId,
  used: [BlockId],
) {
  require differ_only_in_answer(before.entries, after, block), after.has(block)
  require every id in used { comes_before(before.entries, id, block) }

  spec entry = after[block]

  require if entry.verdict is some(verdict) and verdict.is_verified {
    entry.is_meaning_known
      and entry.used == used
      and identical(bases, before.bases_after(block, used))
  } else {
    entry.is_meaning_known == before.entries[block].is_meaning_known
      and identical(bases, before.bases)
      and every id in before.entries[block].used { entry.used.has(id) }
  }

  claim meanings_are_dated(before.history, after, bases)

  same_blocks_same_names(before.entries, after, block)
  prove every id, each in after {
    if each.is_meaning_known {
      bases.get(id) is some(basis) and each.rests_on(basis, before.history, after)
    }
  } by {
    if before.entries[id].is_meaning_known {
      if before.bases.get(id) is some(was) and bases.get(id) is some(basis) {
        prove before.entries[id].rests_on(was, before.history, before.entries)
        prove every other in basis.blocks { was.blocks.has(other) and each.used.has(other) }
        basis_narrows(before, after, block, id, was, basis)
      }
    } else {
      prove id == block
      first_basis_holds(before, after, block)
    }
  }
}

proof fn basis_narrows(
  before: Ledger,
  after: File,
  block: BlockId,
  id: BlockId,
  was: Basis,
  basis: Basis,
) {
  require differ_only_in_answer(before.entries, after, block), after.has(id)
  require before.entries[id].rests_on(was, before.history, before.entries)
  require basis.revision == was.revision
  require every used in basis.blocks { was.blocks.has(used) and after[id].used.has(used) }
  claim after[id].rests_on(basis, before.history, after)

  same_blocks_same_names(before.entries, after, block)
}

proof fn first_basis_holds(before: Ledger, after: File, block: BlockId) {
  require differ_only_in_answer(before.entries, after, block), after.has(block)
  require not before.entries[block].is_meaning_known
  require every used in after[block].used { comes_before(before.entries, used, block) }

  spec bases = before.bases_after(block, after[block].used)
  claim bases.get(block) is some(basis) and after[block].rests_on(basis, before.history, after)

  same_blocks_same_names(before.entries, after, block)
  unknown_has_same_scope(before, block)
  prove every used in after[block].used { after[used].stated_since <= after[block].stated_since }
  if bases.get(block) is some(basis) {
    prove every used in basis.blocks {
      after[block].used.has(used) and may_rest_on(after, block, used)
    }
  }
}

// Until a statement has passed a check, all that's above it has been the same since `stated_since`.
proof fn unknown_has_same_scope(ledger: Ledger, id: BlockId) {
  require ledger.entries.has(id), not ledger.entries[id].is_meaning_known
  claim every revision in ledger.entries[id].stated_since..=ledger.revision {
    has_same_scope(ledger.history[revision], ledger.history[ledger.revision], id)
      and every used: BlockId {
        has_no_new_hider(ledger.history[revision], ledger.entries, used, id)
      }
  }

  prove every revision in ledger.entries[id].stated_since..=ledger.revision {
    has_same_scope(ledger.history[revision], ledger.entries, id)
  }
}

proof fn has_meant_the_same(ledger: Ledger, revision: Revision, id: BlockId) {
  require ledger.entries.has(id), ledger.entries[id].stated_since <= revision <= ledger.revision
  decreases ledger.entries.position(id) else 0
  claim ledger.had_meaning(revision, id)

  if ledger.entries[id].is_meaning_known and ledger.bases.get(id) is some(basis) {
    prove ledger.entries[id].rests_on(basis, ledger.history, ledger.entries)
    prove every since in min(revision, basis.revision)..=ledger.revision {
      every used in basis.blocks { ledger.had_meaning(since, used) }
    } by {
      has_meant_the_same(ledger, since, used)
    }
  }
}

pub proof fn verified_uses_had_meaning(ledger: Ledger, block: BlockId) {
  require ledger.is_verified(block)

  spec entry = ledger.entries[block]
  claim entry.verdict is some(verdict)
    and every used in entry.used { ledger.had_meaning(verdict.revision, used) }

  if entry.verdict is some(verdict) {
    prove every used in entry.used { ledger.had_meaning(verdict.revision, used) } by {
      has_meant_the_same(ledger, verdict.revision, used)
    }
  }
}
