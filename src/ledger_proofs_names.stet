// Why no verdict survives a new clash of names that could affect it.

part of ledger

spec fn has_names(file: File, block: Block) -> Bool {
  file.get(block.id) is some(entry) and entry.block.names == block.names
}

// The blocks that were already in the file come in the same order as they did there.
spec fn are_in_order(file: File, blocks: [Block]) -> Bool {
  every later in 0..blocks.size {
    every earlier in 0..later { not comes_before(file, blocks[later].id, blocks[earlier].id) }
  }
}

proof fn sorted_is_in_order(file: File, blocks: [Block]) {
  spec positions = blocks.filter_map(block => file.position(block.id))
  claim if every at in 1..positions.size { positions[at - 1] <= positions[at] } {
    are_in_order(file, blocks) and every block in blocks {
      if file.position(block.id) is some(at) { positions.last() is some(last) and at <= last }
    }
  }

  if not blocks.is_empty() { sorted_is_in_order(file, blocks[..blocks.size - 1]) }
}

// A block's names may only be left out if it had them before, and the edit moves no block past
// another.
spec fn Ledger.are_declared_by(self, change: Edit, names: [Text]) -> Bool {
  every block in change.blocks {
    (every name in block.names { names.has(name) })
      or (has_names(@entries, block) and are_in_order(@entries, change.blocks))
  }
}

// The entry at `upper` shares a watched name with one that may have come to be below it.
spec fn clashes_with(upper: Entry, lower: Entry, watched: [Text], now: Revision) -> Bool {
  not lower.is_in_place(now) and share_any_of(watched, upper.block, lower.block)
}

// The entry has kept its text's date, or that of a statement which may rest on the used block.
spec fn Entry.still_trusts(self, used: BlockId, before: File, now: Revision) -> Bool {
  before.get(@block.id) is some(was)
    and was.used.has(used)
    and before.get(used) is some(other)
    and (@due_since < now
      or (@stated_since < now and (@block.is_definition() or other.block.is_definition())))
}

spec fn Entry.allows_for_clashes(
  self,
  at: Int,
  before: File,
  after: File,
  watched: [Text],
  now: Revision,
) -> Bool {
  0 <= at <= after.size
    and (every upper in 0..at {
      if clashes_with(after.value_at(upper), self, watched, now) {
        @due_since == now and @stated_since == now
      }
    })
    and every used: BlockId {
      if @still_trusts(used, before, now) {
        after.position(used) is some(upper)
          and upper < at
          and after.value_at(upper).stated_since < now
          and every between in upper + 1..at {
            not clashes_with(after.value_at(upper), after.value_at(between), watched, now)
          }
      }
    }
}

spec fn Pass.has_found_clashes(self, before: File) -> Bool {
  every at in 0..@above.size {
    entry = @above.value_at(at)
    @clashes.has_met(entry.block)
      and entry.allows_for_clashes(at, before, @above, @clashes.watched, @now)
      and every upper in 0..at {
        if clashes_with(@above.value_at(upper), entry, @clashes.watched, @now) {
          @clashes.hidden.has(@above.value_at(upper).block.id)
        }
      }
  }
}

// The block has the same names as before, and no other has gone past it.
spec fn is_unmoved(before: File, after: File, id: BlockId) -> Bool {
  after.has(id) and has_names(before, after[id].block) and every other: BlockId {
    if before.has(other) and after.has(other) {
      comes_before(before, other, id) == comes_before(after, other, id)
    }
  }
}

proof fn unwatched_is_unmoved(
  before: Ledger,
  change: Edit,
  after: File,
  watched: [Text],
  id: BlockId,
) {
  require change.fits(before.entries.size), before.is_spliced(change, after)
  require before.are_declared_by(change, watched)
  require every key, entry in after { entry.block.id == key }
  require after.has(id), any name in after[id].block.names { not watched.has(name) }
  claim is_unmoved(before.entries, after, id)

  spec end = change.start + change.blocks.size
  prove every at in 0..change.start { after.position(before.entries.value_at(at).block.id) == at }
  prove every at in change.end..before.entries.size {
    after.value_at(at - change.end + end).block == before.entries.value_at(at).block
      and after.position(before.entries.value_at(at).block.id) == at - change.end + end
  }

  prove every other: BlockId {
    if after.position(other) is some(at) {
      if at < change.start {
        before.entries.position(other) == at and before.entries[other].block == after[other].block
      } else if at >= end {
        before.entries.position(other) == at - end + change.end
          and before.entries[other].block == after[other].block
      } else {
        change.blocks[at - change.start] == after[other].block
          and if before.entries.position(other) is some(was) { change.start <= was < change.end }
      }
    }
  }
}

proof fn in_place_is_unmoved(before: File, pass: Pass, id: BlockId) {
  require pass.follows_from(before), pass.above.has(id), pass.above[id].is_in_place(pass.now)
  require every key, entry in before { entry.block.id == key }
  claim is_unmoved(before, pass.above, id)
}

// What a whole pass has made sure of, whichever names it watched.
spec fn Pass.keeps_names(self, before: File) -> Bool {
  every user, entry in @above {
    (if entry.due_since < @now or entry.stated_since < @now {
      has_no_new_duplicate(before, @above, user)
    })
      and (every used: BlockId {
        if before.has(user) and not @clashes.hidden.has(used) {
          has_no_new_hider(before, @above, used, user)
        }
      })
      and every used: BlockId {
        if entry.still_trusts(used, before, @now) {
          comes_before(@above, used, user)
            and @above[used].stated_since < @now
            and has_no_new_hider(before, @above, used, user)
        }
      }
  }
}

proof fn pass_keeps_names(before: Ledger, change: Edit, pass: Pass) {
  require change.fits(before.entries.size), before.is_spliced(change, pass.above)
  require before.are_declared_by(change, pass.clashes.watched)
  require pass.follows_from(before.entries), pass.has_found_clashes(before.entries)
  claim pass.keeps_names(before.entries)

  prove every upper: BlockId {
    every lower: BlockId {
      every name: Text {
        if both_declare(pass.above, name, upper, lower)
            and not clashes_with(
              pass.above[upper],
              pass.above[lower],
              pass.clashes.watched,
              pass.now,
            ) {
          both_declare(before.entries, name, upper, lower)
            and is_unmoved(before.entries, pass.above, lower)
        }
      }
    }
  } by {
    if pass.clashes.watched.has(name) {
      in_place_is_unmoved(before.entries, pass, upper)
      in_place_is_unmoved(before.entries, pass, lower)
    } else {
      unwatched_is_unmoved(before, change, pass.above, pass.clashes.watched, upper)
      unwatched_is_unmoved(before, change, pass.above, pass.clashes.watched, lower)
    }
  }
}

// A name has had no new clash since the dates that would have moved for one.
spec fn names_are_dated(
  history: [File],
  entries: File,
  hidden_since: Map<BlockId, Revision>,
) -> Bool {
  opaque
  every user, entry in entries {
    every revision in 0..history.size {
      (if min(entry.due_since, entry.stated_since) <= revision {
        has_no_new_duplicate(history[revision], entries, user)
      })
        and every used: BlockId {
          if entry.due_since <= revision and (hidden_since.get(used) else 0) <= revision {
            has_no_new_hider(history[revision], entries, used, user)
          }
        }
    }
  }
}

// Nothing that a verified block used has been restated or hidden since its check began.
spec fn verified_uses_are_current(history: [File], entries: File) -> Bool {
  opaque
  every user, entry in entries {
    if entry.verdict is some(verdict) and verdict.is_verified {
      every used in entry.used {
        entries.get(used) is some(other)
          and other.stated_since <= verdict.revision
          and history.get(verdict.revision) is some(then)
          and has_no_new_hider(then, entries, used, user)
      }
    }
  }
}

proof fn edit_keeps_names(before: Ledger, pass: Pass, hidden_since: Map<BlockId, Revision>) {
  require pass.now == before.revision + 1, pass.follows_from(before.entries)
  require pass.keeps_names(before.entries), pass.is_noted_in(before.hidden_since, hidden_since)
  claim names_are_dated(before.history + [pass.above], pass.above, hidden_since)

  prove every user, entry in pass.above {
    every revision in entry.due_since..pass.now {
      every used: BlockId {
        if (hidden_since.get(used) else 0) <= revision {
          has_no_new_hider(before.history[revision], pass.above, used, user)
        }
      }
    }
  } by {
    if pass.above.has(used) {
      prove has_no_new_hider(before.history[revision], before.entries, used, user)
      prove has_no_new_hider(before.entries, pass.above, used, user)
    }
  }
}

proof fn edit_keeps_verified_uses(before: Ledger, pass: Pass) {
  require pass.now == before.revision + 1, pass.follows_from(before.entries)
  require pass.keeps_names(before.entries)
  claim verified_uses_are_current(before.history + [pass.above], pass.above)
}

proof fn answer_keeps_names(before: Ledger, after: File, block: BlockId) {
  require differ_only_in_answer(before.entries, after, block), after.has(block)
  require if after[block].verdict is some(verdict) and verdict.is_verified {
    after[block].due_since <= verdict.revision <= before.revision
      and every id in after[block].used {
        before.entries.has(id) and before.usable_since(id) <= verdict.revision
      }
  }

  claim names_are_dated(before.history, after, before.hidden_since)
  claim verified_uses_are_current(before.history, after)

  same_blocks_same_names(before.entries, after, block)
  prove every user, entry in after {
    if entry.verdict is some(verdict) and verdict.is_verified {
      every used in entry.used {
        has_no_new_hider(before.history[verdict.revision], before.entries, used, user)
      }
    }
  }
}

proof fn same_blocks_same_names(before: File, after: File, block: BlockId) {
  require differ_only_in_answer(before, after, block)
  claim every upper: BlockId {
    every lower: BlockId {
      comes_before(after, upper, lower) == comes_before(before, upper, lower) and every name: Text {
        both_declare(after, name, upper, lower) == both_declare(before, name, upper, lower)
      }
    }
  }
}
