// The terms that the ledger's claims are stated in.

part of ledger

// A fresh verdict is dated by a check of this block, and no failure is brought back.
spec fn Verdict.is_about(self, block: BlockId) -> Bool {
  match @source {
    :fresh(job) => job.block == block and job.revision == @revision
    :remembered(_) => @is_verified
  }
}

spec fn Entry.is_dated_by(self, latest: Revision) -> Bool {
  @due_since <= latest
    and @stated_since <= latest
    and @scope_since <= latest
    and if @verdict is some(verdict) {
      verdict.is_about(@block.id) and @due_since <= verdict.revision <= latest
    }
}

pub spec fn uses_are_above(entries: File) -> Bool {
  every id, entry in entries {
    every used in entry.used {
      entries.position(used) is some(upper)
        and entries.position(id) is some(lower)
        and upper < lower
    }
  }
}

pub spec fn Ledger.had_text(self, revision: Revision, block: Block) -> Bool {
  @history.get(revision) is some(file) and file.get(block.id) is some(then) and then.block == block
}

pub spec fn Ledger.had_statement(self, revision: Revision, block: Block) -> Bool {
  @history.get(revision) is some(file)
    and file.get(block.id) is some(then)
    and then.block.statement() == block.statement()
}

// The same statements were above the block then, in the same order.
pub spec fn Ledger.had_scope(self, revision: Revision, id: BlockId) -> Bool {
  @history.get(revision) is some(file) and has_same_scope(file, @entries, id)
}

pub spec fn has_same_scope(one: File, other: File, id: BlockId) -> Bool {
  other.position(id) is some(at) and one.position(id) == at and has_same_outline(one, other, at)
}

spec fn both_declare(file: File, name: Text, upper: BlockId, lower: BlockId) -> Bool {
  comes_before(file, upper, lower)
    and file[upper].block.names.has(name)
    and file[lower].block.names.has(name)
}

// No block above this one has come to declare one of its names.
pub spec fn has_no_new_duplicate(then: File, now: File, block: BlockId) -> Bool {
  every upper: BlockId {
    every name: Text {
      if both_declare(now, name, upper, block) { both_declare(then, name, upper, block) }
    }
  }
}

// No block has come to stand between a block and its user, with one of that block's names.
pub spec fn has_no_new_hider(then: File, now: File, used: BlockId, user: BlockId) -> Bool {
  every hider: BlockId {
    every name: Text {
      if both_declare(now, name, used, hider) and comes_before(now, hider, user) {
        both_declare(then, name, used, hider) and comes_before(then, hider, user)
      }
    }
  }
}

// The block's own names, and those of the blocks that it used, have no clash that's new since then.
pub spec fn Ledger.had_names(self, revision: Revision, block: BlockId) -> Bool {
  @history.get(revision) is some(then)
    and @entries.get(block) is some(entry)
    and has_no_new_duplicate(then, @entries, block)
    and every used in entry.used { has_no_new_hider(then, @entries, used, block) }
}

// The blocks that a statement may take its meaning from, going by the file at `revision`, when it
// first passed a check. It's only for proofs. A Ground, in meanings.stet, is the same idea at run
// time, with meanings in place of blocks so that it outlasts them. `bases_after` and
// `Glossary.learn` follow one rule, but no claim ties them together.
pub data Basis { revision: Revision, blocks: List<BlockId> }

pub type Bases = SpecMap<BlockId, Basis>

// A definition may rest on anything that its check used, and a theorem's statement on any
// definition. What a later check of the same statement passes without was only there for a proof.
pub spec fn Ledger.bases_after(self, block: BlockId, used: [BlockId]) -> Bases {
  entry = @entries.get(block) else return @bases
  @bases.with_entry(
    block,
    if entry.is_meaning_known and @bases.get(block) is some(basis) {
      Basis { ..basis, blocks: basis.blocks.filter(id => used.has(id)) }
    } else {
      Basis {
        revision: @revision,
        blocks: @entries.keys().filter(id => used.has(id) and may_rest_on(@entries, block, id)),
      }
    },
  )
}

spec fn may_rest_on(file: File, block: BlockId, used: BlockId) -> Bool {
  file.get(block) is some(entry)
    and file.get(used) is some(other)
    and (entry.block.statement().is_definition or other.block.statement().is_definition)
}

// The block stated then what it does now, and that meant the same: either nothing above it differs,
// or the same goes for each block in its basis, none of which has been hidden from it.
pub spec fn Ledger.had_meaning(self, revision: Revision, id: BlockId) -> Bool {
  decreases @entries.position(id) else 0

  entry = @entries.get(id) else return false
  if not @had_statement(revision, entry.block) { return false }
  if not has_no_new_duplicate(@history[revision], @entries, id) { return false }
  if @had_scope(revision, id) { return true }

  // A basis that was learned later only counts if nothing above the block had changed by then.
  basis = @bases.get(id) else return false
  first = min(revision, basis.revision)
  basis.revision <= @revision
    and has_same_scope(@history[first], @history[basis.revision], id)
    and every since in first..=@revision {
      @had_statement(since, entry.block) and every used in basis.blocks {
        comes_before(@entries, used, id)
          and has_no_new_hider(@history[since], @entries, used, id)
          and @had_meaning(since, used)
      }
    }
}

// The answer lists only blocks that came earlier in the file that its check was given.
pub spec fn Ledger.is_possible(self, job: Job, answer: Answer) -> Bool {
  @history.get(job.revision) is some(file) and lists_only_earlier(file, job.block, answer)
}

// The block that an edit leaves at a position.
pub spec fn Ledger.spliced(self, change: Edit, position: Int) -> Block? {
  blocks = @entries.entry_list().map(pair => pair.value.block)
  if not change.start <= change.end <= blocks.size { return none }
  (blocks[..change.start] + change.blocks + blocks[change.end..]).get(position)
}

// The edit's range is inside the file, and it leaves no two blocks with one id.
pub spec fn Ledger.allows(self, change: Edit) -> Bool {
  size = @entries.size - (change.end - change.start) + change.blocks.size
  change.start <= change.end <= @entries.size and every lower in 0..size {
    every upper in 0..lower { @spliced(change, upper)?.id != @spliced(change, lower)?.id }
  }
}

// The file has the blocks that the edit leaves.
pub spec fn Ledger.is_spliced(self, change: Edit, file: File) -> Bool {
  file.size == @entries.size - (change.end - change.start) + change.blocks.size
    and every at in 0..file.size { file.value_at(at).block == @spliced(change, at) }
}

// The file is the one that the edit describes, and it's the history's next revision.
pub spec fn Ledger.is_after_edit(self, before: Ledger, change: Edit) -> Bool {
  @revision == before.revision + 1
    and identical(@history, before.history + [@entries])
    and identical(@bases, before.bases)
    and before.is_spliced(change, @entries)
}

// The file is the same. Above the position nothing has changed, and from there down nothing is
// known, and no earlier check counts.
pub spec fn Ledger.is_after_renewal(self, before: Ledger, position: Int) -> Bool {
  before.history.is_prefix_of(@history)
    and identical(@bases, before.bases)
    and @entries.size == before.entries.size
    and every at in 0..@entries.size {
      entry = @entries.value_at(at)
      was = before.entries.value_at(at)
      if at < position {
        entry == was
      } else {
        entry.block == was.block
          and entry.verdict is none
          and entry.used.is_empty()
          and not entry.is_meaning_known
          and entry.due_since > before.revision
      }
    }
}

// The file and its history are the same, whatever is known about its blocks.
pub spec fn Ledger.has_same_file(self, before: Ledger) -> Bool {
  @revision == before.revision
    and identical(@history, before.history)
    and @entries.size == before.entries.size
    and (every id: BlockId { @entries.position(id) == before.entries.position(id) })
    and every id, entry in @entries { before.entries.get(id)?.block == entry.block }
}

pub spec fn Ledger.knows_the_same(self, before: Ledger, id: BlockId) -> Bool {
  @entries.get(id) == before.entries.get(id) and @bases.get(id) == before.bases.get(id)
}

pub spec fn Ledger.can_take(self, recalls: Recalls) -> Bool {
  every block, recall in recalls {
    @can_bring_back(block)
      and recall.used.all_distinct(id => id)
      and every id in recall.used { comes_before(@entries, id, block) }
  }
}

// The block is just as it would be if a check that began now had passed, and listed the same.
pub spec fn Ledger.has_recalled(self, before: Ledger, id: BlockId, recall: Recall) -> Bool {
  @entries.get(id) is some(entry)
    and entry.verdict
      == Verdict { revision: @revision, is_verified: true, source: :remembered(recall.check) }
    and entry.used == recall.used
    and @bases.get(id) is some(basis)
    and before.bases_after(id, recall.used).get(id) is some(due)
    and basis.revision == due.revision
    and every other: BlockId { basis.blocks.has(other) == due.blocks.has(other) }
}

// These answers have come back, to blocks that the last edit touched and left with no verdict.
pub spec fn Ledger.has_brought_back(self, before: Ledger, recalls: Recalls) -> Bool {
  @has_same_file(before) and every id, _ in before.entries {
    match recalls.get(id) {
      some(recall) => before.can_bring_back(id) and @has_recalled(before, id, recall)
      none => @knows_the_same(before, id)
    }
  }
}

// The file has a block at this position with the same id and the same statement.
pub spec fn has_same_place(file: File, block: Block, at: Int) -> Bool {
  file.position(block.id) == at and file.value_at(at).block.statement() == block.statement()
}

// Two files begin with the same `count` statements, whatever their proofs.
pub spec fn has_same_outline(one: File, other: File, count: Int) -> Bool {
  count <= other.size and every at in 0..count { has_same_place(one, other.value_at(at).block, at) }
}

pub spec fn differ_only_in_proofs(one: File, other: File) -> Bool {
  one.size == other.size and has_same_outline(one, other, other.size)
}

// Each edit since the job began has changed only the proofs of other blocks.
pub spec fn Ledger.is_undisturbed(self, job: Job) -> Bool {
  @entries.get(job.block) is some(entry) and every revision in job.revision..@revision {
    @had_text(revision, entry.block) and not changes_outline(@history, revision + 1)
  }
}

// The edit that made this revision changed more than proofs.
pub spec fn changes_outline(history: [File], revision: Int) -> Bool {
  0 < revision < history.size
    and not differ_only_in_proofs(history[revision - 1], history[revision])
}

// The edit leaves the same blocks in the same order, with the same statements.
pub spec fn Ledger.is_proof_edit(self, change: Edit) -> Bool {
  change.start + change.blocks.size == change.end
    and change.end <= @entries.size
    and every offset, block in change.blocks {
      was = @entries.value_at(change.start + offset).block
      block.id == was.id and block.statement() == was.statement()
    }
}

pub spec fn Ledger.has_same_text(self, other: Ledger, id: BlockId) -> Bool {
  @entries.get(id) is some(mine)
    and other.entries.get(id) is some(theirs)
    and mine.block == theirs.block
}

// Each block whose own text is the same is just as it was.
pub spec fn spares_unedited(before: File, after: File) -> Bool {
  every id, entry in after {
    before.get(id) is some(was) and (entry.block != was.block or entry == was)
  }
}

pub spec fn comes_before(file: File, upper: BlockId, lower: BlockId) -> Bool {
  file.position(upper) is some(first) and file.position(lower) is some(second) and first < second
}

// However a block has been edited, it's known to use just what it did before, if that's still
// above.
pub spec fn keeps_uses(before: File, after: File) -> Bool {
  every id, entry in after {
    every used: BlockId {
      entry.used.has(used)
        == (before.get(id) is some(was) and was.used.has(used) and comes_before(after, used, id))
    }
  }
}

// The block is known to use all that the answer listed, even if it failed. A check that passes
// replaces what was known, and any other adds to it.
pub spec fn Ledger.has_learned(self, before: Ledger, block: BlockId, answer: Answer) -> Bool {
  @entries.get(block) is some(entry) and before.entries.get(block) is some(was) and {
    listed = answer.listed()
    is_verified = entry.verdict is some(verdict) and verdict.is_verified
    if lists_only_earlier(@entries, block, answer) {
      every used: BlockId {
        entry.used.has(used)
          == ((used != block and listed.has(used)) or (not is_verified and was.used.has(used)))
      }
    } else {
      entry == was
    }
  }
}

pub spec fn lists_only_earlier(file: File, block: BlockId, answer: Answer) -> Bool {
  every used in answer.listed() { used == block or comes_before(file, used, block) }
}

// The block has the same text, and each block that it was known to use is still above it, with the
// same statement.
pub spec fn has_same_reading(before: File, after: File, id: BlockId) -> Bool {
  before.get(id) is some(was)
    and after.get(id) is some(entry)
    and entry.block == was.block
    and every used in was.used {
      comes_before(after, used, id)
        and before.get(used) is some(other)
        and after[used].block.statement() == other.block.statement()
    }
}

// The blocks above an edit are just as they were.
pub spec fn spares_above(change: Edit, before: File, after: File) -> Bool {
  change.start <= min(before.size, after.size)
    and every at in 0..change.start { after.value_at(at) == before.value_at(at) }
}

// Each verdict is one that its block already had, with the same uses.
pub spec fn Ledger.has_no_new_verdict(self, before: Ledger) -> Bool {
  every id, entry in @entries {
    entry.verdict is none
      or (before.entries.get(id) is some(was)
        and was.verdict == entry.verdict
        and was.used == entry.used)
  }
}

// The file is the same, and the only verdict that can be new is the one that the job answered.
pub spec fn Ledger.is_after_answer(self, before: Ledger, job: Job, answer: Answer) -> Bool {
  @revision == before.revision
    and identical(@history, before.history)
    and identical(
      @bases,
      if before.wants(job) and @is_verified(job.block) {
        before.bases_after(job.block, @entries[job.block].used)
      } else {
        before.bases
      },
    )
    and @entries.size == before.entries.size
    and (every id: BlockId { @entries.position(id) == before.entries.position(id) })
    and every id, entry in @entries {
      before.entries.get(id) is some(was)
        and was.block == entry.block
        and (entry == was
          or (id == job.block
            and was.verdict is none
            and before.wants(job)
            and entry.is_answered_by(job, answer)))
    }
}

pub spec fn Ledger.is_verified(self, block: BlockId) -> Bool {
  @entries.get(block) is some(entry) and entry.verdict is some(verdict) and verdict.is_verified
}

pub spec fn Entry.is_answered_by(self, job: Job, answer: Answer) -> Bool {
  verdict = @verdict else return true
  verdict.source == :fresh(job) and match answer {
    :verified(used) => verdict.is_verified and every id in used { id == @block.id or @used.has(id) }
    :failed(_) => not verdict.is_verified
    :stopped => false
  }
}
