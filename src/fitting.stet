// Decides which block of a file, if any, a remembered answer fits.

import ./digests { Digest }
import ./directory { Directory, Spot, has_names_to_itself }
import ./glossary { Glossary, Sighting, names_statement }
import ./ledger { File }
import ./meanings { Lacks, MeaningId, Table, first_lack }
import ./reports { Block, BlockId, CheckId, Fingerprint, Statement }
import ./waiting { Need }

// An answer that was shown as verified: the text that its check saw, and what it listed.
pub data Memo {
  statement: Statement,
  proof: Fingerprint?,
  listed: List<MeaningId>,
  // This is none if it was loaded.
  check: CheckId?,
  // For a theorem, this is what its own statement meant, as all of its proofs so far have shown.
  own: MeaningId? = none,
}

// Returns the meanings that have to be kept for as long as this answer is.
pub fn Memo.meanings(self) -> List<MeaningId> {
  if @own is some(id) { @listed + [id] } else { @listed }
}

// Until an edit meets this need, there's no use in trying the answer.
pub fn Memo.need(self, lacks: Lacks) -> Need {
  first_lack(@listed, lacks) else :text(digests.of_text(digests.of_statement(@statement), @proof))
}

// A block that an answer fits, and the blocks that it listed.
pub data Fit { block: BlockId, used: List<BlockId> }

// The block at this position has the statement and the proof that the answer's check saw, and no
// name of a block above it. `used` has a block above it for each meaning that the answer listed.
pub spec fn Memo.fits(self, fit: Fit, table: Table, outlines: [Digest], file: File) -> Bool {
  file.position(fit.block) is some(position)
    and @is_about(file.value_at(position).block)
    and has_names_to_itself(file, position, position + 1)
    and fit.used.size == @listed.size
    and every index, id in @listed {
      file.position(fit.used[index]) is some(upper)
        and upper < position
        and has_names_to_itself(file, upper, position + 1)
        and is_true_of(upper, id, table, outlines, file)
    }
}

pub spec fn Memo.is_about(self, block: Block) -> Bool {
  @statement == block.statement() and match block.content {
    :definition(_) => @proof is none
    :theorem(_, text) => @proof == text
  }
}

// The memo is of a check of this block, which listed the statements of these others.
pub spec fn Memo.records(self, block: BlockId, used: [BlockId], table: Table, file: File) -> Bool {
  file.get(block) is some(entry)
    and @is_about(entry.block)
    and @listed.size == used.size
    and every index, id in @listed { names_statement(table, id, file, used[index]) }
}

// The block has the meaning's statement. Each of its parts is true of a block above, whose names
// mean no other block here, and so on to any depth.
pub spec fn is_true_of(
  position: Int,
  id: MeaningId,
  table: Table,
  outlines: [Digest],
  file: File,
) -> Bool {
  decreases position

  meaning = table.get(id) else return false
  0 <= position < file.size
    and file.value_at(position).block.statement() == meaning.statement
    and match meaning.ground {
      :outline(digest) => outlines.get(position) == digest
      :parts(parts) => every each in parts {
        any upper in 0..position {
          has_names_to_itself(file, upper, position + 1)
            and is_true_of(upper, each, table, outlines, file)
        }
      }
    }
}

pub type Fitting {
  directory: Directory,
  // The meanings that are true of a block of the file.
  held: Map<MeaningId, Spot> = Map(),
  // Of the others, this leaves out those that only fail for a clash of names, or for their order.
  pub readonly lacks: Lacks = Map(),
}

pub spec fn Fitting.is_right(self, table: Table, outlines: [Digest], file: File) -> Bool {
  @directory.lists(file) and every id, spot in @held {
    has_names_to_itself(file, spot.position, spot.end)
      and is_true_of(spot.position, id, table, outlines, file)
  }
}

// Judges each meaning behind those listed once, however many answers share it.
pub fn Fitting.new(listed: [MeaningId], glossary: Glossary, file: File) -> Fitting {
  proved require glossary.outlines.size == file.size
  claim result.is_right(glossary.meanings.table, glossary.outlines, file)

  var fitting = Fitting { directory: Directory.new(file) }
  var found = List<(MeaningId, Spot)>()
  for id in glossary.meanings.behind(listed) {
    invariant every each in found { is_stated_at(each.1, each.0, glossary.meanings.table, file) }

    match fitting.directory.find(glossary.meanings.get(id).statement, file) {
      some(spot) => found.push((id, spot))
      none => fitting.lacks[id] = :statement(glossary.meanings.statement_digest(id))
    }
  }

  // A meaning's parts have to be above it, so they're judged first.
  found.sort_by_int(((_, spot)) => spot.position)
  for (id, spot) in found { fitting.judge(id, spot, glossary, file) }

  fitting
}

spec fn is_stated_at(spot: Spot, id: MeaningId, table: Table, file: File) -> Bool {
  has_names_to_itself(file, spot.position, spot.end)
    and table.get(id) is some(meaning)
    and meaning.statement == file.value_at(spot.position).block.statement()
}

fn Fitting.judge(edit self, id: MeaningId, spot: Spot, glossary: Glossary, file: File) {
  proved require glossary.outlines.size == file.size
    and is_stated_at(spot, id, glossary.meanings.table, file)
  proved require @is_right(glossary.meanings.table, glossary.outlines, file)
  claim @is_right(glossary.meanings.table, glossary.outlines, file)

  ground = glossary.meanings.get(id).ground
  is_held = match ground {
    :outline(digest) => digest == glossary.outlines[spot.position]
    :parts(parts) => @are_seen_from(spot.position, parts)
  }

  if is_held { @held[id] = spot } else if ground.lack(@lacks) is some(need) { @lacks[id] = need }
}

fn Fitting.are_seen_from(self, user: Size, ids: [MeaningId]) -> Bool {
  ids.all(id => @held.get(id) is some(spot) and spot.is_seen_from(user))
}

// Returns the blocks that these meanings are true of.
fn Fitting.blocks_of(self, ids: [MeaningId], file: File) -> List<BlockId> {
  proved require every _, spot in @held { spot.position < file.size }
  claim result.size == ids.size and every index, id in ids {
    @held.get(id) is some(spot) and file.position(result[index]) == spot.position
  }

  ids.map(
    id => file.key_at((@held.get(id) else panic("a meaning is held after its parts")).position)
  )
}

// Returns each earlier meaning that's true of a block again, in the order of the file.
pub fn Fitting.sightings(self, glossary: Glossary, file: File) -> List<Sighting> {
  proved require @is_right(glossary.meanings.table, glossary.outlines, file)
  claim every each in result { each.is_in(glossary.meanings.table, file) }

  var sightings = List<Sighting>()
  for meaning, spot in @held {
    block = file.key_at(spot.position)
    if glossary.is_current(meaning, block) { continue }
    parts = if glossary.meanings.get(meaning).ground is :parts(ids) {
      @blocks_of(ids, file)
    } else {
      none
    }

    sightings.push(Sighting { meaning, block, parts })
  }

  sightings
}

pub fn Fitting.fit(self, memo: Memo, glossary: Glossary, file: File) -> Fit? {
  proved require @is_right(glossary.meanings.table, glossary.outlines, file)
  claim if result is some(fit) {
    memo.fits(fit, glossary.meanings.table, glossary.outlines, file)
      and fit.used.all_distinct(id => id)
  }

  position = (try @directory.find(memo.statement, file)).position
  if file.value_at(position).block.proof_text() != memo.proof { return none }
  if not @are_seen_from(position, memo.listed) { return none }

  // One block can't stand for two that had the same statement.
  used = @blocks_of(memo.listed, file)
  if Set.of(used).keys() != used { return none }
  Fit { block: file.key_at(position), used }
}
