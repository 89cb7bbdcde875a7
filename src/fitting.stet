// Decides which block of a file, if any, a remembered answer fits.

import ./digests { Digest }
import ./directory { Directory, Spot }
import ./ledger { File }
import ./meanings { Lacks, MeaningId, Meanings, Sighting, first_lack }
import ./reports { BlockId, CheckId, Fingerprint, Statement }

// An answer that was shown as verified: the text that its check saw, and what it listed.
pub data Memo {
  statement: Statement,
  proof: Fingerprint?,
  listed: List<MeaningId>,
  // This is none if it was loaded.
  check: CheckId?,
}

// Returns the digest of a statement, an outline or a text. Until an edit touches a block that has
// it, there's no use in trying this answer.
pub fn Memo.need(self, lacks: Lacks) -> Digest {
  first_lack(@listed, lacks) else digests.of_text(digests.of_statement(@statement), @proof)
}

// A block that an answer fits, and the blocks that it listed.
pub data Fit { block: BlockId, used: List<BlockId> }

pub type Fitting {
  directory: Directory,
  // The meanings that are true of a block of the file.
  held: Map<MeaningId, Spot> = Map(),
  // Of the others, this leaves out those that only fail for a clash of names, or for their order.
  pub readonly lacks: Lacks = Map(),
}

// Judges each meaning behind those listed once, however many answers share it.
pub fn Fitting.new(listed: [MeaningId], meanings: Meanings, file: File) -> Fitting {
  proved require meanings.outlines.size == file.size

  var fitting = Fitting { directory: Directory.new(file) }
  var found = List<(MeaningId, Spot)>()
  for id in meanings.behind(listed) {
    statement = meanings.get(id).statement
    match fitting.directory.find(statement, file) {
      some(spot) => found.push((id, spot))
      none => fitting.lacks[id] = digests.of_statement(statement)
    }
  }

  // A meaning's parts have to be above it, so they're judged first.
  found.sort_by_int(((_, spot)) => spot.position)
  for (id, spot) in found { fitting.judge(id, spot, meanings) }
  fitting
}

fn Fitting.judge(edit self, id: MeaningId, spot: Spot, meanings: Meanings) {
  ground = meanings.get(id).ground
  is_held = match ground {
    :outline(digest) => digest == meanings.outlines[spot.position]
    :parts(parts) => @are_seen_from(spot.position, parts)
  }

  if is_held {
    @held[id] = spot
  } else if ground.lack(@lacks) is some(digest) {
    @lacks[id] = digest
  }
}

fn Fitting.are_seen_from(self, user: Size, ids: [MeaningId]) -> Bool {
  ids.all(id => @held.get(id) is some(spot) and spot.is_seen_from(user))
}

// Returns the blocks that these meanings are true of.
fn Fitting.blocks_of(self, ids: [MeaningId], file: File) -> List<BlockId> {
  ids.map(id => file.key_at(@held[id].position))
}

// Returns each earlier meaning that's true of a block again, in the order of the file.
pub fn Fitting.sightings(self, meanings: Meanings, file: File) -> List<Sighting> {
  var sightings = List<Sighting>()
  for meaning, spot in @held {
    block = file.key_at(spot.position)
    if meanings.is_current(meaning, block) { continue }
    parts = if meanings.get(meaning).ground is :parts(ids) { @blocks_of(ids, file) } else { none }
    sightings.push(Sighting { meaning, block, parts })
  }

  sightings
}

pub fn Fitting.fit(self, memo: Memo, file: File) -> Fit? {
  position = (try @directory.find(memo.statement, file)).position
  if file.value_at(position).block.proof_text() != memo.proof { return none }
  if not @are_seen_from(position, memo.listed) { return none }

  // One block can't stand for two that had the same statement.
  used = Set.of(@blocks_of(memo.listed, file)).keys()
  if used.size < memo.listed.size { return none }
  Fit { block: file.key_at(position), used }
}
