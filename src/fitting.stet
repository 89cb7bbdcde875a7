// Decides which block of a file, if any, a remembered answer fits.

import ./digests { Digest }
import ./directory { Directory, Spot }
import ./ledger { File }
import ./meanings { MeaningId, Meanings, Sighting }
import ./reports { BlockId, CheckId, Fingerprint, Statement }

// An answer that was shown as verified: the text that its check saw, and what it listed.
pub data Memo {
  statement: Statement,
  proof: Fingerprint?,
  listed: List<MeaningId>,
  // This is none if it was loaded.
  check: CheckId?,
}

pub fn Memo.text_digest(self) -> Digest {
  digests.of_text(digests.of_statement(@statement), @proof)
}

// A block that an answer fits, and the blocks that it listed.
pub data Fit { block: BlockId, used: List<BlockId> }

pub type Fitting {
  directory: Directory,
  // The meanings that are true of a block of the file.
  held: Map<MeaningId, Spot> = Map(),
  // For most of the others, a statement or an outline that they need and that wasn't found.
  lacking: Map<MeaningId, Digest> = Map(),
}

// Judges each meaning behind those listed once, however many answers share it.
pub fn Fitting.new(listed: [MeaningId], meanings: Meanings, file: File) -> Fitting {
  proved require meanings.outlines.size == file.size

  var fitting = Fitting { directory: Directory.new(file) }
  var found = List<(MeaningId, Spot)>()
  for id in meanings.behind(listed) {
    statement = meanings.get(id).statement
    match fitting.directory.find(statement, file) {
      some(spot) => found.push((id, spot))
      none => fitting.lacking[id] = digests.of_statement(statement)
    }
  }

  // A meaning's parts have to be above it, so they're judged first.
  found.sort_by_int(((_, spot)) => spot.position)
  for (id, spot) in found { fitting.judge(id, spot, meanings) }
  fitting
}

fn Fitting.judge(edit self, id: MeaningId, spot: Spot, meanings: Meanings) {
  match meanings.get(id).ground {
    :outline(digest) if digest == meanings.outlines[spot.position] => @held[id] = spot
    :outline(digest) => @lacking[id] = digest
    :parts(parts) if @are_seen_from(spot.position, parts) => @held[id] = spot
    :parts(parts) => if @first_lack(parts) is some(digest) { @lacking[id] = digest }
  }
}

fn Fitting.are_seen_from(self, user: Size, ids: [MeaningId]) -> Bool {
  ids.all(id => @held.get(id) is some(spot) and spot.is_seen_from(user))
}

fn Fitting.first_lack(self, ids: [MeaningId]) -> Digest? {
  @lacking.get(try ids.first_where(id => @lacking.has(id)))
}

// Returns the blocks that these meanings are true of.
fn Fitting.blocks_of(self, ids: [MeaningId], file: File) -> List<BlockId> {
  ids.map(id => file.key_at(@held[id].position))
}

// Returns each meaning that's true of a block, in the order of the file.
pub fn Fitting.sightings(self, meanings: Meanings, file: File) -> List<Sighting> {
  @held.map((meaning, spot) => Sighting {
    meaning,
    block: file.key_at(spot.position),
    parts: if meanings.get(meaning).ground is :parts(parts) {
      @blocks_of(parts, file)
    } else {
      none
    },
  })
}

pub fn Fitting.fit(self, memo: Memo, file: File) -> Fit? {
  position = (try @directory.find(memo.statement, file)).position
  if file.value_at(position).block.proof_text() != memo.proof { return none }
  if not @are_seen_from(position, memo.listed) { return none }

  // One block can't stand for two that had the same statement.
  used = Set.of(@blocks_of(memo.listed, file)).keys()
  if used.size < memo.listed.size { return none }
  Fit { block: file.key_at(position), used }
}

// Returns the digest of a statement, an outline or a text. Until an edit touches a block that has
// it, there's no use in trying this answer again.
pub fn Fitting.need_of(self, memo: Memo) -> Digest {
  @first_lack(memo.listed) else memo.text_digest()
}
