// Describes statements by their text and the definitions behind them, with no ids or positions, so
// that a description outlasts its block.

import ./digests { Digest }
import ./ledger { File, Ledger }
import ./reports { BlockId, Statement }

pub type MeaningId = distinct Int

// What a statement takes its meaning from.
pub type Ground =
  // No check of it has passed, so it may rest on anything in the outline that ends with it.
  | outline(Digest)
  | parts(List<MeaningId>)

pub data Meaning { statement: Statement, ground: Ground }

// A meaning that's true of a block, and the blocks that its parts are true of, if it has parts.
pub data Sighting { meaning: MeaningId, block: BlockId, parts: List<BlockId>? }

pub type Table = Map<MeaningId, Meaning>

pub type Meanings {
  pub readonly table: Table,
  // The digest of the file's outline, down to each block.
  pub readonly outlines: List<Digest> = [],
  // A block keeps one meaning until it's restated. So what a check shows about that meaning also
  // serves the answers that listed the block before then.
  current: Map<BlockId, MeaningId> = Map(),
  next_id: Int = 0,
}

pub fn Meanings.new(take table: Table = Map()) -> Meanings { Meanings { table } }

pub fn Meanings.get(self, id: MeaningId) -> read Meaning {
  @table.get(id) else panic("a meaning is kept while anything refers to it")
}

// Returns these meanings and all that are behind them. A chain may be too long for recursion.
pub fn Meanings.behind(self, roots: [MeaningId]) -> Set<MeaningId> {
  var found = Set.of(roots), done = 0
  while done < found.size {
    if @get(found.key_at(done)).ground is :parts(parts) { found.extend(parts) }
    done += 1
  }

  found
}

// Forgets all but these meanings, those of the file's blocks, and what's behind them.
pub fn Meanings.keep_only(edit self, listed: [MeaningId]) {
  kept = @behind(@current.values() + listed)
  @table.retain((id, _) => kept.has(id))
}

// Call this after each edit.
pub fn Meanings.follow(edit self, ledger: Ledger) {
  @outlines = digests.of_outlines(ledger.entries)
  @current.retain((block, _) => {
    ledger.entries.get(block) is some(entry) and entry.stated_since < ledger.revision
  })
}

// Returns what a block of the file means.
pub fn Meanings.of(edit self, block: BlockId, file: File) -> MeaningId {
  proved require file.has(block) and @outlines.size == file.size

  if @current.get(block) is some(id) { return id }

  position = file.position(block) else never

  // The numbers of meanings that were loaded are skipped.
  while @table.has(MeaningId(@next_id)) { @next_id += 1 }
  id = MeaningId(@next_id)
  @table[id] = Meaning {
    statement: file[block].block.copy_statement(),
    ground: :outline(@outlines[position]),
  }

  @current[block] = id
  id
}

// Notes that a check of a block has passed, having used these blocks. A definition may rest on any
// of them, and a theorem's statement on any that's a definition.
pub fn Meanings.learn(edit self, block: BlockId, used: [BlockId], file: File) {
  proved require file.has(block) and @outlines.size == file.size
  proved require every other in used { file.has(other) }

  var parts = List<MeaningId>()
  for other in used {
    if file[block].block.is_definition() or file[other].block.is_definition() {
      parts.push(@of(other, file))
    }
  }

  // What any check of this statement has passed without was only there for a proof.
  id = @of(block, file)
  if @get(id).ground is :parts(known) and known != parts {
    needed = Set.of(known.map(each => digests.of_statement(@get(each).statement)))
    parts.retain(each => needed.has(digests.of_statement(@get(each).statement)))
  }

  @table[id].ground = :parts(parts)
}

// Adds what an earlier meaning says to the one that its block has now. Do this for its parts first.
pub fn Meanings.adopt(edit self, sighting: Sighting, file: File) {
  proved require file.has(sighting.block) and @outlines.size == file.size

  if not @current.has(sighting.block) { @current[sighting.block] = sighting.meaning }
  if sighting.parts is some(parts) { @learn(sighting.block, parts, file) }
}
