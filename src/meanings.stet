// Describes statements by their text and the definitions behind them, with no ids or positions, so
// that a description outlasts its block.

import ./digests { Digest }
import ./ledger { File, Ledger }
import ./reports { BlockId, Statement }
import ./waiting { Need }

pub type MeaningId = distinct Int

// What a statement takes its meaning from.
pub type Ground =
  // No check of it has passed, so it may rest on anything in the outline that ends with it.
  | outline(Digest)
  | parts(List<MeaningId>)

pub data Meaning { statement: Statement, ground: Ground }

// A meaning that's true of a block, and the blocks that its parts are true of, if it has parts.
pub data Sighting { meaning: MeaningId, block: BlockId, parts: List<BlockId>? }

pub spec fn Sighting.is_in(self, table: Table, file: File) -> Bool {
  names_statement(table, @meaning, file, @block)
    and if @parts is some(parts) {
      every each in parts { file.has(each) }
    }
}

pub type Table = Map<MeaningId, Meaning>

// For a meaning that isn't true of the file, this has a statement or an outline that it needs.
pub type Lacks = Map<MeaningId, Need>

pub fn first_lack(ids: [MeaningId], lacks: Lacks) -> Need? {
  lacks.get(try ids.first_where(id => lacks.has(id)))
}

// Returns what's most likely to be lacking, if this ground isn't found under its statement.
pub fn Ground.lack(self, lacks: Lacks) -> Need? {
  match self {
    :outline(digest) => :outline(digest)
    :parts(parts) => first_lack(parts, lacks)
  }
}

// The meanings that an edit has taken from their blocks, and what's lacking for most of them.
pub data Ended { ids: List<MeaningId> = [], lacks: Lacks = Map() }

pub type Meanings {
  pub readonly table: Table,
  // A statement may have all the names of the imports, so it's hashed once, and not for each user.
  statement_digests: Map<MeaningId, Digest>,
  // The digest of the file's outline, down to each block.
  pub readonly outlines: List<Digest> = [],
  // A block keeps one meaning until it's restated. So what a check shows about that meaning also
  // serves the answers that listed the block before then.
  current: Map<BlockId, MeaningId> = Map(),
  // For each statement that blocks with no name share, this has the position of the second.
  twins: Map<Digest, Size> = Map(),
  next_id: Int = 0,
}
  claim every id, meaning in @table {
    @statement_digests.get(id) == digests.of_statement(meaning.statement)
  }

// The meaning has the statement of this block.
pub spec fn names_statement(table: Table, id: MeaningId, file: File, block: BlockId) -> Bool {
  table.get(id) is some(meaning)
    and file.get(block) is some(entry)
    and meaning.statement == entry.block.statement()
}

pub spec fn Meanings.describes(self, file: File) -> Bool {
  @outlines.size == file.size
    and every block, id in @current { names_statement(@table, id, file, block) }
}

// That's so of each block that the last edit hasn't restated.
pub spec fn Meanings.can_follow(self, ledger: Ledger) -> Bool {
  every block, id in @current {
    if ledger.has_kept_statement(block) { names_statement(@table, id, ledger.entries, block) }
  }
}

pub spec fn keeps_statements(before: Table, after: Table) -> Bool {
  every id, meaning in before { after.get(id)?.statement == meaning.statement }
}

pub fn Meanings.new(take table: Table = Map()) -> Meanings {
  var statement_digests = Map<MeaningId, Digest>()
  for id, meaning in table {
    statement_digests[id] = digests.of_statement(meaning.statement)
  }

  Meanings { table, statement_digests }
}

pub fn Meanings.get(self, id: MeaningId) -> read Meaning {
  @table.get(id) else panic("a meaning is kept while anything refers to it")
}

pub fn Meanings.statement_digest(self, id: MeaningId) -> Digest {
  @statement_digests.get(id) else panic("a meaning is kept while anything refers to it")
}

// Returns these meanings and all that are behind them. A chain may be too long for recursion.
pub fn Meanings.behind(self, roots: [MeaningId]) -> Set<MeaningId> {
  claim every id in roots { result.has(id) }

  var found = Set.of(roots), done = 0
  while done < found.size {
    if @get(found.key_at(done)).ground is :parts(parts) { found.extend(parts) }
    done += 1
  }

  found
}

// Forgets all but these meanings, those of the file's blocks, and what's behind them.
pub fn Meanings.keep_only(edit self, listed: [MeaningId]) {
  claim every file: File {
    if (old self).describes(file) { @describes(file) }
  }

  kept = @behind(@current.values() + listed)
  @table.retain((id, _) => kept.has(id))
  @statement_digests.retain((id, _) => kept.has(id))
}

// Call this after each edit. Returns the meanings that it has taken from their blocks.
pub fn Meanings.follow(edit self, ledger: Ledger) -> ignorable Ended {
  proved require @can_follow(ledger)
  claim @describes(ledger.entries) and identical(@table, old @table)

  @outlines = digests.of_outlines(ledger.entries)
  @twins = find_twins(ledger.entries)
  ended = @current.filter((block, _) => not ledger.has_kept_statement(block))
  if ended.is_empty() { return Ended {} }

  @current.retain((block, _) => not ended.has(block))
  ids = ended.values()
  Ended { ids, lacks: @find_lacks(ended.into_list(), ledger.entries) }
}

// Returns those of these that are worth waiting for: each says what a theorem's statement rests on,
// and no block has it now.
pub fn Meanings.dormant_among(self, ids: [MeaningId]) -> List<MeaningId> {
  if ids.is_empty() { return [] }

  in_use = Set.of(@current.values())
  ids.filter(id => {
    meaning = @get(id)
    not in_use.has(id) and not meaning.statement.is_definition and meaning.ground is :parts(_)
  })
}

// Until an edit meets this need, there's no use in trying the meaning.
pub fn Meanings.need(self, id: MeaningId, lacks: Lacks) -> Need {
  lacks.get(id) else :restating(@statement_digest(id))
}

fn find_twins(file: File) -> Map<Digest, Size> {
  var seen = Set<Digest>(), twins = Map<Digest, Size>()
  for position in 0..file.size {
    block = file.value_at(position).block
    if not block.names.is_empty() { continue }
    statement = digests.of_statement_in(block)
    if not seen.add(statement) and not twins.has(statement) { twins[statement] = position }
  }

  twins
}

// This spares a keystroke from trying the answers that it drops, and all that's behind them.
fn Meanings.find_lacks(self, take ended: List<(BlockId, MeaningId)>, file: File) -> Lacks {
  statements = Set.of(file.map((_, entry) => digests.of_statement_in(entry.block)))

  // Removed blocks go first, and the rest from the top, so a meaning comes after its parts.
  ended.sort_by_int(((block, _)) => file.position(block) else -1)
  var lacks = Lacks()
  for (_, id) in ended {
    statement = @statement_digest(id)
    if not statements.has(statement) {
      lacks[id] = :statement(statement)
    } else if @get(id).ground.lack(lacks) is some(need) {
      lacks[id] = need
    }
  }

  lacks
}

pub fn Meanings.is_current(self, id: MeaningId, block: BlockId) -> Bool {
  @current.get(block) == id
}

fn Meanings.insert(edit self, take meaning: Meaning) -> MeaningId {
  claim not (old @table).has(result) and @table.get(result) == old meaning
  claim keeps_statements(old @table, @table)

  // The numbers of meanings that were loaded are skipped.
  while @table.has(MeaningId(@next_id)) { @next_id += 1 }
  id = MeaningId(@next_id)
  @statement_digests[id] = digests.of_statement(meaning.statement)
  @table[id] = meaning
  id
}

// Adds a meaning for a theorem's statement, going only by what one of its answers listed.
pub fn Meanings.infer(edit self, statement: Statement, listed: [MeaningId]) -> MeaningId {
  parts = listed.filter(id => @get(id).statement.is_definition)
  @insert(Meaning { statement, ground: :parts(parts) })
}

// Adds a meaning for a block, which rests on all that's above it.
fn Meanings.add(edit self, block: BlockId, file: File) -> MeaningId {
  proved require file.has(block) and @describes(file)
  claim @describes(file) and identical(@outlines, old @outlines)
  claim names_statement(@table, result, file, block) and keeps_statements(old @table, @table)

  outline = @outlines[file.position(block) else never]
  @insert(Meaning { statement: file[block].block.copy_statement(), ground: :outline(outline) })
}

// Returns what a block of the file means.
fn Meanings.of(edit self, block: BlockId, file: File) -> MeaningId {
  proved require file.has(block) and @describes(file)
  claim @describes(file) and identical(@outlines, old @outlines)
  claim names_statement(@table, result, file, block) and keeps_statements(old @table, @table)

  if @current.get(block) is some(id) { return id }
  id = @add(block, file)
  @current[block] = id
  id
}

// Returns what a block means to a user. If two above that have no name and the same statement, only
// their outlines say which one it used.
pub fn Meanings.as_used(edit self, block: BlockId, user: BlockId, file: File) -> MeaningId {
  proved require file.has(block) and @describes(file)
  claim @describes(file) and identical(@outlines, old @outlines)
  claim names_statement(@table, result, file, block) and keeps_statements(old @table, @table)

  used = file[block].block
  has_twin = used.names.is_empty()
    and @twins.get(digests.of_statement_in(used)) is some(second)
    and file.position(user) is some(position)
    and second < position
  if has_twin { @add(block, file) } else { @of(block, file) }
}

// Notes that a check of a block has passed, having used these blocks. A definition may rest on any
// of them, and a theorem's statement on any that's a definition. Returns the block's meaning.
pub fn Meanings.learn(
  edit self,
  block: BlockId,
  used: [BlockId],
  file: File,
) -> ignorable MeaningId {
  proved require file.has(block) and @describes(file)
  proved require every other in used { file.has(other) }
  claim @describes(file) and identical(@outlines, old @outlines)
  claim keeps_statements(old @table, @table)

  var parts = List<MeaningId>()
  for other in used {
    invariant @describes(file) and keeps_statements(old @table, @table)

    if file[block].block.is_definition() or file[other].block.is_definition() {
      parts.push(@as_used(other, block, file))
    }
  }

  // What any check of this statement has passed without was only there for a proof.
  id = @of(block, file)
  if @get(id).ground is :parts(known) and known != parts {
    needed = Set.of(known.map(each => @statement_digest(each)))
    parts.retain(each => needed.has(@statement_digest(each)))
  }

  @table[id].ground = :parts(parts)
  id
}

// Adds what an earlier meaning says to the one that its block has now. Do this for its parts first.
pub fn Meanings.adopt(edit self, sighting: Sighting, file: File) {
  proved require sighting.is_in(@table, file) and @describes(file)
  claim @describes(file) and identical(@outlines, old @outlines)
  claim keeps_statements(old @table, @table)

  if not @current.has(sighting.block) { @current[sighting.block] = sighting.meaning }
  if sighting.parts is some(parts) { @learn(sighting.block, parts, file) }
}
