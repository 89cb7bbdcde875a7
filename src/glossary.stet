// Says which meaning each block of the open file has, and learns more of it from each answer.

import ./digests { Digest }
import ./ledger { File, Ledger }
import ./meanings { Lacks, Meaning, MeaningId, Meanings, Table, keeps_statements }
import ./reports { BlockId }
import ./twins { Twins }

pub type Glossary {
  // These include the meanings that only remembered answers refer to.
  pub readonly meanings: Meanings,
  // The digest of the file's outline, down to each block.
  pub readonly outlines: List<Digest> = [],
  // A block keeps one meaning until it's restated. So what a check shows about that meaning also
  // serves the answers that listed the block before then.
  current: Map<BlockId, MeaningId> = Map(),
  twins: Twins = Twins.new(Map()),
}

// The meanings that an edit has taken from their blocks, and what's lacking for most of them.
pub data Ended { ids: List<MeaningId> = [], lacks: Lacks = Map() }

// A meaning that's true of a block, and the blocks that its parts are true of, if it has parts.
pub data Sighting { meaning: MeaningId, block: BlockId, parts: List<BlockId>? }

pub spec fn Sighting.is_in(self, table: Table, file: File) -> Bool {
  names_statement(table, @meaning, file, @block)
    and if @parts is some(parts) {
      every each in parts { file.has(each) }
    }
}

// The meaning has the statement of this block.
pub spec fn names_statement(table: Table, id: MeaningId, file: File, block: BlockId) -> Bool {
  table.get(id) is some(meaning)
    and file.get(block) is some(entry)
    and meaning.statement == entry.block.statement()
}

pub spec fn Glossary.describes(self, file: File) -> Bool {
  @outlines.size == file.size
    and every block, id in @current { names_statement(@meanings.table, id, file, block) }
}

// That's so of each block that the last edit hasn't restated.
pub spec fn Glossary.can_follow(self, ledger: Ledger) -> Bool {
  every block, id in @current {
    if ledger.has_kept_statement(block) {
      names_statement(@meanings.table, id, ledger.entries, block)
    }
  }
}

// Starts with an empty file.
pub fn Glossary.new(take meanings: Meanings = Meanings.new()) -> Glossary { Glossary { meanings } }

// Forgets all but these meanings, those of the file's blocks, and what's behind them.
pub fn Glossary.keep_only(edit self, listed: [MeaningId]) {
  claim every file: File {
    if (old self).describes(file) { @describes(file) }
  }

  @meanings.keep_only(@current.values() + listed)
}

// Call this after each edit.
pub fn Glossary.follow(edit self, ledger: Ledger) -> ignorable Ended {
  proved require @can_follow(ledger)
  claim @describes(ledger.entries) and identical(@meanings.table, old @meanings.table)

  @outlines = digests.of_outlines(ledger.entries)
  @twins = Twins.new(ledger.entries)
  ended = @current.filter((block, _) => not ledger.has_kept_statement(block))
  if ended.is_empty() { return Ended {} }

  @current.retain((block, _) => not ended.has(block))
  ids = ended.values()
  Ended { ids, lacks: @find_lacks(ended.into_list(), ledger.entries) }
}

// This spares a keystroke from trying the answers that it drops, and all that's behind them.
fn Glossary.find_lacks(self, take ended: List<(BlockId, MeaningId)>, file: File) -> Lacks {
  statements = Set.of(file.map((_, entry) => digests.of_statement_in(entry.block)))

  // Removed blocks go first, and the rest from the top, so a meaning comes after its parts.
  ended.sort_by_int(((block, _)) => file.position(block) else -1)
  var lacks = Lacks()
  for (_, id) in ended {
    statement = @meanings.statement_digest(id)
    if not statements.has(statement) {
      lacks[id] = :statement(statement)
    } else if @meanings.get(id).ground.lack(lacks) is some(need) {
      lacks[id] = need
    }
  }

  lacks
}

// Returns those of these that are worth waiting for: each says what a theorem's statement rests on,
// and no block has it now.
pub fn Glossary.dormant_among(self, ids: [MeaningId]) -> List<MeaningId> {
  if ids.is_empty() { return [] }

  in_use = Set.of(@current.values())
  ids.filter(id => {
    meaning = @meanings.get(id)
    not in_use.has(id) and not meaning.statement.is_definition and meaning.ground is :parts(_)
  })
}

pub fn Glossary.is_current(self, id: MeaningId, block: BlockId) -> Bool {
  @current.get(block) == id
}

// Adds a meaning that ties a block's statement to all that's above it. No block has it as its own.
fn Glossary.add_by_outline(edit self, block: BlockId, file: File) -> MeaningId {
  proved require file.has(block) and @describes(file)
  claim @describes(file) and identical(@outlines, old @outlines)
  claim names_statement(@meanings.table, result, file, block)
  claim keeps_statements(old @meanings.table, @meanings.table)

  outline = @outlines[file.position(block) else never]
  @meanings.add(Meaning {
    statement: file[block].block.copy_statement(),
    ground: :outline(outline),
  })
}

// Returns a block's own meaning, after giving it one if it had none.
fn Glossary.ensure_current(edit self, block: BlockId, file: File) -> MeaningId {
  proved require file.has(block) and @describes(file)
  claim @describes(file) and identical(@outlines, old @outlines)
  claim names_statement(@meanings.table, result, file, block)
  claim keeps_statements(old @meanings.table, @meanings.table)

  if @current.get(block) is some(id) { return id }
  id = @add_by_outline(block, file)
  @current[block] = id
  id
}

// Returns what a block means to a user. If it's one of two twins above that user, only their
// outlines say which one was used.
pub fn Glossary.as_used(edit self, block: BlockId, user: BlockId, file: File) -> MeaningId {
  proved require file.has(block) and @describes(file)
  claim @describes(file) and identical(@outlines, old @outlines)
  claim names_statement(@meanings.table, result, file, block)
  claim keeps_statements(old @meanings.table, @meanings.table)

  has_twin = @twins.second_of(file[block].block) is some(second)
    and file.position(user) is some(position)
    and second < position
  if has_twin { @add_by_outline(block, file) } else { @ensure_current(block, file) }
}

// Notes that a check of a block has passed, having used these blocks. A definition may rest on any
// of them, and a theorem's statement on any that's a definition. Returns the block's meaning.
pub fn Glossary.learn(
  edit self,
  block: BlockId,
  used: [BlockId],
  file: File,
) -> ignorable MeaningId {
  proved require file.has(block) and @describes(file)
  proved require every other in used { file.has(other) }
  claim @describes(file) and identical(@outlines, old @outlines)
  claim keeps_statements(old @meanings.table, @meanings.table)

  var parts = List<MeaningId>()
  for other in used {
    invariant @describes(file) and keeps_statements(old @meanings.table, @meanings.table)

    if file[block].block.is_definition() or file[other].block.is_definition() {
      parts.push(@as_used(other, block, file))
    }
  }

  id = @ensure_current(block, file)
  @meanings.narrow(id, parts)
  id
}

// Adds what an earlier meaning says to the one that its block has now. Do this for its parts first.
pub fn Glossary.adopt(edit self, sighting: Sighting, file: File) {
  proved require sighting.is_in(@meanings.table, file) and @describes(file)
  claim @describes(file) and identical(@outlines, old @outlines)
  claim keeps_statements(old @meanings.table, @meanings.table)

  if not @current.has(sighting.block) { @current[sighting.block] = sighting.meaning }
  if sighting.parts is some(parts) { @learn(sighting.block, parts, file) }
}
