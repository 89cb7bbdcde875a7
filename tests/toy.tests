// A toy proof language, and a checker for it that works everything out from the text. It shares
// nothing with the scheduler.

import /src/reports { Answer, BlockId }

// A name means the nearest block above that declares it, except that this one can't be declared
// twice. So both kinds of language are tried.
const reserved_name = 0

pub data Statement { name: Int, is_definition: Bool, mentions: List<Int>, wording: Int }
pub data Body { cites: List<Int>, is_sound: Bool }
pub data Source { id: BlockId, statement: Statement, body: Body }

fn resolve(file: [Source], position: Int, name: Int) -> Int? {
  file[..position].find_last_where(source => source.statement.name == name)
}

pub fn has_shared_name(file: [Source]) -> Bool {
  Set.of(file.map(source => source.statement.name)).size < file.size
}

// Like a checker with a cache, this reports only what the block itself names. It stops at the first
// error.
pub fn check(file: [Source], position: Int) -> Answer {
  source = file[position]
  name = source.statement.name
  if name == reserved_name and resolve(file, position, name) is not none { return :failed([]) }

  var used = List<BlockId>()
  for index, wanted in source.statement.mentions + source.body.cites {
    found = file[resolve(file, position, wanted) else return :failed(used)]
    is_mention = index < source.statement.mentions.size
    if is_mention and not found.statement.is_definition { return :failed(used) }
    used.push(found.id)
  }

  if source.body.is_sound { :verified(used) } else { :failed(used) }
}

// Spells out what a block states, with each definition behind it unfolded.
pub fn meaning(file: [Source], position: Int) -> Text {
  source = file[position]
  if source.statement.is_definition { return reading(file, position) }

  definitions = source.statement.mentions
    .filter_map(name => resolve(file, position, name))
    .filter(found => file[found].statement.is_definition)
  "{source.statement} {definitions.map(found => meaning(file, found))}"
}

// Spells out all that a check of a block relies on. Ids and positions aren't part of it.
pub fn reading(file: [Source], position: Int) -> Text {
  source = file[position]
  meanings = (source.statement.mentions + source.body.cites).map(name => {
    if resolve(file, position, name) is some(found) { meaning(file, found) } else { "missing" }
  })

  "{source.statement} {source.body} {meanings}"
}

// Returns all that later blocks can see of these, which is everything but the proofs of theorems.
pub fn outline(file: [Source]) -> List<(BlockId, Statement, Body?)> {
  file.map(
    source => (
      source.id,
      source.statement,
      if source.statement.is_definition { source.body } else { none },
    )
  )
}

// Spells out a block and the statements above it, without their ids.
pub fn surroundings(file: [Source], position: Int) -> Text {
  above = outline(file[..position])
    .map(((_, statement, body)) => (statement, body else Body { cites: [], is_sound: true }))
  "{above} {file[position].statement} {file[position].body}"
}

// Returns the positions of a block and of all that it uses to any depth, if each of them passes.
pub fn cone(file: [Source], position: Int) -> List<Int>? {
  var reached: List<Int> = [position]
  for at in reverse 0..=position {
    if not reached.has(at) { continue }
    :verified(used) = check(file, at) else return none
    for id in used {
      reached.push_unique(try file.find_where(source => source.id == id))
    }
  }

  reached
}

// Returns the positions of the blocks that a statement takes its meaning from, if its check passes,
// and lists no other definition. Such an answer shows just what the statement needs.
pub fn plain_grounds(file: [Source], position: Int) -> List<Int>? {
  source = file[position]
  if check(file, position) is not :verified(_) { return none }

  mentioned = source.statement.mentions.filter_map(name => resolve(file, position, name))
  cited = source.body.cites.filter_map(name => resolve(file, position, name))
  if source.statement.is_definition { return mentioned + cited }
  if cited.any(at => file[at].statement.is_definition and not mentioned.has(at)) { return none }
  mentioned
}

// Spells out those blocks, in any order and without their ids.
pub fn texts_at(file: [Source], positions: [Int]) -> Text {
  positions.map(at => "{file[at].statement} {file[at].body}").sorted().join(" ")
}
