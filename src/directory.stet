// Finds the block of a file that has a given statement, and how far down its names are its own.

import ./ledger { File }
import ./reports { Fingerprint, Statement }

// A block with no name is known by its statement.
type Label = name(Text) | nameless(is_definition: Bool, text: Fingerprint)

pub type Directory {
  // The positions of the first two blocks that have each label.
  firsts: Map<Label, Size> = Map(),
  seconds: Map<Label, Size> = Map(),
}

// No other block above `end` has one of the names of the block at `position`.
pub data Spot { position: Size, end: Size }

pub fn Spot.is_seen_from(self, user: Size) -> Bool { @position < user < @end }

pub fn Directory.new(file: File) -> Directory {
  var directory = Directory {}
  for position in 0..file.size {
    block = file.value_at(position).block
    for name in block.names { directory.add(:name(name), position) }
    if block.names.is_empty() {
      directory.add(:nameless(block.is_definition(), block.stated_text()), position)
    }
  }

  directory
}

fn Directory.add(edit self, take label: Label, position: Size) {
  match @firsts.get(label) {
    none => _ = @firsts.put(label, position)
    some(first) => if first != position and not @seconds.has(label) { @seconds[label] = position }
  }
}

// Returns none if no block has the statement, or if it shares a name with one above it.
pub fn Directory.find(self, statement: Statement, file: File) -> Spot? {
  label: Label = match statement.names.first() {
    some(name) => :name(name)
    none => :nameless(statement.is_definition, statement.text)
  }

  position = try @firsts.get(label)
  if not file.value_at(position).block.states(statement) { return none }

  var end = @seconds.get(label) else file.size
  for name in statement.names { end = min(end, @seconds.get(:name(name)) else file.size) }
  if position < end { Spot { position, end } } else { none }
}
