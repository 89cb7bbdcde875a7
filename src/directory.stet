// Finds the block of a file that has a given statement, and how far down its names are its own.

import ./ledger { File }
import ./reports { Fingerprint, Statement }

// A block with no name is known by its statement.
type Label = name(Text) | nameless(is_definition: Bool, text: Fingerprint)

pub type Directory {
  // The positions of the first two blocks that have each label.
  firsts: Map<Label, Size> = Map(),
  seconds: Map<Label, Size> = Map(),
}

// No other block above `end` has one of the names of the block at `position`.
pub spec fn has_names_to_itself(file: File, position: Int, end: Int) -> Bool {
  0 <= position < end <= file.size and every other in 0..end {
    every name in file.value_at(position).block.names {
      other == position or not file.value_at(other).block.names.has(name)
    }
  }
}

// A block, and how far down it has its names to itself.
pub data Spot { position: Size, end: Size }

pub fn Spot.is_seen_from(self, user: Size) -> Bool { @position < user < @end }

spec fn Directory.has_noted(self, name: Text, position: Int) -> Bool {
  @firsts.get(:name(name)) is some(first)
    and (first == position or (@seconds.get(:name(name)) is some(second) and second <= position))
}

spec fn Directory.is_within(self, count: Int) -> Bool {
  (every _, first in @firsts { first < count }) and every _, second in @seconds { second < count }
}

spec fn Directory.has_noted_above(self, count: Int, file: File) -> Bool {
  count <= file.size and every position in 0..count {
    every name in file.value_at(position).block.names { @has_noted(name, position) }
  }
}

pub spec fn Directory.lists(self, file: File) -> Bool {
  @is_within(file.size) and @has_noted_above(file.size, file)
}

pub fn Directory.new(file: File) -> Directory {
  claim result.lists(file)

  var directory = Directory {}
  for position in 0..file.size {
    invariant directory.is_within(position) and directory.has_noted_above(position, file)

    block = file.value_at(position).block
    for at, name in block.names {
      invariant directory.is_within(position + 1) and directory.has_noted_above(position, file)
      invariant every done in block.names[..at] { directory.has_noted(done, position) }

      directory.add(:name(name), position)
    }

    if block.names.is_empty() {
      directory.add(:nameless(block.is_definition(), block.stated_text()), position)
    }
  }

  directory
}

fn Directory.add(edit self, take label: Label, position: Size) {
  match @firsts.get(label) {
    none => _ = @firsts.put(label, position)
    some(first) => if first != position and not @seconds.has(label) { @seconds[label] = position }
  }
}

// Returns none if no block has the statement, or if it shares a name with one above it.
pub fn Directory.find(self, statement: Statement, file: File) -> Spot? {
  proved require @lists(file)
  claim if result is some(spot) {
    has_names_to_itself(file, spot.position, spot.end)
      and file.value_at(spot.position).block.statement() == statement
  }

  label: Label = match statement.names.first() {
    some(name) => :name(name)
    none => :nameless(statement.is_definition, statement.text)
  }

  position = try @firsts.get(label)
  if not file.value_at(position).block.states(statement) { return none }

  var end = @seconds.get(label) else file.size
  for at, name in statement.names {
    invariant end <= file.size and every done in statement.names[..at] {
      if @seconds.get(:name(done)) is some(second) { end <= second }
    }

    end = min(end, @seconds.get(:name(name)) else file.size)
  }

  if position < end { Spot { position, end } } else { none }
}
