// Finds the blocks that have no name and the same statement, so that only their places tell them
// apart.

import ./digests { Digest }
import ./ledger { File }
import ./reports { Block }

// For each statement that nameless blocks share, this has the position of the second.
pub type Twins { seconds: Map<Digest, Size> }

pub fn Twins.new(file: File) -> Twins {
  var seen = Set<Digest>(), seconds = Map<Digest, Size>()
  for position in 0..file.size {
    block = file.value_at(position).block
    if not block.names.is_empty() { continue }
    statement = digests.of_statement_in(block)
    if not seen.add(statement) and not seconds.has(statement) { seconds[statement] = position }
  }

  Twins { seconds }
}

// Returns the position from which there are two blocks like this one, if it's a twin.
pub fn Twins.second_of(self, block: Block) -> Size? {
  if block.names.is_empty() { @seconds.get(digests.of_statement_in(block)) } else { none }
}
