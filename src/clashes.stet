// Finds the blocks that share a name because of an edit. A new declaration can hide an earlier
// one, or make a later one a duplicate, though no check has ever used it.

import ./reports { Block, BlockId }

// For each name that's watched, this has the blocks met so far that declare it.
pub type Clashes { declarers: Map<Text, List<BlockId>> }

pub fn Clashes.watching(names: [Text]) -> Clashes {
  Clashes { declarers: Map.of(names, name => (name, List<BlockId>())) }
}

// Returns the blocks met so far that share a watched name with this one.
pub fn Clashes.namesakes(self, block: Block) -> List<BlockId> {
  var namesakes = List<BlockId>()
  for name in block.names {
    if @declarers.get(name) is some(ids) { namesakes.extend(ids) }
  }

  namesakes
}

// Call this for each block, from the top. If its namesakes have been dealt with, they're forgotten,
// so that a file with many blocks of one name doesn't take quadratic time.
pub fn Clashes.meet(edit self, block: Block, forgets_namesakes: Bool) {
  for name in block.names {
    edit ids = @declarers.get(name) else continue
    if forgets_namesakes { ids.clear() }
    ids.push(block.id)
  }
}
