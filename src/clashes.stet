// Finds the blocks that share a name because of an edit. A new declaration can hide an earlier
// one, or make a later one a duplicate, though no check has ever used it.

import ./reports { Block, BlockId }

pub type Clashes {
  // For each name that's watched, this has the blocks met so far that declare it.
  declarers: Map<Text, List<BlockId>>,
  // The blocks that a later one has clashed with.
  pub readonly hidden: Set<BlockId> = Set(),
}

pub fn Clashes.watching(names: [Text]) -> Clashes {
  Clashes { declarers: Map.of(names, name => (name, List<BlockId>())) }
}

// Returns the blocks met so far that share a watched name with this one.
fn Clashes.namesakes(self, block: Block) -> List<BlockId> {
  var namesakes = List<BlockId>()
  for name in block.names {
    if @declarers.get(name) is some(ids) { namesakes.extend(ids) }
  }

  namesakes
}

// Call this for each block, from the top. Returns whether it clashes with one above. It can't if
// the edit has changed nothing so far.
pub fn Clashes.meet(edit self, block: Block, may_clash: Bool) -> Bool {
  claim may_clash or (not result and identical(@hidden, old @hidden))

  namesakes: List<BlockId> = if may_clash { @namesakes(block) } else { [] }
  @hidden.extend(namesakes)
  for name in block.names {
    edit ids = @declarers.get(name) else continue

    // Hidden blocks are forgotten, so that many blocks of one name don't take quadratic time.
    if may_clash { ids.clear() }
    ids.push(block.id)
  }

  not namesakes.is_empty()
}
