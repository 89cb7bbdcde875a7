// Finds the blocks that share a name because of an edit. A new declaration can hide an earlier
// one, or make a later one a duplicate, though no check has ever used it.

import ./reports { Block, BlockId }

pub type Clashes {
  // For each name that's watched, this has the blocks met so far that declare it.
  declarers: Map<Text, List<BlockId>>,
  // The blocks that a later one has clashed with.
  pub readonly hidden: Set<BlockId> = Set(),
  pub readonly watched: ProofOnly<List<Text>>,
}
  claim every name in @watched { @declarers.has(name) }

// For each of the block's watched names, the next block to declare it will find a clash.
pub spec fn Clashes.has_met(self, block: Block) -> Bool {
  every name in block.names {
    if @watched.has(name) {
      @declarers.get(name) is some(ids)
        and not ids.is_empty()
        and (ids.has(block.id) or @hidden.has(block.id))
    }
  }
}

pub spec fn share_any_of(names: [Text], one: Block, other: Block) -> Bool {
  any name in one.names { other.names.has(name) and names.has(name) }
}

pub fn Clashes.watching(names: [Text]) -> Clashes {
  claim result.watched == names and result.hidden.is_empty()

  Clashes { declarers: Map.of(names, name => (name, List<BlockId>())), watched: proof_only(names) }
}

// Returns the blocks met so far that share a watched name with this one.
fn Clashes.namesakes(self, block: Block) -> List<BlockId> {
  claim every name in block.names {
    if @declarers.get(name) is some(ids) {
      every id in ids { result.has(id) }
    }
  }

  var namesakes = List<BlockId>()
  for name in block.names {
    if @declarers.get(name) is some(ids) { namesakes.extend(ids) }
  }

  namesakes
}

// Call this for each block, from the top. Returns whether it clashes with one above. It can't if
// the edit has changed nothing so far.
pub fn Clashes.meet(edit self, block: Block, may_clash: Bool) -> Bool {
  claim may_clash or (not result and identical(@hidden, old @hidden))
  claim identical(@watched, old @watched) and every id in old @hidden { @hidden.has(id) }
  claim @has_met(block)
  claim every other: Block {
    if (old self).has_met(other) {
      @has_met(other)
        and if may_clash and share_any_of(@watched, other, block) {
          result and @hidden.has(other.id)
        }
    }
  }

  namesakes: List<BlockId> = if may_clash { @namesakes(block) } else { [] }
  @hidden.extend(namesakes)
  spec before = @declarers
  for at, name in block.names {
    invariant every each: Text {
      if before.get(each) is some(was) {
        @declarers.get(each) is some(ids)
          and (every id in was { ids.has(id) or @hidden.has(id) })
          and if block.names[..at].has(each) { ids.has(block.id) } else { ids == was }
      }
    }

    edit ids = @declarers.get(name) else continue

    // Hidden blocks are forgotten, so that many blocks of one name don't take quadratic time.
    if may_clash { ids.clear() }
    ids.push(block.id)
  }

  not namesakes.is_empty()
}
