// Short ways to write reports and read instructions in tests. A block starts out named after its
// id.

import ./instructions { Instructions, Status }
import ./reports { Answer, Block, BlockId, Edit, Fingerprint, View }

pub fn definition(id: Int, text: Fingerprint = 0) -> Block {
  Block { id: BlockId(id), names: ["b{id}"], content: :definition(text) }
}

pub fn theorem(id: Int, statement: Fingerprint = 0, proof: Fingerprint = 0) -> Block {
  Block { id: BlockId(id), names: ["b{id}"], content: :theorem(statement, proof) }
}

pub fn named(block: Block, names: [Text]) -> Block { Block { ..block, names } }

pub fn with_id(block: Block, id: Int) -> Block { Block { ..block, id: BlockId(id) } }

// Returns these blocks as they'd be reported after a paste or a reopening.
pub fn with_new_ids(blocks: [Block]) -> List<Block> {
  blocks.map(block => with_id(block, Int(block.id) + 100))
}

// Gives a definition another text, or a theorem another statement.
pub fn restated(block: Block, text: Fingerprint) -> Block {
  match block.content {
    :definition(_) => Block { ..block, content: :definition(text) }
    :theorem(_, proof) => Block { ..block, content: :theorem(text, proof) }
  }
}

pub fn with_proof(block: Block, proof: Fingerprint) -> Block {
  :theorem(statement, _) = block.content else panic("only a theorem has a proof")
  Block { ..block, content: :theorem(statement, proof) }
}

pub fn insertion(at: Size, blocks: [Block]) -> Edit { Edit { start: at, end: at, blocks } }

pub fn replacement(at: Size, block: Block) -> Edit {
  Edit { start: at, end: at + 1, blocks: [block] }
}

pub fn removal(at: Size) -> Edit { Edit { start: at, end: at + 1, blocks: [] } }

pub fn looking_at(position: Size) -> View {
  View { start: position, end: position + 1, cursor: position }
}

pub fn verified(used: [Int] = []) -> Answer { :verified(used.map(id => BlockId(id))) }

pub fn failed(used: [Int] = []) -> Answer { :failed(used.map(id => BlockId(id))) }

pub const no_instructions = Instructions { display: [], cancel: [], check: [] }

// Returns the id of each block whose check is to start.
pub fn started(told: Instructions) -> List<Int> { told.check.map(check => Int(check.block)) }

// Returns each status that's to be displayed, with its block's id.
pub fn shown(told: Instructions) -> List<(Int, Status)> {
  told.display.map(display => (Int(display.block), display.status))
}
