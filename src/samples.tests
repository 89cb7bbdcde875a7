// Short ways to write blocks in tests. Each block is named after its id.

import ./reports { Answer, Block, BlockId, Edit, Fingerprint }

pub fn definition(id: Int, text: Fingerprint = 0) -> Block {
  Block { id: BlockId(id), names: ["b{id}"], content: :definition(text) }
}

pub fn theorem(id: Int, statement: Fingerprint = 0, proof: Fingerprint = 0) -> Block {
  Block { id: BlockId(id), names: ["b{id}"], content: :theorem(statement, proof) }
}

pub fn insertion(at: Size, blocks: [Block]) -> Edit { Edit { start: at, end: at, blocks } }

pub fn replacement(at: Size, block: Block) -> Edit {
  Edit { start: at, end: at + 1, blocks: [block] }
}

pub fn removal(at: Size) -> Edit { Edit { start: at, end: at + 1, blocks: [] } }

pub fn verified(used: [Int] = []) -> Answer { :verified(used.map(id => BlockId(id))) }

pub fn failed(used: [Int] = []) -> Answer { :failed(used.map(id => BlockId(id))) }
