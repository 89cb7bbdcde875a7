// Hashes that stand for statements, whatever their ids. Some are saved, so they must never change.

import xxh { xxh64 }
import ./ledger { File }
import ./reports { Block, Fingerprint, Statement }

pub type Digest = u64

fn of_parts(names: [Text], is_definition: Bool, text: Fingerprint) -> Digest {
  var digest = joined(u64(Int(is_definition)), text)
  for name in names { digest = xxh64(name, seed: digest) }
  digest
}

fn joined(first: u64, second: u64) -> Digest { xxh64(second.le_bytes(), seed: first) }

pub fn of_statement(statement: Statement) -> Digest {
  of_parts(statement.names, statement.is_definition, statement.text)
}

pub fn of_statement_in(block: Block) -> Digest {
  of_parts(block.names, block.is_definition(), block.stated_text())
}

pub fn of_text(statement: Digest, proof: Fingerprint?) -> Digest { joined(statement, proof else 0) }

// Stands for a block's coming to have this statement, or to mean something else by it.
pub fn of_restating(statement: Digest) -> Digest { joined(0, statement) }

// Returns a digest for each block, of its statement and all those above it, in order.
pub fn of_outlines(file: File) -> List<Digest> {
  claim result.size == file.size

  var outlines = List<Digest>(), outline: Digest = 0
  for _, entry in file {
    outline = joined(outline, of_statement_in(entry.block))
    outlines.push(outline)
  }

  outlines
}
