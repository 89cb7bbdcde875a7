// What the editor server reports, and why a report may be refused.

// The server's name for a block. It stays the same while the block is edited or moved.
pub type BlockId = distinct Int

// Stands for a piece of text, as a hash of it does. Different texts must have different ones.
pub type Fingerprint = u64

pub type Content =
  // Users can unfold a definition, so all of its text counts as its statement.
  | definition(Fingerprint)
  // Users of a theorem see its statement, and never its proof.
  | theorem(statement: Fingerprint, proof: Fingerprint)

// One definition or theorem, and the names that it declares.
pub data Block { id: BlockId, names: List<Text>, content: Content }

// Puts `blocks` in place of those at the positions from `start` up to, but not including, `end`.
// It may include blocks that haven't changed, or even the whole file.
pub data Edit { start: Size, end: Size, blocks: List<Block> }

// Why a report was refused. A refused report changes nothing.
pub type Problem =
  // The edit's range runs backward, or past the end of the file.
  | edit_outside_file
  // The edit would leave two blocks with this id.
  | duplicate_block(BlockId)

Problem is Shown {
  fn text(self) -> Text {
    match self {
      :edit_outside_file => "the edit's range isn't inside the file"
      :duplicate_block(id) => "two blocks would have the id {Int(id)}"
    }
  }
}

// Says whether two versions of a block look the same to its users.
pub fn Block.has_same_statement(self, other: Block) -> Bool {
  @names == other.names and match @content {
    :definition(_) => @content == other.content
    :theorem(statement, _) => other.content is :theorem(theirs, _) and statement == theirs
  }
}
