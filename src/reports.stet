// What the editor server reports, and why a report may be refused.

// The server's name for a block. It stays the same while the block is edited or moved.
pub type BlockId = distinct Int

// Identifies one run of the checker. A scheduler never gives out the same one twice.
pub type CheckId = distinct Int

// Stands for a piece of text, as a hash of it does. Different texts must have different ones.
pub type Fingerprint = u64

pub type Content =
  // Users can unfold a definition, so all of its text counts as its statement.
  | definition(Fingerprint)
  // Users of a theorem see its statement, and never its proof.
  | theorem(statement: Fingerprint, proof: Fingerprint)

// One definition or theorem, and the names that it declares.
pub data Block { id: BlockId, names: List<Text>, content: Content }

// Puts `blocks` in place of those at the positions from `start` up to, but not including, `end`.
// It may include blocks that haven't changed, or even the whole file.
pub data Edit { start: Size, end: Size, blocks: List<Block> }

// The blocks at the positions from `start` up to, but not including, `end` are visible. The cursor
// is in the block at its position, which needn't be visible, or just after the last block.
pub data View { start: Size, end: Size, cursor: Size }

// How a check ended.
pub type Answer =
  // The block is right, given the statements of these earlier blocks. They have to include each one
  // that its own text refers to.
  | verified(List<BlockId>)
  // The block is wrong, or the checker crashed on it. It had used these earlier blocks by then.
  | failed(List<BlockId>)
  // The check was interrupted, even if by killing the checker, so the block still needs one.
  | stopped

pub spec fn Answer.listed(self) -> [BlockId] {
  match self {
    :verified(used) | :failed(used) => used
    :stopped => []
  }
}

// Why a report was refused. A refused report changes nothing.
pub type Problem =
  // The edit's range runs backward, or past the end of the file.
  | edit_outside_file
  // The visible range runs backward, or it or the cursor is past the end of the file.
  | view_outside_file
  // The edit would leave two blocks with this id.
  | duplicate_block(BlockId)
  // This check was never asked for, or has been answered already.
  | not_running(CheckId)
  // The answer says that this block was used, but it didn't come before the one that was checked.
  | not_earlier(BlockId)
  // The position to recheck from is past the end of the file.
  | recheck_outside_file

Problem is Shown {
  fn text(self) -> Text {
    match self {
      :edit_outside_file => "the edit's range isn't inside the file"
      :view_outside_file => "the view isn't inside the file"
      :duplicate_block(id) => "two blocks would have the id {Int(id)}"
      :not_running(id) => "check {Int(id)} isn't running"
      :not_earlier(id) => "block {Int(id)} doesn't come before the block that was checked"
      :recheck_outside_file => "the position to recheck from isn't inside the file"
    }
  }
}

// Why a saved value was refused. The server can start a new scheduler instead.
pub type LoadProblem =
  // It was saved with another fingerprint for the checker.
  | other_checker
  // It's empty, or its end is missing.
  | cut_short
  | damaged

LoadProblem is Shown {
  fn text(self) -> Text {
    match self {
      :other_checker => "the saved answers are from another version of the checker"
      :cut_short => "the saved answers are cut short"
      :damaged => "the saved answers are damaged"
    }
  }
}

// What a block's users can see of it.
pub data Statement { names: List<Text>, is_definition: Bool, text: Fingerprint }

pub spec fn Block.statement(self) -> Statement {
  match @content {
    :definition(text) => Statement { names: @names, is_definition: true, text }
    :theorem(text, _) => Statement { names: @names, is_definition: false, text }
  }
}

// The fingerprint of all that a block's users can see.
pub fn Block.stated_text(self) -> Fingerprint {
  match @content {
    :definition(text) | :theorem(text, _) => text
  }
}

pub fn Block.proof_text(self) -> Fingerprint? {
  if @content is :theorem(_, text) { text } else { none }
}

pub fn Block.states(self, statement: Statement) -> Bool {
  claim result == (@statement() == statement)

  @stated_text() == statement.text
    and @is_definition() == statement.is_definition
    and @names == statement.names
}

pub fn Block.copy_statement(self) -> Statement {
  claim result == @statement()

  Statement { names: @names, is_definition: @is_definition(), text: @stated_text() }
}

// Says whether two versions of a block look the same to its users.
pub fn Block.has_same_statement(self, other: Block) -> Bool {
  claim result == (@statement() == other.statement())

  @names == other.names and match @content {
    :definition(_) => @content == other.content
    :theorem(statement, _) => other.content is :theorem(theirs, _) and statement == theirs
  }
}

pub fn Block.is_definition(self) -> Bool { @content is :definition(_) }

pub fn Edit.fits(self, block_count: Int) -> Bool { @start <= @end <= block_count }

pub fn View.fits(self, block_count: Int) -> Bool {
  // The claims on which reports are accepted call this, so a slip here would get past them.
  claim result == (@start <= @end and max(@end, @cursor) <= block_count)

  @start <= @end <= block_count and @cursor <= block_count
}
