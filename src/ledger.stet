// Keeps the blocks of a file, and what's known about each one as the file is edited.

import ./reports { Block, BlockId, Edit, Problem }

// The number of edits so far.
pub type Revision = Int

pub data Entry {
  block: Block,
  // A check that began before this revision says nothing about this block.
  due_since: Revision,
  // A check that began before this revision saw another statement here.
  stated_since: Revision,
  // The last revision that added, removed, moved or restated a block above this one.
  scope_since: Revision,
}

pub type Ledger {
  pub readonly revision: Revision = 0,
  // These are in the order of the file.
  pub readonly entries: Map<BlockId, Entry> = Map(),
}

pub fn Ledger.new() -> Ledger { Ledger {} }

// Returns how many blocks the file would have after an edit.
pub fn Ledger.size_after(self, change: Edit) -> Int {
  @entries.size - (change.end - change.start) + change.blocks.size
}

fn Ledger.block_after(self, change: Edit, position: Int) -> read Block {
  offset = position - change.start
  if offset < 0 { return @entries.value_at(position).block }
  if offset < change.blocks.size { return change.blocks[offset] }
  @entries.value_at(change.end + (offset - change.blocks.size)).block
}

// A block depends only on those above it, so one pass from the top finds all that an edit affects.
pub fn Ledger.apply(edit self, change: Edit) fails Problem {
  if not change.start <= change.end <= @entries.size { fail :edit_outside_file }

  now = @revision + 1
  var above = Map<BlockId, Entry>(), is_scope_changed = false
  for position in 0..@size_after(change) {
    block = @block_after(change, position)
    if above.has(block.id) { fail :duplicate_block(block.id) }

    var entry = @entry_for(block, now)
    if @entries.position(block.id) != position { is_scope_changed = true }
    if is_scope_changed { entry.scope_since = now }
    if entry.stated_since == now { is_scope_changed = true }
    above[block.id] = entry
  }

  @entries = above
  @revision = now
}

// Returns a block's entry, allowing only for changes to its own text.
fn Ledger.entry_for(self, block: Block, now: Revision) -> Entry {
  previous = @entries.get(block.id)
    else return Entry { block, due_since: now, stated_since: now, scope_since: now }

  var entry = copy previous
  if block != previous.block {
    entry.block = block
    entry.due_since = now
    if not block.has_same_statement(previous.block) { entry.stated_since = now }
  }

  entry
}
