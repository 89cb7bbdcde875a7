// A small editor for examples, and the blocks that they're played with. Each block is visible, and
// the cursor is on the first.

import /recheck { Scheduler }
import /src/instructions { Check, Instructions, Status }
import /src/reports { Answer, Block, CheckId, Edit, View }
import /src/samples { definition, named, theorem, with_new_ids }
import /src/workers { WorkerCount }

pub const def_d = named(definition(0), ["D"])
pub const lemma_l = named(theorem(1), ["L"])
pub const user_u = named(theorem(2), ["U"])
pub const other_x = named(theorem(3), ["X"])
pub const def_e = named(definition(4), ["E"])
pub const other_y = named(theorem(5), ["Y"])

pub const checker: u64 = 7

pub data Editor {
  scheduler: Scheduler,
  file: List<Block> = [],
  running: List<Check> = [],
  // The names that each block's answer lists.
  uses: Map<Text, List<Text>> = Map.of_pairs([("L", ["D"]), ("U", ["L"])]),
}

// Returns an editor that has opened these blocks, and has had no answer yet.
pub fn Editor.opened(blocks: [Block], worker_count: WorkerCount = 8) -> Editor {
  var editor = Editor { scheduler: Scheduler.new(worker_count) }
  editor.splice(0, 0, blocks)
  editor
}

// Returns an editor with two workers, in which D, L, U and X are verified by the checks 0 to 3.
pub fn Editor.new() -> Editor {
  var editor = Editor.opened([def_d, lemma_l, user_u, other_x], 2)
  expect editor.settle() == "D L U X"
  editor
}

// Returns an editor that has loaded this value, and has yet to open a file.
pub fn Editor.loaded(saved: [u8], worker_count: WorkerCount = 2) -> Editor {
  Editor { scheduler: Scheduler.load(saved, worker_count, checker) }
}

pub fn Editor.save(self) -> List<u8> { @scheduler.save(checker) }

// Returns a second editor, which has loaded what this one remembers and opened a file with new ids.
pub fn Editor.reopened(self, blocks: [Block], worker_count: WorkerCount = 2) -> Editor {
  var editor = Editor { ..Editor.loaded(@save(), worker_count), uses: @uses }
  editor.splice(0, 0, with_new_ids(blocks))
  editor
}

fn Editor.obey(edit self, take instructions: Instructions) -> ignorable Instructions {
  @running.extend(instructions.check)
  instructions
}

pub fn Editor.splice(edit self, start: Size, end: Size, blocks: [Block]) -> ignorable Instructions {
  @file = @file[..start] + blocks + @file[end..]
  view = View { start: 0, end: @file.size, cursor: 0 }
  @obey(@scheduler.report_edit(Edit { start, end, blocks }, view))
}

pub fn Editor.put(edit self, at: Size, block: Block) -> ignorable Instructions {
  @splice(at, at + 1, [block])
}

pub fn Editor.recheck(edit self, position: Size) { @obey(@scheduler.report_recheck(position)) }

// Ends the running check at this index. The oldest comes first.
pub fn Editor.answer(edit self, index: Int, answer: Answer) {
  check = @running.remove(index)
  @obey(@scheduler.report_answer(check.id, answer))
}

// Lets one running check pass, and returns the name of its block.
pub fn Editor.pass(edit self, index: Int) -> Text {
  position = @running[index].position
  name = copy @file[position].names[0]
  used = (@uses.get(name) else []).filter_map(wanted => {
    @file[..position].last_where(above => above.names.has(wanted))?.id
  })

  @answer(index, :verified(used))
  name
}

// Lets every check pass, and returns the names of their blocks.
pub fn Editor.settle(edit self) -> ignorable Text {
  var names = List<Text>()
  while not @running.is_empty() { names.push(@pass(0)) }
  names.join(" ")
}

pub fn Editor.statuses(self) -> List<Status> {
  @file.filter_map(block => @scheduler.status(block.id))
}

pub fn verified_by(checks: [Int]) -> List<Status> { checks.map(id => Status.verified(CheckId(id))) }
