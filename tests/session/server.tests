// Plays the editor's server: it keeps the text, the checks and the screen, and carries out each
// instruction. It only expects that those can be carried out, on the workers that it has.

import /recheck { Scheduler }
import /src/instructions { Instructions, Status }
import /src/reports { Answer, Block, BlockId, CheckId, Edit, View }
import ../toy { Source }
import ./author { Change }

const checker: u64 = 7

// A check, with the file as it was when the check began.
pub data Task { file: List<Source>, position: Int, is_canceled: Bool = false }

pub fn Task.block(self) -> BlockId { @file[@position].id }

pub fn is_verified(status: Status) -> Bool { status is :verified(_) | :loaded }

pub fn is_verdict(status: Status) -> Bool { status is not :waiting | :checking }

pub type Server {
  pub readonly scheduler: Scheduler,
  pub readonly worker_count: Int,
  // The busy workers beyond that number, each of which goes when a check ends.
  pub readonly extra_workers: Int = 0,
  pub readonly file: List<Source> = [],
  pub readonly view: View = View { start: 0, end: 0, cursor: 0 },
  // Every check that this scheduler has asked for, and those of them that haven't ended.
  pub readonly tasks: Map<CheckId, Task> = Map(),
  pub readonly running: List<CheckId> = [],
  pub readonly screen: Map<BlockId, Status> = Map(),
  fingerprints: Map<Text, u64> = Map(),
}

pub fn Server.new(worker_count: Int) -> Server {
  Server { scheduler: Scheduler.new(worker_count), worker_count }
}

pub fn Server.position(self, id: BlockId) -> Int? { @file.find_where(source => source.id == id) }

pub fn Server.is_above(self, upper: BlockId, lower: BlockId) -> Bool {
  @position(upper) is some(first) and @position(lower) is some(second) and first < second
}

pub fn Server.status_at(self, position: Int) -> Status { @screen[@file[position].id] }

pub fn Server.verdicts(self) -> Map<BlockId, Status> {
  @screen.filter((_, status) => is_verdict(status))
}

pub fn Server.is_visible(self, position: Int) -> Bool { @view.start <= position < @view.end }

pub fn Server.is_busy(self) -> Bool { @running.size == @worker_count + @extra_workers }

// Returns the block of each running check that hasn't been canceled.
pub fn Server.active_blocks(self) -> List<BlockId> {
  @running
    .map(check => @tasks[check])
    .filter(task => not task.is_canceled)
    .map(task => task.block())
}

fn Server.fingerprint(edit self, text: Str) -> u64 {
  unused = u64(@fingerprints.size)
  @fingerprints.get_or_insert(text, unused)
}

fn Server.block(edit self, source: Source) -> Block {
  statement = @fingerprint("{source.statement}")
  whole = @fingerprint("{source.statement} {source.body}")
  Block {
    id: source.id,
    names: ["n{source.statement.name}"],
    content: if source.statement.is_definition {
      :definition(whole)
    } else {
      :theorem(statement, whole)
    },
  }
}

// Makes a change, and reports either its range or the whole file.
pub fn Server.apply(edit self, change: Change, view: View, is_whole: Bool) -> Instructions {
  file = change.applied_to(@file)
  reported = if is_whole { Change { start: 0, end: @file.size, sources: file } } else { change }
  @file = file
  @view = view
  @screen.retain((id, _) => file.any(source => source.id == id))

  blocks = reported.sources.map(source => @block(source))
  @obey(@scheduler.report_edit(Edit { start: reported.start, end: reported.end, blocks }, view))
}

pub fn Server.scroll(edit self, view: View) -> Instructions {
  @view = view
  @obey(@scheduler.report_view(view))
}

pub fn Server.recheck(edit self, position: Int) -> Instructions {
  @obey(@scheduler.report_recheck(position))
}

pub fn Server.use_workers(edit self, count: Int) -> Instructions {
  @worker_count = count
  @extra_workers = max(@running.size - count, 0)
  @obey(@scheduler.report_workers(count))
}

pub fn Server.answer(edit self, check: CheckId, answer: Answer) -> Instructions {
  @running.retain(other => other != check)
  if @extra_workers > 0 { @extra_workers -= 1 }
  @obey(@scheduler.report_answer(check, answer))
}

pub fn Server.save(self) -> List<u8> { @scheduler.save(checker) }

// Closes the file, and starts a new scheduler from what this one remembers.
pub fn Server.restart(edit self) {
  self = Server {
    scheduler: Scheduler.load(@save(), @worker_count, checker),
    worker_count: @worker_count,
    view: @view,
    fingerprints: @fingerprints,
  }
}

fn Server.obey(edit self, take instructions: Instructions) -> Instructions {
  for display in instructions.display {
    expect @screen.put(display.block, display.status) != display.status
  }

  for check in instructions.cancel {
    expect @running.has(check) and not @tasks[check].is_canceled
    @tasks[check].is_canceled = true
  }

  for check in instructions.check {
    expect not @tasks.has(check.id) and @file[check.position].id == check.block
    @tasks[check.id] = Task { file: @file, position: check.position }
    @running.push(check.id)
  }

  expect @running.size <= @worker_count + @extra_workers
  instructions
}
