// Decides which definitions and proofs an editor should recheck after each edit.
//
// The server keeps the text, the checker and its worker threads. It reports edits, the visible
// region and answers to a Scheduler, and carries out the Instructions that each report returns.

import ./src/agenda { Agenda }
import ./src/ledger { Entry, Ledger }
import ./src/reports { Answer, BlockId, CheckId, Edit, Problem, View }
import ./src/workers { WorkerCount, Workers }

// What to show beside a block. A verdict names its check, so the server can show its messages.
pub type Status = waiting | checking | verified(CheckId) | failed(CheckId)

pub data Display { block: BlockId, status: Status }

// Asks for a check of the block at `position`. It has to read the file as it is now, whatever
// edits come later, and has to be answered exactly once, even if it's canceled.
pub data Check { id: CheckId, block: BlockId, position: Size }

// What the server should do before its next report.
pub data Instructions {
  // The blocks that are new or whose status has changed, in the order of the file.
  display: List<Display>,
  // The checks to interrupt. Each keeps its worker until its answer is reported.
  cancel: List<CheckId>,
  // The checks to start, with the most urgent first. There's a free worker for each.
  check: List<Check>,
}

// Schedules the checks of one file.
pub type Scheduler {
  ledger: Ledger,
  workers: Workers,
  view: View,
  // What the server was last told to display for each block.
  shown: Map<BlockId, Status>,
}

// Starts with an empty file. To open one, report an edit that inserts all of its blocks.
export fn Scheduler.new(worker_count: WorkerCount) -> Scheduler {
  Scheduler {
    ledger: Ledger.new(),
    workers: Workers.new(worker_count),
    view: View { start: 0, end: 0, cursor: 0 },
    shown: Map(),
  }
}

// Reports an edit, and the view of the file as it is after that edit.
export fn Scheduler.report_edit(edit self, change: Edit, view: View) -> Instructions fails Problem {
  if not change.fits(@ledger.entries.size) { fail :edit_outside_file }
  if not view.fits(@ledger.size_after(change)) { fail :view_outside_file }

  @ledger.apply(change)
  @view = view
  @shown.retain((id, _) => @ledger.entries.has(id))
  @instruct()
}

// Reports that the user has scrolled, or moved the cursor.
export fn Scheduler.report_view(edit self, view: View) -> Instructions fails Problem {
  if not view.fits(@ledger.entries.size) { fail :view_outside_file }

  @view = view
  @instruct()
}

// Reports that a check has ended, and that its worker is free. An answer about outdated text is
// discarded. If the report is refused, the check still counts as running.
export fn Scheduler.report_answer(edit self, check: CheckId, answer: Answer) -> Instructions
    fails Problem {
  index = @workers.find(check) else fail :not_running(check)

  @ledger.record(@workers.runs[index].job, answer)
  @workers.release(index)
  @instruct()
}

// Returns what's shown for a block, or none if it isn't in the file.
export fn Scheduler.status(self, block: BlockId) -> Status? { @shown.get(block) }

fn Scheduler.instruct(edit self) -> Instructions {
  var cancel = @workers.cancel_unwanted(@ledger)
  agenda = Agenda.new(@ledger, @view)
  var waiting = waiting_positions(@ledger, @workers)
  check = start_checks(edit @workers, @ledger, agenda, edit waiting)
  cancel.append(@workers.make_way(waiting, @ledger, agenda))
  Instructions { display: update_display(edit @shown, @ledger, @workers), cancel, check }
}

fn status_of(entry: Entry, workers: Workers) -> Status {
  match entry.verdict {
    some(verdict) if verdict.is_verified => :verified(verdict.job.check)
    some(verdict) => :failed(verdict.job.check)
    none => if workers.is_checking(entry.block.id) { :checking } else { :waiting }
  }
}

fn waiting_positions(ledger: Ledger, workers: Workers) -> List<Size> {
  var waiting = List<Size>()
  for position in 0..ledger.entries.size {
    if status_of(ledger.entries.value_at(position), workers) == :waiting { waiting.push(position) }
  }

  waiting
}

fn start_checks(
  edit workers: Workers,
  ledger: Ledger,
  agenda: Agenda,
  edit waiting: List<Size>,
) -> List<Check> {
  var checks = List<Check>()
  while workers.has_room() {
    position = agenda.take_first(edit waiting) else break
    block = ledger.entries.key_at(position)
    checks.push(Check { id: workers.start(block, ledger.revision), block, position })
  }

  checks
}

fn update_display(
  edit shown: Map<BlockId, Status>,
  ledger: Ledger,
  workers: Workers,
) -> List<Display> {
  var changes = List<Display>()
  for block, entry in ledger.entries {
    status = status_of(entry, workers)
    if shown.get(block) == status { continue }
    shown[block] = status
    changes.push(Display { block, status })
  }

  changes
}
