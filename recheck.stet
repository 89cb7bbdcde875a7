// Decides which definitions and proofs an editor should recheck after each edit.
//
// The server keeps the text, the checker and its worker threads. It reports edits, the visible
// region and answers to a Scheduler, and carries out the Instructions that each report returns.

import ./src/instructions { Instructions, Status, instruct }
import ./src/ledger { Ledger }
import ./src/reports { Answer, BlockId, CheckId, Edit, Problem, View }
import ./src/workers { WorkerCount, Workers }

// Schedules the checks of one file.
pub type Scheduler {
  ledger: Ledger,
  workers: Workers,
  view: View,
  // What the server was last told to display for each block.
  shown: Map<BlockId, Status>,
}

// Starts with an empty file. To open one, report an edit that inserts all of its blocks.
export fn Scheduler.new(worker_count: WorkerCount) -> Scheduler {
  Scheduler {
    ledger: Ledger.new(),
    workers: Workers.new(worker_count),
    view: View { start: 0, end: 0, cursor: 0 },
    shown: Map(),
  }
}

// Reports an edit, and the view of the file as it is after that edit.
export fn Scheduler.report_edit(edit self, change: Edit, view: View) -> Instructions fails Problem {
  if not change.fits(@ledger.entries.size) { fail :edit_outside_file }
  if not view.fits(@ledger.size_after(change)) { fail :view_outside_file }

  @ledger.apply(change)
  @view = view
  @shown.retain((id, _) => @ledger.entries.has(id))
  instruct(@ledger, @view, edit @workers, edit @shown)
}

// Reports that the user has scrolled, or moved the cursor.
export fn Scheduler.report_view(edit self, view: View) -> Instructions fails Problem {
  if not view.fits(@ledger.entries.size) { fail :view_outside_file }

  @view = view
  instruct(@ledger, @view, edit @workers, edit @shown)
}

// Reports that a check has ended, and that its worker is free. An answer about outdated text is
// discarded. If the report is refused, the check still counts as running.
export fn Scheduler.report_answer(edit self, check: CheckId, answer: Answer) -> Instructions
    fails Problem {
  index = @workers.find(check) else fail :not_running(check)

  @ledger.record(@workers.runs[index].job, answer)
  @workers.release(index)
  instruct(@ledger, @view, edit @workers, edit @shown)
}

// Returns what's shown for a block, or none if it isn't in the file.
export fn Scheduler.status(self, block: BlockId) -> Status? { @shown.get(block) }
