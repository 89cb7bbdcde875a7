// Works out what the server should do next.

import ./agenda { Agenda }
import ./ledger { Entry, Ledger }
import ./reports { BlockId, CheckId, View }
import ./workers { Workers }

// What to show beside a block. A verdict names its check, so the server can show its messages.
pub type Status = waiting | checking | verified(CheckId) | failed(CheckId)

pub data Display { block: BlockId, status: Status }

// Asks for a check of the block at `position`. It has to read the file as it is now, whatever
// edits come later, and has to be answered exactly once, even if it's canceled.
pub data Check { id: CheckId, block: BlockId, position: Size }

// What the server should do before its next report.
pub data Instructions {
  // The blocks that are new or whose status has changed, in the order of the file.
  display: List<Display>,
  // The checks to interrupt. Each keeps its worker until its answer is reported.
  cancel: List<CheckId>,
  // The checks to start, with the most urgent first. There's a free worker for each.
  check: List<Check>,
}

pub fn instruct(
  ledger: Ledger,
  view: View,
  edit workers: Workers,
  edit shown: Map<BlockId, Status>,
) -> Instructions {
  var cancel = workers.cancel_unwanted(ledger)
  agenda = Agenda.new(ledger, view)
  var waiting = waiting_positions(ledger, workers)
  check = start_checks(edit workers, ledger, agenda, edit waiting)
  cancel.append(workers.make_way(waiting, ledger, agenda))
  Instructions { display: update_display(edit shown, ledger, workers), cancel, check }
}

fn status_of(entry: Entry, workers: Workers) -> Status {
  match entry.verdict {
    some(verdict) if verdict.is_verified => :verified(verdict.job.check)
    some(verdict) => :failed(verdict.job.check)
    none => if workers.is_checking(entry.block.id) { :checking } else { :waiting }
  }
}

fn waiting_positions(ledger: Ledger, workers: Workers) -> List<Size> {
  var waiting = List<Size>()
  for position in 0..ledger.entries.size {
    if status_of(ledger.entries.value_at(position), workers) == :waiting { waiting.push(position) }
  }

  waiting
}

fn start_checks(
  edit workers: Workers,
  ledger: Ledger,
  agenda: Agenda,
  edit waiting: List<Size>,
) -> List<Check> {
  var checks = List<Check>()
  while workers.has_room() {
    position = agenda.take_first(edit waiting) else break
    block = ledger.entries.key_at(position)
    checks.push(Check { id: workers.start(block, ledger.revision), block, position })
  }

  checks
}

fn update_display(
  edit shown: Map<BlockId, Status>,
  ledger: Ledger,
  workers: Workers,
) -> List<Display> {
  var changes = List<Display>()
  for block, entry in ledger.entries {
    status = status_of(entry, workers)
    if shown.get(block) == status { continue }
    shown[block] = status
    changes.push(Display { block, status })
  }

  changes
}
