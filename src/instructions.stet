// Works out what the server should do next.

import ./agenda { Agenda, Tier, is_visible }
import ./ledger { Entry, Job, Ledger }
import ./reports { BlockId, CheckId, View }
import ./workers { Run, Workers, are_canceled }

// What to show beside a block. A verdict names its check, so the server can show its messages.
pub type Status =
  | waiting
  | checking
  | verified(CheckId)
  | failed(CheckId)
  // The block is verified, by an answer from before this scheduler was started.
  | loaded

pub data Display { block: BlockId, status: Status }

// Asks for a check of the block at `position`. It has to read the file as it is now, whatever
// edits come later, and has to be answered exactly once, even if it's canceled.
pub data Check { id: CheckId, block: BlockId, position: Size }

// What the server should do before its next report.
pub data Instructions {
  // The blocks that are new or whose status has changed, in the order of the file.
  display: List<Display>,
  // The checks to interrupt. Each keeps its worker until its answer is reported.
  cancel: List<CheckId>,
  // The checks to start, with the most urgent first. There's a free worker for each.
  check: List<Check>,
}

// The workers have gained just these checks, each of which reads the file as it is now, and is of a
// block that has no verdict.
pub spec fn are_started(checks: [Check], ledger: Ledger, before: Workers, after: Workers) -> Bool {
  after.started.size == before.started.size + checks.size
    and before.started.is_prefix_of(after.started)
    and every index, check in checks {
      after.started[before.started.size + index]
          == Job { check: check.id, block: check.block, revision: ledger.revision }
        and ledger.entries.position(check.block) == check.position
        and ledger.entries.get(check.block) is some(entry)
        and entry.verdict is none
    }
}

// Each run is one that was already under way, or else has a new id.
spec fn has_no_revived_run(before: Workers, after: Workers) -> Bool {
  every index, run in after.runs {
    if index < before.runs.size {
      run.job == before.runs[index].job
    } else {
      Int(run.job.check) >= before.started.size
    }
  }
}

// Each check that hasn't been canceled is one whose answer could still be of use.
pub spec fn has_no_outdated_run(workers: Workers, ledger: Ledger) -> Bool {
  every run in workers.runs { run.is_canceled or ledger.wants(run.job) }
}

spec fn have_no_verdict(positions: [Size], ledger: Ledger) -> Bool {
  every position in positions {
    position < ledger.entries.size and ledger.entries.value_at(position).verdict is none
  }
}

// The block has no verdict, and no check is under way that's meant to give it one.
spec fn needs_check(position: Int, ledger: Ledger, running: [Run]) -> Bool {
  entry = ledger.entries.value_at(position)
  entry.verdict is none and every run in running {
    run.job.block != entry.block.id or run.is_canceled or not ledger.wants(run.job)
  }
}

// Each check is of a different block, and one that needs it.
pub spec fn are_needed(checks: [Check], ledger: Ledger, running: [Run]) -> Bool {
  every later, check in checks {
    check.position < ledger.entries.size
      and needs_check(check.position, ledger, running)
      and every earlier in 0..later { checks[earlier].position != check.position }
  }
}

// Visible blocks go first, and then their prerequisites, each from the cursor outward.
pub spec fn are_most_urgent(
  checks: [Check],
  ledger: Ledger,
  agenda: Agenda,
  running: [Run],
  after: Workers,
) -> Bool {
  every position in 0..ledger.entries.size {
    if needs_check(position, ledger, running) { has_its_turn(position, checks, agenda, after) }
  }
}

// A block is left waiting only if every worker is busy, and it isn't more urgent than any that
// starts.
spec fn has_its_turn(position: Int, checks: [Check], agenda: Agenda, workers: Workers) -> Bool {
  (any check in checks { check.position == position })
    or (workers.are_all_busy()
      and every check in checks { not agenda.is_more_urgent(position, check.position) })
}

// A useful check is canceled if, and only if, blocks of a more urgent tier need its worker. They're
// served by the checks that start, and by the workers whose checks are canceled, unless those
// retire.
pub spec fn gives_way_as_needed(
  checks: [Check],
  ledger: Ledger,
  agenda: Agenda,
  running: [Run],
  after: Workers,
) -> Bool {
  served = checks.size + after.coming_free()
  every index, run in running {
    if not run.is_canceled and ledger.wants(run.job) {
      agenda.tier_of(run.job.block, ledger) is some(tier)
        and after.runs.get(index) is some(now)
        and {
          more_urgent =
            needing_checks(ledger, running).count(position => agenda.preempts(position, tier))
          if now.is_canceled {
            after.are_all_busy() and checks.size < more_urgent and served <= more_urgent
          } else {
            more_urgent <= served
          }
        }
    }
  }
}

// No useful check is canceled while a worker is free, or while its block is visible.
pub spec fn spares_visible(
  cancel: [CheckId],
  ledger: Ledger,
  view: View,
  running: [Run],
  after: Workers,
) -> Bool {
  every run in running {
    if cancel.has(run.job.check) and ledger.wants(run.job) {
      after.are_all_busy()
        and ledger.entries.position(run.job.block) is some(position)
        and not is_visible(view, position)
    }
  }
}

spec fn needing_checks(ledger: Ledger, running: [Run]) -> [Int] {
  range_list(0, ledger.entries.size).filter(position => needs_check(position, ledger, running))
}

// A server that displayed `before`, and makes these changes, displays `after`.
pub spec fn are_displayed(
  changes: [Display],
  before: Map<BlockId, Status>,
  after: Map<BlockId, Status>,
) -> Bool {
  (every change in changes { after.get(change.block) == change.status })
    and every block, status in after {
      before.get(block) == status or changes.has(Display { block, status })
    }
}

pub spec fn is_up_to_date(screen: Map<BlockId, Status>, ledger: Ledger, workers: Workers) -> Bool {
  (every block, entry in ledger.entries { screen.get(block) == status_of(entry, workers) })
    and every block, _ in screen { ledger.entries.has(block) }
}

pub fn instruct(
  ledger: Ledger,
  view: View,
  edit workers: Workers,
  edit screen: Map<BlockId, Status>,
) -> Instructions {
  require view.fits(ledger.entries.size)
  proved require every block, _ in screen { ledger.entries.has(block) }
  claim are_started(result.check, ledger, old workers, workers)
  claim workers.has_same_size(old workers)
  claim workers.runs.size == old workers.runs.size + result.check.size
  claim has_no_revived_run(old workers, workers)
  claim are_most_urgent(result.check, ledger, Agenda.new(ledger, view), old workers.runs, workers)
  claim are_canceled(result.cancel, old workers.runs, workers.runs)
  claim spares_visible(result.cancel, ledger, view, old workers.runs, workers)
  claim has_no_outdated_run(workers, ledger) and are_needed(result.check, ledger, old workers.runs)
  claim if workers.runs.is_empty() {
    every _, entry in ledger.entries { entry.verdict is not none }
  }

  claim gives_way_as_needed(
    result.check,
    ledger,
    Agenda.new(ledger, view),
    old workers.runs,
    workers,
  )
  claim are_displayed(result.display, old screen, screen) and is_up_to_date(screen, ledger, workers)

  var cancel = workers.cancel_unwanted(ledger)
  agenda = Agenda.new(ledger, view)
  var waiting = waiting_positions(ledger, workers)

  // A run that was just canceled as outdated wasn't going to give its block a verdict.
  prove waiting == needing_checks(ledger, old workers.runs) by {
    filter_same(
      range_list(0, ledger.entries.size),
      position => needs_check(position, ledger, workers.runs),
      position => needs_check(position, ledger, old workers.runs),
    )
  }

  check = start_checks(edit workers, ledger, agenda, edit waiting)

  // A check that has just started never has to give way.
  prove every index in old workers.runs.size..workers.runs.size {
    agenda.tier_of(workers.runs[index].job.block, ledger) is some(tier)
      and waiting.count(position => agenda.preempts(position, tier)) == 0
  }

  cancel.append(workers.make_way(waiting, ledger, agenda))

  // No tier is more urgent than the visible one.
  prove waiting.count(position => agenda.preempts(position, :visible)) == 0
  Instructions { display: update_display(edit screen, ledger, workers), cancel, check }
}

fn status_of(entry: Entry, workers: Workers) -> Status {
  verdict = entry.verdict
    else return if workers.is_checking(entry.block.id) { :checking } else { :waiting }
  match verdict.source {
    :fresh(job) => if verdict.is_verified { :verified(job.check) } else { :failed(job.check) }
    :remembered(some(check)) => :verified(check)
    :remembered(none) => :loaded
  }
}

fn waiting_positions(ledger: Ledger, workers: Workers) -> List<Size> {
  proved require has_no_outdated_run(workers, ledger)
  claim have_no_verdict(result, ledger)
  claim result == needing_checks(ledger, workers.runs) and result.all_distinct(position => position)
  claim every position in 0..ledger.entries.size {
    if status_of(ledger.entries.value_at(position), workers) == :waiting { result.has(position) }
  }

  var waiting = List<Size>()
  for position in 0..ledger.entries.size {
    if status_of(ledger.entries.value_at(position), workers) == :waiting { waiting.push(position) }
  }

  waiting
}

fn start_checks(
  edit workers: Workers,
  ledger: Ledger,
  agenda: Agenda,
  edit waiting: List<Size>,
) -> List<Check> {
  proved require have_no_verdict(waiting, ledger) and agenda.tiers.size == ledger.entries.size
  proved require waiting.all_distinct(position => position)
  claim have_no_verdict(waiting, ledger)
  claim every later, check in result {
    (old waiting).has(check.position)
      and every earlier in 0..later { result[earlier].position != check.position }
  }

  claim waiting.is_empty() or not workers.has_room()
  claim every tier: Tier {
    left = waiting.count(position => agenda.preempts(position, tier))
    at_first = (old waiting).count(position => agenda.preempts(position, tier))
    if left == 0 { at_first <= result.size } else { at_first == left + result.size }
  }

  claim every index, run in workers.runs {
    if (old workers.runs).get(index) is some(was) {
      run == was
    } else {
      not run.is_canceled
        and ledger.wants(run.job)
        and agenda.tier_of(run.job.block, ledger) is some(tier)
        and every position in waiting { Int(tier) <= Int(agenda.tiers[position]) }
    }
  }

  claim every position in old waiting { has_its_turn(position, result, agenda, workers) }
  claim are_started(result, ledger, old workers, workers) and workers.has_same_size(old workers)
  claim workers.runs.size == old workers.runs.size + result.size
  claim has_no_revived_run(old workers, workers)

  var checks = List<Check>()
  while workers.has_room() {
    invariant every position in old waiting {
      waiting.has(position) or any check in checks { check.position == position }
    }

    invariant every position in waiting {
      every check in checks { not agenda.is_more_urgent(position, check.position) }
    }

    invariant waiting.all_distinct(position => position)
    invariant every position in waiting { (old waiting).has(position) }
    invariant every later, check in checks {
      (old waiting).has(check.position)
        and not waiting.has(check.position)
        and every earlier in 0..later { checks[earlier].position != check.position }
    }

    position = agenda.take_first(edit waiting) else break
    block = ledger.entries.key_at(position)
    checks.push(Check { id: workers.start(block, ledger.revision), block, position })
  }

  checks
}

fn update_display(
  edit screen: Map<BlockId, Status>,
  ledger: Ledger,
  workers: Workers,
) -> List<Display> {
  proved require every block, _ in screen { ledger.entries.has(block) }
  claim are_displayed(result, old screen, screen) and is_up_to_date(screen, ledger, workers)

  var changes = List<Display>()
  for block, entry in ledger.entries {
    invariant are_displayed(changes, old screen, screen)
    invariant every id, _ in screen { ledger.entries.has(id) }
    invariant every change in changes { not _rest.has(change.block) }
    invariant every id, done in ledger.entries {
      _rest.has(id) or screen.get(id) == status_of(done, workers)
    }

    status = status_of(entry, workers)
    if screen.get(block) == status { continue }
    screen[block] = status
    changes.push(Display { block, status })
  }

  changes
}
