// Changes the number of workers, through the calls that a server makes.

import /recheck { Scheduler }
import /src/instructions { Instructions, Status }
import /src/reports { Block, BlockId, CheckId, Edit, View }
import /src/samples {
  definition, failed, insertion, looking_at, no_instructions, replacement, shown, started, theorem,
  verified,
}

const all_six = View { start: 0, end: 6, cursor: 0 }
const checker: u64 = 7

fn six_theorems(proof: u64 = 0) -> List<Block> {
  List.filled_by(6, id => theorem(id, proof: proof))
}

fn Scheduler.pass(edit self, check: Int) -> Instructions {
  @report_answer(CheckId(check), verified())
}

fn Scheduler.statuses(self) -> List<Status> {
  List.filled_by(6, id => @status(BlockId(id)) else panic("the file has six blocks"))
}

// The theorems are checked from the top, so at first each check has its block's number.
fn opened(worker_count: Int, view: View = all_six) -> Scheduler {
  var scheduler = Scheduler.new(worker_count)
  told = scheduler.report_edit(insertion(0, six_theorems()), view)
  expect started(told) == List.filled_by(worker_count, id => id)
  scheduler
}

fn all_passed(worker_count: Int) -> Scheduler {
  var scheduler = opened(worker_count)
  for check in 0..6 { _ = scheduler.pass(check) }
  scheduler
}

fn first_verdicts() -> List<Status> { List.filled_by(6, check => Status.verified(CheckId(check))) }

test "waiting blocks start on added workers, and the same number again does nothing" {
  var scheduler = opened(2)
  raised = scheduler.report_workers(4)
  expect started(raised) == [2, 3] and raised.cancel == []
  expect shown(raised) == [(2, :checking), (3, :checking)]
  expect scheduler.report_workers(4) == no_instructions
}

test "an added worker that has nothing to do is kept for later" {
  var scheduler = opened(1)
  expect started(scheduler.report_workers(10)) == [1, 2, 3, 4, 5]
  seventh = scheduler.report_edit(insertion(6, [theorem(6)]), View { ..all_six, end: 7 })
  expect started(seventh) == [6]
}

test "idle workers go at once, and the verdicts stay" {
  var scheduler = all_passed(4)
  expect scheduler.report_workers(1) == no_instructions and scheduler.statuses() == first_verdicts()

  var told = scheduler.report_edit(Edit { start: 0, end: 6, blocks: six_theorems(1) }, all_six)
  for block in 0..6 {
    expect started(told) == [block]
    told = scheduler.report_answer(told.check[0].id, verified())
  }

  expect started(told) == []
}

test "added workers take a prerequisite first, and then the block that's nearest the cursor" {
  var scheduler = Scheduler.new(1)
  file = [definition(0), theorem(1), theorem(2), theorem(3)]
  expect started(scheduler.report_edit(insertion(0, file), looking_at(3))) == [3]
  _ = scheduler.report_answer(CheckId(0), verified([0]))
  for check in 1..4 { _ = scheduler.pass(check) }

  blocks = [definition(0, 1), theorem(1, proof: 1), theorem(2, proof: 1)]
  expect started(scheduler.report_edit(Edit { start: 0, end: 3, blocks }, looking_at(3))) == [3]
  expect started(scheduler.report_workers(3)) == [0, 2]
  expect scheduler.status(BlockId(1)) == :waiting
}

test "a failure stays on display, and an answer stays remembered" {
  var scheduler = all_passed(2)
  check = scheduler.report_edit(replacement(0, theorem(0, proof: 1)), all_six).check[0].id
  _ = scheduler.report_answer(check, failed())
  expect scheduler.report_workers(1) == no_instructions
    and scheduler.report_workers(5) == no_instructions
  expect scheduler.status(BlockId(0)) == :failed(check)

  expect scheduler.report_edit(replacement(0, theorem(0)), all_six).check == []
  expect scheduler.statuses() == first_verdicts()
}

test "the number can be changed between loading and opening" {
  var scheduler = Scheduler.load(all_passed(2).save(checker), 1, checker)
  expect scheduler.report_workers(3) == no_instructions
  expect scheduler.report_edit(insertion(0, six_theorems()), all_six).check == []
  expect scheduler.statuses() == List.filled(6, Status.loaded)
  expect started(scheduler.report_recheck(0)) == [0, 1, 2]
}

test "a saved value says nothing about workers" {
  var scheduler = all_passed(2)
  saved = scheduler.save(checker)
  _ = scheduler.report_workers(each(1, 8))
  expect scheduler.save(checker) == saved
}

test "busy workers finish their checks before they go, and those answers count" {
  var scheduler = opened(4, each(all_six, looking_at(0)))
  expect scheduler.report_workers(2) == no_instructions
    and scheduler.report_workers(2) == no_instructions
  expect started(scheduler.pass(3)) == [] and started(scheduler.pass(0)) == []
  expect started(scheduler.pass(2)) == [4] and started(scheduler.pass(1)) == [5]
  expect scheduler.statuses()[..4] == first_verdicts()[..4]
}

test "a worker that hasn't gone yet counts toward a higher number" {
  var scheduler = opened(4)
  _ = scheduler.report_workers(1)
  expect scheduler.report_workers(3) == no_instructions
    and scheduler.report_workers(4) == no_instructions
  expect started(scheduler.report_workers(5)) == [4]
}

test "a canceled check holds its worker when the number is raised, and takes it when it's lowered" {
  var scheduler = opened(2)
  typed = scheduler.report_edit(replacement(0, theorem(0, proof: 1)), all_six)
  expect typed.cancel == [CheckId(0)] and started(scheduler.report_workers(3)) == [0]

  expect scheduler.report_workers(2) == no_instructions
  expect scheduler.report_answer(CheckId(0), :stopped) == no_instructions
  expect started(scheduler.pass(1)) == [2]
}

test "the largest number of workers can be used, and given up" {
  var scheduler = opened(1)
  expect started(scheduler.report_workers(Int.max_value())) == [1, 2, 3, 4, 5]
  expect scheduler.report_workers(1) == no_instructions
}

test "a visible block doesn't wait for hidden checks on workers that are about to go" {
  var scheduler = opened(4, looking_at(0))
  _ = scheduler.report_workers(2)

  // Two of these take their workers with them, and the third frees one.
  expect scheduler.report_view(looking_at(5)).cancel == [CheckId(3), CheckId(2), CheckId(1)]
  expect scheduler.report_answer(CheckId(1), :stopped) == no_instructions
  expect scheduler.report_answer(CheckId(3), :stopped) == no_instructions
  freed = scheduler.report_answer(CheckId(2), :stopped)
  expect started(freed) == [5] and freed.cancel == []
}

test "if the worker that a visible block was waiting for has to go, another check gives way" {
  var scheduler = opened(4, looking_at(0))
  expect scheduler.report_view(looking_at(5)).cancel == [CheckId(3)]
  lowered = scheduler.report_workers(3)
  expect lowered.cancel == [CheckId(2)] and shown(lowered) == [(2, :waiting)]
  expect scheduler.report_workers(3) == no_instructions

  // It was too far along to stop, so its answer counts.
  expect shown(scheduler.pass(3)) == [(3, :verified(CheckId(3)))]
  expect started(scheduler.report_answer(CheckId(2), :stopped)) == [5]
}

test "a visible block's check never gives way, however few workers are left" {
  var scheduler = opened(4, View { start: 0, end: 2, cursor: 0 })
  _ = scheduler.report_workers(1)
  expect scheduler.report_view(View { start: 0, end: 3, cursor: 0 }) == no_instructions

  typed = scheduler.report_edit(insertion(0, [theorem(6)]), View { start: 0, end: 4, cursor: 0 })
  expect typed.cancel == [CheckId(3)]
  expect scheduler.report_answer(CheckId(3), :stopped) == no_instructions
  expect scheduler.pass(0).check == [] and scheduler.pass(1).check == []
  expect started(scheduler.pass(2)) == [6]
}

test "background checks give way before prerequisites, on workers that are about to go too" {
  var scheduler = Scheduler.new(5)
  expect started(scheduler.report_edit(insertion(0, six_theorems()), looking_at(5)))
    == [5, 4, 3, 2, 1]
  expect started(scheduler.report_answer(CheckId(0), verified([0, 1, 2]))) == [0]
  expect scheduler.report_workers(3) == no_instructions

  // The checks of 4 and 3 are the oldest, and that of 0 is the newest.
  typed = scheduler.report_edit(replacement(5, theorem(5, proof: 1)), looking_at(5))
  expect typed.cancel == [CheckId(2), CheckId(1), CheckId(5)]
}
