import ./src/ledger { Entry }
import ./src/samples {
  failed, insertion, looking_at, no_instructions, removal, replacement, shown, started, theorem,
  verified,
}

fn theorems(count: Size) -> Edit { insertion(0, List.filled_by(count, id => theorem(id))) }

// A Scheduler has no `==`, since some of its fields are only for proofs.
fn Scheduler.state(self) -> (Int, List<Entry>, List<workers.Run>, View, Map<BlockId, Status>) {
  (@ledger.revision, @ledger.entries.values(), @workers.runs, @view, @screen)
}

test "opening a file starts a check on each worker, from the cursor" {
  var scheduler = Scheduler.new(2)
  opened = scheduler.report_edit(theorems(3), looking_at(2))
  expect started(opened) == [2, 1] and opened.cancel == []
  expect shown(opened) == [(0, :waiting), (1, :checking), (2, :checking)]

  first = opened.check[0].id
  next = scheduler.report_answer(first, verified())
  expect started(next) == [0]
  expect shown(next) == [(0, :checking), (2, :verified(first))]

  second = opened.check[1].id
  last = scheduler.report_answer(second, failed())
  expect started(last) == [] and shown(last) == [(1, :failed(second))]
}

test "an outdated check is canceled once, and keeps its worker until it ends" {
  var scheduler = Scheduler.new(1)
  check = scheduler.report_edit(theorems(1), looking_at(0)).check[0].id
  typed = scheduler.report_edit(replacement(0, theorem(0, proof: 1)), looking_at(0))
  expect typed.cancel == [check] and started(typed) == [] and shown(typed) == [(0, :waiting)]
  again = scheduler.report_edit(replacement(0, theorem(0, proof: 2)), looking_at(0))
  expect again == no_instructions

  late = scheduler.report_answer(check, each(verified(), failed(), :stopped))
  expect started(late) == [0] and shown(late) == [(0, :checking)]
}

test "a user is rechecked for its lemma's statement, and not for its proof" {
  var scheduler = Scheduler.new(4)
  opened = scheduler.report_edit(theorems(2), looking_at(0))
  _ = scheduler.report_answer(opened.check[0].id, verified())
  _ = scheduler.report_answer(opened.check[1].id, verified([0]))

  proof_edit = scheduler.report_edit(replacement(0, theorem(0, proof: 1)), looking_at(0))
  expect started(proof_edit) == [0] and shown(proof_edit) == [(0, :checking)]
  restated = scheduler.report_edit(replacement(0, theorem(0, statement: 1)), looking_at(0))
  expect started(restated) == [0, 1] and shown(restated) == [(1, :checking)]

  // The user's check is known to read that statement, so another edit to it cancels both.
  again = scheduler.report_edit(replacement(0, theorem(0, statement: 2)), looking_at(0))
  expect again.cancel == restated.check.map(check => check.id)
}

test "a removed block's check is canceled, and it's displayed afresh if it comes back" {
  var scheduler = Scheduler.new(1)
  check = scheduler.report_edit(theorems(1), looking_at(0)).check[0].id
  expect scheduler.report_edit(removal(0), View { start: 0, end: 0, cursor: 0 }).cancel == [check]
  expect scheduler.status(BlockId(0)) is none
  expect shown(scheduler.report_edit(theorems(1), looking_at(0))) == [(0, :waiting)]
}

test "a check that stops unasked is started again" {
  var scheduler = Scheduler.new(1)
  check = scheduler.report_edit(theorems(1), looking_at(0)).check[0].id
  expect started(scheduler.report_answer(check, :stopped)) == [0]
  expect scheduler.report_answer(check, verified()) fails :not_running(check)
}

test "a refused report changes nothing" {
  var scheduler = Scheduler.new(1)
  check = scheduler.report_edit(theorems(2), looking_at(0)).check[0].id
  before = copy scheduler
  expect scheduler.report_edit(removal(2), looking_at(0)) fails :edit_outside_file
  expect scheduler.report_edit(removal(1), looking_at(1)) fails :view_outside_file
  expect scheduler.report_edit(theorems(1), looking_at(1)) fails :duplicate_block(_)
  expect scheduler.report_view(View { start: 1, end: 0, cursor: 0 }) fails :view_outside_file
  expect scheduler.report_view(View { start: 0, end: 1, cursor: 3 }) fails :view_outside_file
  expect scheduler.report_recheck(3) fails :recheck_outside_file
  expect scheduler.report_answer(CheckId(7), :stopped) fails :not_running(_)
  expect scheduler.report_answer(check, verified([1])) fails :not_earlier(_)
  expect scheduler.state() == before.state()
}

test "scrolling cancels the newest hidden check, and only as many as it needs" {
  var scheduler = Scheduler.new(3)
  opened = scheduler.report_edit(theorems(6), looking_at(0))
  newest = opened.check[2].id
  scrolled = scheduler.report_view(looking_at(5))
  expect scrolled.cancel == [newest] and started(scrolled) == []
  expect shown(scrolled) == [(2, :waiting)]
  expect scheduler.report_view(looking_at(4)).cancel == []
  expect started(scheduler.report_answer(newest, :stopped)) == [4]
}

test "a check that gave way still counts if it finishes" {
  var scheduler = Scheduler.new(1)
  check = scheduler.report_edit(theorems(2), looking_at(0)).check[0].id
  expect scheduler.report_view(looking_at(1)).cancel == [check]
  expect shown(scheduler.report_answer(check, verified()))
    == [(0, :verified(check)), (1, :checking)]
}

test "moving the cursor among visible blocks cancels nothing" {
  var scheduler = Scheduler.new(1)
  _ = scheduler.report_edit(theorems(3), View { start: 0, end: 3, cursor: 0 })
  expect scheduler.report_view(View { start: 0, end: 3, cursor: 2 }).cancel == []
}

test "a prerequisite displaces other hidden work, and gives way to a visible block" {
  var scheduler = Scheduler.new(2)
  opened = scheduler.report_edit(theorems(5), looking_at(4))
  found = scheduler.report_answer(opened.check[0].id, verified([0, 1]))
  expect started(found) == [1] and found.cancel == [opened.check[1].id]

  second = scheduler.report_answer(opened.check[1].id, :stopped)
  expect started(second) == [0]
  typed = scheduler.report_edit(replacement(4, theorem(4, proof: 1)), looking_at(4))
  expect typed.cancel == [second.check[0].id]
}

test "the block being typed in keeps the prerequisites of a check that failed" {
  var scheduler = Scheduler.new(1)
  opened = scheduler.report_edit(theorems(4), looking_at(3))
  found = scheduler.report_answer(opened.check[0].id, failed([0]))
  expect started(found) == [0]

  edited = each(theorem(3, proof: 1), theorem(3, statement: 1))
  expect scheduler.report_edit(replacement(3, edited), looking_at(3)).cancel == [found.check[0].id]
  again = scheduler.report_answer(found.check[0].id, :stopped)
  expect started(again) == [3]
  expect started(scheduler.report_answer(again.check[0].id, failed())) == [0]
}

test "typing in a lemma's proof leaves its user's check running, and its answer counts" {
  var scheduler = Scheduler.new(2)
  opened = scheduler.report_edit(theorems(2), looking_at(0))
  user = opened.check[1].id
  _ = scheduler.report_answer(opened.check[0].id, verified())
  typed = scheduler.report_edit(replacement(0, theorem(0, proof: 1)), looking_at(0))
  expect typed.cancel == [] and started(typed) == [0]

  (answer, status) =
    each((verified([0]), Status.verified(user)), (failed([0]), Status.failed(user)))
  expect shown(scheduler.report_answer(user, answer)) == [(1, status)]
}

test "a second check of a block is canceled when one that gave way answers after all" {
  var scheduler = Scheduler.new(2)
  opened = scheduler.report_edit(theorems(3), looking_at(0))
  first = opened.check[1].id
  expect scheduler.report_view(looking_at(2)).cancel == [first]
  _ = scheduler.report_view(looking_at(1))
  second = scheduler.report_answer(opened.check[0].id, verified())
  expect started(second) == [1]

  late = scheduler.report_answer(first, verified())
  expect late.cancel == [second.check[0].id]
  _ = scheduler.report_answer(second.check[0].id, failed())
  expect scheduler.status(BlockId(1)) == :verified(first)
}

test "a recheck discards the checks and verdicts from its position down, and no others" {
  var scheduler = Scheduler.new(4)
  checks = scheduler.report_edit(theorems(4), looking_at(0)).check.map(check => check.id)
  _ = scheduler.report_answer(checks[0], verified())
  _ = scheduler.report_answer(checks[2], each(verified([0]), failed([0])))

  again = scheduler.report_recheck(2)
  expect again.cancel == [checks[3]] and started(again) == [2, 3]
  expect shown(again) == [(2, :checking)]
  expect scheduler.ledger.entries[BlockId(2)].used == []
  expect shown(scheduler.report_answer(checks[3], verified())) == []
  expect shown(scheduler.report_answer(checks[1], verified([0]))) == [(1, :verified(checks[1]))]
}

test "a recheck from the end of the file checks nothing" {
  var scheduler = Scheduler.new(1)
  _ = scheduler.report_edit(theorems(1), looking_at(0))
  expect scheduler.report_recheck(1) == no_instructions
}

test "meanings don't pile up once nothing refers to them" {
  var scheduler = Scheduler.new(1)
  for statement in 0..1000 {
    change = Edit { start: 0, end: min(statement, 1), blocks: [theorem(0, u64(statement))] }
    check = scheduler.report_edit(change, looking_at(0)).check[0].id
    _ = scheduler.report_answer(check, verified())
    _ = scheduler.report_answer(scheduler.report_recheck(0).check[0].id, verified())
    expect scheduler.memory.glossary.meanings.table.size < 10
  }
}
