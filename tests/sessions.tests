// Plays random editing sessions. An author draws each step, a server carries it out, and then each
// judge looks at what the scheduler did. They're all in session/. A rule that's about just one kind
// of step is judged here, in that step.

import /src/instructions { Instructions, Status }
import /src/reports { Answer, BlockId }
import ./session/author { Author, Change, ChangeKind, rewording }
import ./session/cancels { CancelJudge }
import ./session/comebacks { ComebackJudge }
import ./session/order { OrderJudge }
import ./session/server { Server, is_verdict, is_verified }
import ./session/truth { TruthJudge }
import ./toy

type Session {
  author: Author,
  server: Server,
  truth: TruthJudge = TruthJudge {},
  comebacks: ComebackJudge = ComebackJudge {},
  cancels: CancelJudge = CancelJudge {},
  order: OrderJudge = OrderJudge {},
}

fn Session.new(seed: u32) -> Session {
  var author = Author.new(seed)
  server = Server.new(1 + author.below(4))
  Session { author, server }
}

// Call this after each report, once the server has carried out its instructions.
fn Session.judge(edit self, told: Instructions) {
  @truth.judge(@server)
  @comebacks.judge(@server)
  @cancels.judge(@server, told.cancel, @order.perhaps_needed(@server))
  @order.judge(@server, told.check)
}

// Says whether a block is verified, along with all that it uses, and none of those is `avoided`.
fn Session.is_clear_of(self, avoided: BlockId, id: BlockId) -> Bool {
  id != avoided
    and is_verified(@server.screen[id])
    and @order.learned.all(((user, used)) => user != id or @is_clear_of(avoided, used))
}

// Returns the verdicts that have to stay on display through such a change.
fn Session.spared_by(self, kind: ChangeKind) -> Map<BlockId, Status> {
  match kind {
    :new_proof(edited) => @server.verdicts().filter((id, _) => id != edited)
    :rewording(edited) => @server.screen.filter((id, _) => @is_clear_of(edited, id))
    :other => Map()
  }
}

fn Session.apply(edit self, change: Change) {
  edited = change.applied_to(@server.file)
  spared = @spared_by(change.kind)
  @author.keep_version(@server.file)
  @cancels.before_edit(@server, edited)

  is_view_inside = max(@server.view.end, @server.view.cursor) <= edited.size
  view = if is_view_inside { @server.view } else { @author.some_view(edited.size) }
  told = @server.apply(change, view, is_whole: @author.one_in(4))
  @order.after_edit(@server)
  @judge(told)
  expect spared.all((id, status) => @server.screen[id] == status)
}

fn Session.edit_something(edit self) { @apply(@author.some_change(@server.file)) }

fn Session.undo(edit self) { @apply(@author.undo(@server.file)) }

// Pastes some blocks, before or after it cuts the originals.
fn Session.cut_and_paste(edit self) {
  start = @author.below(@server.file.size + 1)
  end = min(start + 3, @server.file.size)
  copies = @author.with_new_ids(copy @server.file[start..end])
  cut = Change { start, end, sources: [] }
  if @author.one_in(3) {
    @apply(Change { start: end, end, sources: copies })
    if @author.one_in(2) { @settle() }
    @apply(cut)
  } else {
    @apply(cut)
    at = @author.below(@server.file.size + 1)
    @apply(Change { start: at, end: at, sources: copies })
  }
}

// Starts a new scheduler from what this one remembers, and opens the file or an earlier version.
fn Session.reopen(edit self) {
  file = if @author.one_in(2) { copy @server.file } else { @author.earlier_file() }
  @server.restart()
  @truth.after_restart()
  @cancels = CancelJudge {}
  @apply(Change { start: 0, end: 0, sources: @author.with_new_ids(file) })
}

fn Session.recheck(edit self) {
  position = @author.below(@server.file.size + 1)
  verdicts = @server.verdicts()
  @truth.before_recheck(@server, position)
  @comebacks = ComebackJudge {}
  @cancels.before_recheck(@server, position)
  @order.before_recheck(@server, position)
  @judge(@server.recheck(position))
  @truth.after_recheck()

  // It drops every verdict from its position down, and no other.
  for at, source in @server.file {
    if at >= position {
      expect not is_verdict(@server.status_at(at))
    } else if verdicts.get(source.id) is some(verdict) {
      expect @server.status_at(at) == verdict
    }
  }
}

fn Session.change_workers(edit self) {
  (count_before, verdicts, saved) = (@server.worker_count, @server.verdicts(), @server.save())
  count = 1 + @author.below(6)
  told = @server.use_workers(count)
  @judge(told)

  // It costs no verdict or remembered answer, and only a lower number may cost a check.
  expect @server.verdicts() == verdicts and @server.save() == saved
  if count >= count_before { expect told.cancel == [] }
  if count == count_before { expect told.display == [] and told.check == [] }
}

// Ends any one of the running checks. A canceled one may have been too far along to stop.
fn Session.answer_one(edit self) {
  check = @server.running[@author.below(@server.running.size)]
  task = copy @server.tasks[check]
  is_stopped = task.is_canceled and @author.one_in(2)
  answer: Answer = if is_stopped { :stopped } else { toy.check(task.file, task.position) }

  told = @server.answer(check, answer)
  if answer is :verified(used) | :failed(used) {
    @cancels.judge_answer(@server, check)
    has_passed = @server.scheduler.status(task.block()) == :verified(check)
    @order.learn(@server, task, used, has_passed)
  }

  @judge(told)
}

// Lets the workers finish, with no more edits. Every block has to end up with a verdict.
fn Session.settle(edit self, is_changing_workers: Bool = false) {
  // An outdated answer, or a check that gives way, costs a block another check.
  for _ in 0..@server.worker_count + @server.extra_workers + 3 * @server.file.size {
    if @server.running.is_empty() { break }
    if is_changing_workers {
      for _ in 0..2 { @change_workers() }
    }

    @answer_one()
  }

  expect @server.running.is_empty() and @server.screen.all((_, status) => is_verdict(status))
}

fn Session.take_step(edit self) {
  match @author.below(12) {
    0 => @settle()
    1 | 2 => @judge(@server.scroll(@author.some_view(@server.file.size)))
    3..=7 if not @server.running.is_empty() => @answer_one()
    else => @edit_something()
  }
}

test "the rules hold, and the screen settles on the truth, through edits and scrolling" (
  seed: u32,
) {
  set_time_limit(120s)
  var session = Session.new(seed)
  for _ in 0..120 { session.take_step() }
  session.settle()
}

test "the rules hold, and answers come back, through undos, pastes, rechecks and reopenings" (
  seed: u32,
) {
  set_time_limit(120s)
  var session = Session.new(seed)
  if not session.author.one_in(3) { session.author.avoid_shared_names() }
  for _ in 0..150 {
    match session.author.below(40) {
      0..=4 => session.undo()
      5 | 6 => session.cut_and_paste()
      7 | 8 => session.reopen()
      9 => session.recheck()
      else => session.take_step()
    }
  }

  session.settle()
}

test "the rules hold while the number of workers changes, even between every two answers" (
  seed: u32,
) {
  set_time_limit(120s)
  var session = Session.new(seed)
  for _ in 0..150 {
    match session.author.below(40) {
      0..=7 => session.change_workers()
      8..=10 => session.undo()
      11 => session.reopen()
      12..=14 => session.recheck()
      15 => session.settle(is_changing_workers: true)
      else => session.take_step()
    }
  }

  session.recheck()
  session.settle(is_changing_workers: true)
}

test "the rules hold while lemmas get other proofs, and their users come and go" (seed: u32) {
  set_time_limit(120s)
  var session = Session.new(seed)
  session.author.avoid_shared_names()
  while session.server.file.size < 6 { session.edit_something() }
  for _ in 0..80 {
    if not session.author.one_in(4) { session.settle() }
    if session.server.file.is_empty() { session.edit_something() }
    at = session.author.below(session.server.file.size)
    match session.author.below(12) {
      0..=5 => session.apply(session.author.new_body(session.server.file, at))
      6 => for _ in 0..2 { session.apply(rewording(session.server.file, at)) }
      7 => session.reopen()
      8 => session.undo()
      9 => session.cut_and_paste()
      else => session.edit_something()
    }
  }

  session.settle()
}
