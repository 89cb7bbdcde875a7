// Plays random editing sessions, and judges each instruction as a server and its user would.

import random
import /recheck { Scheduler }
import /src/instructions { Instructions, Status }
import /src/reports { Answer, Block, BlockId, CheckId, Edit, View }
import ./toy { Body, Source, Statement }

// A check, with the file as it was when the check began.
data Task {
  file: List<Source>,
  position: Int,
  is_canceled: Bool = false,
  // Whether an edit since then could have made its answer untrue.
  is_disturbed: Bool = false,
}

fn Task.block(self) -> BlockId { @file[@position].id }

type Session {
  scheduler: Scheduler,
  worker_count: Int,
  // The busy workers beyond that number, each of which goes when a check ends.
  extra_workers: Int = 0,
  rng: random.Rng,
  name_count: Int = 12,
  file: List<Source> = [],
  view: View = View { start: 0, end: 0, cursor: 0 },
  next_id: Int = 0,
  fingerprints: Map<Text, u64> = Map(),
  tasks: Map<CheckId, Task> = Map(),
  running: List<CheckId> = [],
  screen: Map<BlockId, Status> = Map(),
  // Each use that any answer has reported, as (user, used).
  reported: Set<(BlockId, BlockId)> = Set(),
  // Those of them that the scheduler has to go by.
  learned: Set<(BlockId, BlockId)> = Set(),
  // The file as it was before each edit.
  past: List<List<Source>> = [],
  // Blocks that were verified, each spelled out with enough that its answer has to come back.
  owed: Set<Text> = Set(),
  // The meanings of the statements for which answers have shown just what they need, to any depth.
  understood: Set<Text> = Set(),
  // The readings of the answers that have been on display since the last recheck, and of those that
  // had been when the scheduler was loaded.
  remembered: Set<Text> = Set(),
  loaded: Set<Text> = Set(),
  // The checks whose answers a recheck has ruled out.
  forgotten: Set<CheckId> = Set(),
}

fn is_verified(status: Status) -> Bool { status is :verified(_) | :loaded }

fn Session.fingerprint(edit self, text: Str) -> u64 {
  unused = u64(@fingerprints.size)
  @fingerprints.get_or_insert(text, unused)
}

fn Session.block(edit self, source: Source) -> Block {
  statement = @fingerprint("{source.statement}")
  whole = @fingerprint("{source.statement} {source.body}")
  Block {
    id: source.id,
    names: ["n{source.statement.name}"],
    content: if source.statement.is_definition {
      :definition(whole)
    } else {
      :theorem(statement, whole)
    },
  }
}

// Most of these are declared above, so that most checks pass.
fn Session.some_names(edit self, position: Int, only_definitions: Bool) -> List<Int> {
  declared =
    @file[..position].filter(source => source.statement.is_definition or not only_definitions)
  var names = List<Int>()
  for _ in 0..@rng.below(3) {
    if @rng.below(12) == 0 { names.push(@rng.below(@name_count)) }
    if @rng.choice(declared) is some(source) { names.push(source.statement.name) }
  }

  names
}

fn Session.some_body(edit self, position: Int) -> Body {
  Body { cites: @some_names(position, only_definitions: false), is_sound: @rng.below(6) > 0 }
}

fn Session.some_source(edit self, id: BlockId, position: Int) -> Source {
  statement = Statement {
    name: @rng.below(@name_count),
    is_definition: @rng.below(3) == 0,
    mentions: @some_names(position, only_definitions: true),
    wording: @rng.below(2),
  }

  Source { id, statement, body: @some_body(position) }
}

fn Session.scroll(edit self) {
  start = @rng.below(@file.size + 1)
  @view = View {
    start,
    end: min(start + @rng.below(4), @file.size),
    cursor: @rng.below(@file.size + 1),
  }
}

fn Session.position(self, id: BlockId) -> Int? { @file.find_where(source => source.id == id) }

fn Session.is_above(self, upper: BlockId, lower: BlockId) -> Bool {
  @position(upper) is some(first) and @position(lower) is some(second) and first < second
}

fn Session.has_shared_name(self) -> Bool {
  Set.of(@file.map(source => source.statement.name)).size < @file.size
}

// An edit disturbs a check by changing its text or a statement above it, or perhaps by a clash of
// names anywhere in the file.
fn Session.note_disturbed(edit self, before: [Source]) {
  may_clash = toy.outline(before) != toy.outline(@file) and @has_shared_name()
  for check in @running {
    edit task = @tasks[check]
    at = task.position
    if may_clash
        or @file.get(at) != task.file[at]
        or toy.outline(@file[..at]) != toy.outline(task.file[..at]) {
      task.is_disturbed = true
    }
  }
}

// Replaces a range, and sometimes reports the whole file in place of just that range.
fn Session.splice(edit self, start: Int, end: Int, sources: [Source]) {
  before = copy @file
  @past.push(before)
  @file = @file[..start] + sources + @file[end..]
  @note_disturbed(before)
  @learned = Set.of(@learned.keys().filter(((user, used)) => @is_above(used, user)))
  @screen.retain((id, _) => @file.any(source => source.id == id))
  if max(@view.end, @view.cursor) > @file.size { @scroll() }

  is_whole = @rng.below(4) == 0
  var change = if is_whole {
    Edit { start: 0, end: before.size, blocks: [] }
  } else {
    Edit { start, end, blocks: [] }
  }

  for source in if is_whole { copy @file } else { copy sources } {
    change.blocks.push(@block(source))
  }

  instructions = @scheduler.report_edit(change, @view)
  @learn_brought_back()
  @obey(instructions)
}

fn Session.edit_body(edit self, position: Int) {
  body = @some_body(position)
  source = Source { ..@file[position], body }
  settled = @screen.filter((id, status) => id != source.id and status is not :waiting | :checking)
  @splice(position, position + 1, [source])
  if not source.statement.is_definition {
    expect settled.all((id, status) => @screen[id] == status)
  }
}

// Says whether a block is verified, along with all that it uses, and none of those is `avoided`.
fn Session.is_clear_of(self, avoided: BlockId, id: BlockId) -> Bool {
  id != avoided
    and is_verified(@screen[id])
    and @learned.all(((user, used)) => user != id or @is_clear_of(avoided, used))
}

fn Session.reword(edit self, position: Int) {
  var source = copy @file[position]
  source.statement.wording = 1 - source.statement.wording
  spared = @screen.filter((id, _) => @is_clear_of(source.id, id))
  @splice(position, position + 1, [source])
  expect spared.all((id, status) => @screen[id] == status)
}

// Removes, rewrites and moves several blocks in one report, as a paste or a checkout does.
fn Session.rewrite_from(edit self, start: Int) {
  var sources = List<Source>()
  for source in copy @file[start..] {
    match @rng.below(6) {
      0 => {}
      1 => sources.push(@some_source(source.id, start))
      2 => sources.insert(@rng.below(sources.size + 1), source)
      else => sources.push(source)
    }
  }

  @splice(start, @file.size, sources)
}

fn Session.edit_something(edit self) {
  if @file.is_empty() or (@file.size < 9 and @rng.below(3) == 0) {
    at = @rng.below(@file.size + 1)
    @next_id += 1
    @splice(at, at, [@some_source(BlockId(@next_id), at)])
    return
  }

  at = @rng.below(@file.size)
  match @rng.below(9) {
    0 => @splice(at, at + 1, [])
    1 => @splice(at, at + 1, [@some_source(@file[at].id, at)])
    2 | 3 => @reword(at)
    4 => {
      end = min(at + 3, @file.size)
      var shuffled = copy @file[at..end]
      @rng.shuffle(edit shuffled)
      @splice(at, end, shuffled)
    }
    5 => @rewrite_from(at)
    else => @edit_body(at)
  }
}

fn Session.with_new_ids(edit self, take sources: List<Source>) -> List<Source> {
  for edit source in sources {
    @next_id += 1
    source.id = BlockId(@next_id)
  }

  sources
}

// Returns the file as it was a few edits ago.
fn Session.earlier_file(edit self) -> List<Source> {
  recent = @past.last_items(6)
  if recent.is_empty() { [] } else { copy recent[@rng.below(recent.size)] }
}

fn Session.undo(edit self) {
  earlier = @earlier_file()
  @splice(0, @file.size, if @rng.below(2) == 0 { earlier } else { @with_new_ids(earlier) })
}

// Pastes some blocks, before or after it cuts the originals.
fn Session.cut_and_paste(edit self) {
  start = @rng.below(@file.size + 1)
  end = min(start + 3, @file.size)
  copies = @with_new_ids(copy @file[start..end])
  is_cut_first = @rng.below(3) > 0
  if is_cut_first { @splice(start, end, []) }
  at = if is_cut_first { @rng.below(@file.size + 1) } else { end }
  @splice(at, at, copies)
  if not is_cut_first {
    if @rng.below(2) == 0 { @settle() }
    @splice(start, end, [])
  }
}

fn Session.recheck(edit self) {
  position = @rng.below(@file.size + 1)
  above = @file[..position].map(source => source.id)
  may_clash = @has_shared_name()
  for check, edit task in @tasks {
    is_spared = above.has(task.block()) and @running.has(check)
    is_on_display = above.any(id => @screen[id] == :verified(check))
    if not is_spared and not is_on_display { @forgotten.add(check) }
    if not is_spared or may_clash { task.is_disturbed = true }
  }

  @learned = Set.of(@learned.keys().filter(((user, _)) => above.has(user)))
  @owed.clear()
  @understood.clear()
  @remembered.clear()
  before = copy @screen
  @obey(@scheduler.report_recheck(position))
  @loaded.retain_all(@remembered)
  for id, status in @screen {
    if not above.has(id) {
      expect status is :waiting | :checking
    } else if before[id] is not :waiting | :checking {
      expect status == before[id]
    }
  }
}

// Starts a new scheduler from what this one remembers, and opens the file or an earlier version.
fn Session.reopen(edit self) {
  file = @with_new_ids(if @rng.below(2) == 0 { copy @file } else { @earlier_file() })
  @scheduler = Scheduler.load(@scheduler.save(7), @worker_count, 7)
  @loaded = @remembered
  @file = []
  @running = []
  @extra_workers = 0
  @tasks.clear()
  @forgotten.clear()
  @splice(0, 0, file)
}

fn Session.verdicts(self) -> Map<BlockId, Status> {
  @screen.filter((_, status) => status is not :waiting | :checking)
}

fn Session.change_workers(edit self) {
  (count_before, verdicts, saved) = (@worker_count, @verdicts(), @scheduler.save(7))
  @worker_count = 1 + @rng.below(6)
  @extra_workers = max(@running.size - @worker_count, 0)
  instructions = @scheduler.report_workers(@worker_count)
  @obey(instructions)
  expect @verdicts() == verdicts and @scheduler.save(7) == saved
  if @worker_count >= count_before { expect instructions.cancel == [] }
  if @worker_count == count_before {
    expect instructions.display == [] and instructions.check == []
  }
}

// Ends any one of the running checks. A canceled one may have been too far along to stop.
fn Session.answer_one(edit self) {
  check = @running.remove(@rng.below(@running.size))
  if @extra_workers > 0 { @extra_workers -= 1 }
  task = copy @tasks[check]
  answer: Answer = if task.is_canceled and @rng.below(2) == 0 {
    :stopped
  } else {
    toy.check(task.file, task.position)
  }

  instructions = @scheduler.report_answer(check, answer)
  if answer is :verified(used) | :failed(used) {
    status = @scheduler.status(task.block())
    expect task.is_disturbed or status is some(:verified(_) | :loaded | :failed(_))
    @learn(task, used, is_verified: status == :verified(check))
  }

  @obey(instructions)
}

// A verified block has the prerequisites that its answer listed, even if that was brought back.
fn Session.learn_brought_back(edit self) {
  for position, source in copy @file {
    if @scheduler.status(source.id) is some(:verified(_) | :loaded)
        and toy.check(@file, position) is :verified(used) {
      @learn(Task { file: @file, position }, used, is_verified: true)
    }
  }
}

// A canceled check may have been outdated, so it needn't teach the scheduler anything.
fn Session.learn(edit self, task: Task, used: [BlockId], is_verified: Bool) {
  block = task.block()
  @reported.extend(used.map(id => (block, id)))
  if is_verified {
    @learned = Set.of(@learned.keys().filter(((user, _)) => user != block))
  }

  if is_verified or (not task.is_canceled and used.all(id => @is_above(id, block))) {
    @learned.extend(used.map(id => (block, id)))
  }
}

fn Session.obey(edit self, instructions: Instructions) {
  for display in instructions.display {
    expect @screen.put(display.block, display.status) != display.status
  }

  for check in instructions.cancel {
    expect @running.has(check) and not @tasks[check].is_canceled
    @tasks[check].is_canceled = true
  }

  for check in instructions.check {
    expect not @tasks.has(check.id) and @file[check.position].id == check.block
    @tasks[check.id] = Task { file: @file, position: check.position }
    @running.push(check.id)
  }

  expect @running.size <= @worker_count + @extra_workers
  @expect_true_screen()
  @expect_answers_back()
  @expect_right_cancels(instructions.cancel)
  @expect_priorities(instructions.check.map(check => Int(check.position)))
}

fn Session.active_blocks(self) -> List<BlockId> {
  @running
    .map(check => @tasks[check])
    .filter(task => not task.is_canceled)
    .map(task => task.block())
}

fn Session.expect_true_screen(self) {
  expect @screen.size == @file.size
  for position, source in @file {
    status = @screen[source.id]
    expect @scheduler.status(source.id) == status
    expect @active_blocks().count(id => id == source.id) == Int(status == :checking)
    if status is :verified(check) {
      task = @tasks[check]
      expect toy.reading(task.file, task.position) == toy.reading(@file, position)
      expect toy.check(@file, position) is :verified(_) and not @forgotten.has(check)
    }

    if status is :loaded {
      expect @loaded.has(toy.reading(@file, position))
        and toy.check(@file, position) is :verified(_)
    }

    if status is :failed(check) {
      task = @tasks[check]
      expect task.file[task.position] == source and toy.check(@file, position) is :failed(_)
    }
  }
}

// Unless names are shared, a block that was verified is again if the statements above it are the
// same. If all that it used to any depth was verified too, only those blocks have to be the same.
fn Session.expect_answers_back(edit self) {
  for position, source in copy @file {
    is_shown = is_verified(@screen[source.id])
    if is_shown { @remembered.add(toy.reading(@file, position)) }
    if Set.of(@file[..position + 1].map(each => each.statement.name)).size <= position { continue }

    surroundings = toy.surroundings(@file, position)
    if is_shown { @owed.add(surroundings) } else { expect not @owed.has(surroundings) }

    @expect_proofs_not_to_matter(position, is_shown)
    cone = toy.cone(@file, position) else continue
    texts = "{source.statement.name}: {toy.texts_at(@file, cone)}"
    if cone.all(at => is_verified(@screen[@file[at].id])) { @owed.add(texts) }
    expect is_shown or not @owed.has(texts)
  }
}

// Once a statement has passed with no more than it needs, what its other proofs use never costs a
// user its answer.
fn Session.expect_proofs_not_to_matter(edit self, position: Int, is_shown: Bool) {
  :verified(used) = toy.check(@file, position) else return
  reading = toy.reading(@file, position)
  expect is_shown or not @owed.has(reading)
  if not is_shown { return }

  if @are_understood(used.filter_map(id => @position(id))) { @owed.add(reading) }
  if toy.plain_grounds(@file, position) is some(grounds) and @are_understood(grounds) {
    @understood.add(toy.meaning(@file, position))
  }
}

fn Session.are_understood(self, positions: [Int]) -> Bool {
  positions.all(at => @understood.has(toy.meaning(@file, at)))
}

fn Session.expect_right_cancels(self, canceled: [CheckId]) {
  for check in @running {
    task = @tasks[check]
    expect task.is_canceled or @file.has(task.file[task.position])
  }

  // A check that was still of use was hidden, and held a worker that another block is waiting for.
  for check in canceled {
    task = @tasks[check]
    if task.is_disturbed or @screen[task.block()] != :waiting { continue }
    expect not @is_visible(task.position) and @is_busy()
    expect @perhaps_needed().any(at => at != task.position and @screen[@file[at].id] == :waiting)
  }
}

fn Session.is_busy(self) -> Bool { @running.size == @worker_count + @extra_workers }

fn Session.is_visible(self, position: Int) -> Bool { @view.start <= position < @view.end }

// Returns the positions of the visible blocks and of all that they reach.
fn Session.reached(self, does_use: fn(Int, BlockId) -> Bool) -> List<Int> {
  var reached = List<Int>()
  for position in reverse 0..@file.size {
    if @is_visible(position) or reached.any(user => does_use(user, @file[position].id)) {
      reached.push(position)
    }
  }

  reached
}

fn Session.perhaps_needed(self) -> List<Int> {
  @reached((user, id) => @reported.has((@file[user].id, id)))
}

fn Session.expect_priorities(self, started: [Int]) {
  waiting = List
    .filled_by(@file.size, position => position)
    .filter(position => @screen[@file[position].id] == :waiting)
  expect waiting.is_empty() or @is_busy()

  perhaps_needed = @perhaps_needed()
  surely_needed = @reached((user, id) => @learned.has((@file[user].id, id)))
  for first in started {
    for later in waiting {
      is_nearer = (first - @view.cursor).abs() <= (later - @view.cursor).abs()
      if @is_visible(later) { expect @is_visible(first) and is_nearer }
      if surely_needed.has(later) { expect perhaps_needed.has(first) }
      if not perhaps_needed.has(first) { expect is_nearer }
    }
  }

  // No visible block is left waiting for hidden work to finish.
  coming_free = max(@running.size - @active_blocks().size - @extra_workers, 0)
  if waiting.count(position => @is_visible(position)) > coming_free {
    expect @active_blocks().all(id => @file[@view.start..@view.end].any(source => source.id == id))
  }
}

// Lets the workers finish, with no more edits.
fn Session.settle(edit self, is_changing_workers: Bool = false) {
  // An outdated answer, or a check that gives way, costs a block another check.
  for _ in 0..@worker_count + @extra_workers + 3 * @file.size {
    if @running.is_empty() { break }
    if is_changing_workers {
      for _ in 0..2 { @change_workers() }
    }

    @answer_one()
  }

  expect @running.is_empty()
    and @screen.all((_, status) => status is :verified(_) | :loaded | :failed(_))
}

fn Session.new(seed: u32) -> Session {
  var rng = random.new(u64(seed))
  worker_count = 1 + rng.below(4)
  Session { scheduler: Scheduler.new(worker_count), worker_count, rng }
}

fn Session.take_step(edit self) {
  match @rng.below(12) {
    0 => @settle()
    1 | 2 => {
      @scroll()
      @obey(@scheduler.report_view(@view))
    }
    3..=7 if not @running.is_empty() => @answer_one()
    else => @edit_something()
  }
}

test "every instruction keeps the rules, and the screen settles on the truth" (seed: u32) {
  set_time_limit(120s)
  var session = Session.new(seed)
  for _ in 0..120 { session.take_step() }
  session.settle()
}

test "so it does through undos, pastes, rechecks and reopenings, which bring answers back" (
  seed: u32,
) {
  set_time_limit(120s)
  var session = Session.new(seed)

  // Shared names excuse a check, so most of these sessions have few.
  if session.rng.below(3) > 0 { session.name_count = 200 }
  for _ in 0..150 {
    match session.rng.below(40) {
      0..=4 => session.undo()
      5 | 6 => session.cut_and_paste()
      7 | 8 => session.reopen()
      9 => session.recheck()
      else => session.take_step()
    }
  }

  session.settle()
}

test "so it does while the number of workers changes, even between every two answers" (seed: u32) {
  set_time_limit(120s)
  var session = Session.new(seed)
  for _ in 0..150 {
    match session.rng.below(40) {
      0..=7 => session.change_workers()
      8..=10 => session.undo()
      11 => session.reopen()
      12..=14 => session.recheck()
      15 => session.settle(is_changing_workers: true)
      else => session.take_step()
    }
  }

  session.recheck()
  session.settle(is_changing_workers: true)
}

test "so it does while lemmas get other proofs, and their users come and go" (seed: u32) {
  set_time_limit(120s)
  var session = Session.new(seed)
  session.name_count = 200
  while session.file.size < 6 { session.edit_something() }
  for _ in 0..80 {
    if session.rng.below(4) > 0 { session.settle() }
    if session.file.is_empty() { session.edit_something() }
    at = session.rng.below(session.file.size)
    match session.rng.below(12) {
      0..=5 => session.edit_body(at)
      6 => for _ in 0..2 { session.reword(at) }
      7 => session.reopen()
      8 => session.undo()
      9 => session.cut_and_paste()
      else => session.edit_something()
    }
  }

  session.settle()
}
