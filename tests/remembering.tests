// Undoes, pastes, rechecks and reopens, through the calls that a server makes.

import codec
import /recheck { Scheduler }
import /src/instructions { Check, Instructions, Status }
import /src/reports { Answer, Block, BlockId, CheckId, Content, Edit, View }
import /src/workers { WorkerCount }

fn block(id: Int, name: Str, content: Content) -> Block {
  Block { id: BlockId(id), names: [name], content }
}

fn d(text: u64 = 0, id: Int = 0) -> Block { block(id, "D", :definition(text)) }

fn l(statement: u64 = 0, proof: u64 = 0, id: Int = 1) -> Block {
  block(id, "L", :theorem(statement, proof))
}

fn u(proof: u64 = 0, id: Int = 2) -> Block { block(id, "U", :theorem(0, proof)) }

fn e(text: u64 = 0, id: Int = 4) -> Block { block(id, "E", :definition(text)) }

fn x(id: Int = 3) -> Block { block(id, "X", :theorem(0, 0)) }

// Each block is visible, and the cursor is on the first.
type Editor {
  scheduler: Scheduler,
  file: List<Block> = [],
  running: List<Check> = [],
  // The names that each block's answer lists.
  uses: Map<Text, List<Text>> = Map.of_pairs([("L", ["D"]), ("U", ["L"])]),
}

// Returns an editor in which D, L, U and X are verified, by the checks 0 to 3.
fn Editor.new() -> Editor {
  var editor = Editor { scheduler: Scheduler.new(2) }
  _ = editor.splice(0, 0, [d(), l(), u(), x()])
  expect editor.settle() == "D L U X"
  editor
}

fn Editor.obey(edit self, take instructions: Instructions) -> Instructions {
  @running.extend(instructions.check)
  instructions
}

fn Editor.splice(edit self, start: Size, end: Size, blocks: [Block]) -> Instructions {
  @file = @file[..start] + blocks + @file[end..]
  view = View { start: 0, end: @file.size, cursor: 0 }
  @obey(@scheduler.report_edit(Edit { start, end, blocks }, view))
}

fn Editor.put(edit self, at: Size, new_block: Block) -> Instructions {
  @splice(at, at + 1, [new_block])
}

fn Editor.answer(edit self, index: Int, answer: Answer) {
  check = @running.remove(index)
  _ = @obey(@scheduler.report_answer(check.id, answer))
}

// Lets one running check pass, and returns the name of its block.
fn Editor.pass(edit self, index: Int) -> Text {
  position = @running[index].position
  name = copy @file[position].names[0]
  used = (@uses.get(name) else []).filter_map(wanted => {
    @file[..position].last_where(above => above.names.has(wanted))?.id
  })

  @answer(index, :verified(used))
  name
}

// Lets every check pass, and returns the names of their blocks.
fn Editor.settle(edit self) -> Text {
  var names = List<Text>()
  while not @running.is_empty() { names.push(@pass(0)) }
  names.join(" ")
}

fn Editor.statuses(self) -> List<Status> { @file.filter_map(shown => @scheduler.status(shown.id)) }

const checker: u64 = 7

// Returns a second editor, which has loaded what this one remembers and opened a file with new ids.
fn Editor.reopened(self, blocks: [Block], worker_count: WorkerCount = 2) -> Editor {
  var editor = Editor { scheduler: Scheduler.load(@scheduler.save(checker), worker_count, checker) }
  _ = editor.splice(0, 0, blocks.map(each => Block { ..each, id: BlockId(Int(each.id) + 100) }))
  editor
}

fn verified_by(checks: [Int]) -> List<Status> { checks.map(id => Status.verified(CheckId(id))) }

test "undoing a change to a definition brings back the answers, and cancels their checks" {
  var editor = Editor.new()
  typo = editor.put(0, d(1))
  expect editor.statuses()[..3] == [:checking, :checking, :waiting]

  undone = editor.put(0, d())
  expect undone.display.map(display => display.status) == verified_by([0, 1, 2])
  expect undone.cancel == typo.check.map(check => check.id) and undone.check == []
  for _ in 0..2 { editor.answer(0, :failed([])) }
  expect editor.statuses() == verified_by([0, 1, 2, 3]) and editor.running == []
}

test "pasted blocks get their answers back, with the prerequisites that those listed" {
  var editor = Editor.new()
  _ = editor.splice(0, 4, [])
  expect editor.splice(0, 0, [x(id: 10), d(id: 11), l(id: 12), u(id: 13)]).check == []
  expect editor.statuses() == verified_by([3, 0, 1, 2])

  _ = editor.put(1, d(1, id: 11))
  expect editor.settle() == "D L U"
}

test "a failure isn't remembered" {
  var editor = Editor.new()
  _ = editor.put(1, l(proof: 1))
  editor.answer(0, :failed([BlockId(0)]))
  expect editor.statuses()[1..3] == [:failed(CheckId(4)), :verified(CheckId(2))]
  expect editor.put(1, l()).check == [] and editor.statuses() == verified_by([0, 1, 2, 3])
  _ = editor.put(1, l(proof: 1))
  expect editor.statuses()[1..3] == [:checking, :verified(CheckId(2))]
}

test "a discarded answer isn't remembered" {
  var editor = Editor.new()
  _ = editor.put(1, l(proof: 1))
  _ = editor.put(1, l())
  expect editor.settle() == "L"
  expect editor.put(1, l(proof: 1)).check.size == 1
}

test "no answer comes back for a mix of versions that no check saw" {
  var editor = Editor.new()
  _ = editor.splice(0, 2, [d(1), l(statement: 1)])
  expect editor.settle() == "D L U"
  _ = editor.put(0, d())
  expect editor.statuses()[0] == :verified(CheckId(0)) and editor.settle() == "L U"
}

test "an answer comes back only below its lemma, and while the name means that lemma" {
  var editor = Editor.new()
  _ = editor.splice(2, 3, [])
  expect editor.splice(1, 1, [u()]).check.map(check => check.block) == [u().id]
  editor.answer(0, :failed([]))
  _ = editor.splice(1, 2, [])
  expect editor.splice(2, 2, [u()]).check == [] and editor.statuses() == verified_by([0, 1, 2, 3])

  _ = editor.splice(2, 3, [])
  _ = editor.splice(2, 2, [l(statement: 1, id: 4)])
  _ = editor.splice(3, 3, [u()])
  expect editor.statuses()[3] == :checking
}

test "changing the nameless twin that an answer used rechecks its block, though the other is left" {
  var editor = Editor { scheduler: Scheduler.new(4) }
  _ = editor.splice(0, 0, [Block { ..d(id: 4), names: [] }, Block { ..d(), names: [] }, l(), u()])
  for _ in 0..2 { editor.answer(0, :verified([])) }
  (at, id) = each((0, 4), (1, 0))
  editor.answer(0, :verified([BlockId(id)]))
  expect editor.settle() == "U"

  // A recheck drops each meaning that no answer needs, and saving reads all the rest.
  _ = editor.scheduler.report_recheck(4)
  expect editor.reopened(editor.file).statuses() == [:loaded, :checking, :checking, :waiting]

  _ = editor.put(Size(at), Block { ..d(1, id), names: [] })
  expect editor.statuses()[2..] == [:checking, :checking]
}

test "removing a clash brings back the answers that it had dropped" {
  var editor = Editor.new()
  _ = editor.splice(0, 0, [d(1, id: 4)])
  expect editor.statuses()[..4] == [:checking, :checking, :waiting, :waiting]
  expect editor.splice(0, 1, []).check == [] and editor.statuses() == verified_by([0, 1, 2, 3])
}

test "a block that hides an imported name, or a short one, has the users of that name checked" {
  names: (List<Text>, List<Text>) = each((["imports", "foo"], ["foo"]), (["foo"], ["N.foo", "foo"]))
  (upper, hider) = names
  var editor = Editor { scheduler: Scheduler.new(8) }
  editor.uses["U"] = ["foo"]
  _ = editor.splice(0, 0, [Block { ..d(), names: upper }, u()])
  _ = editor.settle()
  _ = editor.splice(1, 1, [Block { ..e(), names: hider }])
  expect editor.statuses() == [:verified(CheckId(0)), :checking, :checking]
}

test "a shared name costs a reopening the lower block, and what rests on either from there down" {
  var editor = Editor { scheduler: Scheduler.new(8) }
  editor.uses["Y"] = ["D"]
  (upper, lower) = (Block { ..d(), names: ["D", "foo"] }, Block { ..e(), names: ["E", "foo"] })
  editor.uses["L"] = [each("D", "E")]
  _ = editor.splice(0, 0, [upper, block(5, "Y", :theorem(0, 0)), lower, l(), u(), x()])
  _ = editor.settle()

  var second = editor.reopened(editor.file, 8)
  expect second.settle() == "E L U"
}

test "an answer from before its lemma had passed rests on what the lemma's check later listed" {
  var editor = Editor { scheduler: Scheduler.new(4) }
  _ = editor.splice(0, 0, [d(), l(), u(), x()])
  expect editor.pass(2) == "U"
  _ = editor.put(2, u(proof: 1))
  expect editor.settle() == "D L X U"

  _ = editor.splice(0, 4, [x(id: 10), d(id: 11), l(id: 12), u(id: 13)])
  expect editor.statuses() == verified_by([3, 0, 1, 2])
}

test "a brought-back user of an unchecked lemma rests only on the definitions behind it" {
  var editor = Editor.new()
  _ = editor.splice(0, 4, [d(id: 10), l(proof: 1, id: 11), u(id: 12)])
  editor.answer(0, :failed([]))
  _ = editor.splice(0, 0, [x()])
  expect editor.statuses()[2..] == [:checking, :verified(CheckId(2))]
  _ = editor.put(1, d(1, id: 10))
  expect editor.statuses()[3] == :waiting
}

test "a user comes back resting on no more, though another was checked against the unchecked lemma" {
  var editor = Editor.new()
  editor.uses["X"] = ["L"]
  _ = editor.splice(0, 4, [d(id: 10), l(proof: 1, id: 11), block(12, "X", :theorem(0, 1))])
  editor.answer(0, :failed([]))
  expect editor.settle() == "X"
  _ = editor.splice(3, 3, [u()])
  _ = editor.splice(0, 0, [block(13, "Y", :theorem(0, 0))])
  expect editor.statuses()[4] == :verified(CheckId(2))
}

// Returns an editor in which L has never passed, and U is verified by check 2.
fn with_unfinished_lemma() -> Editor {
  var editor = Editor { scheduler: Scheduler.new(4) }
  _ = editor.splice(0, 0, [d(), l(), u()])
  editor.answer(1, :failed([]))
  expect editor.settle() == "D U"
  editor
}

test "what a lemma's first pass shows also serves the answers from before a reopening" {
  var first = with_unfinished_lemma()
  _ = first.put(2, u(proof: 1))
  expect first.settle() == "U"

  var editor = first.reopened(first.file)
  expect editor.settle() == "L"
  _ = editor.splice(0, 0, [x()])
  _ = editor.put(3, u())
  expect editor.statuses()[3] == :loaded
}

test "of two answers that fit, the one that was on display last comes back" {
  var editor = with_unfinished_lemma()
  _ = editor.splice(0, 0, [x()])
  expect editor.settle() == "X L U"
  _ = editor.splice(0, 4, [])
  _ = editor.splice(0, 0, [d(), l(), u()])
  expect editor.statuses() == verified_by([0, 4, 5])
}

test "a definition that only one of a lemma's proofs used doesn't matter to its users" {
  var editor = Editor.new()
  _ = editor.splice(0, 0, [block(4, "E", :definition(0))])
  editor.uses["L"] = ["D", "E"]
  _ = editor.put(2, l(proof: 1))
  expect editor.settle() == "E L"
  _ = editor.put(0, block(4, "E", :definition(1)))
  expect editor.settle() == "E L"
}

// Returns an editor in which L has passed twice below E. Its first proof listed these names, and
// its second lists E.
fn with_second_proof(first_uses: [Text]) -> Editor {
  var editor = Editor { scheduler: Scheduler.new(8) }
  editor.uses["L"] = first_uses
  _ = editor.splice(0, 0, [e(), l()])
  expect editor.settle() == "E L"
  editor.uses["L"] = ["E"]
  _ = editor.put(1, l(proof: 1))
  expect editor.settle() == "L"
  editor
}

type Interruption = reopening | undone_typo | changed_definition

fn Editor.interrupt(edit self, interruption: Interruption) {
  match interruption {
    :reopening => self = Editor { ..@reopened(@file, 8), uses: @uses }
    :undone_typo => {
      _ = @put(1, l(statement: 1, proof: 1))
      _ = @put(1, l(proof: 1))
      @answer(0, :stopped)
    }
    :changed_definition => {
      _ = @put(0, e(1))
      expect @settle() == "E L"
    }
  }
}

// Adds U at the end, and then gives the first block a new text. Returns the names of the blocks
// that this rechecks.
fn Editor.checks_with_new_user(edit self) -> Text {
  _ = @splice(@file.size, @file.size, [u()])
  check = @running[0].id
  expect @settle() == "U"
  _ = @put(0, Block { ..@file[0], content: :definition(9) })
  is_spared = @scheduler.status(u().id) == :verified(check)
  names = @settle()
  expect is_spared == not names.contains("U")
  names
}

test "nor does it matter to a user that's added after a reopening, a typo or a change to it" {
  var editor = with_second_proof([])
  editor.interrupt(each(Interruption.all))
  expect editor.checks_with_new_user() == "E L"
}

test "a definition that both of a lemma's proofs used still matters to such a user" {
  var editor = with_second_proof(["E"])
  editor.interrupt(each(Interruption.all))
  expect editor.checks_with_new_user() == "E L U"
}

test "what a lemma's proofs have shown outlasts a change to what each used, even in a closed file" {
  var editor = Editor { scheduler: Scheduler.new(8) }
  _ = editor.splice(0, 0, [e(), d(), l()])
  expect editor.settle() == "E D L"
  editor.uses["L"] = ["E"]
  _ = editor.put(2, l(proof: 1))
  expect editor.settle() == "L"

  editor = Editor { ..editor.reopened([e(1), d(1), l(proof: 2)], 8), uses: editor.uses }
  expect editor.settle() == "E D L" and editor.checks_with_new_user() == "E L"
}

test "it no longer counts once the statement may need more, for a new meaning or after a recheck" {
  var editor = Editor { scheduler: Scheduler.new(8) }
  _ = editor.splice(0, 0, [e(), d(), l()])
  expect editor.settle() == "E D L"
  editor.uses["L"] = ["D", "E"]
  _ = editor.put(2, l(proof: 1))
  expect editor.settle() == "L"

  _ = match each(0..3) {
    0 => editor.put(1, d(1))
    1 => editor.put(0, Block { ..e(), names: ["E", "D"] })
    else => editor.obey(editor.scheduler.report_recheck(2))
  }

  _ = editor.settle()
  expect editor.checks_with_new_user().ends_with("L U")
}

test "a value that has only the answers for a lemma's two proofs shows as much" {
  // An earlier version's `save` returned this for `with_second_proof([])`.
  hex = concat([
    "5700000000000000193231078a2575a3830d584f62f3b707a30455859b9636af23c10083c404",
    "6a97d8f30061414c000140e083c4046a97d8f3016141450000400183c4046a97d8f30061414c",
    "00024100620082df5b9b96c118fc4083c4046a97d8f30161414500d8c137eb6e4fcf1a",
  ])
  saved = codec.from_hex(hex) else panic("it's hex")
  var editor = Editor { scheduler: Scheduler.load(saved, 8, checker) }
  editor.uses["L"] = ["E"]
  expect editor.splice(0, 0, [e(), l(proof: 1)]).check == []
  expect editor.checks_with_new_user() == "E L"
}

test "after a recheck, only the answers that stayed on display come back" {
  var editor = Editor.new()
  _ = editor.put(1, l(proof: 1))
  expect editor.settle() == "L"
  _ = editor.obey(editor.scheduler.report_recheck(2))
  expect editor.settle() == "U X"

  _ = editor.splice(0, 4, [])
  _ = editor.splice(0, 0, [d(), l(proof: 1), u(), x()])
  expect editor.statuses() == verified_by([0, 4, 5, 6])
  expect editor.put(1, l()).check.size == 1
}

test "50,000 answers are kept besides those on display, and the oldest is forgotten first" {
  set_time_limit(120s)
  var editor = Editor { scheduler: Scheduler.new(2) }
  for proof in 1..=50_002 {
    _ = editor.splice(0, editor.file.size, [u(u64(proof))])
    expect editor.settle() == "U"
  }

  // Loading keeps the oldest answer until the file is open, though it's then one too many.
  expect editor.reopened([u(2)]).statuses() == [:loaded]
  var other = editor.reopened([x()])
  expect other.put(0, u(3)).check == [] and other.put(0, u(2)).check.size == 1

  expect editor.put(0, u(2)).check == [] and editor.statuses() == verified_by([1])
  expect editor.put(0, u(1)).check.size == 1
}

test "an answer's age counts from when it last left the display, and it outlasts its lemma's" {
  set_time_limit(120s)
  var editor = Editor.new()
  _ = editor.put(1, l(proof: 1))
  editor.answer(0, :failed([]))
  _ = editor.splice(0, 3, [])
  for text in 1..=49_999 {
    _ = editor.splice(1, editor.file.size, [d(u64(text))])
    expect editor.settle() == "D"
  }

  // L's answer left first, and it's the only one too many. X's is older, but has only now left.
  _ = editor.splice(0, 2, [d(), l(), u(), x(id: 10)])
  expect editor.statuses() == [:verified(CheckId(0)), :checking] + verified_by([2, 3])
}

test "reopening a file checks only what has changed since" {
  editor = Editor.new()
  same = editor.reopened([d(), l(), u(), x()])
  expect same.statuses() == [:loaded, :loaded, :loaded, :loaded] and same.running == []

  var new_proof = editor.reopened([d(), l(proof: 1), u(), x()])
  expect new_proof.settle() == "L"

  var new_definition = editor.reopened([d(1), l(), u(), x()])
  expect new_definition.statuses()[3] == :loaded and new_definition.settle() == "D L U"
}

test "answers that are off the display are saved too, and can be saved again" {
  var editor = Editor.new()
  _ = editor.put(0, d(1))
  expect editor.settle() == "D L U"

  var second = editor.reopened([d(2), l(), u(), x()])
  expect second.settle() == "D L U"
  expect second.reopened([d(each(0, 1, 2)), l(), u(), x()]).running == []
}

test "a value from before the number of workers could be changed still loads" {
  // `save` returned this for `Editor.new()`.
  hex = concat([
    "7e0000000000000092ceacb1cb176c2a830d584f62f3b707a40455859b9636af23c1e083c404",
    "6a97d8f3016141440000400083c4046a97d8f30061414c000141000083c4046a97d8f3006141",
    "55000241010083c4046a97d8f300614158000340640082df5b9b96c118fc4083c4046a97d8f3",
    "01614144000182df5b9b96c118fc410083c4046a97d8f30061414c009dd715c5442f86d2",
  ])
  saved = codec.from_hex(hex) else panic("it's hex")
  var editor = Editor { scheduler: Scheduler.load(saved, 2, checker) }
  expect editor.splice(0, 0, [d(), l(), u(), x()]).check == []
  expect editor.statuses() == [:loaded, :loaded, :loaded, :loaded]
}

test "loading is refused for another checker, and for a value that's cut short or damaged" {
  var saved = Editor.new().scheduler.save(checker)
  expect Scheduler.load(saved, 2, checker + 1) fails :other_checker
  expect Scheduler.load(saved[..each(0, saved.size - 1)], 2, checker) fails :cut_short
  saved[each(0..saved.size)] ^= 1
  expect Scheduler.load(saved, 2, checker) fails :damaged
}

test "a recheck's answers are gone from what's saved, and from a block that's put back" {
  var editor = Editor.new()
  expect editor.scheduler.report_recheck(5) fails :recheck_outside_file
  _ = editor.obey(editor.scheduler.report_recheck(2))
  expect editor.statuses() == verified_by([0, 1]) + [:checking, :checking]
  expect editor.reopened(editor.file).statuses() == [:loaded, :loaded, :checking, :checking]

  _ = editor.splice(2, 3, [])
  _ = editor.splice(2, 2, [u()])
  expect editor.pass(0) == "U" and editor.statuses()[2] == :checking
  expect editor.settle() == "X U" and editor.statuses() == verified_by([0, 1, 6, 5])
}

test "a recheck before the file is opened forgets all that was loaded" {
  var editor = Editor {
    scheduler: Scheduler.load(Editor.new().scheduler.save(checker), 2, checker),
  }

  _ = editor.scheduler.report_recheck(0)
  _ = editor.splice(0, 0, [d(), l(), u(), x()])
  expect editor.settle() == "D L U X"
}

test "a value that was saved before a recheck brings its answers back, and a later one doesn't" {
  var editor = Editor { scheduler: Scheduler.new(8) }
  _ = editor.splice(0, 0, [x()])
  expect editor.settle() == "X"
  saved_before = editor.reopened([x()], 8)
  _ = editor.obey(editor.scheduler.report_recheck(0))
  editor.answer(0, :failed([]))

  expect saved_before.statuses() == [:loaded] and saved_before.running == []
  expect editor.reopened([x()], 8).statuses() == [:checking]
}

test "a failed block is checked again under a new id, and not if it's reported as it was" {
  var editor = Editor { scheduler: Scheduler.new(8) }
  _ = editor.splice(0, 0, [x()])
  editor.answer(0, :failed([]))
  expect editor.put(0, x()) == Instructions { display: [], cancel: [], check: [] }
  expect editor.statuses() == [:failed(CheckId(0))]
  _ = editor.put(0, x(id: 10))
  expect editor.settle() == "X"
}

test "a lemma's earlier pass still serves a new user, after a reopening with its proof broken" {
  var first = Editor { scheduler: Scheduler.new(8) }
  first.uses["L"] = []
  _ = first.splice(0, 0, [d(), l()])
  expect first.settle() == "D L"
  _ = first.put(1, l(proof: 1))
  first.answer(0, :failed([]))

  var editor = first.reopened(first.file, 8)
  expect editor.statuses() == [:loaded, :checking]
  editor.answer(0, :failed([]))
  expect editor.checks_with_new_user() == "D L"
}

test "a lemma that has never passed spreads any change above it, through a definition that used it" {
  var editor = Editor { scheduler: Scheduler.new(8) }
  editor.uses = Map.of_pairs([("D", ["L"]), ("U", ["D"]), ("V", ["U"])])
  _ = editor.splice(0, 0, [x(), l(), d(), u(), block(5, "V", :theorem(0, 0))])
  (answer, rechecked) = each((Answer.failed([]), "X L D U V"), (Answer.verified([]), "X"))
  editor.answer(1, answer)
  expect editor.settle() == "X D U V"
  _ = editor.put(0, block(3, "X", :theorem(1, 0)))
  expect editor.settle() == rechecked
}

test "an answer that used a nameless twin comes back for the other only if that takes its place" {
  var editor = Editor { scheduler: Scheduler.new(8) }
  are_adjacent = each(true, false)
  between: List<Block> = if are_adjacent { [] } else { [e()] }
  (upper, lower) = (Block { ..d(), names: [] }, Block { ..d(id: 10), names: [] })
  _ = editor.splice(0, 0, [upper] + between + [lower, u()])
  while editor.running.size > 1 { editor.answer(0, :verified([])) }
  first_check = editor.running[0].id
  editor.answer(0, :verified([upper.id]))

  started = editor.splice(0, 1, []).check.map(check => check.block)
  if are_adjacent {
    expect started == [] and editor.scheduler.status(u().id) == :verified(first_check)
  } else {
    expect started == [u().id]
  }
}

test "a block that's pasted higher up and then cut gets its answer back only if it has a name" {
  var editor = Editor { scheduler: Scheduler.new(8) }
  names: List<Text> = each([], ["D"])
  _ = editor.splice(0, 0, [Block { ..d(), names }])
  editor.answer(0, :verified([]))
  copy_check = editor.splice(0, 0, [Block { ..d(id: 10), names }]).check[0].id

  canceled = editor.splice(1, 2, []).cancel
  if names.is_empty() {
    expect editor.statuses() == [:checking] and canceled == []
  } else {
    expect editor.statuses() == verified_by([0]) and canceled.has(copy_check)
  }
}
