// Undoes, pastes, rechecks and reopens, through the calls that a server makes.

import codec
import /recheck { Scheduler }
import /src/reports { Answer, Block, BlockId, CheckId }
import /src/samples { named, no_instructions, restated, theorem, with_id, with_new_ids, with_proof }
import ./editor { Editor, checker, def_d, def_e, lemma_l, other_x, other_y, user_u, verified_by }

test "undoing a change to a definition brings back the answers, and cancels their checks" {
  var editor = Editor.new()
  typo = editor.put(0, restated(def_d, 1))
  expect editor.statuses()[..3] == [:checking, :checking, :waiting]

  undone = editor.put(0, def_d)
  expect undone.display.map(display => display.status) == verified_by([0, 1, 2])
  expect undone.cancel == typo.check.map(check => check.id) and undone.check == []
  for _ in 0..2 { editor.answer(0, :failed([])) }
  expect editor.statuses() == verified_by([0, 1, 2, 3]) and editor.running == []
}

test "pasted blocks get their answers back, with the prerequisites that those listed" {
  var editor = Editor.new()
  editor.splice(0, 4, [])
  expect editor.splice(0, 0, with_new_ids([other_x, def_d, lemma_l, user_u])).check == []
  expect editor.statuses() == verified_by([3, 0, 1, 2])

  editor.put(1, restated(editor.file[1], 1))
  expect editor.settle() == "D L U"
}

test "a failure isn't remembered" {
  var editor = Editor.new()
  editor.put(1, with_proof(lemma_l, 1))
  editor.answer(0, :failed([BlockId(0)]))
  expect editor.statuses()[1..3] == [:failed(CheckId(4)), :verified(CheckId(2))]
  expect editor.put(1, lemma_l).check == [] and editor.statuses() == verified_by([0, 1, 2, 3])
  editor.put(1, with_proof(lemma_l, 1))
  expect editor.statuses()[1..3] == [:checking, :verified(CheckId(2))]
}

test "a discarded answer isn't remembered" {
  var editor = Editor.new()
  editor.put(1, with_proof(lemma_l, 1))
  editor.put(1, lemma_l)
  expect editor.settle() == "L"
  expect editor.put(1, with_proof(lemma_l, 1)).check.size == 1
}

test "no answer comes back for a mix of versions that no check saw" {
  var editor = Editor.new()
  editor.splice(0, 2, [restated(def_d, 1), restated(lemma_l, 1)])
  expect editor.settle() == "D L U"
  editor.put(0, def_d)
  expect editor.statuses()[0] == :verified(CheckId(0)) and editor.settle() == "L U"
}

test "an answer comes back only below its lemma, and while the name means that lemma" {
  var editor = Editor.new()
  editor.splice(2, 3, [])
  expect editor.splice(1, 1, [user_u]).check.map(check => check.block) == [user_u.id]
  editor.answer(0, :failed([]))
  editor.splice(1, 2, [])
  expect editor.splice(2, 2, [user_u]).check == []
    and editor.statuses() == verified_by([0, 1, 2, 3])

  editor.splice(2, 3, [])
  editor.splice(2, 2, [with_id(restated(lemma_l, 1), 4)])
  editor.splice(3, 3, [user_u])
  expect editor.statuses()[3] == :checking
}

test "changing the nameless twin that an answer used rechecks its block, though the other is left" {
  twin = named(def_d, [])
  var editor = Editor.opened([with_id(twin, 4), twin, lemma_l, user_u], 4)
  for _ in 0..2 { editor.answer(0, :verified([])) }
  at = each(0, 1)
  editor.answer(0, :verified([editor.file[at].id]))
  expect editor.settle() == "U"

  // A recheck drops each meaning that no answer needs, and saving reads all the rest.
  editor.recheck(4)
  expect editor.reopened(editor.file).statuses() == [:loaded, :checking, :checking, :waiting]

  editor.put(Size(at), restated(editor.file[at], 1))
  expect editor.statuses()[2..] == [:checking, :checking]
}

test "removing a clash brings back the answers that it had dropped" {
  var editor = Editor.new()
  editor.splice(0, 0, [with_id(restated(def_d, 1), 4)])
  expect editor.statuses()[..4] == [:checking, :checking, :waiting, :waiting]
  expect editor.splice(0, 1, []).check == [] and editor.statuses() == verified_by([0, 1, 2, 3])
}

test "a block that hides an imported name, or a short one, has the users of that name checked" {
  names: (List<Text>, List<Text>) = each((["imports", "foo"], ["foo"]), (["foo"], ["N.foo", "foo"]))
  (upper, hider) = names
  var editor = Editor.opened([named(def_d, upper), user_u])
  editor.uses["U"] = ["foo"]
  editor.settle()
  editor.splice(1, 1, [named(def_e, hider)])
  expect editor.statuses() == [:verified(CheckId(0)), :checking, :checking]
}

test "a shared name costs a reopening the lower block, and what rests on either from there down" {
  (upper, lower) = (named(def_d, ["D", "foo"]), named(def_e, ["E", "foo"]))
  var editor = Editor.opened([upper, other_y, lower, lemma_l, user_u, other_x])
  editor.uses["Y"] = ["D"]
  editor.uses["L"] = [each("D", "E")]
  editor.settle()

  var second = editor.reopened(editor.file, 8)
  expect second.settle() == "E L U"
}

test "an answer from before its lemma had passed rests on what the lemma's check later listed" {
  var editor = Editor.opened([def_d, lemma_l, user_u, other_x], 4)
  expect editor.pass(2) == "U"
  editor.put(2, with_proof(user_u, 1))
  expect editor.settle() == "D L X U"

  editor.splice(0, 4, with_new_ids([other_x, def_d, lemma_l, user_u]))
  expect editor.statuses() == verified_by([3, 0, 1, 2])
}

test "a brought-back user of an unchecked lemma rests only on the definitions behind it" {
  var editor = Editor.new()
  editor.splice(0, 4, with_new_ids([def_d, with_proof(lemma_l, 1), user_u]))
  editor.answer(0, :failed([]))
  editor.splice(0, 0, [other_x])
  expect editor.statuses()[2..] == [:checking, :verified(CheckId(2))]
  editor.put(1, restated(editor.file[1], 1))
  expect editor.statuses()[3] == :waiting
}

test "a brought-back user rests only on its lemma's definitions, though a newer one rests on more" {
  var editor = Editor.new()
  editor.uses["X"] = ["L"]
  editor.splice(0, 4, with_new_ids([def_d, with_proof(lemma_l, 1), with_proof(other_x, 1)]))
  editor.answer(0, :failed([]))
  expect editor.settle() == "X"
  editor.splice(3, 3, [user_u])
  editor.splice(0, 0, [other_y])
  expect editor.statuses()[4] == :verified(CheckId(2))
}

// Returns an editor in which L has never passed, and U is verified by check 2.
fn with_unfinished_lemma() -> Editor {
  var editor = Editor.opened([def_d, lemma_l, user_u], 4)
  editor.answer(1, :failed([]))
  expect editor.settle() == "D U"
  editor
}

test "what a lemma's first pass shows also serves the answers from before a reopening" {
  var first = with_unfinished_lemma()
  first.put(2, with_proof(user_u, 1))
  expect first.settle() == "U"

  var editor = first.reopened(first.file)
  expect editor.settle() == "L"
  editor.splice(0, 0, [other_x])
  editor.put(3, user_u)
  expect editor.statuses()[3] == :loaded
}

test "of two answers that fit, the one that was on display last comes back" {
  var editor = with_unfinished_lemma()
  editor.splice(0, 0, [other_x])
  expect editor.settle() == "X L U"
  editor.splice(0, 4, [])
  editor.splice(0, 0, [def_d, lemma_l, user_u])
  expect editor.statuses() == verified_by([0, 4, 5])
}

test "a definition that only one of a lemma's proofs used doesn't matter to its users" {
  var editor = Editor.new()
  editor.splice(0, 0, [def_e])
  editor.uses["L"] = ["D", "E"]
  editor.put(2, with_proof(lemma_l, 1))
  expect editor.settle() == "E L"
  editor.put(0, restated(def_e, 1))
  expect editor.settle() == "E L"
}

// Returns an editor in which L has passed twice below E. Its first proof listed these names, and
// its second lists E.
fn with_second_proof(first_uses: [Text]) -> Editor {
  var editor = Editor.opened([def_e, lemma_l])
  editor.uses["L"] = first_uses
  expect editor.settle() == "E L"
  editor.uses["L"] = ["E"]
  editor.put(1, with_proof(lemma_l, 1))
  expect editor.settle() == "L"
  editor
}

type Interruption = reopening | undone_typo | changed_definition

fn Editor.interrupt(edit self, interruption: Interruption) {
  match interruption {
    :reopening => self = @reopened(@file, 8)
    :undone_typo => {
      @put(1, with_proof(restated(lemma_l, 1), 1))
      @put(1, with_proof(lemma_l, 1))
      @answer(0, :stopped)
    }
    :changed_definition => {
      @put(0, restated(def_e, 1))
      expect @settle() == "E L"
    }
  }
}

// Adds U at the end, and then gives the first block a new text. Returns the names of the blocks
// that this rechecks.
fn Editor.checks_with_new_user(edit self) -> Text {
  @splice(@file.size, @file.size, [user_u])
  check = @running[0].id
  expect @settle() == "U"
  @put(0, restated(@file[0], 9))
  is_spared = @scheduler.status(user_u.id) == :verified(check)
  names = @settle()
  expect is_spared == not names.contains("U")
  names
}

test "a definition that only one of a lemma's proofs used doesn't matter to a later user" {
  var editor = with_second_proof([])
  editor.interrupt(each(Interruption.all))
  expect editor.checks_with_new_user() == "E L"
}

test "a definition that both of a lemma's proofs used matters to a later user" {
  var editor = with_second_proof(["E"])
  editor.interrupt(each(Interruption.all))
  expect editor.checks_with_new_user() == "E L U"
}

test "what a lemma's proofs have shown outlasts a change to what each used, even in a closed file" {
  var editor = Editor.opened([def_e, def_d, lemma_l])
  expect editor.settle() == "E D L"
  editor.uses["L"] = ["E"]
  editor.put(2, with_proof(lemma_l, 1))
  expect editor.settle() == "L"

  editor = editor.reopened([restated(def_e, 1), restated(def_d, 1), with_proof(lemma_l, 2)], 8)
  expect editor.settle() == "E D L" and editor.checks_with_new_user() == "E L"
}

test "what a lemma's proofs have shown is dropped for a new meaning, or after a recheck" {
  var editor = Editor.opened([def_e, def_d, lemma_l])
  expect editor.settle() == "E D L"
  editor.uses["L"] = ["D", "E"]
  editor.put(2, with_proof(lemma_l, 1))
  expect editor.settle() == "L"

  match each(0..3) {
    0 => editor.put(1, restated(def_d, 1))
    1 => editor.put(0, named(def_e, ["E", "D"]))
    else => editor.recheck(2)
  }

  editor.settle()
  expect editor.checks_with_new_user().ends_with("L U")
}

test "an older value's answers for a lemma's two proofs show what its statement needs" {
  // An earlier version's `save` returned this for `with_second_proof([])`.
  hex = concat([
    "5700000000000000193231078a2575a3830d584f62f3b707a30455859b9636af23c10083c404",
    "6a97d8f30061414c000140e083c4046a97d8f3016141450000400183c4046a97d8f30061414c",
    "00024100620082df5b9b96c118fc4083c4046a97d8f30161414500d8c137eb6e4fcf1a",
  ])
  saved = codec.from_hex(hex) else panic("it's hex")
  var editor = Editor.loaded(saved, 8)
  editor.uses["L"] = ["E"]
  expect editor.splice(0, 0, [def_e, with_proof(lemma_l, 1)]).check == []
  expect editor.checks_with_new_user() == "E L"
}

test "after a recheck, only the answers that stayed on display come back" {
  var editor = Editor.new()
  editor.put(1, with_proof(lemma_l, 1))
  expect editor.settle() == "L"
  editor.recheck(2)
  expect editor.settle() == "U X"

  editor.splice(0, 4, [])
  editor.splice(0, 0, [def_d, with_proof(lemma_l, 1), user_u, other_x])
  expect editor.statuses() == verified_by([0, 4, 5, 6])
  expect editor.put(1, lemma_l).check.size == 1
}

test "50,000 answers are kept besides those on display, and the oldest is forgotten first" {
  set_time_limit(120s)
  var editor = Editor.opened([], 2)
  for proof in 1..=50_002 {
    editor.splice(0, editor.file.size, [with_proof(user_u, u64(proof))])
    expect editor.settle() == "U"
  }

  // Loading keeps the oldest answer until the file is open, though it's then one too many.
  expect editor.reopened([with_proof(user_u, 2)]).statuses() == [:loaded]
  var other = editor.reopened([other_x])
  expect other.put(0, with_proof(user_u, 3)).check == []
    and other.put(0, with_proof(user_u, 2)).check.size == 1

  expect editor.put(0, with_proof(user_u, 2)).check == [] and editor.statuses() == verified_by([1])
  expect editor.put(0, with_proof(user_u, 1)).check.size == 1
}

test "an answer's age counts from when it last left the display, and it outlasts its lemma's" {
  set_time_limit(120s)
  var editor = Editor.new()
  editor.put(1, with_proof(lemma_l, 1))
  editor.answer(0, :failed([]))
  editor.splice(0, 3, [])
  for text in 1..=49_999 {
    editor.splice(1, editor.file.size, [restated(def_d, u64(text))])
    expect editor.settle() == "D"
  }

  // L's answer left first, and it's the only one too many. X's is older, but has only now left.
  editor.splice(0, 2, [def_d, lemma_l, user_u, with_id(other_x, 10)])
  expect editor.statuses() == [:verified(CheckId(0)), :checking] + verified_by([2, 3])
}

test "reopening a file checks only what has changed since" {
  editor = Editor.new()
  same = editor.reopened([def_d, lemma_l, user_u, other_x])
  expect same.statuses() == [:loaded, :loaded, :loaded, :loaded] and same.running == []

  var new_proof = editor.reopened([def_d, with_proof(lemma_l, 1), user_u, other_x])
  expect new_proof.settle() == "L"

  var new_definition = editor.reopened([restated(def_d, 1), lemma_l, user_u, other_x])
  expect new_definition.statuses()[3] == :loaded and new_definition.settle() == "D L U"
}

test "answers that are off the display are saved too, and can be saved again" {
  var editor = Editor.new()
  editor.put(0, restated(def_d, 1))
  expect editor.settle() == "D L U"

  var second = editor.reopened([restated(def_d, 2), lemma_l, user_u, other_x])
  expect second.settle() == "D L U"
  expect second.reopened([restated(def_d, each(0, 1, 2)), lemma_l, user_u, other_x]).running == []
}

test "a value from before the number of workers could be changed still loads" {
  // `save` returned this for `Editor.new()`.
  hex = concat([
    "7e0000000000000092ceacb1cb176c2a830d584f62f3b707a40455859b9636af23c1e083c404",
    "6a97d8f3016141440000400083c4046a97d8f30061414c000141000083c4046a97d8f3006141",
    "55000241010083c4046a97d8f300614158000340640082df5b9b96c118fc4083c4046a97d8f3",
    "01614144000182df5b9b96c118fc410083c4046a97d8f30061414c009dd715c5442f86d2",
  ])
  saved = codec.from_hex(hex) else panic("it's hex")
  var editor = Editor.loaded(saved)
  expect editor.splice(0, 0, [def_d, lemma_l, user_u, other_x]).check == []
  expect editor.statuses() == [:loaded, :loaded, :loaded, :loaded]
}

test "loading is refused for another checker, and for a value that's cut short or damaged" {
  var saved = Editor.new().save()
  expect Scheduler.load(saved, 2, checker + 1) fails :other_checker
  expect Scheduler.load(saved[..each(0, saved.size - 1)], 2, checker) fails :cut_short
  saved[each(0..saved.size)] ^= 1
  expect Scheduler.load(saved, 2, checker) fails :damaged
}

test "a recheck's answers are gone from what's saved, and from a block that's put back" {
  var editor = Editor.new()
  expect editor.scheduler.report_recheck(5) fails :recheck_outside_file
  editor.recheck(2)
  expect editor.statuses() == verified_by([0, 1]) + [:checking, :checking]
  expect editor.reopened(editor.file).statuses() == [:loaded, :loaded, :checking, :checking]

  editor.splice(2, 3, [])
  editor.splice(2, 2, [user_u])
  expect editor.pass(0) == "U" and editor.statuses()[2] == :checking
  expect editor.settle() == "X U" and editor.statuses() == verified_by([0, 1, 6, 5])
}

test "a recheck before the file is opened forgets all that was loaded" {
  var editor = Editor.loaded(Editor.new().save())
  editor.recheck(0)
  editor.splice(0, 0, [def_d, lemma_l, user_u, other_x])
  expect editor.settle() == "D L U X"
}

test "a value that was saved before a recheck brings its answers back, and a later one doesn't" {
  var editor = Editor.opened([other_x])
  expect editor.settle() == "X"
  saved_before = editor.reopened([other_x], 8)
  editor.recheck(0)
  editor.answer(0, :failed([]))

  expect saved_before.statuses() == [:loaded] and saved_before.running == []
  expect editor.reopened([other_x], 8).statuses() == [:checking]
}

test "a failed block is checked again under a new id, and not if it's reported as it was" {
  var editor = Editor.opened([other_x])
  editor.answer(0, :failed([]))
  expect editor.put(0, other_x) == no_instructions
  expect editor.statuses() == [:failed(CheckId(0))]
  editor.put(0, with_id(other_x, 10))
  expect editor.settle() == "X"
}

test "a lemma's earlier pass still serves a new user, after a reopening with its proof broken" {
  var first = Editor.opened([def_d, lemma_l])
  first.uses["L"] = []
  expect first.settle() == "D L"
  first.put(1, with_proof(lemma_l, 1))
  first.answer(0, :failed([]))

  var editor = first.reopened(first.file, 8)
  expect editor.statuses() == [:loaded, :checking]
  editor.answer(0, :failed([]))
  expect editor.checks_with_new_user() == "D L"
}

test "a lemma that has never passed spreads any change above it, by way of a definition" {
  var editor = Editor.opened([other_x, lemma_l, def_d, user_u, named(theorem(5), ["V"])])
  editor.uses = Map.of_pairs([("D", ["L"]), ("U", ["D"]), ("V", ["U"])])
  (answer, rechecked) = each((Answer.failed([]), "X L D U V"), (Answer.verified([]), "X"))
  editor.answer(1, answer)
  expect editor.settle() == "X D U V"
  editor.put(0, restated(other_x, 1))
  expect editor.settle() == rechecked
}

test "an answer that used a nameless twin comes back for the other only if that takes its place" {
  are_adjacent = each(true, false)
  between: List<Block> = if are_adjacent { [] } else { [def_e] }
  (upper, lower) = (named(def_d, []), named(with_id(def_d, 10), []))
  var editor = Editor.opened([upper] + between + [lower, user_u])
  while editor.running.size > 1 { editor.answer(0, :verified([])) }
  first_check = editor.running[0].id
  editor.answer(0, :verified([upper.id]))

  started = editor.splice(0, 1, []).check.map(check => check.block)
  if are_adjacent {
    expect started == [] and editor.scheduler.status(user_u.id) == :verified(first_check)
  } else {
    expect started == [user_u.id]
  }
}

test "a block that's pasted higher up and then cut gets its answer back only if it has a name" {
  names: List<Text> = each([], ["D"])
  var editor = Editor.opened([named(def_d, names)])
  editor.answer(0, :verified([]))
  copy_check = editor.splice(0, 0, [named(with_id(def_d, 10), names)]).check[0].id

  canceled = editor.splice(1, 2, []).cancel
  if names.is_empty() {
    expect editor.statuses() == [:checking] and canceled == []
  } else {
    expect editor.statuses() == verified_by([0]) and canceled.has(copy_check)
  }
}
