import ./ledger { Ledger }
import ./reports { Block }
import ./samples { definition, insertion, named, theorem, with_id }

// Takes the answer of the last block in one file, and tries it on another. Each block has passed
// with the uses beside it, if there are any.
fn fit_of(then: [(Block, List<Int>?)], now: [Block]) -> Fit? {
  var ledger = Ledger.new(), glossary = Glossary.new()
  ledger.apply(insertion(0, then.map(((block, _)) => block)))
  glossary.follow(ledger)
  var used = List<BlockId>()
  for (block, answer) in then {
    used = (answer else continue).map(id => BlockId(id))
    glossary.learn(block.id, used, ledger.entries)
  }

  last = then[then.size - 1].0
  listed = used.map(id => glossary.as_used(id, last.id, ledger.entries))
  memo = Memo { statement: last.copy_statement(), proof: last.proof_text(), listed, check: none }
  ledger.apply(reports.Edit { start: 0, end: then.size, blocks: now })
  glossary.follow(ledger)
  Fitting.new(listed, glossary, ledger.entries).fit(memo, glossary, ledger.entries)
}

// Each block uses only the one before it.
fn fit_of_chain(now: [Block]) -> Fit? {
  fit_of([(definition(0), []), (definition(1), [0]), (theorem(2), [1]), (theorem(3), [2])], now)
}

fn chain() -> List<Block> { [definition(0), definition(1), theorem(2), theorem(3)] }

test "an answer fits whatever the ids, the positions and the other proofs" {
  now = [definition(0), theorem(7), definition(1), theorem(2, proof: 1), definition(8), theorem(3)]
  expect fit_of_chain(now.map(block => with_id(block, Int(block.id) + 10)))
    == Fit { block: BlockId(13), used: [BlockId(12)] }
}

test "an answer doesn't fit another proof" {
  expect fit_of_chain(chain()[..3] + [theorem(3, proof: 1)]) is none
}

test "an answer doesn't fit if any statement involved is changed, missing or out of order" {
  var now = chain()
  at = each(0..4)
  match each(0..5) {
    0 => now[at] = if at < 2 { definition(at, 1) } else { theorem(at, statement: 1) }
    1 => now[at] = if at < 2 { theorem(at) } else { definition(at) }
    2 => now[at].names.push("another")
    3 => _ = now.remove(at)
    else => now.swap(at, (at + 1) % 4)
  }

  expect fit_of_chain(now) is none
}

test "an answer doesn't fit if a name is declared again above its block or its user" {
  var now = chain()
  shared_name = each(0..4)
  at = each(0..5)
  now.insert(at, named(theorem(9), ["other", "b{shared_name}"]))
  expect (fit_of_chain(now) is none) == (at <= min(shared_name + 1, 3))
}

test "each of a block's names counts, and one that it repeats is no clash" {
  lemma = named(theorem(0), ["a", "b", "b"])
  then: List<(Block, List<Int>?)> = [(lemma, []), (theorem(1), [0])]
  rival = named(theorem(9), ["b"])
  expect fit_of(then, [lemma, theorem(1)]) is not none
  expect fit_of(then, each([rival, lemma, theorem(1)], [lemma, rival, theorem(1)])) is none
}

test "blocks with no name are told apart by their statements" {
  (one, twin) = (named(theorem(0), []), named(theorem(1), []))
  other = named(each(theorem(2, statement: 1), definition(2)), [])
  expect fit_of([(one, []), (theorem(3), [0])], [other, twin, theorem(3)])?.used == [BlockId(1)]
  expect fit_of([(one, []), (theorem(3), [0])], [one, twin, theorem(3)]) is none
  expect fit_of([(one, []), (twin, []), (theorem(3), [0, 1])], [one, theorem(3)]) is none
}

test "a lemma that only served another lemma's proof doesn't matter" {
  then: List<(Block, List<Int>?)> = [(theorem(0), []), (theorem(1), [0]), (theorem(2), [1])]
  expect fit_of(then, [theorem(1), theorem(2)]) is not none
}

test "a lemma that has never passed needs the same statements above it" {
  then: List<(Block, List<Int>?)> = [(theorem(0), []), (theorem(1), none), (theorem(2), [1])]
  expect fit_of(then, [theorem(0, proof: 1), theorem(1), theorem(9), theorem(2)]) is not none
  expect fit_of(then, [theorem(0), theorem(9), theorem(1), theorem(2)]) is none
  expect fit_of(then, [theorem(0, statement: 1), theorem(1), theorem(2)]) is none
}
