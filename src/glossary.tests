import ./meanings { Ground }
import ./reports { Block }
import ./samples { definition, insertion, replacement, theorem, with_id }

type Sample { ledger: Ledger, glossary: Glossary }

fn Sample.new(blocks: [Block]) -> Sample {
  var sample = Sample { ledger: Ledger.new(), glossary: Glossary.new() }
  sample.apply(insertion(0, blocks))
  sample
}

fn Sample.apply(edit self, change: reports.Edit) {
  @ledger.apply(change)
  @glossary.follow(@ledger)
}

fn Sample.meaning(edit self, block: Int) -> MeaningId {
  @glossary.ensure_current(BlockId(block), @ledger.entries)
}

fn Sample.ground(edit self, block: Int) -> Ground {
  id = @meaning(block)
  copy @glossary.meanings.get(id).ground
}

fn Sample.learn(edit self, block: Int, used: [Int]) {
  @glossary.learn(BlockId(block), used.map(id => BlockId(id)), @ledger.entries)
}

test "a block keeps its meaning until it's restated" {
  var sample = Sample.new([theorem(0)])
  first = sample.meaning(0)
  sample.apply(replacement(0, theorem(0, proof: 1)))
  expect sample.meaning(0) == first
  sample.apply(replacement(0, theorem(0, statement: 1)))
  expect sample.meaning(0) != first and sample.glossary.meanings.get(first).statement.text == 0
}

test "a statement that has never passed rests on the statements above it, but not on ids or proofs" {
  var sample = Sample.new([definition(0), theorem(1), theorem(2)])
  var same = Sample.new([with_id(definition(0), 9), theorem(1, proof: 1), theorem(2)])
  expect same.ground(2) == sample.ground(2)

  var other = Sample.new(
    each(
      [definition(0, 1), theorem(1), theorem(2)],
      [theorem(0), theorem(1), theorem(2)],
      [definition(0), theorem(3), theorem(2)],
      [theorem(1), definition(0), theorem(2)],
    )
  )
  expect other.ground(2) != sample.ground(2)
}

test "a theorem rests on the definitions that it used, and a definition on all that it did" {
  var sample = Sample.new([definition(0), theorem(1), theorem(2), definition(3)])
  sample.learn(2, [0, 1])
  sample.learn(3, [0, 1])
  parts = [sample.meaning(0), sample.meaning(1)]
  expect sample.ground(2) == :parts([parts[0]]) and sample.ground(3) == :parts(parts)
}

test "a theorem rests only on the definitions that every passing check has used" {
  var sample = Sample.new([definition(0), definition(1), definition(2), theorem(3)])
  sample.learn(3, [0, 1])
  sample.learn(3, [2, 1])
  shared_part = sample.meaning(1)
  expect sample.ground(3) == :parts([shared_part])
}
