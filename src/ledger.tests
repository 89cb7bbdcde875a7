import ./samples { definition, failed, insertion, named, removal, replacement, theorem, verified }

fn opened(blocks: [Block]) -> Ledger {
  var ledger = Ledger.new()
  ledger.apply(insertion(0, blocks))
  ledger
}

fn Ledger.ids_where(self, is_wanted: fn(Entry) -> Bool) -> List<Int> {
  @entries.values().filter(is_wanted).map(entry => Int(entry.block.id))
}

fn Ledger.due(self) -> List<Int> { @ids_where(entry => entry.verdict is none) }

fn Ledger.job(self, id: Int) -> Job {
  Job { check: CheckId(0), block: BlockId(id), revision: @revision }
}

// Returns a file in which each block is verified, having used the blocks listed beside it.
fn checked(blocks: [(Block, List<Int>)]) -> Ledger {
  var ledger = opened(blocks.map(((block, _)) => block))
  for (block, used) in blocks { ledger.record(ledger.job(Int(block.id)), verified(used)) }
  expect ledger.due() == []
  ledger
}

fn chain_of_theorems() -> Ledger {
  checked([(theorem(0), []), (theorem(1), [0]), (theorem(2), [1]), (theorem(3), [])])
}

test "edits insert, remove and move blocks" {
  var ledger = opened([theorem(0), theorem(1)])
  ledger.apply(insertion(1, [theorem(2), theorem(3)]))
  expect ledger.ids_where(_ => true) == [0, 2, 3, 1]
  ledger.apply(removal(0))
  ledger.apply(Edit { start: 1, end: 3, blocks: [theorem(1), theorem(3)] })
  expect ledger.ids_where(_ => true) == [2, 1, 3]
}

test "a changed proof isn't a changed statement" {
  var ledger = opened([theorem(0), theorem(1)])
  ledger.apply(replacement(0, theorem(0, proof: 1)))
  expect ledger.ids_where(entry => entry.due_since == 2) == [0]
  expect ledger.ids_where(entry => entry.stated_since == 2 or entry.scope_since == 2) == []
}

test "a new statement, name or kind changes the scope of the blocks below" {
  var ledger = checked([(theorem(0), []), (theorem(1), []), (theorem(2), [])])
  renamed = named(theorem(1), ["other"])
  ledger.apply(replacement(1, each(theorem(1, statement: 1), definition(1), renamed)))
  expect ledger.ids_where(entry => entry.stated_since == 2) == [1]
  expect ledger.ids_where(entry => entry.scope_since == 2) == [2]
}

test "a refused edit changes nothing" {
  var ledger = opened([theorem(0), theorem(1)])
  before = copy ledger
  expect ledger.apply(removal(2)) fails :edit_outside_file
  expect ledger.apply(Edit { start: 1, end: 0, blocks: [] }) fails :edit_outside_file
  expect ledger.apply(replacement(0, theorem(1))) fails :duplicate_block(BlockId(1))
  expect ledger.revision == before.revision and ledger.entries.values() == before.entries.values()
}

test "editing a proof rechecks that proof alone" {
  var ledger = chain_of_theorems()
  ledger.apply(replacement(0, theorem(0, proof: 1)))
  expect ledger.due() == [0]
  ledger.record(ledger.job(0), each(verified(), failed()))
  expect ledger.due() == []
}

test "editing a theorem's statement rechecks its users, but not theirs" {
  var ledger = chain_of_theorems()
  ledger.apply(replacement(0, theorem(0, statement: 1)))
  expect ledger.due() == [0, 1]
}

test "removing a lemma, or moving it below its user, rechecks the user" {
  var ledger = chain_of_theorems()
  ledger.apply(each(removal(0), Edit { start: 0, end: 2, blocks: [theorem(1), theorem(0)] }))
  expect ledger.due() == [1]
  expect ledger.entries[BlockId(1)].used == []
}

test "reporting the whole file again rechecks nothing" {
  var ledger = chain_of_theorems()
  ledger.apply(Edit { start: 0, end: 4, blocks: [theorem(0), theorem(1), theorem(2), theorem(3)] })
  expect ledger.due() == []
}

test "a failure is rechecked when a statement is added above it, and not for a proof" {
  var ledger = opened([theorem(0), theorem(1)])
  ledger.record(ledger.job(1), failed())
  ledger.apply(replacement(0, theorem(0, proof: 1)))
  ledger.apply(insertion(2, [theorem(2)]))
  expect ledger.due() == [0, 2]
  ledger.apply(insertion(0, [theorem(3)]))
  expect ledger.due() == [3, 0, 1, 2]
}

test "an answer about outdated text is discarded" {
  var ledger = opened([theorem(0), theorem(1)])
  job = ledger.job(1)
  ledger.apply(
    each(replacement(1, theorem(1, proof: 1)), replacement(0, theorem(0, statement: 1)), removal(0))
  )
  ledger.record(job, each(verified([0]), failed([0])))
  expect ledger.due().has(1)
}

test "an answer is discarded if its block was removed and put back" {
  var ledger = opened([theorem(0)])
  job = ledger.job(0)
  ledger.apply(removal(0))
  ledger.record(job, verified())
  ledger.apply(insertion(0, [theorem(0)]))
  ledger.record(job, verified())
  expect ledger.due() == [0]
}

test "an answer outlasts edits to what it didn't use" {
  var ledger = opened([theorem(0), theorem(1), theorem(2)])
  ledger.record(ledger.job(1), verified())
  job = ledger.job(2)
  ledger.apply(Edit { start: 0, end: 2, blocks: [theorem(0, statement: 1), theorem(1, proof: 1)] })
  ledger.record(job, verified([1]))
  expect ledger.due() == [0, 1]
}

test "an answer may use its own block, but not a later or an unknown one" {
  var ledger = opened([theorem(0), theorem(1)])
  stray = BlockId(each(1, 9))
  expect ledger.record(ledger.job(0), :verified([stray])) fails :not_earlier(stray)
  expect ledger.due() == [0, 1]
  ledger.record(ledger.job(0), verified([0]))
  expect ledger.due() == [1]
}

test "a block that an answer lists many times is kept once" {
  var ledger = opened([theorem(0), theorem(1), theorem(2)])
  listed = [1, 0, 1, 1, 0]
  ledger.record(ledger.job(2), each(verified(listed), failed(listed)))
  expect ledger.entries[BlockId(2)].used == [BlockId(1), BlockId(0)]
}

// Each block uses only the one before it.
fn chain_from_definitions() -> Ledger {
  checked([
    (definition(0), []),
    (definition(1), [0]),
    (theorem(2), [1]),
    (theorem(3), [2]),
    (theorem(4), [3]),
  ])
}

test "a changed definition reaches through each statement that may mention it" {
  var ledger = chain_from_definitions()
  ledger.apply(each(replacement(0, definition(0, 1)), replacement(0, theorem(0)), removal(0)))
  expect ledger.due().filter(id => id != 0) == [1, 2, 3]
}

test "a broken proof doesn't hide what its statement rests on" {
  var ledger = chain_from_definitions()
  ledger.apply(replacement(2, theorem(2, proof: 1)))
  ledger.record(ledger.job(2), failed())
  ledger.apply(replacement(1, definition(1, 1)))
  expect ledger.due() == [1, 2, 3]
}

test "a definition changes with the statement of a lemma that it uses" {
  var ledger = checked([(theorem(0), []), (definition(1), [0]), (theorem(2), [1])])
  ledger.apply(replacement(0, theorem(0, proof: 1)))
  expect ledger.due() == [0]
  ledger.apply(replacement(0, theorem(0, statement: 1)))
  expect ledger.due() == [0, 1, 2]
}

test "a statement that has never passed may rest on any definition above it" {
  var ledger = opened([definition(0), theorem(1), theorem(2)])
  ledger.record(ledger.job(1), each(:stopped, failed()))
  ledger.record(ledger.job(2), verified([1]))
  ledger.apply(replacement(0, definition(0, 1)))
  expect ledger.due() == [0, 1, 2]
}

test "an answer is discarded if a definition behind a statement that it used has changed" {
  var ledger = chain_from_definitions()
  ledger.apply(insertion(5, [theorem(5)]))
  job = ledger.job(5)
  ledger.apply(replacement(0, definition(0, 1)))
  ledger.record(job, verified([2]))
  expect ledger.due().has(5)
}

fn namesake(id: Int, of: Int) -> Block { named(theorem(id), ["b{of}"]) }

test "hiding a name rechecks its users below, and not those above" {
  var ledger = checked([(theorem(0), []), (theorem(1), [0]), (theorem(2), [0]), (theorem(3), [])])
  ledger.apply(insertion(2, [namesake(4, of: 0)]))
  expect ledger.due() == [4, 2]
}

test "declaring a name again above a block rechecks it and its users" {
  var ledger = chain_of_theorems()
  ledger.apply(insertion(0, [namesake(4, of: 1)]))
  expect ledger.due() == [4, 1, 2]
}

test "an answer is discarded if a name that it used has since been hidden" {
  var ledger = opened([theorem(0), theorem(1)])
  job = ledger.job(1)
  ledger.apply(insertion(1, [namesake(2, of: 0)]))
  ledger.record(job, verified([0]))
  expect ledger.due().has(1)
}

test "moving a user below a block that hides its lemma rechecks it" {
  var ledger = checked([(theorem(0), []), (theorem(1), [0]), (namesake(2, of: 0), [])])
  ledger.apply(Edit { start: 1, end: 3, blocks: [namesake(2, of: 0), theorem(1)] })
  expect ledger.due().has(1)
}

test "blocks that already shared a name aren't rechecked for a proof" {
  var ledger = checked([(theorem(0), []), (namesake(1, of: 0), []), (theorem(2), [1])])
  ledger.apply(Edit { start: 0, end: 2, blocks: [theorem(0, proof: 1), namesake(1, of: 0)] })
  expect ledger.due() == [0]
}

test "a block whose answer is brought back is like any verified block" {
  var ledger = opened([definition(0), theorem(1), theorem(2), theorem(3)])
  ledger.record(ledger.job(0), verified())
  job = ledger.job(1)
  ledger.bring_back(Map.of_pairs([
    (BlockId(1), Recall { check: CheckId(7), used: [BlockId(0)] }),
    (BlockId(2), Recall { check: none, used: [BlockId(1)] }),
  ]))
  ledger.record(job, failed())
  expect ledger.ids_where(entry => entry.verdict?.is_verified == true) == [0, 1, 2]

  ledger.apply(insertion(0, [theorem(4)]))
  expect ledger.due() == [4, 3]
  ledger.apply(replacement(1, definition(0, 1)))
  expect ledger.due() == [4, 0, 1, 2, 3]
}
