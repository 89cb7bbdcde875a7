import ./samples { definition, insertion, removal, replacement, theorem }

fn opened(blocks: [Block]) -> Ledger {
  var ledger = Ledger.new()
  ledger.apply(insertion(0, blocks))
  ledger
}

fn Ledger.ids_where(self, is_wanted: fn(Entry) -> Bool) -> List<Int> {
  @entries.values().filter(is_wanted).map(entry => Int(entry.block.id))
}

test "edits insert, remove and move blocks" {
  var ledger = opened([theorem(0), theorem(1)])
  ledger.apply(insertion(1, [theorem(2), theorem(3)]))
  expect ledger.ids_where(_ => true) == [0, 2, 3, 1]
  ledger.apply(removal(0))
  ledger.apply(Edit { start: 1, end: 3, blocks: [theorem(1), theorem(3)] })
  expect ledger.ids_where(_ => true) == [2, 1, 3]
}

test "a changed proof isn't a changed statement" {
  var ledger = opened([theorem(0), theorem(1)])
  ledger.apply(replacement(0, theorem(0, proof: 1)))
  expect ledger.ids_where(entry => entry.due_since == 2) == [0]
  expect ledger.ids_where(entry => entry.stated_since == 2 or entry.scope_since == 2) == []
}

test "a new statement, name or kind changes the scope of the blocks below" {
  var ledger = opened([theorem(0), theorem(1), theorem(2)])
  renamed = Block { ..theorem(1), names: ["other"] }
  ledger.apply(replacement(1, each(theorem(1, statement: 1), definition(1), renamed)))
  expect ledger.ids_where(entry => entry.stated_since == 2) == [1]
  expect ledger.ids_where(entry => entry.scope_since == 2) == [2]
}

test "a refused edit changes nothing" {
  var ledger = opened([theorem(0), theorem(1)])
  before = copy ledger
  expect ledger.apply(removal(2)) fails :edit_outside_file
  expect ledger.apply(Edit { start: 1, end: 0, blocks: [] }) fails :edit_outside_file
  expect ledger.apply(replacement(0, theorem(1))) fails :duplicate_block(BlockId(1))
  expect ledger == before
}
