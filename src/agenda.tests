import ./ledger { Job }
import ./reports { BlockId, CheckId }
import ./samples { insertion, theorem, verified }

// Returns the order of a file whose blocks each use those listed for it.
fn order_of(uses_by_block: [List<Int>], view: View) -> List<Size> {
  var ledger = Ledger.new()
  ledger.apply(insertion(0, List.filled_by(uses_by_block.size, id => theorem(id))))
  for id, used in uses_by_block {
    ledger.record(Job { check: CheckId(id), block: BlockId(id), revision: 1 }, verified(used))
  }

  agenda = Agenda.new(ledger, view)
  var waiting = List.filled_by(uses_by_block.size, position => Size(position)), order = List<Size>()
  while agenda.take_first(edit waiting) is some(position) { order.push(position) }
  order
}

test "checks spread out from the cursor, through the visible blocks first" {
  expect order_of([[], [], [], [], [], []], View { start: 1, end: 4, cursor: 3 })
    == [3, 2, 1, 4, 5, 0]
}

test "prerequisites, and theirs, go before blocks that are nearer" {
  expect order_of([[], [0], [], [], [1], [2]], View { start: 4, end: 5, cursor: 4 })
    == [4, 1, 0, 3, 5, 2]
}

test "visible blocks go before a cursor that has scrolled out of view" {
  expect order_of([[], [], [], []], View { start: 2, end: 4, cursor: 0 }) == [2, 3, 0, 1]
}

test "the file or the view may be empty" {
  expect order_of([], View { start: 0, end: 0, cursor: 0 }) == []
  expect order_of([[], []], View { start: 2, end: 2, cursor: 2 }) == [1, 0]
}
