import ./samples { insertion, replacement, theorem }

fn Waitlist.woken_by(edit self, need: Need) -> List<Waiter> {
  var woken = List<Waiter>()
  @wake(need, edit woken)
  woken
}

test "a waiter is woken once, and only by its own need" {
  var waitlist = Waitlist<Int>.new()
  waitlist.add(1, :statement(5))
  waitlist.add(2, :restating(5))
  waitlist.add(3, :statement(5))
  expect waitlist.woken_by(:statement(5)) == [1, 3]
  expect waitlist.woken_by(:statement(5)) == [] and waitlist.woken_by(:restating(5)) == [2]
}

test "a need is forgotten along with its last waiter" {
  var waitlist = Waitlist<Int>.new()
  for waiter in 0..4 { waitlist.add(waiter, :text(u64(min(waiter, 2)))) }
  waitlist.remove(0, :text(0))
  waitlist.retain(waiter => waiter % 2 == 0)
  expect waitlist.need_count() == 1 and waitlist.woken_by(:text(2)) == [2]
}

test "a new proof meets the needs for its own block, but isn't a restating" {
  var ledger = Ledger.new()
  ledger.apply(insertion(0, [theorem(0), theorem(1), theorem(2)]))
  ledger.apply(replacement(1, theorem(1, proof: 1)))
  outlines = digests.of_outlines(ledger.entries)
  var met = List<Need>()
  for_each_met(ledger, outlines, need => met.push(need))

  statement = digests.of_statement_in(theorem(1))
  expect met == [:statement(statement), :outline(outlines[1]), :text(digests.of_text(statement, 1))]
}
