import ./samples { theorem }

fn memo(proof: u64) -> Memo {
  Memo { statement: theorem(0).copy_statement(), proof, listed: [], check: none }
}

fn Shelf.woken_by(edit self, need: Need) -> List<Number> {
  var woken = List<Number>()
  @wake(need, edit woken)
  woken.sorted()
}

test "an answer is woken once, by what it's waiting for" {
  var shelf = Shelf.new()
  for proof in [5, 6, 5] { shelf.add(memo(u64(proof)), need: :text(u64(proof))) }
  expect shelf.woken_by(:text(5)) == [0, 2]
  shelf.wait(2, need: :statement(99))
  expect shelf.woken_by(:text(5)) == []
  expect shelf.woken_by(:statement(99)) == [2] and shelf.get(2) == memo(5)
}

test "the oldest answers are forgotten first, and leave nothing behind" {
  var shelf = Shelf.new()
  for proof in 0..5 { shelf.add(memo(u64(proof)), need: :text(u64(proof))) }
  shelf.remove(1)
  shelf.wait(shelf.woken_by(:text(0))[0], need: :statement(99))
  shelf.trim(2)
  expect shelf.items.keys().sorted() == [3, 4]
  expect shelf.waitlist.need_count() == 2 and shelf.woken_by(:statement(99)) == []
}
