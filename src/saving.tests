import ./meanings { Meaning, MeaningId }
import ./samples { definition, theorem }

fn sample() -> Saved {
  (first, second, own) = (MeaningId(0), MeaningId(1), MeaningId(2))
  Saved {
    checker: 7,
    memos: [
      Memo { statement: theorem(2).copy_statement(), proof: 1, listed: [second], check: none, own },
    ],
    meanings: Map.of_pairs([
      (first, Meaning { statement: definition(0).copy_statement(), ground: :outline(5) }),
      (second, Meaning { statement: theorem(1).copy_statement(), ground: :parts([first]) }),
      (own, Meaning { statement: theorem(2).copy_statement(), ground: :parts([]) }),
    ]),
  }
}

test "a value reads back only for its own checker" {
  expect decode(sample().encode(), 7) == sample()
  expect decode(sample().encode(), 8) fails :other_checker
}

test "a value that's cut off anywhere is refused" {
  value = sample().encode()
  for size in 0..value.size { expect decode(value[..size], 7) fails :cut_short }
}

test "a value with any one byte changed in any way, or one added, is refused" {
  value = sample().encode()
  for at in 0..value.size {
    for flipped in 1..256 {
      var changed = copy value
      changed[at] ^= u8(flipped)
      expect decode(changed, 7) fails :damaged
    }
  }

  expect decode(value + [0], 7) fails :damaged
  expect decode(List.filled(value.size, u8(0)), 7) fails :damaged
}

test "an older answer for a theorem gets a meaning that rests on the definitions that it listed" {
  var meanings = Meanings.new(sample().meanings)
  newer = copy sample().memos[0]
  older = Memo { ..newer, listed: [MeaningId(0), MeaningId(1)], own: none }
  of_definition = Memo { ..older, statement: definition(3).copy_statement(), proof: none }
  var memos = [newer, older, of_definition]
  upgrade(edit memos, edit meanings)

  expect memos == [newer, Memo { ..older, own: MeaningId(3) }, of_definition]
  expect meanings.get(MeaningId(3))
    == Meaning { statement: older.statement, ground: :parts([MeaningId(0)]) }
}

test "a value that lacks a meaning that it refers to is refused" {
  var saved = sample()
  saved.meanings.swap_remove(MeaningId(each(0..3)))
  expect decode(saved.encode(), 7) fails :damaged
}
