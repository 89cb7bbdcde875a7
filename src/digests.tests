import ./ledger { Ledger }
import ./samples { definition, insertion, theorem }

test "outlines have the digests that earlier runs saved" {
  var ledger = Ledger.new()
  ledger.apply(insertion(0, [definition(0, 5), theorem(1, 6, 7)]))
  expect of_outlines(ledger.entries) == [4741621475475410719, 2415794961999545444]
}
