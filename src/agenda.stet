// Puts the blocks of a file in the order that the user needs them.

import ./ledger { Ledger }
import ./reports { BlockId, View }

// The most urgent comes first.
pub type Tier = visible | prerequisite | background

// It has a tier for each position in the file.
pub type Agenda { pub readonly cursor: Size, pub readonly tiers: List<Tier> }

// The prerequisites are what the visible blocks are known to use, what those use, and so on.
pub fn Agenda.new(ledger: Ledger, view: View) -> Agenda {
  require view.fits(ledger.entries.size)

  var tiers = List.filled_by(ledger.entries.size, position => {
    if view.start <= position < view.end { Tier.visible } else { Tier.background }
  })

  // A block only uses those above it, so one pass upward finds them all.
  for position in reverse 0..view.end {
    if tiers[position] == :background { continue }
    for id in ledger.entries.value_at(position).used {
      above = ledger.entries.position(id) else panic("a block's uses are in the file")
      if tiers[above] == :background { tiers[above] = :prerequisite }
    }
  }

  Agenda { cursor: view.cursor, tiers }
}

pub fn Agenda.tier_of(self, block: BlockId, ledger: Ledger) -> Tier? {
  @tiers[try ledger.entries.position(block)]
}

// A lower rank goes first. Of two blocks as near to the cursor, that's the upper one, since the
// lower may use it.
fn Agenda.rank(self, position: Size) -> (Int, Int, Int) {
  (Int(@tiers[position]), (position - @cursor).abs(), position)
}

// Removes and returns the position that should be checked first.
pub fn Agenda.take_first(self, edit waiting: List<Size>) -> Size? {
  waiting.swap_remove(try waiting.find_min_by(position => @rank(position)))
}

// Counts the positions whose tier is more urgent than this one.
pub fn Agenda.count_above(self, tier: Tier, positions: [Size]) -> Size {
  positions.count(position => Int(@tiers[position]) < Int(tier))
}
