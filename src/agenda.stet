// Puts the blocks of a file in the order that the user needs them.

import ./ledger { Ledger }
import ./reports { BlockId, View }

// The most urgent comes first.
pub type Tier = visible | prerequisite | background

// It has a tier for each position in the file.
pub type Agenda { pub readonly cursor: Size, pub readonly tiers: List<Tier> }

pub spec fn is_visible(view: View, position: Int) -> Bool { view.start <= position < view.end }

spec fn does_use(ledger: Ledger, user: Int, used: Int) -> Bool {
  0 <= used < user < ledger.entries.size
    and any id in ledger.entries.value_at(user).used { ledger.entries.position(id) == used }
}

// All that the visible blocks use, directly or not, is more urgent than the background.
spec fn is_closed_from(first: Int, tiers: [Tier], ledger: Ledger) -> Bool {
  every user in first..tiers.size {
    every used in 0..user {
      if tiers[user] != :background and does_use(ledger, user, used) { tiers[used] != :background }
    }
  }
}

// The visible tier has just the visible blocks, and each prerequisite is used by an urgent block.
spec fn is_justified(tiers: [Tier], ledger: Ledger, view: View) -> Bool {
  tiers.size == ledger.entries.size and every position, tier in tiers {
    (tier == :visible) == is_visible(view, position)
      and if tier == :prerequisite {
        any user in position + 1..tiers.size {
          tiers[user] != :background and does_use(ledger, user, position)
        }
      }
  }
}

// One block is in a more urgent tier than the other, or in the same one and nearer to the cursor.
pub spec fn Agenda.is_more_urgent(self, one: Int, other: Int) -> Bool {
  match (@tiers.get(one), @tiers.get(other)) {
    (some(:visible), some(:prerequisite | :background))
      | (some(:prerequisite), some(:background)) => true
    (mine, theirs) => mine == theirs and (one - @cursor).abs() < (other - @cursor).abs()
  }
}

// The block is in a more urgent tier than this one, whose checks have to give way to it.
pub spec fn Agenda.preempts(self, position: Int, tier: Tier) -> Bool {
  @tiers.get(position) is some(its) and Int(its) < Int(tier)
}

// The prerequisites are what the visible blocks are known to use, what those use, and so on.
pub fn Agenda.new(ledger: Ledger, view: View) -> Agenda {
  require view.fits(ledger.entries.size)
  claim result.cursor == view.cursor
  claim is_justified(result.tiers, ledger, view) and is_closed_from(0, result.tiers, ledger)

  var tiers = List.filled_by(ledger.entries.size, position => {
    if view.start <= position < view.end { Tier.visible } else { Tier.background }
  })

  // A block only uses those above it, so one pass upward finds them all.
  for position in reverse 0..view.end {
    invariant is_justified(tiers, ledger, view) and is_closed_from(position, tiers, ledger)

    if tiers[position] == :background { continue }
    used = ledger.entries.value_at(position).used
    for index, id in used {
      invariant is_justified(tiers, ledger, view) and is_closed_from(position + 1, tiers, ledger)
      invariant tiers[position] != :background
      invariant every done in used[..index] {
        ledger.entries.position(done) is some(at) and tiers[at] != :background
      }

      above = ledger.entries.position(id) else panic("a block's uses are in the file")
      if tiers[above] == :background { tiers[above] = :prerequisite }
    }
  }

  Agenda { cursor: view.cursor, tiers }
}

pub fn Agenda.tier_of(self, block: BlockId, ledger: Ledger) -> Tier? {
  proved require @tiers.size == ledger.entries.size
  claim (result is not none) == ledger.entries.has(block)
  claim if ledger.entries.position(block) is some(position) { result == @tiers[position] }

  @tiers[try ledger.entries.position(block)]
}

// A lower rank goes first. Of two blocks as near to the cursor, that's the upper one, since the
// lower may use it.
fn Agenda.rank(self, position: Size, tier: Tier) -> (Int, Int, Int) {
  (Int(tier), (position - @cursor).abs(), position)
}

// Removes and returns the position that should be checked first.
pub fn Agenda.take_first(self, edit waiting: List<Size>) -> Size? {
  proved require every position in waiting { position < @tiers.size }
  claim (result is none) == (old waiting).is_empty()
  claim every position in old waiting { position == result or waiting.has(position) }
  claim every position in waiting { (old waiting).has(position) }
  claim if (old waiting).all_distinct(position => position) {
    waiting.all_distinct(position => position) and every position in waiting { position != result }
  }

  claim every tier: Tier {
    (old waiting).count(position => @preempts(position, tier))
      == waiting.count(position => @preempts(position, tier))
        + Int(result is some(first) and @preempts(first, tier))
  }

  claim if result is some(first) {
    (old waiting).has(first)
      and every position in old waiting { not @is_more_urgent(position, first) }
  }

  waiting.swap_remove(try waiting.find_min_by(position => @rank(position, @tiers[position])))
}

// Counts the positions whose tier is more urgent than this one.
pub fn Agenda.count_preempting(self, positions: [Size], tier: Tier) -> Size {
  proved require every position in positions { position < @tiers.size }
  claim result == positions.count(position => @preempts(position, tier))

  positions.count(position => Int(@tiers[position]) < Int(tier))
}
