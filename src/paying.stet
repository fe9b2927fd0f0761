// The ways in which independent entries can cost a sum in all prizes, as claims speak of them. None
// of this runs. Sums are in parts of a penny.
import ./prizes { Pot, Win, WinCount, parts_per_penny }

pub spec fn has_winner(played: [Win], tier: Size) -> Bool {
  played.any(win => win.shared.has(tier))
}

// What the entries that won these cost, if the pots are worth what they would be with `sold`
// entries.
pub spec fn cost(played: [Win], pots: [Pot], sold: Int) -> Int {
  parts_per_penny * played.sum(win => win.pennies.value())
    + pots.sum(pot => if has_winner(played, pot.tier) { pot.value(sold) } else { 0 })
}

// The ways for so many more entries to follow those that have played, and keep the cost in the
// limit.
pub spec fn within(
  wins: [WinCount],
  entries: Int,
  played: [Win],
  pots: [Pot],
  sold: Int,
  limit: Int,
) -> Int {
  decreases entries

  if entries <= 0 {
    return if cost(played, pots, sold) <= limit { 1 } else { 0 }
  }

  wins.sum(count => {
    count.draws.value() * within(wins, entries - 1, played + [count.win], pots, sold, limit)
  })
}

pub spec fn avoiding(wins: [WinCount], tiers: [Size]) -> [WinCount] {
  wins.filter(count => not tiers.any(tier => count.win.shared.has(tier)))
}
