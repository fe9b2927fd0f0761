// The ways in which independent entries can cost a sum in all prizes, as claims speak of them. None
// of this runs. Sums are in parts of a penny.
part proofs/paying

import big { power }
import ./prizes { Pot, Win, WinCount }
import ./ratio { Ratio }
import ./totals { Payout }
import ./ways

pub spec fn has_winner(played: [Win], tier: Size) -> Bool {
  played.any(win => win.shared.has(tier))
}

pub spec fn fixed(played: [Win]) -> Int { played.sum(win => win.pennies.value()) }

pub spec fn shared(played: [Win], pots: [Pot], sold: Int) -> Int {
  pots.sum(pot => if has_winner(played, pot.tier) { pot.value(sold) } else { 0 })
}

pub spec fn worth(pots: [Pot], sold: Int) -> Int { pots.sum(pot => pot.value(sold)) }

// What the entries that won these cost, if the pots are worth what they would be with `sold`
// entries.
pub spec fn cost(played: [Win], pots: [Pot], sold: Int) -> Int {
  1_000_000 * fixed(played) + shared(played, pots, sold)
}

// The ways for so many more entries to follow those that have played, and keep the cost in the
// limit.
pub spec fn within(
  wins: [WinCount],
  entries: Int,
  played: [Win],
  pots: [Pot],
  sold: Int,
  limit: Int,
) -> Int {
  decreases entries

  if entries <= 0 {
    return if cost(played, pots, sold) <= limit { 1 } else { 0 }
  }

  wins.sum(count => {
    count.draws.value() * within(wins, entries - 1, played + [count.win], pots, sold, limit)
  })
}

pub spec fn all(wins: [WinCount]) -> Int {
  claim result >= 0 and (result > 0) == (wins.size > 0)

  wins.sum(count => count.draws.value())
}

pub spec fn chance_above(
  wins: [WinCount],
  entries: Int,
  pots: [Pot],
  sold: Int,
  limit: Int,
) -> Ratio {
  Ratio {
    top: within(wins, entries, [], pots, sold, limit),
    bottom: power(all(wins), entries),
  }.from_one()
}

pub spec fn avoiding(wins: [WinCount], tiers: [Size]) -> [WinCount] {
  wins.filter(count => not tiers.any(tier => count.win.shared.has(tier)))
}

pub spec fn without(wins: [WinCount], tier: Size) -> [WinCount] {
  wins.filter(count => not count.win.shared.has(tier))
}

// Whether the payouts are the wins' fixed prizes, each multiplied by `scale`.
pub spec fn are_fixed_prizes(payouts: [Payout], wins: [WinCount], scale: Int) -> Bool {
  payouts.size == wins.size and every at, count in wins {
    payouts[at].draws.value() == count.draws.value()
      and payouts[at].pennies.value() == count.win.pennies.value() * scale
  }
}

// Whether `dearer` has the same draws and shared prizes, and pays at least as much in fixed ones.
pub spec fn pay_more(dearer: [WinCount], cheaper: [WinCount]) -> Bool {
  dearer.size == cheaper.size and every at, count in dearer {
    count.draws.value() == cheaper[at].draws.value()
      and count.win.shared == cheaper[at].win.shared
      and count.win.pennies.value() >= cheaper[at].win.pennies.value()
  }
}
