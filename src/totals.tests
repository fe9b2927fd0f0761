import ./fraction { Fraction }

// Adds the entries one at a time, and counts the ways to reach every total up to the limit.
fn plain_chance(payouts: [(Int, Int)], entries: Int, limit: Int) -> Fraction {
  var ways = List.filled(limit + 1, zero)
  ways[0] = Integer.from_int(1)
  for _ in 0..entries {
    var next = List.filled(limit + 1, zero)
    for (pennies, draws) in payouts {
      for total in pennies..=limit {
        next[total] = next[total].add(ways[total - pennies].mul_int(draws))
      }
    }

    ways = next
  }

  var top = zero
  for count in ways { top = top.add(count) }
  Fraction { top, bottom: Integer.from_int(payouts.sum(payout => payout.1)).pow(entries) }
}

test "the bounds hold the chance that plain counting gives, and close in on it" (
  unpaid: u16,
  prizes: List<(u8, u16)>,
  more_entries: u8,
  limit: u8,
) {
  var plain: List<(Int, Int)> = [(0, Int(unpaid) + 1)]
  for (pennies, draws) in prizes.first_items(4) {
    plain.push((1 + Int(pennies) % 30, Int(draws) + 1))
  }

  entries = 1 + Int(more_entries) % 60
  exact = plain_chance(plain, entries, limit)

  payouts = plain.map(((pennies, draws)) => Payout {
    pennies: Integer.from_int(pennies),
    draws: Integer.from_int(draws),
  })

  for bits in [8, 128, 2048] {
    var effort = Effort.new(60)
    chance = chance_within(payouts, entries, Integer.from_int(limit), bits, edit effort)
    expect chance.low.is_at_most(exact) and exact.is_at_most(chance.high)
    if bits == 2048 { expect chance.high.is_at_most(chance.low) }
  }
}

test "a table holds the chance for every limit, and is exact for those that it reaches" (
  prizes: List<(u8, u8)>,
  more_entries: u8,
  ends: (u8, u8),
  negligible: u16?,
) {
  var plain: List<(Int, Int)> = [(0, 5)]
  for (pennies, draws) in prizes.first_items(3) {
    plain.push((1 + Int(pennies) % 10, 1 + Int(draws) % 9))
  }

  payouts = plain.map(((pennies, draws)) => Payout {
    pennies: Integer.from_int(pennies),
    draws: Integer.from_int(draws),
  })

  (entries, first, last) = (1 + Int(more_entries) % 5, Int(ends.0) % 20, Int(ends.1) % 30)
  reach = Reach {
    first: Integer.from_int(first),
    last: Integer.from_int(last),
    negligible: negligible.map(count => Estimate.exact(Integer.from_int(count))),
  }

  var effort = Effort.new(60)
  table = Table.new(payouts, entries, reach, 128, edit effort)
  for limit in 0..35 {
    exact = plain_chance(plain, entries, limit)
    chance = table.within(Integer.from_int(limit)).share_of(table.all)
    expect chance.low.is_at_most(exact) and exact.is_at_most(chance.high)

    slack = Fraction { top: Integer.from_int(negligible else 0), bottom: exact.bottom }
    if first <= limit <= last { expect chance.high.is_at_most(chance.low.add(slack)) }
  }
}
