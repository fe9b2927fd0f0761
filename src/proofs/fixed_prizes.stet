// Why merging the payouts, and taking off the least, changes no count.
part of fixed_prizes

pub proof fn paid_alike(
  game: Game,
  numbers: [List<Bool>],
  outcome: Outcome,
  draw: [List<Fate>],
  tiers: Int,
) {
  require outcome.tallies(game, numbers, draw), tiers <= game.tiers.size
  decreases tiers
  claim paid_for(game, outcome, tiers) == paid_in(game, numbers, draw, tiers)

  if tiers > 0 { paid_alike(game, numbers, outcome, draw, tiers - 1) }
}

pub proof fn merging_keeps_ways(a: [Payout], b: [Payout], entries: Int, limit: Int) {
  require pay_alike(a, b)
  decreases entries
  claim ways.within(a, entries, limit) == ways.within(b, entries, limit)
    and ways.all(a) == ways.all(b)

  merging_keeps_sum(a, _ => 1, b, _ => 1)
  if entries > 0 {
    others = entries - 1
    prove every payout in a {
      ways.within(a, others, limit - payout.pennies.value())
        == ways.within(b, others, limit - payout.pennies.value())
    } by {
      merging_keeps_ways(a, b, others, limit - payout.pennies.value())
    }

    merging_keeps_sum(
      a,
      pennies => ways.within(a, others, limit - pennies),
      b,
      pennies => ways.within(b, others, limit - pennies),
    )
  }
}

proof fn merging_keeps_sum(a: [Payout], f: fn(Int) -> Int, b: [Payout], g: fn(Int) -> Int) {
  require pay_alike(a, b),
    every payout in a { f(payout.pennies.value()) == g(payout.pennies.value()) }
  claim a.sum(payout => payout.draws.value() * f(payout.pennies.value()))
    == b.sum(payout => payout.draws.value() * g(payout.pennies.value()))

  a_groups = a.map(payout => group_of(payout, f(payout.pennies.value())))
  b_groups = b.map(payout => group_of(payout, g(payout.pennies.value())))
  groups.regrouping(a_groups, b_groups)
  prove groups.worth(a_groups) == a.sum(payout => payout.draws.value() * f(payout.pennies.value()))
}

spec fn group_of(payout: Payout, value: Int) -> Group<Integer> {
  Group { key: payout.pennies, size: payout.draws.value(), value }
}

proof fn Lowered.keeps_ways(self, original: [Payout], sorted: [Payout]) {
  spec least = @least.value()

  require pay_alike(sorted, original)
  require ways.pay_more(sorted, @payouts, least), ways.pay_more(@payouts, sorted, -least)

  claim @stands_for(original)

  merging_keeps_ways(sorted, original, 0, 0)
  prove every entries: EntryCount {
    every limit: Count {
      ways.within(@payouts, entries, limit.value - least * entries)
        == ways.within(original, entries, limit.value)
    }
  } by {
    // Merging keeps the count, and lowering makes it neither larger nor smaller.
    merging_keeps_ways(sorted, original, entries, limit.value)
    ways.larger_payouts_fit_less(sorted, @payouts, least, entries, limit.value - least * entries)
  }
}
