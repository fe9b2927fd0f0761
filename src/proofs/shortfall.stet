// Why the stakes have the same chance of a shortfall as the listed draws.
part of shortfall

spec fn are_payouts_of(payouts: [Payout], entry: Entry, game: Game) -> Bool {
  payouts.size == entry.outcomes.size and every at, outcome in entry.outcomes {
    payouts[at].draws.value() == outcome.draws.value()
      and payouts[at].pennies.value() == paid_for(game, outcome, game.tiers.size)
  }
}

proof fn chance_matches_listing(
  entry: Entry,
  game: Game,
  numbers: [List<Bool>],
  payouts: [Payout],
  entries: Int,
) {
  require entry.counts(game, numbers), are_payouts_of(payouts, entry, game)
  claim shortfall_with(payouts, entries, entry.lines.value() * game.price.units)
    == chance_of(game, numbers, entries)

  ways_match_listing(
    entry,
    game,
    numbers,
    payouts,
    entries,
    budget.takings_of(game, numbers, entries).top,
  )
}

proof fn ways_match_listing(
  entry: Entry,
  game: Game,
  numbers: [List<Bool>],
  payouts: [Payout],
  entries: Int,
  limit: Int,
) {
  require entry.counts(game, numbers), are_payouts_of(payouts, entry, game)
  decreases entries
  claim ways.within(payouts, entries, limit)
    == ways_within(paid_in_each_draw(game, numbers), entries, limit)

  if entries > 0 {
    others = entries - 1
    paid = paid_in_each_draw(game, numbers)
    prove every outcome in entry.outcomes {
      every draw in listing.draws(game.pools) {
        if outcome.tallies(game, numbers, draw) {
          ways.within(payouts, others, limit - paid_for(game, outcome, game.tiers.size))
            == ways_within(paid, others, limit - paid_in(game, numbers, draw, game.tiers.size))
        }
      }
    } by {
      if outcome.tallies(game, numbers, draw) {
        fixed_prizes.paid_alike(game, numbers, outcome, draw, game.tiers.size)
        ways_match_listing(
          entry,
          game,
          numbers,
          payouts,
          others,
          limit - paid_for(game, outcome, game.tiers.size),
        )
      }
    }

    entry.sum_over_draws(
      game,
      numbers,
      outcome => ways.within(payouts, others, limit - paid_for(game, outcome, game.tiers.size)),
      draw => ways_within(paid, others, limit - paid_in(game, numbers, draw, game.tiers.size)),
    )
    sums_agree(
      payouts,
      payout => payout.draws.value() * ways.within(payouts, others, limit - payout.pennies.value()),
      entry.outcomes,
      outcome => outcome.draws.value()
        * ways.within(payouts, others, limit - paid_for(game, outcome, game.tiers.size)),
    )
  }
}

proof fn sums_agree(
  payouts: [Payout],
  f: fn(Payout) -> Int,
  outcomes: [Outcome],
  g: fn(Outcome) -> Int,
) {
  require payouts.size == outcomes.size,
    every at, payout in payouts { f(payout) == g(outcomes[at]) }
  decreases payouts.size
  claim payouts.sum(f) == outcomes.sum(g)

  if payouts.size > 0 {
    sums_agree(payouts[..payouts.size - 1], f, outcomes[..payouts.size - 1], g)
  }
}

proof fn extremes_decide(payouts: [Payout], entries: Int, price: Int) {
  spec within = ways.within(payouts, entries, price * entries)

  require payouts.size > 0, are_rising(payouts), entries >= 1

  claim (within > 0) == (payouts[0].pennies.value() <= price)
  claim (within < power(ways.all(payouts), entries))
    == (payouts[payouts.size - 1].pennies.value() > price)
  claim 0 <= within <= power(ways.all(payouts), entries)

  ways.within_is_a_share(payouts, entries, price * entries)
  least_decides(payouts, 0, entries, price * entries)
  most_decides(payouts, payouts.size - 1, entries, price * entries)
}

// There's a way to stay within the limit just if every entry can be paid the least.
proof fn least_decides(payouts: [Payout], at: Int, entries: Int, limit: Int) {
  require 0 <= at < payouts.size, entries >= 0
  require every payout in payouts { payout.pennies.value() >= payouts[at].pennies.value() }
  decreases entries
  claim (ways.within(payouts, entries, limit) > 0)
    == (payouts[at].pennies.value() * entries <= limit)

  if entries > 0 {
    others = entries - 1
    least = payouts[at].pennies.value()
    prove every payout in payouts {
      ways.within(payouts, others, limit - payout.pennies.value()) >= 0
        and (ways.within(payouts, others, limit - payout.pennies.value()) > 0)
          == (least * others <= limit - payout.pennies.value())
    } by {
      least_decides(payouts, at, others, limit - payout.pennies.value())
      ways.within_is_a_share(payouts, others, limit - payout.pennies.value())
    }
  }
}

// There's a way to go over the limit just if paying every entry the most does.
proof fn most_decides(payouts: [Payout], at: Int, entries: Int, limit: Int) {
  require 0 <= at < payouts.size, entries >= 0
  require every payout in payouts { payout.pennies.value() <= payouts[at].pennies.value() }
  decreases entries
  claim (ways.within(payouts, entries, limit) < power(ways.all(payouts), entries))
    == (payouts[at].pennies.value() * entries > limit)

  if entries > 0 {
    others = entries - 1
    most = payouts[at].pennies.value()
    all = power(ways.all(payouts), others)
    prove every payout in payouts {
      ways.within(payouts, others, limit - payout.pennies.value()) <= all
        and (ways.within(payouts, others, limit - payout.pennies.value()) < all)
          == (most * others > limit - payout.pennies.value())
    } by {
      most_decides(payouts, at, others, limit - payout.pennies.value())
      ways.within_is_a_share(payouts, others, limit - payout.pennies.value())
    }

    one_term_decides(
      payouts,
      at,
      payout => all - ways.within(payouts, others, limit - payout.pennies.value()),
    )
    ways.weighted_constant(payouts, all)
  }
}

proof fn one_term_decides(payouts: [Payout], at: Int, f: fn(Payout) -> Int) {
  require 0 <= at < payouts.size
  require every payout in payouts { f(payout) >= 0 and (f(payout) == 0 or f(payouts[at]) > 0) }
  claim (payouts.sum(payout => payout.draws.value() * f(payout)) > 0) == (f(payouts[at]) > 0)
}
