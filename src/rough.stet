// Bounds on the chance that all the prizes exceed a limit, which are quick to find for any number
// of entries. They are close when that's all but sure or all but impossible.
import big { Integer }
import ./bounds { Bounds, first_bits }
import ./budget { EntryCount }
import ./counting { one, zero }
import ./effort { Effort }
import ./estimate { Count, Estimate }
import ./paying
import ./prizes { Pot, Prizes, WinCount, whole_pennies, worth_of }
import ./shortcut
import ./totals { Payout }
import ./ways

// The pots are worth what they would be with `sold` entries.
pub fn chance_above(
  prizes: Prizes,
  entries: EntryCount,
  sold: EntryCount,
  limit: Integer,
  edit effort: Effort,
) -> Bounds {
  spec exact = paying.within(prizes.wins, entries, [], prizes.pots, sold, limit.value())
  claim result.hold(prizes.chance_above(entries, sold, limit.value()))
  claim if (old effort).is_spent() { effort.is_spent() }

  // Each payout takes a power for each bit of the limit.
  bits = limit.magnitude.bit_length()
  effort.spend(handled: bits * bits * prizes.wins.size + 50 * prizes.pots.size, kept: 0, bits: 0)

  all = prizes.ways_missing([], entries, first_bits)
  least = fixed_within(prizes, entries, limit.sub(worth_of(prizes.pots, sold)))
  most = upper_bound(prizes, entries, prizes.pots, sold, limit)
  proof paying.within_is_a_share(prizes.wins, entries, [], prizes.pots, sold, limit.value())
  proof paying.pots_are_bounded(prizes.wins, entries, [], prizes.pots, sold, limit.value())
  Estimate.between(least, most, proof_only(Count { value: exact })).share_of(all).complement()
}

// An upper bound on the ways to stay within the limit. Only a pot that's all but sure to be won is
// paid.
fn upper_bound(
  prizes: Prizes,
  entries: EntryCount,
  pots: [Pot],
  sold: EntryCount,
  limit: Integer,
) -> Estimate {
  claim result.value() >= paying.within(prizes.wins, entries, [], pots, sold, limit.value())

  proof paying.pots_are_bounded(prizes.wins, entries, [], pots, sold, limit.value())
  pot = pots.first() else return fixed_within(prizes, entries, limit)
  proof paid_or_unwon(prizes.wins, entries, pots, sold, limit.value())
  proof paying.first_pot_costs_something(prizes.wins, entries, [], pots, sold, limit.value())
  unwon = prizes.ways_missing([pot.tier], entries, first_bits)
  if unwon.times(one.shl(32)).is_surely_at_most(prizes.ways_missing([], entries, first_bits)) {
    upper_bound(prizes, entries, pots[1..], sold, limit.sub(pot.worth(sold))).add(unwon)
  } else {
    upper_bound(prizes, entries, pots[1..], sold, limit)
  }
}

proof fn paid_or_unwon(wins: [WinCount], entries: Int, pots: [Pot], sold: Int, limit: Int) {
  require pots.size > 0

  spec left = limit - pots[0].value(sold)
  spec unwon = paying.avoiding(wins, [pots[0].tier])

  claim paying.within(wins, entries, [], pots, sold, limit)
    <= paying.within(wins, entries, [], pots[1..], sold, left)
      + big.power(paying.all(unwon), entries)

  paying.split_on_pot(wins, entries, [], pots, sold, limit)
  paying.within_is_a_share(unwon, entries, [], pots[1..], sold, limit)
  paying.within_is_a_share(unwon, entries, [], pots[1..], sold, left)
}

// The ways for the fixed prizes alone to stay within the limit.
fn fixed_within(prizes: Prizes, entries: EntryCount, limit: Integer) -> Estimate {
  spec exact = paying.within(prizes.wins, entries, [], [], 0, limit.value())
  claim result.value() == exact

  // The shortcut takes a limit for each entry, so everything is multiplied by their number.
  scaled = prizes.wins.map(count => Payout {
    pennies: count.win.pennies.mul_int(entries),
    draws: count.draws,
  })

  pennies = whole_pennies(limit)
  proof paying.fixed_prizes_alone(scaled, prizes.wins, entries, entries, [], 0, limit.value())
  if pennies.compare(zero) < 0 {
    proof ways.no_total_is_negative(scaled, entries, pennies.value() * entries)
    return Estimate.exact(zero)
  }

  short = shortcut.shortfall_bounds(scaled, pennies, entries)
  share = short.complement()
  spec chance = ways.chance_within(scaled, entries, pennies.value() * entries)
  prove chance.top == exact and share.hold(chance.from_one().from_one())
  Estimate.power(totals.all_draws(scaled), entries, first_bits)
    .part(share, proof_only(Count { value: exact }))
}
