// Bounds on the chance that all the prizes exceed a limit, which are quick to find for any number
// of entries. They are close when that's all but sure or all but impossible.
import big { Integer }
import ./bounds { Bounds, first_bits }
import ./budget { EntryCount }
import ./counting { one, zero }
import ./effort { Effort }
import ./estimate { Count, Estimate }
import ./paying
import ./prizes { Pot, Prizes, whole_pennies, worth_of }
import ./shortcut
import ./totals { Payout }

// The pots are worth what they would be with `sold` entries.
pub fn chance_above(
  prizes: Prizes,
  entries: EntryCount,
  sold: Int,
  limit: Integer,
  edit effort: Effort,
) -> Bounds {
  spec exact = paying.within(prizes.wins, entries, [], prizes.pots, sold, limit.value())

  // Each payout takes a power for each bit of the limit.
  bits = limit.magnitude.bit_length()
  effort.spend(handled: bits * bits * prizes.wins.size + 50 * prizes.pots.size, kept: 0, bits: 0)

  all = prizes.ways_missing([], entries, first_bits)
  least = fixed_within(prizes, entries, limit.sub(worth_of(prizes.pots, sold)))
  most = at_least_within(prizes, entries, prizes.pots, sold, limit)
  Estimate.between(least, most, proof_only(Count { value: exact })).share_of(all).complement()
}

// At least the ways to stay within the limit. Only a pot that's all but sure to be won is paid.
fn at_least_within(
  prizes: Prizes,
  entries: EntryCount,
  pots: [Pot],
  sold: Int,
  limit: Integer,
) -> Estimate {
  pot = pots.first() else return fixed_within(prizes, entries, limit)
  unwon = prizes.ways_missing([pot.tier], entries, first_bits)
  if unwon.times(one.shl(32)).is_surely_at_most(prizes.ways_missing([], entries, first_bits)) {
    at_least_within(prizes, entries, pots[1..], sold, limit.sub(pot.worth(sold))).add(unwon)
  } else {
    at_least_within(prizes, entries, pots[1..], sold, limit)
  }
}

// The ways for the fixed prizes alone to stay within the limit.
fn fixed_within(prizes: Prizes, entries: EntryCount, limit: Integer) -> Estimate {
  spec exact = paying.within(prizes.wins, entries, [], [], 0, limit.value())

  if limit.negative { return Estimate.exact(zero) }

  // The shortcut takes a limit for each entry, so everything is multiplied by their number.
  payouts = prizes.payouts_missing([])
  scaled = payouts.map(payout => Payout { ..payout, pennies: payout.pennies.mul_int(entries) })
  share = shortcut.shortfall_bounds(scaled, whole_pennies(limit), entries).complement()
  prizes.ways_missing([], entries, first_bits).part(share, proof_only(Count { value: exact }))
}
