// Counts the ways in which all the prizes stay within a limit, for one number of entries.
//
// totals.stet counts fixed prizes, and the shared ones are taken away one at a time. Every way
// stays within the limit that would do so with the pot paid. So do those in which nobody wins it,
// and the other prizes lie in the pot's width just below the limit:
//
//     within(limit) = others(limit - pot) + unwon(limit) - unwon(limit - pot)
//
// Here `unwon` counts only entries that miss the pot. So each set of missed pots needs a table of
// fixed prizes, which is made when it's first asked for.
part proofs/counter

import big { Integer }
import ./bounds { Bounds }
import ./budget { EntryCount }
import ./counting { one, zero }
import ./effort { Effort }
import ./estimate { Count, Estimate }
import ./fixed_prizes { Lowered }
import ./paying
import ./prizes { Pot, Prizes, WinCount, whole_pennies, worth_of }
import ./totals { Payout, Reach, Table }
import ./ways

// `least` is what the entries are paid at least, which has been taken off the table's limits.
// There's no table if every entry wins one of the pots.
type Fixed { least: Integer, table: Table? }

// The tables reach from `first` to `last` pennies.
pub type Counter {
  pub readonly prizes: Prizes,
  pub readonly entries: EntryCount,
  bits: Size,
  first: Integer,
  last: Integer,
  all: Estimate,
  negligible: Estimate,
  by_missed: Map<List<Size>, Fixed> = Map(),
}
  claim @all.value() == big.power(paying.all(@prizes.wins), @entries)
  claim every missed, fixed in @by_missed {
    fixed.counts(paying.avoiding(@prizes.wins, missed), @entries)
  }

pub spec fn Counter.is_like(self, other: Counter) -> Bool {
  @prizes == other.prizes and @entries == other.entries
}

// The counter gives close bounds for limits from `first` to `last`, and wider ones for others.
pub fn Counter.new(
  prizes: Prizes,
  entries: EntryCount,
  first: Integer,
  last: Integer,
  bits: Size,
) -> Counter {
  claim result.prizes == prizes and result.entries == entries

  all = prizes.ways_missing([], entries, bits)
  Counter {
    prizes,
    entries,
    bits,
    first: whole_pennies(first.sub(worth_of(prizes.pots, entries))),
    last: whole_pennies(last),
    all,

    // With enough bits this is 0, so that even a tie is settled.
    negligible: all.divided_by(one.shl(bits / 2)),
  }
}

// The chance that the prizes exceed the limit, if the pots are worth what they would be with `sold`
// entries.
pub fn Counter.chance_above(
  edit self,
  sold: EntryCount,
  limit: Integer,
  edit effort: Effort,
) -> Bounds {
  claim @is_like(old self) and result.hold(@prizes.chance_above(@entries, sold, limit.value()))

  proof paying.avoiding_nothing(@prizes.wins)
  proof paying.within_is_a_share(@prizes.wins, @entries, [], @prizes.pots, sold, limit.value())
  @within([], @prizes.pots, sold, limit, edit effort).share_of(@all).complement()
}

// The ways to stay within the limit while paying only `pots`, if nobody wins the `missed` tiers.
fn Counter.within(
  edit self,
  missed: [Size],
  pots: [Pot],
  sold: EntryCount,
  limit: Integer,
  edit effort: Effort,
) -> Estimate {
  spec wins = paying.avoiding((old @prizes).wins, missed)
  spec exact = paying.within(wins, old @entries, [], pots, sold, limit.value())
  claim @is_like(old self) and result.value() == exact

  proof paying.pots_are_bounded(wins, @entries, [], pots, sold, limit.value())
  none_paid = @fixed_within(missed, limit, edit effort)
  if pots.is_empty() { return none_paid }

  all_paid = @fixed_within(missed, limit.sub(worth_of(pots, sold)), edit effort)
  if effort.is_spent() or none_paid.sub(all_paid).is_surely_at_most(@negligible) {
    return Estimate.between(all_paid, none_paid, proof_only(Count { value: exact }))
  }

  (pot, rest) = (pots[0], pots[1..])
  left = limit.sub(pot.worth(sold))
  unwon = missed + [pot.tier]
  proof paying.avoiding_one_more(@prizes.wins, missed, pot.tier)
  proof paying.split_on_pot(wins, @entries, [], pots, sold, limit.value())
  @within(missed, rest, sold, left, edit effort)
    .add(@within(unwon, rest, sold, limit, edit effort))
    .sub(@within(unwon, rest, sold, left, edit effort))
}

fn Counter.fixed_within(
  edit self,
  missed: [Size],
  limit: Integer,
  edit effort: Effort,
) -> Estimate {
  spec wins = paying.avoiding((old @prizes).wins, missed)
  claim @is_like(old self)
  claim result.value() == paying.within(wins, @entries, [], [], 0, limit.value())

  effort.spend(handled: 2 + @prizes.pots.size / 16, kept: 0, bits: @bits)
  if not @by_missed.has(missed) { @by_missed[missed] = @count_fixed(missed, edit effort) }

  fixed = @by_missed[missed]
  proof fixed.counts_at(wins, @entries, Count { value: limit.value() })
  table = fixed.table else return Estimate.exact(zero)
  table.within(whole_pennies(limit).sub(fixed.least))
}

fn Counter.count_fixed(self, missed: [Size], edit effort: Effort) -> Fixed {
  claim result.counts(paying.avoiding(@prizes.wins, missed), @entries)

  // Setting a table up takes two powers, and its payouts are kept with it.
  effort.spend(handled: 50 + @prizes.wins.size, kept: 0, bits: @bits)
  unsorted = @prizes.payouts_missing(missed)
  lowered = Lowered.new(unsorted)
  for _ in 0..lowered.payouts.size + 3 { effort.keep(@bits) }

  if unsorted.is_empty() { return Fixed { least: zero, table: none } }

  least = lowered.least.mul_int(@entries)
  reach = Reach {
    first: at_least_zero(@first.sub(least)),
    last: at_least_zero(@last.sub(least)),
    negligible: @negligible,
  }

  fixed = Fixed { least, table: Table.new(lowered.payouts, @entries, reach, @bits, edit effort) }
  proof fixed.counts_lowered(paying.avoiding(@prizes.wins, missed), @entries, unsorted, lowered)
  fixed
}

fn at_least_zero(take number: Integer) -> Integer {
  if number.negative { zero } else { number }
}
