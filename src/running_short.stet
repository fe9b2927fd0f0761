// The chance of running short, which is when all the prizes come to more than the takings plus the
// reserve.
import big { Integer }
import ./bounds { Bounds }
import ./budget { EntryCount }
import ./chances { Chance }
import ./counter { Counter }
import ./effort { Effort }
import ./extremes
import ./figures { RoundedChance }
import ./fixed_prizes
import ./game { Game }
import ./listing { Fate }
import ./paying
import ./prizes { Prizes, whole_pennies }
import ./ratio { Ratio }
import ./rough

// What the shared prizes among the first `tiers` of the tiers cost, in millionths of a penny. Each
// of `played` is the draw as one entry with these numbers meets it, and the takings are in pennies.
pub spec fn shared_in(
  game: Game,
  numbers: [List<Bool>],
  played: [List<List<Fate>>],
  takings: Int,
  tiers: Int,
) -> Int {
  decreases tiers

  if tiers <= 0 or tiers > game.tiers.size { return 0 }
  earlier = shared_in(game, numbers, played, takings, tiers - 1)
  :shared(prize) = game.tiers[tiers - 1].prize else return earlier
  if not played.any(draw => listing.lines_won(game, numbers, draw, Size(tiers - 1)) > 0) {
    return earlier
  }

  match prize {
    :money(sum) => earlier + 1_000_000 * sum.units
    :of_takings(percent) => earlier + takings * percent.units
  }
}

// The ways for so many more entries to follow, with all the prizes no more than the funds.
pub spec fn ways_within(
  game: Game,
  numbers: [List<Bool>],
  entries: Int,
  played: [List<List<Fate>>],
  takings: Int,
  funds: Int,
) -> Int {
  decreases entries

  if entries > 0 {
    return listing.draws(game.pools)
      .sum(draw => ways_within(game, numbers, entries - 1, played + [draw], takings, funds))
  }

  fixed = played.sum(draw => fixed_prizes.paid_in(game, numbers, draw, game.tiers.size))
  shared = shared_in(game, numbers, played, takings, game.tiers.size)
  if 1_000_000 * fixed + shared <= funds { 1 } else { 0 }
}

// The chance of running short with a reserve of so many pennies, for so many independent entries
// like one that holds these numbers.
pub spec fn chance_of(game: Game, numbers: [List<Bool>], entries: Int, reserve: Int) -> Ratio {
  takings = budget.takings_of(game, numbers, entries).top
  within = ways_within(game, numbers, entries, [], takings, 1_000_000 * (takings + reserve))
  Ratio { top: within, bottom: big.power(listing.draws(game.pools).size, entries) }.from_one()
}

// The reserve is in pennies.
pub fn chance(
  prizes: Prizes,
  entries: EntryCount,
  reserve: Integer,
  edit effort: Effort,
) -> Chance {
  spec exact = prizes.short_chance(entries, reserve.value())
  claim result.allows(exact)

  // A certainty is always found. So is an impossibility, unless the effort runs out.
  claim if result is :possible(_) {
    0 <= exact.top < exact.bottom and (exact.top > 0 or effort.is_spent())
  }

  // A range is never given while there's effort left to narrow it.
  claim if result is :possible(known) and RoundedChance.of(known) is :range(_) { effort.is_spent() }

  funds = prizes.funds(entries, reserve)
  proof paying.within_is_a_share(prizes.wins, entries, [], prizes.pots, entries, funds.value())
  if extremes.must_exceed(prizes, entries, funds) { return :certain }
  if not extremes.may_exceed(prizes, entries, entries, funds, edit effort) { return :impossible }

  quick = rough.chance_above(prizes, entries, entries, funds, edit effort)
  units = fixed_prizes.coarse_units(prizes.payouts_missing([]), whole_pennies(funds))
  known = chances.narrow(quick, units, edit effort, figures.give_one_figure, (pass, edit left) => {
    match pass {
      :rounded(unit) => counted_in_units(prizes, entries, funds, unit, edit left)
      :exact(bits) => counted(prizes, entries, funds, bits, edit left)
    }
  })

  :possible(known)
}

fn counted(
  prizes: Prizes,
  entries: EntryCount,
  funds: Integer,
  bits: Size,
  edit effort: Effort,
) -> Bounds {
  claim result.hold(prizes.chance_above(entries, entries, funds.value()))

  var counter = Counter.new(prizes, entries, funds, funds, bits), share = effort.share()
  chance = counter.chance_above(entries, funds, edit share)
  effort.pay_for(share)
  chance
}

// Smaller prizes can only make running short less likely, and larger ones more.
fn counted_in_units(
  prizes: Prizes,
  entries: EntryCount,
  funds: Integer,
  unit: Integer,
  edit effort: Effort,
) -> Bounds {
  claim result.hold(prizes.chance_above(entries, entries, funds.value()))

  (smaller, larger) = (prizes.rounded(unit, :floor), prizes.rounded(unit, :ceiling))
  proof paying.dearer_wins_exceed_more_often(
    prizes.wins,
    smaller.wins,
    entries,
    prizes.pots,
    entries,
    funds.value(),
  )
  proof paying.dearer_wins_exceed_more_often(
    larger.wins,
    prizes.wins,
    entries,
    prizes.pots,
    entries,
    funds.value(),
  )
  low = counted(smaller, entries, funds, bounds.first_bits, edit effort).low
  high = counted(larger, entries, funds, bounds.first_bits, edit effort).high
  Bounds { low, high }
}
