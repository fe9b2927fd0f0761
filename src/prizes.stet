// What a game's prizes cost, fixed and shared together. A shared prize isn't rounded, so sums are
// counted in *parts*, which are millionths of a penny.
part proofs/prizes

import big { Integer }
import ./budget { EntryCount }
import ./counting { zero }
import ./entry { Entry, Outcome }
import ./estimate { Count, Estimate }
import ./fixed_prizes
import ./fraction { divided }
import ./game { Amount, Game }
import ./groups { Group }
import ./listing { Fate, Numbers }
import ./paying
import ./ratio { Ratio }
import ./running_short
import ./totals { Payout }

// A percentage has four decimal places, so a share of the takings is a whole number of parts.
pub const parts_per_penny = 1_000_000

// What one entry wins: fixed prizes that come to so many pennies, and these tiers' shared prizes.
pub data Win { pennies: Integer, shared: List<Size> } where not pennies.negative

pub data WinCount { win: Win, draws: Integer } where draws.sign() > 0

// A tier's shared prize, in parts: a sum, and so much more for each entry that's sold.
pub data Pot { tier: Size, sum: Integer, per_entry: Integer }
  where not sum.negative, not per_entry.negative

pub spec fn Pot.value(self, sold: Int) -> Int { @sum.value() + @per_entry.value() * sold }

// `price` is what an entry pays, in pennies.
pub data Prizes { price: Integer, wins: List<WinCount>, pots: List<Pot> }
  where not price.negative, wins.size > 0

pub spec fn Prizes.chance_above(self, entries: Int, sold: Int, limit: Int) -> Ratio {
  claim result.bottom > 0

  paying.chance_above(@wins, entries, @pots, sold, limit)
}

pub spec fn Prizes.short_chance(self, entries: Int, reserve: Int) -> Ratio {
  @chance_above(entries, entries, 1_000_000 * (@price.value() * entries + reserve))
}

// Whether they give the chance of running short that the rules do, for any sales and any reserve.
pub spec fn Prizes.are_for(self, game: Game, numbers: [List<Bool>]) -> Bool {
  every entries: EntryCount {
    every reserve: Count {
      @short_chance(entries, reserve.value)
        == running_short.chance_of(game, numbers, entries, reserve.value)
    }
  }
}

pub fn Prizes.new(game: Game, entry: Entry) -> Prizes {
  claim every numbers: Numbers {
    if entry.counts(game, numbers.by_pool) { result.are_for(game, numbers.by_pool) }
  }

  price = entry.lines.mul_int(game.price.units)
  wins =
    entry.outcomes.map(outcome => WinCount { win: win_of(game, outcome), draws: outcome.draws })
  prizes = Prizes { price, wins: merged(wins), pots: pots_of(game, price) }
  prove every numbers: Numbers {
    if entry.counts(game, numbers.by_pool) { prizes.are_for(game, numbers.by_pool) }
  } by {
    prizes.matches_listing(game, numbers.by_pool, entry, wins)
  }

  prizes
}

fn win_of(game: Game, outcome: Outcome) -> Win {
  claim is_win_of(result, game, outcome)

  var shared = List<Size>()
  for position, tier in game.tiers {
    if tier.prize is :shared(_) and outcome.lines.by_tier[position].compare(zero) > 0 {
      shared.push(position)
    }
  }

  Win { pennies: fixed_prizes.won_in(game, outcome), shared }
}

// Lists each win once.
fn merged(wins: [WinCount]) -> List<WinCount> {
  claim win_alike(result, wins)

  var draws_by_win = Map<Win, Integer>()
  for at, count in wins {
    invariant every win: Win {
      draws_by_win.entry_list().sum(item => if item.key == win { item.value.value() } else { 0 })
        == draws_winning(wins[..at], win)
    }

    edit draws = draws_by_win.get_or_insert(count.win, zero)
    draws = draws.add(count.draws)
  }

  draws_by_win.map((win, draws) => WinCount { win, draws })
}

fn pots_of(game: Game, price: Integer) -> List<Pot> {
  claim are_pots_of(result, game, price.value(), game.tiers.size)

  var pots = List<Pot>()
  for position, tier in game.tiers {
    if tier.prize is :shared(amount) { pots.push(pot_of(position, amount, price)) }
  }

  pots
}

fn pot_of(tier: Size, amount: Amount, price: Integer) -> Pot {
  match amount {
    :money(money) => Pot { tier, sum: in_parts(Integer.from_int(money.units)), per_entry: zero }
    :of_takings(percent) => Pot { tier, sum: zero, per_entry: price.mul_int(percent.units) }
  }
}

pub fn in_parts(pennies: Integer) -> Integer {
  claim result.value() == 1_000_000 * pennies.value()

  pennies.mul_int(parts_per_penny)
}

// The most pennies that fit in so many parts.
pub fn whole_pennies(parts: Integer) -> Integer {
  claim result.value() == parts.value().floor_div(1_000_000)

  divided(parts, Integer.from_int(parts_per_penny), :floor)
}

pub fn Pot.worth(self, sold: Int) -> Integer { @per_entry.mul_int(sold).add(@sum) }

pub fn worth_of(pots: [Pot], sold: Int) -> Integer {
  claim result.value() == paying.worth(pots, sold)

  var parts = zero
  for pot in pots { parts = parts.add(pot.worth(sold)) }
  parts
}

// The takings plus the reserve, in parts.
pub fn Prizes.funds(self, sold: Int, reserve: Integer) -> Integer {
  in_parts(@price.mul_int(sold).add(reserve))
}

pub spec fn Prizes.has_top_prize(self, top: Int) -> Bool {
  @wins.any(count => count.win.pennies.value() == top)
    and every count in @wins { count.win.pennies.value() <= top }
}

// The most that one entry can win in fixed prizes, in pennies.
pub fn Prizes.top_prize(self) -> Integer {
  claim @has_top_prize(result.value())

  var top = @wins[0].win.pennies
  for count in @wins {
    if count.win.pennies.compare(top) > 0 { top = count.win.pennies }
  }

  top
}

// The fixed prizes of an entry that wins none of these tiers.
pub fn Prizes.payouts_missing(self, tiers: [Size]) -> List<Payout> {
  claim paying.are_fixed_prizes(result, paying.avoiding(@wins, tiers), 1)

  @wins
    .filter(count => not tiers.any(tier => count.win.shared.has(tier)))
    .map(count => Payout { pennies: count.win.pennies, draws: count.draws })
}

// The ways for so many entries to win none of these tiers.
pub fn Prizes.ways_missing(self, tiers: [Size], entries: Int, bits: Size) -> Estimate {
  claim result.value() == big.power(paying.all(paying.avoiding(@wins, tiers)), entries)

  payouts = @payouts_missing(tiers)
  proof paying.sums_agree(payouts, _ => 1, paying.avoiding(@wins, tiers), _ => 1)
  Estimate.power(totals.all_draws(payouts), entries, bits)
}

// The same game, in which what an entry wins in fixed prizes is a multiple of the unit.
pub fn Prizes.rounded(self, unit: Integer, rounding: Round) -> Prizes {
  claim result.pots == @pots
  claim if rounding == :floor { paying.pay_more(@wins, result.wins) }
  claim if rounding == :ceiling { paying.pay_more(result.wins, @wins) }

  wins = @wins.map(count => {
    pennies = divided(count.win.pennies, unit, rounding).mul(unit)
    WinCount { ..count, win: Win { ..count.win, pennies } }
  })

  Prizes { ..self, wins }
}
