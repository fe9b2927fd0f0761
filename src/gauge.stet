// Tells whether a reserve keeps the chance of running short within the risk.
//
// A gauge is made for one number of entries, and can vouch for fewer as well. Fewer entries win no
// more, so a reserve is enough for them if it would be for this many who paid only what they did.
part proofs/gauge

import big { Integer }
import ./budget { EntryCount }
import ./counter { Counter }
import ./counting { zero }
import ./effort { Effort }
import ./extremes
import ./fraction { Fraction }
import ./paying
import ./prizes { Pot, Prizes, in_parts }
import ./ratio
import ./rough

// Whether a reserve of so many pennies keeps the exact chance of running short within the risk.
pub spec fn is_enough(prizes: Prizes, risk: Fraction, entries: Int, reserve: Int) -> Bool {
  opaque

  prizes.short_chance(entries, reserve).at_most(risk.value())
}

pub spec fn covers(prizes: Prizes, risk: Fraction, fewest: Int, most: Int, reserve: Int) -> Bool {
  every entries in fewest..most + 1 { is_enough(prizes, risk, entries, reserve) }
}

// `extremes` is for a risk of 0, where any chance is too much. `rounded` counts prizes that have
// been rounded down and up.
pub type Method = extremes | rough | rounded(smaller: Counter, larger: Counter) | counting(Counter)

pub spec fn Method.suits(self, prizes: Prizes, risk: Fraction, entries: Int) -> Bool {
  match self {
    :extremes => risk.top.value() == 0
    :rough => true
    :rounded(smaller, larger) => smaller.entries == larger.entries == entries
      and smaller.prizes.pots == larger.prizes.pots == prizes.pots
      and paying.pay_more(prizes.wins, smaller.prizes.wins)
      and paying.pay_more(larger.prizes.wins, prizes.wins)
    :counting(counter) => counter.entries == entries and counter.prizes == prizes
  }
}

pub type Gauge {
  pub readonly prizes: Prizes,
  pub readonly risk: Fraction,
  pub readonly entries: EntryCount,
  method: Method,

  // Whether its bounds on a chance have ever been too wide to tell it from the risk.
  pub readonly was_vague: Bool = false,
}
  claim @method.suits(@prizes, @risk, @entries)

pub fn Gauge.new(
  prizes: Prizes,
  risk: Fraction,
  entries: EntryCount,
  take method: Method,
) -> Gauge {
  proved require method.suits(prizes, risk, entries)

  Gauge { prizes, risk, entries, method }
}

pub spec fn Gauge.is_like(self, other: Gauge) -> Bool {
  @prizes == other.prizes and @risk == other.risk and @entries == other.entries
}

// What may be shown of a reserve: that it's enough for every number of entries from `fewest` up to
// the gauge's, or that it's too small for the gauge's.
pub type Finding = enough_from(fewest: EntryCount) | too_small

pub spec fn Gauge.is_true(self, finding: Finding, reserve: Int) -> Bool {
  match finding {
    :enough_from(fewest) => covers(@prizes, @risk, fewest, @entries, reserve)
    :too_small => not is_enough(@prizes, @risk, @entries, reserve)
  }
}

// False means only that it couldn't be shown.
pub fn Gauge.shows(edit self, finding: Finding, reserve: Integer, edit effort: Effort) -> Bool {
  claim @is_like(old self) and (not result or @is_true(finding, reserve.value()))

  if effort.is_spent() { return false }
  sold = if finding is :enough_from(fewest) { fewest } else { @entries }
  funds = least_funds(@prizes, sold, @entries, reserve)
  proof @chance_decides(finding, reserve.value())
  spec exact = @prizes.chance_above(@entries, sold, funds.value())
  chance = match edit @method {
    :extremes => {
      may_exceed = extremes.may_exceed(@prizes, @entries, sold, funds, edit effort)
      return if finding is :too_small {
        may_exceed and not effort.is_spent()
      } else {
        not may_exceed
      }
    }
    :rough => rough.chance_above(@prizes, @entries, sold, funds, edit effort)
    :rounded(smaller, _) if finding is :too_small => {
      proof paying.dearer_wins_exceed_more_often(
        @prizes.wins,
        smaller.prizes.wins,
        @entries,
        @prizes.pots,
        sold,
        funds.value(),
      )
      smaller.chance_above(sold, funds, edit effort)
    }
    :rounded(_, larger) => {
      proof paying.dearer_wins_exceed_more_often(
        larger.prizes.wins,
        @prizes.wins,
        @entries,
        @prizes.pots,
        sold,
        funds.value(),
      )
      larger.chance_above(sold, funds, edit effort)
    }
    :counting(counter) => counter.chance_above(sold, funds, edit effort)
  }

  if chance.low.is_at_most(@risk) and not chance.high.is_at_most(@risk) { @was_vague = true }
  if finding is :too_small {
    prove chance.low.value().at_most(exact)
    not chance.low.is_at_most(@risk)
  } else {
    prove exact.at_most(chance.high.value())
    chance.high.is_at_most(@risk)
  }
}

// The funds with the fewest entries. Each further entry adds its price, which pays for what it adds
// to the pots unless those take more than 100%. Any such excess is taken off.
pub fn least_funds(prizes: Prizes, fewest: Int, most: Int, reserve: Integer) -> Integer {
  require fewest <= most
  claim result.value() == least_funds_of(prizes, fewest, most, reserve.value())

  var excess = in_parts(prizes.price).neg()
  for at, pot in prizes.pots {
    invariant excess.value() == paying.growth(prizes.pots[..at]) - 1_000_000 * prizes.price.value()

    excess = excess.add(pot.per_entry)
  }

  funds = prizes.funds(fewest, reserve)
  if excess.compare(zero) < 0 { funds } else { funds.sub(excess.mul_int(most - fewest)) }
}

// Returns the reserve nearest to `goal` of which the finding is shown, give or take `slack`. If
// there's none between `start` and `goal`, it returns `start`.
pub fn Gauge.nearest(
  edit self,
  finding: Finding,
  start: Integer,
  goal: Integer,
  slack: Integer,
  edit effort: Effort,
) -> Integer {
  claim @is_like(old self)
  claim result.value() == start.value() or @is_true(finding, result.value())

  if @shows(finding, goal, edit effort) { return goal }

  var shown = copy start, unshown = copy goal
  while shown.sub(unshown).abs().compare(slack.add_int(1)) > 0 {
    middle = shown.add(unshown).shr(1)
    if @shows(finding, middle, edit effort) { shown = middle } else { unshown = middle }
  }

  shown
}
