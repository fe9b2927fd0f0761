// Tells whether a reserve keeps the chance of running short within the risk.
//
// A gauge is made for one number of entries, and can vouch for fewer as well. Fewer entries win no
// more, so a reserve is enough for them if it would be for this many who paid only what they did.
import big { Integer }
import ./budget { EntryCount }
import ./counter { Counter }
import ./counting { zero }
import ./effort { Effort }
import ./extremes
import ./fraction { Fraction }
import ./prizes { Prizes, in_parts }
import ./rough

// `extremes` is for a risk of 0, where any chance is too much. `rounded` counts prizes that have
// been rounded down and up.
pub type Method = extremes | rough | rounded(smaller: Counter, larger: Counter) | counting(Counter)

pub data Gauge { prizes: Prizes, risk: Fraction, entries: EntryCount, method: Method }

// What may be shown of a reserve: that it's enough for every number of entries from `fewest` up to
// the gauge's, or that it's too small for the gauge's.
pub type Finding = enough_from(fewest: EntryCount) | too_small

// False means only that it couldn't be shown.
pub fn Gauge.shows(edit self, finding: Finding, reserve: Integer, edit effort: Effort) -> Bool {
  if effort.is_spent() { return false }
  sold = if finding is :enough_from(fewest) { fewest } else { @entries }
  funds = least_funds(@prizes, sold, @entries, reserve)
  chance = match edit @method {
    :extremes => {
      may_exceed = extremes.may_exceed(@prizes, @entries, sold, funds, edit effort)
      return if finding is :too_small {
        may_exceed and not effort.is_spent()
      } else {
        not may_exceed
      }
    }
    :rough => rough.chance_above(@prizes, @entries, sold, funds, edit effort)
    :rounded(smaller, _) if finding is :too_small => smaller.chance_above(sold, funds, edit effort)
    :rounded(_, larger) => larger.chance_above(sold, funds, edit effort)
    :counting(counter) => counter.chance_above(sold, funds, edit effort)
  }

  if finding is :too_small {
    not chance.low.is_at_most(@risk)
  } else {
    chance.high.is_at_most(@risk)
  }
}

// The funds with the fewest entries. Each further entry adds its price, which pays for what it adds
// to the pots unless those take more than 100%. Any such excess is taken off.
pub fn least_funds(prizes: Prizes, fewest: Int, most: Int, reserve: Integer) -> Integer {
  var excess = in_parts(prizes.price).neg()
  for pot in prizes.pots { excess = excess.add(pot.per_entry) }

  funds = prizes.funds(fewest, reserve)
  if excess.compare(zero) < 0 { funds } else { funds.sub(excess.mul_int(most - fewest)) }
}

// Returns the reserve nearest to `goal` of which the finding is shown, give or take `slack`. If
// there's none between `start` and `goal`, it returns `start`.
pub fn Gauge.nearest(
  edit self,
  finding: Finding,
  start: Integer,
  goal: Integer,
  slack: Integer,
  edit effort: Effort,
) -> Integer {
  if @shows(finding, goal, edit effort) { return goal }

  var shown = copy start, unshown = copy goal
  while shown.sub(unshown).abs().compare(slack.add_int(1)) > 0 {
    middle = shown.add(unshown).shr(1)
    if @shows(finding, middle, edit effort) { shown = middle } else { unshown = middle }
  }

  shown
}
