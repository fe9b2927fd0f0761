// Whether the prizes can exceed a limit at all, and whether they must. Any number of entries can
// hold the same numbers, so this takes no counting, however many there are. Limits are in parts.
part proofs/extremes

import big { Integer }
import ./budget { EntryCount }
import ./effort { Effort }
import ./paying { Terms }
import ./prizes { Pot, Prizes, Win, WinCount, in_parts, worth_of }

// The prizes cost least when every entry wins the same.
pub fn must_exceed(prizes: Prizes, entries: EntryCount, limit: Integer) -> Bool {
  spec chance = prizes.chance_above(entries, entries, limit.value())
  claim result == (chance.top == chance.bottom)

  proof repeats_decide(prizes.wins, entries, Terms {
    pots: prizes.pots,
    sold: entries,
    limit: limit.value(),
  })

  prizes.wins.all(count => cost_if_repeated(count.win, prizes.pots, entries).compare(limit) > 0)
}

fn cost_if_repeated(win: Win, pots: [Pot], entries: EntryCount) -> Integer {
  claim result.value()
    == 1_000_000 * win.pennies.value() * entries + paying.shared([win], pots, entries)

  var cost = in_parts(win.pennies.mul_int(entries))
  for at, pot in pots {
    invariant cost.value()
      == 1_000_000 * win.pennies.value() * entries + paying.shared([win], pots[..at], entries)

    if win.shared.has(pot.tier) { cost = cost.add(pot.worth(entries)) }
  }

  cost
}

// The shared prizes are worth what they would be with `sold` entries. If the effort runs out, the
// answer is true.
pub fn may_exceed(
  prizes: Prizes,
  entries: EntryCount,
  sold: EntryCount,
  limit: Integer,
  edit effort: Effort,
) -> Bool {
  spec chance = prizes.chance_above(entries, sold, limit.value())
  claim if result { chance.top > 0 or effort.is_spent() } else { chance.top == 0 }

  proof paying.within_is_a_share(prizes.wins, entries, [], prizes.pots, sold, limit.value())
  worst = WorstCase { prizes, top_prize: prizes.top_prize(), sold }
  worst.exceeds([], entries, prizes.pots, limit, edit effort)
}

type WorstCase { prizes: Prizes, top_prize: Integer, sold: EntryCount }
  claim @prizes.has_top_prize(@top_prize.value())

// An entry that wins a shared prize may have to do without the top fixed one. So this tries each
// pot with each kind of winner and with none, and gives the top prize to the other entries.
// `chosen` has the winners so far, and `pots` those that are still to be tried.
fn WorstCase.exceeds(
  self,
  chosen: [Win],
  others: Int,
  pots: [Pot],
  limit: Integer,
  edit effort: Effort,
) -> Bool {
  spec terms = Terms { pots, sold: @sold, limit: limit.value() }
  spec fits = always_fits(@prizes.wins, others, chosen, terms)

  require others >= 0
  claim if result { not fits or effort.is_spent() } else { fits }

  proof top_prize_decides(@prizes, @top_prize.value(), others, chosen, terms)
  var pennies = @top_prize.mul_int(others)
  for at, win in chosen {
    invariant pennies.value() == @top_prize.value() * others + paying.fixed(chosen[..at])

    pennies = pennies.add(win.pennies)
  }

  effort.spend(handled: 1 + (@prizes.wins.size + @prizes.pots.size) / 4, kept: 0, bits: 0)
  fixed = in_parts(pennies)
  if fixed.compare(limit) > 0 { return true }
  if fixed.add(worth_of(pots, @sold)).compare(limit) <= 0 { return false }
  if effort.is_spent() { return true }

  (pot, rest) = (pots[0], pots[1..])
  left = limit.sub(pot.worth(@sold))
  if chosen.any(win => win.shared.has(pot.tier)) {
    proof won_pot_is_paid(@prizes.wins, others, chosen, terms)
    return @exceeds(chosen, others, rest, left, edit effort)
  }

  proof winner_goes_first(@prizes.wins, others, chosen, terms)
  for at, count in @prizes.wins {
    invariant every tried in @prizes.wins[..at] {
      if others > 0 and tried.win.shared.has(pot.tier) {
        always_fits(@prizes.wins, others - 1, chosen + [tried.win], first_pot_paid(terms))
      }
    }

    if others == 0 or not count.win.shared.has(pot.tier) { continue }
    if @exceeds(chosen + [count.win], others - 1, rest, left, edit effort) { return true }
  }

  @exceeds(chosen, others, rest, limit, edit effort)
}
