// Whether the prizes can exceed a limit at all, and whether they must. Any number of entries can
// hold the same numbers, so this takes no counting, however many there are. Limits are in parts.
import big { Integer }
import ./effort { Effort }
import ./prizes { Pot, Prizes, Win, in_parts, worth_of }

// The prizes cost least when every entry wins the same.
pub fn must_exceed(prizes: Prizes, entries: Int, limit: Integer) -> Bool {
  prizes.wins.all(count => {
    won = prizes.pots.filter(pot => count.win.shared.has(pot.tier))
    in_parts(count.win.pennies.mul_int(entries)).add(worth_of(won, entries)).compare(limit) > 0
  })
}

// The shared prizes are worth what they would be with `sold` entries. If the effort runs out, the
// answer is true.
pub fn may_exceed(
  prizes: Prizes,
  entries: Int,
  sold: Int,
  limit: Integer,
  edit effort: Effort,
) -> Bool {
  worst = WorstCase { prizes, top_prize: prizes.top_prize(), sold }
  worst.exceeds([], entries, prizes.pots, limit, edit effort)
}

type WorstCase { prizes: Prizes, top_prize: Integer, sold: Int }

// An entry that wins a shared prize may have to do without the top fixed one. So this tries each
// pot with each kind of winner and with none, and gives the top prize to the other entries.
// `chosen` has the winners so far, and `pots` those that are still to be tried.
fn WorstCase.exceeds(
  self,
  chosen: [Win],
  others: Int,
  pots: [Pot],
  limit: Integer,
  edit effort: Effort,
) -> Bool {
  var pennies = @top_prize.mul_int(others)
  for win in chosen { pennies = pennies.add(win.pennies) }

  effort.spend(handled: 1 + (@prizes.wins.size + @prizes.pots.size) / 4, kept: 0, bits: 0)
  fixed = in_parts(pennies)
  if fixed.compare(limit) > 0 { return true }
  if fixed.add(worth_of(pots, @sold)).compare(limit) <= 0 { return false }
  if effort.is_spent() { return true }

  (pot, rest) = (pots[0], pots[1..])
  left = limit.sub(pot.worth(@sold))
  if chosen.any(win => win.shared.has(pot.tier)) {
    return @exceeds(chosen, others, rest, left, edit effort)
  }

  for count in @prizes.wins {
    if others == 0 or not count.win.shared.has(pot.tier) { continue }
    if @exceeds(chosen + [count.win], others - 1, rest, left, edit effort) { return true }
  }

  @exceeds(chosen, others, rest, limit, edit effort)
}
