// Small generated games, for the tests of the chances and of the reserve.
import big { Integer }
import ./bounds { Bounds }
import ./budget { EntryCount }
import ./entry { Entry }
import ./fraction { Fraction }
import ./model { GameSeed }
import ./prizes { Prizes }

pub data SampleSeed { game: GameSeed, extra: u8, more_entries: u8, place: u16 }

// A game as both the program and the model see it. `costs` is the model's count of what all the
// prizes can come to, and `cost` is one of those sums.
pub data Sample { prizes: Prizes, entries: EntryCount, costs: Map<Int, Integer>, cost: Int }

pub fn SampleSeed.sample(self, max_balls: Int, max_entries: Int) -> Sample {
  game = @game.game(max_balls)
  held = model.held_numbers(game, @extra)
  entries = 1 + Int(@more_entries) % max_entries
  costs = model.costs(game, held, entries)
  cost = costs.keys()[Int(@place) % costs.size]
  Sample { prizes: Prizes.new(game, Entry.new(game, held)), entries, costs, cost }
}

// The bounds hold the model's chance that the prizes cost more than the limit.
pub fn Sample.check_bounds(self, limit: Int, known: Bounds) {
  exact = Fraction { top: model.ways_above(@costs, limit), bottom: model.ways_above(@costs, -1) }
  expect known.low.is_at_most(exact) and exact.is_at_most(known.high)
}

// Round risks often equal a small game's chances exactly.
pub type RiskSeed = none_at_all | percent(u8) | one_in(u8) | rare(u16)

pub fn RiskSeed.fraction(self) -> Fraction {
  match self {
    :none_at_all => Fraction.of_ints(0, 1)
    :percent(count) => Fraction.of_ints(Int(count) % 100, 100)
    :one_in(count) => Fraction.of_ints(1, 2 + Int(count) % 8)
    :rare(count) => Fraction.of_ints(1, 2 + 15_000 * Int(count))
  }
}

pub data SearchSeed { game: GameSeed, price: u8, extra: u8, risk: RiskSeed, fewest: u8, more: u8 }
