// A small generated game, as both the program and the model see it, for the tests of bounds on a
// chance.
import big { Integer }
import ./bounds { Bounds }
import ./budget { EntryCount }
import ./entry { Entry }
import ./fraction { Fraction }
import ./model { GameSeed }
import ./prizes { Prizes }

pub data SampleSeed { game: GameSeed, extra: u8, more_entries: u8, place: u16 }

// `costs` is the model's count of what all the prizes can come to, and `cost` is one of those sums.
pub data Sample { prizes: Prizes, entries: EntryCount, costs: Map<Int, Integer>, cost: Int }

pub fn SampleSeed.sample(self, max_balls: Int, max_entries: Int) -> Sample {
  game = @game.game(max_balls)
  held = model.held_numbers(game, @extra)
  entries = 1 + Int(@more_entries) % max_entries
  costs = model.costs(game, held, entries)
  cost = costs.keys()[Int(@place) % costs.size]
  Sample { prizes: Prizes.new(game, Entry.new(game, held)), entries, costs, cost }
}

// The bounds hold the model's chance that the prizes cost more than the limit.
pub fn Sample.check_bounds(self, limit: Int, known: Bounds) {
  exact = Fraction { top: model.ways_above(@costs, limit), bottom: model.ways_above(@costs, -1) }
  expect known.low.is_at_most(exact) and exact.is_at_most(known.high)
}
