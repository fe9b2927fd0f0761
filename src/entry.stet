// Counts what an entry wins. An entry that covers extra numbers plays every line that can be made
// from them, so it can win several tiers in one draw. A plain entry is one that has a single line.
import big { Integer }
import ./counting { binomial, choose, one, split_choices, zero }
import ./formulas
import ./fraction { Fraction }
import ./game { Game, Hits, Pool }
import ./odds { Match, PoolMatch, Tally }

// In this many draws, the entry's numbers get these hits, and its lines then win these tiers.
pub data Outcome { hits: List<Hits>, draws: Integer, lines: Tally }

// `held` says how many numbers the entry has in each pool.
pub type Entry {
  pub readonly held: List<Int>,
  pub readonly lines: Integer,
  pub readonly possible_draws: Integer,
  pub readonly outcomes: List<Outcome>,
}
  // Every draw is counted once, and in each of them so is every line.
  claim @outcomes.sum(outcome => outcome.draws.value()) == @possible_draws.value()
  claim every outcome in @outcomes { outcome.lines.total() == @lines.value() }

// The number of lines that can be made from the numbers that are held in the first `count` pools.
pub spec fn lines_from(pools: [Pool], held: [Int], count: Int) -> Int {
  decreases count

  if count <= 0 or count > pools.size or count > held.size { return 1 }
  lines_from(pools, held, count - 1) * choose(held[count - 1], pools[count - 1].picks)
}

pub fn Entry.new(game: Game, held: [Int]) -> Entry {
  require held.size == game.pools.size
  require every at, pool in game.pools { pool.picks <= held[at] <= pool.balls }
  claim result.possible_draws.value() == formulas.draws_of_game(game.pools)
  claim result.lines.value() == lines_from(game.pools, held, held.size)

  var lines = one
  for at, pool in game.pools {
    invariant lines.value() == lines_from(game.pools, held, at)

    lines = lines.mul(binomial(held[at], pool.picks))
  }

  outcomes = odds.draws_by_hits(game.pools, held).map(draws => outcome_of(game, held, draws))
  Entry { held, lines, possible_draws: odds.possible_draws(game.pools), outcomes }
}

fn outcome_of(game: Game, held: [Int], draws: Match) -> Outcome {
  require held.size == game.pools.size
  claim result.draws == draws.ways
  claim result.lines.total() == lines_from(game.pools, held, held.size)

  var lines = odds.no_pools()
  for at, pool in game.pools {
    lines = odds.with_another_pool(lines, lines_by_hits(pool, held[at], draws.hits[at]))
  }

  Outcome { hits: draws.hits, draws: draws.ways, lines: odds.tally_by_tier(game, lines) }
}

// Sorts an entry's lines by their own hits, given the hits on all the numbers that it holds.
fn lines_by_hits(pool: Pool, held: Int, hits: Hits) -> List<PoolMatch> {
  require 0 <= hits.main <= held
  claim odds.pool_ways(result) == choose(held, pool.picks)

  others = held - hits.main
  var matches = List<PoolMatch>()
  for main in 0..min(hits.main, pool.picks) + 1 {
    invariant odds.pool_ways(matches) == split_choices(hits.main, others, pool.picks, main)

    if pool.picks - main > others { continue }
    main_ways = binomial(hits.main, main)
    matches.append(odds.with_bonus_hits(main, main_ways, others, hits.bonus, pool.picks - main))
  }

  proof counting.vandermonde(hits.main, others, pool.picks, min(hits.main, pool.picks) + 1)
  matches
}

pub fn Outcome.best_tier(self) -> Size? { @lines.by_tier.find_where(lines => not lines.is_zero()) }

// Counts each draw once, under the highest tier that any of the lines wins.
pub fn Entry.draws_by_best_tier(self, game: Game) -> Tally {
  claim result.total() == @possible_draws.value()

  var tally = Tally.new(game)
  for at, outcome in @outcomes {
    invariant tally.total() == @outcomes[..at].sum(earlier => earlier.draws.value())

    tally.add(outcome.best_tier(), outcome.draws)
  }

  tally
}

// The number of draws in which at least one of the lines wins this tier.
pub fn Entry.draws_winning(self, tier: Size) -> Integer {
  var draws = zero
  for outcome in @outcomes {
    if not outcome.lines.by_tier[tier].is_zero() { draws = draws.add(outcome.draws) }
  }

  draws
}

// The number of lines that win this tier, added up over every possible draw.
pub fn Entry.lines_winning(self, tier: Size) -> Integer {
  var lines = zero
  for outcome in @outcomes {
    lines = lines.add(outcome.draws.mul(outcome.lines.by_tier[tier]))
  }

  lines
}

// Turns a count of draws into a chance, or a total over all the draws into an average.
pub fn Entry.per_draw(self, take total: Integer) -> Fraction {
  Fraction { top: total, bottom: @possible_draws }
}
