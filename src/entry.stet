// Counts what an entry wins. An entry that covers extra numbers plays every line that can be made
// from them, so it can win several tiers in one draw. A plain entry is one that has a single line.
part proofs/entry

import big { Integer }
import ./counting { binomial, choose, one, split_choices, zero }
import ./formulas
import ./fraction { Fraction }
import ./game { Game, Hits, Pool, values_of }
import ./groups { Group }
import ./listing { AllMatched, Fate, Matched, Numbers }
import ./odds { Match, PoolMatch, Tally }

// In this many draws, the entry's numbers get these hits, and its lines then win these tiers.
pub data Outcome { hits: List<Hits>, draws: Integer, lines: Tally } where draws.sign() > 0

// `held` says how many numbers the entry has in each pool.
pub type Entry {
  pub readonly held: List<Int>,
  pub readonly lines: Integer,
  pub readonly possible_draws: Integer,
  pub readonly outcomes: List<Outcome>,
}
  // Every draw is counted once, and in each of them so is every line.
  claim @outcomes.sum(outcome => outcome.draws.value()) == @possible_draws.value()
  claim every outcome in @outcomes { outcome.lines.total() == @lines.value() }

// How many of the draws give an entry's numbers these hits.
pub spec fn draws_with(outcomes: [Outcome], hits: [Matched]) -> Int {
  outcomes.sum(outcome => if values_of(outcome.hits) == hits { outcome.draws.value() } else { 0 })
}

// Whether the outcome has what the lines of these numbers win, played one by one in this draw.
pub spec fn Outcome.tallies(self, game: Game, numbers: [List<Bool>], draw: [List<Fate>]) -> Bool {
  @lines.by_tier.size == game.tiers.size and every tier: Size? {
    @lines.of(tier) == listing.lines_won(game, numbers, draw, tier)
  }
}

// Whether these are the counts for an entry with these numbers: each outcome has the draws that
// give its hits, and what the lines win in every one of them.
pub spec fn Entry.counts(self, game: Game, numbers: [List<Bool>]) -> Bool {
  opaque

  draws = listing.draws(game.pools)
  @lines.value() == listing.lines(numbers, game.pools).size
    and @possible_draws.value() == draws.size
    and every hits: AllMatched {
      draws_with(@outcomes, hits.by_pool)
        == draws.count(draw => listing.hits(numbers, draw) == hits.by_pool)
    }
    and every outcome in @outcomes {
      every draw in draws {
        if listing.hits(numbers, draw) == values_of(outcome.hits) {
          outcome.tallies(game, numbers, draw)
        }
      }
    }
}

// The number of lines that can be made from the numbers that are held in the first `count` pools.
pub spec fn lines_from(pools: [Pool], held: [Int], count: Int) -> Int {
  decreases count

  if count <= 0 or count > pools.size or count > held.size { return 1 }
  lines_from(pools, held, count - 1) * choose(held[count - 1], pools[count - 1].picks)
}

pub fn Entry.new(game: Game, held: [Int]) -> Entry {
  require held.size == game.pools.size
  require every at, pool in game.pools { pool.picks <= held[at] <= pool.balls }
  claim result.possible_draws.value() == formulas.draws_of_game(game.pools)
  claim result.lines.value() == lines_from(game.pools, held, held.size)

  // Whichever numbers it holds, an entry wins what its lines would win one by one, in every draw.
  claim every numbers: Numbers {
    if listing.are_numbers(numbers.by_pool, game.pools, held) {
      result.counts(game, numbers.by_pool)
    }
  }

  var lines = one
  for at, pool in game.pools {
    invariant lines.value() == lines_from(game.pools, held, at)

    lines = lines.mul(binomial(held[at], pool.picks))
  }

  matches = odds.draws_by_hits(game.pools, held)
  outcomes = matches.map(draws => outcome_of(game, held, draws))
  entry = Entry { held, lines, possible_draws: odds.possible_draws(game.pools), outcomes }
  prove every hits: AllMatched {
    draws_with(entry.outcomes, hits.by_pool) == odds.ways_with(matches, hits.by_pool)
  }

  prove every numbers: Numbers {
    if listing.are_numbers(numbers.by_pool, game.pools, held) {
      entry.counts(game, numbers.by_pool)
    }
  } by {
    entry_matches_listing(entry, game, held, numbers.by_pool)
  }

  entry
}

fn outcome_of(game: Game, held: [Int], draws: Match) -> Outcome {
  require held.size == game.pools.size == draws.hits.size
  claim result.draws == draws.ways and result.hits == draws.hits
  claim result.lines.total() == lines_from(game.pools, held, held.size)
  claim is_always_right(result, game, held)

  spec found = values_of(draws.hits)
  var lines = odds.no_pools()
  for at, pool in game.pools {
    // So far, the lines are sorted by their hits in the pools that are done.
    invariant counts_lines(lines, game.pools[..at], held[..at], found[..at])

    in_pool = lines_by_hits(pool, held[at], draws.hits[at])
    proof one_more_pool(game.pools[..at + 1], held[..at + 1], found[..at + 1], lines, in_pool)
    lines = odds.with_another_pool(lines, in_pool)
  }

  proof lines_are_always_right(game, held, found, lines)
  Outcome { hits: draws.hits, draws: draws.ways, lines: odds.tally_by_tier(game, lines) }
}

// Sorts an entry's lines by their own hits, given the hits on all the numbers that it holds.
fn lines_by_hits(pool: Pool, held: Int, hits: Hits) -> List<PoolMatch> {
  require 0 <= hits.main <= held
  claim odds.pool_ways(result) == choose(held, pool.picks)
  claim every line: Matched {
    odds.pool_ways_with(result, line)
      == formulas.pool_lines_with(pool.picks, held, hits.value(), line)
  }

  others = held - hits.main
  var matches = List<PoolMatch>()
  for main in 0..min(hits.main, pool.picks) + 1 {
    invariant odds.pool_ways(matches) == split_choices(hits.main, others, pool.picks, main)
    invariant every line: Matched {
      odds.pool_ways_with(matches, line)
        == if line.main < main {
          formulas.pool_lines_with(pool.picks, held, hits.value(), line)
        } else {
          0
        }
    }

    if pool.picks - main > others { continue }
    main_ways = binomial(hits.main, main)
    matches.append(odds.with_bonus_hits(main, main_ways, others, hits.bonus, pool.picks - main))
  }

  proof counting.vandermonde(hits.main, others, pool.picks, min(hits.main, pool.picks) + 1)
  matches
}

pub fn Outcome.best_tier(self) -> Size? {
  claim every tier: Size? { (result == tier) == @has_best(tier) }

  @lines.by_tier.find_where(lines => not lines.is_zero())
}

// Whether this is the highest tier that any of the lines wins. If it's none, they all lose.
pub spec fn Outcome.has_best(self, tier: Size?) -> Bool {
  won = tier else return every lines in @lines.by_tier { lines.value() == 0 }
  won < @lines.by_tier.size
    and @lines.by_tier[won].value() != 0
    and every higher in 0..won { @lines.by_tier[higher].value() == 0 }
}

// Counts each draw once, under the highest tier that any of the lines wins.
pub fn Entry.draws_by_best_tier(self, game: Game) -> Tally {
  claim result.total() == @possible_draws.value()
  claim every numbers: Numbers {
    every tier: Size? {
      if @counts(game, numbers.by_pool) {
        result.of(tier) == listing.draws_with_best(game, numbers.by_pool, tier)
      }
    }
  } by {
    if @counts(game, numbers.by_pool) { best_matches_listing(self, game, numbers.by_pool, tier) }
  }

  var tally = Tally.new(game)
  for at, outcome in @outcomes {
    invariant tally.total() == @outcomes[..at].sum(earlier => earlier.draws.value())
    invariant every tier: Size? { tally.of(tier) == draws_with_best(@outcomes[..at], tier) }

    tally.add(outcome.best_tier(), outcome.draws)
  }

  tally
}

// The number of draws in which at least one of the lines wins this tier.
pub fn Entry.draws_winning(self, tier: Size) -> Integer {
  claim every game: Game {
    every numbers: Numbers {
      if @counts(game, numbers.by_pool) {
        result.value() == listing.draws_with_winner(game, numbers.by_pool, tier)
      }
    }
  } by {
    if @counts(game, numbers.by_pool) { wins_match_listing(self, game, numbers.by_pool, tier) }
  }

  var draws = zero
  for at, outcome in @outcomes {
    invariant draws.value() == draws_with_winner(@outcomes[..at], tier)

    if not outcome.lines.by_tier[tier].is_zero() { draws = draws.add(outcome.draws) }
  }

  draws
}

// The number of draws in which at least one of the lines wins money, whichever tier is the best.
pub fn Entry.draws_winning_cash(self, game: Game) -> Integer {
  claim every numbers: Numbers {
    if @counts(game, numbers.by_pool) {
      result.value() == listing.draws_with_cash_winner(game, numbers.by_pool)
    }
  } by {
    if @counts(game, numbers.by_pool) { cash_matches_listing(self, game, numbers.by_pool) }
  }

  var draws = zero
  for at, outcome in @outcomes {
    invariant draws.value() == draws_with_cash_winner(@outcomes[..at], game)

    if not outcome.lines.with_cash(game).is_zero() { draws = draws.add(outcome.draws) }
  }

  draws
}

// The number of lines that win this tier, added up over every possible draw.
pub fn Entry.lines_winning(self, tier: Size) -> Integer {
  claim every game: Game {
    every numbers: Numbers {
      if @counts(game, numbers.by_pool) {
        result.value() == listing.winners(game, numbers.by_pool, tier)
      }
    }
  } by {
    if @counts(game, numbers.by_pool) { wins_match_listing(self, game, numbers.by_pool, tier) }
  }

  var lines = zero
  for at, outcome in @outcomes {
    invariant lines.value() == winners(@outcomes[..at], tier)

    lines = lines.add(outcome.draws.mul(outcome.lines.by_tier[tier]))
  }

  lines
}

// Turns a count of draws into a chance, or a total over all the draws into an average.
pub fn Entry.per_draw(self, take total: Integer) -> Fraction {
  Fraction { top: total, bottom: @possible_draws }
}
