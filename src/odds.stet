// Counts the draws in which a line wins each tier. Draws that match the line equally well are
// counted together, so the work depends on how many numbers are picked and not on the pools' sizes.
part proofs/odds

import big { Integer }
import ./counting { binomial, choose, one, split_choices, zero }
import ./formulas { draws_of_game, draws_of_pool }
import ./game { Game, Hits, Pool, values_of }
import ./groups { Group }
import ./listing { AllMatched, Matched, Numbers }

// A count for each tier, and one for winning nothing.
pub data Tally { by_tier: List<Integer>, losing: Integer }

pub spec fn Tally.total(self) -> Int { @by_tier.sum(count => count.value()) + @losing.value() }

// The count for a tier, or for losing if it's none.
pub spec fn Tally.of(self, tier: Size?) -> Int {
  won = tier else return @losing.value()
  if won < @by_tier.size { @by_tier[won].value() } else { 0 }
}

pub fn Tally.new(game: Game) -> Tally {
  claim result.total() == 0 and result.by_tier.size == game.tiers.size
  claim every tier: Size? { result.of(tier) == 0 }

  Tally { by_tier: List.filled(game.tiers.size, zero), losing: zero }
}

pub fn Tally.add(edit self, tier: Size?, count: Integer) {
  claim @total() == old @total() + count.value()
  claim every other: Size? {
    @of(other) == (old self).of(other) + if other == tier { count.value() } else { 0 }
  }

  if tier is some(won) {
    @by_tier[won] = @by_tier[won].add(count)
  } else {
    @losing = @losing.add(count)
  }
}

// The counts of those of the first `tiers` tiers that pay money, added up.
pub spec fn Tally.cash(self, game: Game, tiers: Int) -> Int {
  require tiers <= game.tiers.size
  decreases tiers

  if tiers <= 0 { return 0 }
  last = Size(tiers - 1)
  @cash(game, last) + if listing.is_cash(game, last) { @of(last) } else { 0 }
}

// The same for all the tiers.
pub fn Tally.with_cash(self, game: Game) -> Integer {
  claim result.value() == @cash(game, game.tiers.size)

  var count = zero
  for position, tier in game.tiers {
    if game.pays_money(tier) { count = count.add(@by_tier[position]) }
  }

  count
}

// How many ways there are to get these hits in one pool.
pub data PoolMatch { hits: Hits, ways: Integer } where ways.sign() > 0

// The same for all the pools at once.
pub data Match { hits: List<Hits>, ways: Integer } where ways.sign() > 0

pub spec fn pool_ways(matches: [PoolMatch]) -> Int { matches.sum(item => item.ways.value()) }
pub spec fn all_ways(matches: [Match]) -> Int { matches.sum(item => item.ways.value()) }

// How many of the ways get these hits.
pub spec fn pool_ways_with(matches: [PoolMatch], hits: Matched) -> Int {
  matches.sum(item => if item.hits.value() == hits { item.ways.value() } else { 0 })
}

pub spec fn ways_with(matches: [Match], hits: [Matched]) -> Int {
  matches.sum(item => if values_of(item.hits) == hits { item.ways.value() } else { 0 })
}

// How many of the ways win this tier, or lose if it's none.
pub spec fn ways_winning(game: Game, matches: [Match], tier: Size?) -> Int {
  matches.sum(item => {
    if listing.tier_for(game, values_of(item.hits)) == tier { item.ways.value() } else { 0 }
  })
}

pub fn possible_draws(pools: [Pool]) -> Integer {
  claim result.value() == draws_of_game(pools)

  var draws = one
  for at, pool in pools {
    invariant draws.value() == draws_of_game(pools[..at])

    main_draws = binomial(pool.balls, pool.drawn)
    draws = draws.mul(main_draws.mul(binomial(pool.balls - pool.drawn, pool.bonus)))
  }

  draws
}

// The ways to take some balls so that exactly `hits` of them are among those that are marked.
fn ways_to_hit(balls: Int, marked: Int, taken: Int, hits: Int) -> Integer {
  claim result.value() == choose(marked, hits) * choose(balls - marked, taken - hits)

  binomial(marked, hits).mul(binomial(balls - marked, taken - hits))
}

// Follows each of the ways to get `main` hits with each way to take some more balls, of which the
// marked ones are bonus hits.
pub fn with_bonus_hits(
  main: Int,
  main_ways: Integer,
  balls: Int,
  marked: Int,
  taken: Int,
) -> List<PoolMatch> {
  require 0 <= marked <= balls, taken >= 0
  claim pool_ways(result) == main_ways.value() * choose(balls, taken)
  claim every hits: Matched {
    pool_ways_with(result, hits)
      == if hits.main == main {
        main_ways.value() * choose(marked, hits.bonus) * choose(balls - marked, taken - hits.bonus)
      } else {
        0
      }
  }

  var matches = List<PoolMatch>()
  for bonus in 0..min(marked, taken) + 1 {
    invariant pool_ways(matches)
      == main_ways.value() * split_choices(marked, balls - marked, taken, bonus)
    invariant every hits: Matched {
      pool_ways_with(matches, hits)
        == if hits.main == main and hits.bonus < bonus {
          main_ways.value() * choose(marked, hits.bonus)
            * choose(balls - marked, taken - hits.bonus)
        } else {
          0
        }
    }

    ways = main_ways.mul(ways_to_hit(balls, marked, taken, bonus))
    if not ways.is_zero() { matches.push(PoolMatch { hits: Hits { main, bonus }, ways }) }
  }

  proof counting.vandermonde(marked, balls - marked, taken, min(marked, taken) + 1)
  matches
}

// Sorts a pool's draws by their hits on a player who holds this many numbers.
fn pool_draws_by_hits(pool: Pool, held: Int) -> List<PoolMatch> {
  require 0 <= held <= pool.balls
  claim pool_ways(result) == draws_of_pool(pool)
  claim every hits: Matched {
    pool_ways_with(result, hits)
      == formulas.pool_draws_with(pool.balls, pool.drawn, pool.bonus, held, hits)
  }

  left = pool.balls - pool.drawn
  var matches = List<PoolMatch>()
  for main in 0..min(held, pool.drawn) + 1 {
    invariant pool_ways(matches)
      == split_choices(held, pool.balls - held, pool.drawn, main) * choose(left, pool.bonus)
    invariant every hits: Matched {
      pool_ways_with(matches, hits)
        == if hits.main < main {
          formulas.pool_draws_with(pool.balls, pool.drawn, pool.bonus, held, hits)
        } else {
          0
        }
    }

    main_ways = ways_to_hit(pool.balls, held, pool.drawn, main)
    if main_ways.is_zero() { continue }
    matches.append(with_bonus_hits(main, main_ways, left, held - main, pool.bonus))
  }

  proof counting.vandermonde(held, pool.balls - held, pool.drawn, min(held, pool.drawn) + 1)
  matches
}

// The one way to match no pools at all, from which `with_another_pool` starts.
pub fn no_pools() -> List<Match> {
  claim all_ways(result) == 1
  claim every hits: AllMatched {
    ways_with(result, hits.by_pool) == if hits.by_pool.is_empty() { 1 } else { 0 }
  }

  [Match { hits: [], ways: one }]
}

// The ways to get the last of these hits in `pool`, and the others in `matches`.
pub spec fn ways_with_both(matches: [Match], pool: [PoolMatch], hits: [Matched]) -> Int {
  last = hits.last() else return 0
  ways_with(matches, hits[..hits.size - 1]) * pool_ways_with(pool, last)
}

// The pools are independent, so every match in one goes with every match in the others.
pub fn with_another_pool(matches: [Match], pool: [PoolMatch]) -> List<Match> {
  claim all_ways(result) == all_ways(matches) * pool_ways(pool)
  claim every hits: AllMatched {
    ways_with(result, hits.by_pool) == ways_with_both(matches, pool, hits.by_pool)
  }

  var longer = List<Match>()
  for done, earlier in matches {
    invariant all_ways(longer) == all_ways(matches[..done]) * pool_ways(pool)
    invariant every hits: AllMatched {
      ways_with(longer, hits.by_pool) == ways_with_both(matches[..done], pool, hits.by_pool)
    }

    spec before = longer
    for at, next in pool {
      invariant all_ways(longer) == all_ways(before) + earlier.ways.value() * pool_ways(pool[..at])
      invariant every hits: AllMatched {
        ways_with(longer, hits.by_pool)
          == ways_with(before, hits.by_pool) + ways_with_both([earlier], pool[..at], hits.by_pool)
      }

      longer.push(Match { hits: earlier.hits + [next.hits], ways: earlier.ways.mul(next.ways) })
    }
  }

  longer
}

// Sorts all the draws by their hits on a player who holds so many numbers in each pool.
pub fn draws_by_hits(pools: [Pool], held: [Int]) -> List<Match> {
  require held.size == pools.size
  claim all_ways(result) == draws_of_game(pools)
  claim every hits: AllMatched {
    ways_with(result, hits.by_pool) == formulas.draws_with(pools, held, hits.by_pool)
  }

  var matches = no_pools()
  for at, pool in pools {
    invariant all_ways(matches) == draws_of_game(pools[..at])

    in_pool = pool_draws_by_hits(pool, held[at])
    proof one_more_pool(pools[..at + 1], held[..at + 1], matches, in_pool)
    matches = with_another_pool(matches, in_pool)
  }

  matches
}

pub fn tally_by_tier(game: Game, matches: [Match]) -> Tally {
  claim result.total() == all_ways(matches) and result.by_tier.size == game.tiers.size
  claim every tier: Size? { result.of(tier) == ways_winning(game, matches, tier) }

  var tally = Tally.new(game)
  for at, each_match in matches {
    invariant tally.total() == all_ways(matches[..at])

    tally.add(game.winning_tier(each_match.hits), each_match.ways)
  }

  tally
}

// A tier that can never be won. `taken_by` has the higher tiers that its qualifying lines win
// instead, and is empty if no line ever qualifies.
pub data Unwinnable { tier: Size, taken_by: List<Size> }

fn unwinnable_tiers(game: Game, matches: [Match], draws: Tally) -> List<Unwinnable> {
  require draws.by_tier.size == game.tiers.size
  claim every tier in 0..game.tiers.size {
    result.any(item => item.tier == tier) == (draws.by_tier[tier].value() == 0)
  }

  var flagged = List<Unwinnable>()
  for position, tier in game.tiers {
    if not draws.by_tier[position].is_zero() { continue }
    var taken_by = List<Size>()
    for each_match in matches {
      if tier.accepts(each_match.hits) and game.winning_tier(each_match.hits) is some(higher) {
        taken_by.push_unique(higher)
      }
    }

    flagged.push(Unwinnable { tier: position, taken_by: taken_by.sorted() })
  }

  flagged
}

// A tier that takes lines from a later one, whose fixed prize is larger.
pub data Misorder { tier: Size, later: Size }

fn misordered_tiers(game: Game, matches: [Match], draws: Tally) -> List<Misorder> {
  require draws.by_tier.size == game.tiers.size
  claim every pair: Misorder {
    result.has(pair) == matches.any(item => is_misordered(game, draws, values_of(item.hits), pair))
  }

  var flagged = Set<Misorder>()
  for done, each_match in matches {
    invariant every pair: Misorder {
      flagged.has(pair)
        == matches[..done].any(item => is_misordered(game, draws, values_of(item.hits), pair))
    }

    tier = game.winning_tier(each_match.hits) else continue
    spec before = flagged
    for later in tier + 1..game.tiers.size {
      invariant every pair: Misorder {
        flagged.has(pair)
          == (before.has(pair)
            or (pair.later < later
              and is_misordered(game, draws, values_of(each_match.hits), pair)))
      }

      if game.tiers[tier].pays_less_than(game.tiers[later])
          and not draws.by_tier[later].is_zero()
          and game.tiers[later].accepts(each_match.hits) {
        flagged.add(Misorder { tier, later })
      }
    }
  }

  flagged.keys().sorted_by(pair => (pair.tier, pair.later))
}

// `draws` says in how many of the possible draws a line wins each tier.
pub data LineOdds {
  possible_draws: Integer,
  draws: Tally,
  unwinnable: List<Unwinnable>,
  misordered: List<Misorder>,
}

pub fn of_line(game: Game) -> LineOdds {
  // The tiers' counts and the losing draws add up to all the possible draws.
  claim result.draws.total() == result.possible_draws.value() == draws_of_game(game.pools)
  claim result.possible_draws.value() == listing.draws(game.pools).size

  // The odds and the warnings are right, whichever numbers a line picks.
  claim every line: Numbers {
    if listing.is_line(line.by_pool, game.pools) { result.are_right_for(game, line.by_pool) }
  }

  matches = draws_by_hits(game.pools, game.pools.map(pool => pool.picks))
  draws = tally_by_tier(game, matches)
  unwinnable = unwinnable_tiers(game, matches, draws)
  misordered = misordered_tiers(game, matches, draws)
  found = LineOdds { possible_draws: possible_draws(game.pools), draws, unwinnable, misordered }
  proof formulas.total_matches_listing(game.pools)
  proof found.match_listing(game, matches)
  found
}

pub spec fn LineOdds.are_right_for(self, game: Game, line: [List<Bool>]) -> Bool {
  @count_each_tier(game, line)
    and @count_cash(game, line)
    and @flag_unwinnable(game, line)
    and @flag_misordered(game, line)
}

// A tier's count is the number of draws in which that's the highest tier that the line qualifies
// for. The losing draws are those in which there's none.
pub spec fn LineOdds.count_each_tier(self, game: Game, line: [List<Bool>]) -> Bool {
  every tier: Size? { @draws.of(tier) == listing.draws_won(game, line, tier) }
}

// The tiers that pay money count just the draws in which the line wins money. If every tier pays,
// those are all the draws that don't lose.
pub spec fn LineOdds.count_cash(self, game: Game, line: [List<Bool>]) -> Bool {
  paid = listing.draws_won_cash(game, line)
  winning = @possible_draws.value() - @draws.losing.value()
  @draws.cash(game, game.tiers.size) == paid and (game.has_cashless_tier() or winning == paid)
}

// The line wins a flagged tier in no draw, and any other in some draw.
pub spec fn LineOdds.flag_unwinnable(self, game: Game, line: [List<Bool>]) -> Bool {
  every tier in 0..game.tiers.size {
    @unwinnable.any(flagged => flagged.tier == tier) == (listing.draws_won(game, line, tier) == 0)
  }
}

// A pair of tiers is flagged just if some draw gives the line the smaller prize when it qualifies
// for the larger, and some draw gives it the larger.
pub spec fn LineOdds.flag_misordered(self, game: Game, line: [List<Bool>]) -> Bool {
  every pair: Misorder {
    @misordered.has(pair) == listing.is_misordered(game, line, pair.tier, pair.later)
  }
}
