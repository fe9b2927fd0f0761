// Counts the draws in which a line wins each tier. Draws that match the line equally well are
// counted together, so the work depends on how many numbers are picked and not on the pools' sizes.
import big { Integer }
import ./counting { binomial, one, zero }
import ./game { Game, Hits, Pool }

// A count for each tier, and one for winning nothing.
pub data Tally { by_tier: List<Integer>, losing: Integer }

pub fn Tally.new(game: Game) -> Tally {
  Tally { by_tier: List.filled(game.tiers.size, zero), losing: zero }
}

pub fn Tally.add(edit self, tier: Size?, count: Integer) {
  if tier is some(won) {
    @by_tier[won] = @by_tier[won].add(count)
  } else {
    @losing = @losing.add(count)
  }
}

// How many ways there are to get these hits in one pool.
pub data PoolMatch { hits: Hits, ways: Integer }

// The same for all the pools at once.
pub data Match { hits: List<Hits>, ways: Integer }

// Two draws differ if they have different main balls or different bonus balls. Order is ignored.
fn draws_of_pool(pool: Pool) -> Integer {
  binomial(pool.balls, pool.drawn).mul(binomial(pool.balls - pool.drawn, pool.bonus))
}

pub fn possible_draws(pools: [Pool]) -> Integer {
  var draws = one
  for pool in pools { draws = draws.mul(draws_of_pool(pool)) }
  draws
}

// The ways to take some balls so that exactly `hits` of them are among those that are held.
pub fn ways_to_hit(balls: Int, held: Int, taken: Int, hits: Int) -> Integer {
  binomial(held, hits).mul(binomial(balls - held, taken - hits))
}

// Sorts a pool's draws by their hits on a player who holds this many numbers.
fn pool_draws_by_hits(pool: Pool, held: Int) -> List<PoolMatch> {
  var matches = List<PoolMatch>()
  for main in 0..=min(held, pool.drawn) {
    main_ways = ways_to_hit(pool.balls, held, pool.drawn, main)
    for bonus in 0..=min(held - main, pool.bonus) {
      ways = main_ways.mul(ways_to_hit(pool.balls - pool.drawn, held - main, pool.bonus, bonus))
      if not ways.is_zero() { matches.push(PoolMatch { hits: Hits { main, bonus }, ways }) }
    }
  }

  matches
}

// The pools are independent, so every match in one goes with every match in the others.
pub fn across_pools(pools: [List<PoolMatch>]) -> List<Match> {
  var matches: List<Match> = [Match { hits: [], ways: one }]
  for pool in pools { matches = with_another_pool(matches, pool) }
  matches
}

fn with_another_pool(matches: [Match], pool: [PoolMatch]) -> List<Match> {
  var longer = List<Match>()
  for earlier in matches {
    for next in pool {
      longer.push(Match { hits: earlier.hits + [next.hits], ways: earlier.ways.mul(next.ways) })
    }
  }

  longer
}

// Sorts all the draws by their hits on a player who holds so many numbers in each pool.
pub fn draws_by_hits(pools: [Pool], held: [Int]) -> List<Match> {
  across_pools(List.filled_by(pools.size, at => pool_draws_by_hits(pools[at], held[at])))
}

pub fn tally_by_tier(game: Game, matches: [Match]) -> Tally {
  var tally = Tally.new(game)
  for each_match in matches {
    tally.add(game.winning_tier(each_match.hits), each_match.ways)
  }

  tally
}

// A tier that can never be won. `taken_by` has the higher tiers that its qualifying lines win
// instead, and is empty if no line ever qualifies.
pub data Unwinnable { tier: Size, taken_by: List<Size> }

fn unwinnable_tiers(game: Game, matches: [Match], draws: Tally) -> List<Unwinnable> {
  var flagged = List<Unwinnable>()
  for position, tier in game.tiers {
    if not draws.by_tier[position].is_zero() { continue }
    var taken_by = List<Size>()
    for each_match in matches {
      if tier.accepts(each_match.hits) and game.winning_tier(each_match.hits) is some(higher) {
        taken_by.push_unique(higher)
      }
    }

    flagged.push(Unwinnable { tier: position, taken_by: taken_by.sorted() })
  }

  flagged
}

// `draws` says in how many of the possible draws a line wins each tier.
pub data LineOdds { possible_draws: Integer, draws: Tally, unwinnable: List<Unwinnable> }

pub fn of_line(game: Game) -> LineOdds {
  matches = draws_by_hits(game.pools, game.pools.map(pool => pool.picks))
  draws = tally_by_tier(game, matches)
  unwinnable = unwinnable_tiers(game, matches, draws)
  LineOdds { possible_draws: possible_draws(game.pools), draws, unwinnable }
}
