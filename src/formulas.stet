// The products of binomials that the program works out, and the proofs that each is the number of
// things in a ball-by-ball listing. None of this runs.
import ./counting { choose, product }
import ./game { Pool }
import ./listing { Fate, Matched, count_followed, pool_draws, pool_hits }

// The ways to mark some of n balls as main, and then some of the others as bonus.
pub spec fn deals(n: Int, main: Int, bonus: Int) -> Int {
  choose(n, main) * choose(n - main, bonus)
}

// The draws from one pool that give these hits to a player who holds so many numbers.
pub spec fn pool_draws_with(balls: Int, main: Int, bonus: Int, held: Int, hits: Matched) -> Int {
  deals(held, hits.main, hits.bonus) * deals(balls - held, main - hits.main, bonus - hits.bonus)
}

pub spec fn draws_with(pools: [Pool], held: [Int], hits: [Matched]) -> Int {
  if held.size != pools.size or hits.size != pools.size { return 0 }
  pool = pools.last() else return 1
  last = pools.size - 1
  draws_with(pools[..last], held[..last], hits[..last])
    * pool_draws_with(pool.balls, pool.drawn, pool.bonus, held[last], hits[last])
}

pub proof fn draws_match_listing(
  pools: [Pool],
  held: [Int],
  numbers: [List<Bool>],
  hits: [Matched],
) {
  require listing.are_numbers(numbers, pools, held)
  decreases pools.size
  claim draws_with(pools, held, hits)
    == listing.draws(pools).count(draw => listing.hits(numbers, draw) == hits)

  if hits.size == pools.size and pools.last() is some(pool) {
    last = pools.size - 1
    (earlier_numbers, last_numbers) = (numbers[..last], numbers[last])
    (earlier_hits, last_hits) = (hits[..last], hits[last])
    draws_match_listing(pools[..last], held[..last], earlier_numbers, earlier_hits)
    pool_draws_match_listing(last_numbers, pool.drawn, pool.bonus, last_hits)
    listing.count_extended(
      listing.draws(pools[..last]),
      pool_draws(pool.balls, pool.drawn, pool.bonus),
      draw => listing.hits(earlier_numbers, draw) == earlier_hits,
      draw => pool_hits(last_numbers, draw) == last_hits,
      draw => listing.hits(numbers, draw) == hits,
    )
  }
}

// The last ball is a main ball, a bonus ball or neither, and it adds a hit only if it's held.
proof fn pool_draws_match_listing(numbers: [Bool], main: Int, bonus: Int, hits: Matched) {
  decreases numbers.size

  spec held = numbers.count_of(true)
  claim pool_draws_with(numbers.size, main, bonus, held, hits)
    == pool_draws(numbers.size, main, bonus).count(draw => pool_hits(numbers, draw) == hits)

  if numbers.last() is some(is_held) {
    earlier = numbers[..numbers.size - 1]
    step = if is_held { 1 } else { 0 }
    after_main = Matched { ..hits, main: hits.main - step }
    after_bonus = Matched { ..hits, bonus: hits.bonus - step }
    count_followed(
      pool_draws(earlier.size, main - 1, bonus),
      Fate.main,
      draw => pool_hits(earlier, draw) == after_main,
      draw => pool_hits(numbers, draw) == hits,
    )
    count_followed(
      pool_draws(earlier.size, main, bonus - 1),
      Fate.bonus,
      draw => pool_hits(earlier, draw) == after_bonus,
      draw => pool_hits(numbers, draw) == hits,
    )
    count_followed(
      pool_draws(earlier.size, main, bonus),
      Fate.left,
      draw => pool_hits(earlier, draw) == hits,
      draw => pool_hits(numbers, draw) == hits,
    )
    pool_draws_match_listing(earlier, main - 1, bonus, after_main)
    pool_draws_match_listing(earlier, main, bonus - 1, after_bonus)
    pool_draws_match_listing(earlier, main, bonus, hits)
    if is_held {
      one_more_ball(held, hits.main, hits.bonus)
    } else {
      one_more_ball(numbers.size - held, main - hits.main, bonus - hits.bonus)
    }
  }
}

proof fn one_more_ball(n: Int, main: Int, bonus: Int) {
  require n >= 1
  claim deals(n, main, bonus)
    == deals(n - 1, main - 1, bonus) + deals(n - 1, main, bonus - 1) + deals(n - 1, main, bonus)
}

// Two draws differ if they have different main balls or different bonus balls. Order is ignored.
pub spec fn draws_of_pool(pool: Pool) -> Int {
  choose(pool.balls, pool.drawn) * choose(pool.balls - pool.drawn, pool.bonus)
}

pub spec fn draws_of_game(pools: [Pool]) -> Int { product(pools.map(pool => draws_of_pool(pool))) }

pub proof fn total_matches_listing(pools: [Pool]) {
  decreases pools.size
  claim draws_of_game(pools) == listing.draws(pools).size

  if pools.last() is some(pool) {
    total_matches_listing(pools[..pools.size - 1])
    pool_total_matches_listing(pool.balls, pool.drawn, pool.bonus)
  }
}

proof fn pool_total_matches_listing(balls: Int, main: Int, bonus: Int) {
  require balls >= 0
  decreases balls
  claim deals(balls, main, bonus) == pool_draws(balls, main, bonus).size

  if balls > 0 {
    pool_total_matches_listing(balls - 1, main - 1, bonus)
    pool_total_matches_listing(balls - 1, main, bonus - 1)
    pool_total_matches_listing(balls - 1, main, bonus)
    one_more_ball(balls, main, bonus)
  }
}
