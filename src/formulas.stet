// The products of binomials that the program works out, and the proofs that each is the number of
// things in a ball-by-ball listing. None of this runs.
import ./counting { choose, product }
import ./game { Pool }
import ./listing { Fate, Matched, count_followed, pool_draws, pool_hits, pool_lines }

// The ways to mark some of n balls as main, and then some of the others as bonus.
pub spec fn deals(n: Int, main: Int, bonus: Int) -> Int {
  choose(n, main) * choose(n - main, bonus)
}

// The draws from one pool that give these hits to a player who holds so many numbers.
pub spec fn pool_draws_with(balls: Int, main: Int, bonus: Int, held: Int, hits: Matched) -> Int {
  deals(held, hits.main, hits.bonus) * deals(balls - held, main - hits.main, bonus - hits.bonus)
}

pub spec fn draws_with(pools: [Pool], held: [Int], hits: [Matched]) -> Int {
  if held.size != pools.size or hits.size != pools.size { return 0 }
  pool = pools.last() else return 1
  last = pools.size - 1
  draws_with(pools[..last], held[..last], hits[..last])
    * pool_draws_with(pool.balls, pool.drawn, pool.bonus, held[last], hits[last])
}

pub proof fn draws_match_listing(
  pools: [Pool],
  held: [Int],
  numbers: [List<Bool>],
  hits: [Matched],
) {
  require listing.are_numbers(numbers, pools, held)
  decreases pools.size
  claim draws_with(pools, held, hits)
    == listing.draws(pools).count(draw => listing.hits(numbers, draw) == hits)

  if hits.size == pools.size and pools.last() is some(pool) {
    last = pools.size - 1
    (earlier_numbers, last_numbers) = (numbers[..last], numbers[last])
    (earlier_hits, last_hits) = (hits[..last], hits[last])
    draws_match_listing(pools[..last], held[..last], earlier_numbers, earlier_hits)
    pool_draws_match_listing(last_numbers, pool.drawn, pool.bonus, last_hits)
    listing.count_extended(
      listing.draws(pools[..last]),
      pool_draws(pool.balls, pool.drawn, pool.bonus),
      draw => listing.hits(earlier_numbers, draw) == earlier_hits,
      draw => pool_hits(last_numbers, draw) == last_hits,
      draw => listing.hits(numbers, draw) == hits,
    )
  }
}

// The last ball is a main ball, a bonus ball or neither, and it adds a hit only if it's held.
proof fn pool_draws_match_listing(numbers: [Bool], main: Int, bonus: Int, hits: Matched) {
  decreases numbers.size

  spec held = numbers.count_of(true)
  claim pool_draws_with(numbers.size, main, bonus, held, hits)
    == pool_draws(numbers.size, main, bonus).count(draw => pool_hits(numbers, draw) == hits)

  if numbers.last() is some(is_held) {
    earlier = numbers[..numbers.size - 1]
    step = if is_held { 1 } else { 0 }
    after_main = Matched { ..hits, main: hits.main - step }
    after_bonus = Matched { ..hits, bonus: hits.bonus - step }
    count_followed(
      pool_draws(earlier.size, main - 1, bonus),
      Fate.main,
      draw => pool_hits(earlier, draw) == after_main,
      draw => pool_hits(numbers, draw) == hits,
    )
    count_followed(
      pool_draws(earlier.size, main, bonus - 1),
      Fate.bonus,
      draw => pool_hits(earlier, draw) == after_bonus,
      draw => pool_hits(numbers, draw) == hits,
    )
    count_followed(
      pool_draws(earlier.size, main, bonus),
      Fate.left,
      draw => pool_hits(earlier, draw) == hits,
      draw => pool_hits(numbers, draw) == hits,
    )
    pool_draws_match_listing(earlier, main - 1, bonus, after_main)
    pool_draws_match_listing(earlier, main, bonus - 1, after_bonus)
    pool_draws_match_listing(earlier, main, bonus, hits)
    if is_held {
      one_more_ball(held, hits.main, hits.bonus)
    } else {
      one_more_ball(numbers.size - held, main - hits.main, bonus - hits.bonus)
    }
  }
}

proof fn one_more_ball(n: Int, main: Int, bonus: Int) {
  require n >= 1
  claim deals(n, main, bonus)
    == deals(n - 1, main - 1, bonus) + deals(n - 1, main, bonus - 1) + deals(n - 1, main, bonus)
}

// Two draws differ if they have different main balls or different bonus balls. Order is ignored.
pub spec fn draws_of_pool(pool: Pool) -> Int {
  choose(pool.balls, pool.drawn) * choose(pool.balls - pool.drawn, pool.bonus)
}

pub spec fn draws_of_game(pools: [Pool]) -> Int { product(pools.map(pool => draws_of_pool(pool))) }

pub proof fn total_matches_listing(pools: [Pool]) {
  decreases pools.size
  claim draws_of_game(pools) == listing.draws(pools).size

  if pools.last() is some(pool) {
    total_matches_listing(pools[..pools.size - 1])
    pool_total_matches_listing(pool.balls, pool.drawn, pool.bonus)
  }
}

proof fn pool_total_matches_listing(balls: Int, main: Int, bonus: Int) {
  require balls >= 0
  decreases balls
  claim deals(balls, main, bonus) == pool_draws(balls, main, bonus).size

  if balls > 0 {
    pool_total_matches_listing(balls - 1, main - 1, bonus)
    pool_total_matches_listing(balls - 1, main, bonus - 1)
    pool_total_matches_listing(balls - 1, main, bonus)
  }
}

// The lines that get these hits in one pool, when all the numbers that an entry holds get `found`.
pub spec fn pool_lines_with(picks: Int, held: Int, found: Matched, hits: Matched) -> Int {
  choose(found.main, hits.main) * choose(found.bonus, hits.bonus)
    * choose(held - found.main - found.bonus, picks - hits.main - hits.bonus)
}

pub spec fn lines_with(pools: [Pool], held: [Int], found: [Matched], hits: [Matched]) -> Int {
  if not (pools.size == held.size == found.size == hits.size) { return 0 }
  pool = pools.last() else return 1
  last = pools.size - 1
  lines_with(pools[..last], held[..last], found[..last], hits[..last])
    * pool_lines_with(pool.picks, held[last], found[last], hits[last])
}

pub proof fn lines_match_listing(
  pools: [Pool],
  held: [Int],
  numbers: [List<Bool>],
  draw: [List<Fate>],
  hits: [Matched],
) {
  require listing.are_numbers(numbers, pools, held), listing.is_draw(draw, pools)
  decreases pools.size
  claim lines_with(pools, held, listing.hits(numbers, draw), hits)
    == listing.lines(numbers, pools).count(line => listing.hits(line, draw) == hits)

  if hits.size == pools.size and pools.last() is some(pool) {
    last = pools.size - 1
    (earlier_draw, last_draw) = (draw[..last], draw[last])
    (earlier_hits, last_hits) = (hits[..last], hits[last])
    lines_match_listing(pools[..last], held[..last], numbers[..last], earlier_draw, earlier_hits)
    pool_lines_match_listing(numbers[last], pool.picks, last_draw, last_hits)
    listing.count_extended(
      listing.lines(numbers[..last], pools[..last]),
      pool_lines(numbers[last], pool.picks),
      line => listing.hits(line, earlier_draw) == earlier_hits,
      line => pool_hits(line, last_draw) == last_hits,
      line => listing.hits(line, draw) == hits,
    )
  }
}

// A line either leaves the last ball out, or picks it and so gets any hit that it gives.
proof fn pool_lines_match_listing(numbers: [Bool], picks: Int, draw: [Fate], hits: Matched) {
  require draw.size == numbers.size
  decreases numbers.size
  claim pool_lines_with(picks, numbers.count_of(true), pool_hits(numbers, draw), hits)
    == pool_lines(numbers, picks).count(line => pool_hits(line, draw) == hits)

  if draw.last() is some(fate) {
    earlier = numbers[..draw.size - 1]
    fates = draw[..draw.size - 1]
    pool_lines_match_listing(earlier, picks, fates, hits)
    count_followed(
      pool_lines(earlier, picks),
      false,
      line => pool_hits(line, fates) == hits,
      line => pool_hits(line, draw) == hits,
    )
    if numbers[draw.size - 1] {
      others = changed(hits, fate, -1)
      pool_lines_match_listing(earlier, picks - 1, fates, others)
      count_followed(
        pool_lines(earlier, picks - 1),
        true,
        line => pool_hits(line, fates) == others,
        line => pool_hits(line, draw) == hits,
      )
      hits_are_held(earlier, fates)
      one_more_number(picks, earlier.count_of(true), pool_hits(earlier, fates), hits, fate)
    }
  }
}

spec fn changed(hits: Matched, fate: Fate, by: Int) -> Matched {
  match fate {
    :main => Matched { ..hits, main: hits.main + by }
    :bonus => Matched { ..hits, bonus: hits.bonus + by }
    :left => hits
  }
}

proof fn hits_are_held(numbers: [Bool], draw: [Fate]) {
  spec hits = pool_hits(numbers, draw)
  claim hits.main >= 0 and hits.bonus >= 0 and hits.main + hits.bonus <= numbers.count_of(true)
}

proof fn one_more_number(picks: Int, held: Int, found: Matched, hits: Matched, fate: Fate) {
  require found.main >= 0, found.bonus >= 0, found.main + found.bonus <= held
  claim pool_lines_with(picks, held + 1, changed(found, fate, 1), hits)
    == pool_lines_with(picks, held, found, hits)
      + pool_lines_with(picks - 1, held, found, changed(hits, fate, -1))
}
