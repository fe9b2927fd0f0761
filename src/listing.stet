// Draws and lines as claims speak of them: listed ball by ball, with no formula. None of this runs.
part proofs/listing

import ./game { Condition, Game, Money, Pool, Prize, Tier }

// What becomes of one ball in a draw.
pub type Fate = main | bonus | left

// Every draw of so many main and bonus balls from one pool, as the fate of each of its balls.
pub spec fn pool_draws(balls: Int, main: Int, bonus: Int) -> [List<Fate>] {
  decreases balls
  claim every draw in result { is_pool_draw(draw, max(balls, 0), main, bonus) }

  if balls <= 0 {
    return if main == 0 and bonus == 0 { [[]] } else { [] }
  }

  pool_draws(balls - 1, main - 1, bonus).map(draw => draw + [Fate.main])
    + pool_draws(balls - 1, main, bonus - 1).map(draw => draw + [Fate.bonus])
    + pool_draws(balls - 1, main, bonus).map(draw => draw + [Fate.left])
}

pub spec fn is_pool_draw(draw: [Fate], balls: Int, main: Int, bonus: Int) -> Bool {
  draw.size == balls and draw.count_of(:main) == main and draw.count_of(:bonus) == bonus
}

// Every draw of a game, with an item for each pool.
pub spec fn draws(pools: [Pool]) -> [List<List<Fate>>] {
  claim every draw in result { is_draw(draw, pools) }

  pool = pools.last() else return [[]]
  extended(draws(pools[..pools.size - 1]), pool_draws(pool.balls, pool.drawn, pool.bonus))
}

pub spec fn is_draw(draw: [List<Fate>], pools: [Pool]) -> Bool {
  draw.size == pools.size
    and every at, pool in pools { is_pool_draw(draw[at], pool.balls, pool.drawn, pool.bonus) }
}

// Each of the lists, followed by each of the choices.
pub spec fn extended<T: Exact>(lists: [List<T>], choices: [T]) -> [List<T>] {
  claim result.size == lists.size * choices.size
  claim every list in result {
    list.size > 0 and lists.has(list[..list.size - 1]) and choices.has(list[list.size - 1])
  }

  last = lists.last() else return []
  extended(lists[..lists.size - 1], choices) + choices.map(choice => last + [choice])
}

// A player's numbers. For each pool, they say of each ball whether it's held.
pub spec data Numbers { by_pool: List<List<Bool>> }

// Whether the numbers are so many of each pool's balls.
pub spec fn are_numbers(numbers: [List<Bool>], pools: [Pool], held: [Int]) -> Bool {
  numbers.size == pools.size == held.size and every at, pool in pools {
    numbers[at].size == pool.balls and numbers[at].count_of(true) == held[at]
  }
}

// How many of a pool's main and bonus balls are among a player's numbers.
pub spec data Matched { main: Int, bonus: Int }
pub spec data AllMatched { by_pool: List<Matched> }

pub spec fn pool_hits(numbers: [Bool], draw: [Fate]) -> Matched {
  is_held = numbers.last() else return Matched { main: 0, bonus: 0 }
  fate = draw.last() else return Matched { main: 0, bonus: 0 }
  earlier = pool_hits(numbers[..numbers.size - 1], draw[..draw.size - 1])
  if is_held and fate == :main { return Matched { ..earlier, main: earlier.main + 1 } }
  if is_held and fate == :bonus { return Matched { ..earlier, bonus: earlier.bonus + 1 } }
  earlier
}

pub spec fn hits(numbers: [List<Bool>], draw: [List<Fate>]) -> [Matched] {
  claim result.size == min(numbers.size, draw.size)

  pool_numbers = numbers.last() else return []
  pool_draw = draw.last() else return []
  hits(numbers[..numbers.size - 1], draw[..draw.size - 1]) + [pool_hits(pool_numbers, pool_draw)]
}

pub spec fn is_line(numbers: [List<Bool>], pools: [Pool]) -> Bool {
  are_numbers(numbers, pools, pools.map(pool => pool.picks))
}

pub spec fn meets(condition: Condition, matched: [Matched]) -> Bool {
  in_pool = matched.get(condition.pool) else return false
  count = if condition.ball == :main { in_pool.main } else { in_pool.bonus }
  match condition.count {
    :at_least(least) => count >= least
    :exactly(exact) => count == exact
  }
}

pub spec fn qualifies(tier: Tier, matched: [Matched]) -> Bool {
  every condition in tier.conditions { meets(condition, matched) }
}

// The highest tier that these hits qualify for, or none if they lose.
pub spec fn tier_for(game: Game, matched: [Matched]) -> Size? {
  opaque

  claim if result is some(won) {
    won < game.tiers.size
      and qualifies(game.tiers[won], matched)
      and every higher in 0..won { not qualifies(game.tiers[higher], matched) }
  }

  claim if result is none {
    every tier in game.tiers { not qualifies(tier, matched) }
  }

  game.tiers.find_where(tier => qualifies(tier, matched))
}

pub spec fn tier_won(game: Game, line: [List<Bool>], draw: [List<Fate>]) -> Size? {
  tier_for(game, hits(line, draw))
}

// The number of draws in which a line wins this tier, or loses if it's none.
pub spec fn draws_won(game: Game, line: [List<Bool>], tier: Size?) -> Int {
  draws(game.pools).count(draw => tier_won(game, line, draw) == tier)
}

// Whether these hits win `tier`, whose fixed prize is above 0, and qualify for a larger fixed prize
// in `other`.
pub spec fn misses_more(game: Game, matched: [Matched], tier: Size, other: Size) -> Bool {
  tier_for(game, matched) == tier
    and other < game.tiers.size
    and qualifies(game.tiers[other], matched)
    and game.tiers[tier].prize is :fixed(paid)
    and game.tiers[other].prize is :fixed(missed)
    and 0 < paid.units < missed.units
}

// Whether that happens to a line in some draw, though it can win `other`.
pub spec fn is_misordered(game: Game, line: [List<Bool>], tier: Size, other: Size) -> Bool {
  draws(game.pools).any(draw => misses_more(game, hits(line, draw), tier, other))
    and draws_won(game, line, other) > 0
}

// Every line of so many picks that can be made from the numbers that are held in one pool.
pub spec fn pool_lines(numbers: [Bool], picks: Int) -> [List<Bool>] {
  claim every line in result { is_picked_from(line, numbers, picks) }

  is_held = numbers.last() else return if picks == 0 { [[]] } else { [] }
  earlier = numbers[..numbers.size - 1]
  without_last = pool_lines(earlier, picks).map(line => line + [false])
  if not is_held { return without_last }
  without_last + pool_lines(earlier, picks - 1).map(line => line + [true])
}

pub spec fn is_picked_from(line: [Bool], numbers: [Bool], picks: Int) -> Bool {
  line.size == numbers.size
    and line.count_of(true) == picks
    and every ball, is_picked in line { numbers[ball] or not is_picked }
}

// Every line that an entry with these numbers plays.
pub spec fn lines(numbers: [List<Bool>], pools: [Pool]) -> [List<List<Bool>>] {
  claim if numbers.size == pools.size {
    every line in result { is_line_of(line, numbers, pools) }
  }

  pool = pools.last() else return [[]]
  held = numbers.last() else return [[]]
  extended(
    lines(numbers[..numbers.size - 1], pools[..pools.size - 1]),
    pool_lines(held, pool.picks),
  )
}

pub spec fn is_line_of(line: [List<Bool>], numbers: [List<Bool>], pools: [Pool]) -> Bool {
  line.size == numbers.size == pools.size
    and every at, pool in pools { is_picked_from(line[at], numbers[at], pool.picks) }
}

// How many of an entry's lines win this tier in one draw, or lose if it's none.
pub spec fn lines_won(game: Game, numbers: [List<Bool>], draw: [List<Fate>], tier: Size?) -> Int {
  lines(numbers, game.pools).count(line => tier_won(game, line, draw) == tier)
}

// The number of draws in which at least one of an entry's lines wins this tier.
pub spec fn draws_with_winner(game: Game, numbers: [List<Bool>], tier: Size) -> Int {
  draws(game.pools).count(draw => lines_won(game, numbers, draw, tier) > 0)
}

// The number of an entry's lines that win this tier, added up over every draw.
pub spec fn winners(game: Game, numbers: [List<Bool>], tier: Size) -> Int {
  draws(game.pools).sum(draw => lines_won(game, numbers, draw, tier))
}

// Whether this is the highest tier that any of an entry's lines wins. If it's none, they all lose.
pub spec fn is_best(game: Game, numbers: [List<Bool>], draw: [List<Fate>], tier: Size?) -> Bool {
  best = tier
    else return every lost in 0..game.tiers.size { lines_won(game, numbers, draw, lost) == 0 }
  lines_won(game, numbers, draw, best) > 0
    and every higher in 0..best { lines_won(game, numbers, draw, higher) == 0 }
}

pub spec fn draws_with_best(game: Game, numbers: [List<Bool>], tier: Size?) -> Int {
  draws(game.pools).count(draw => is_best(game, numbers, draw, tier))
}

// Whether a line that wins this tier gets money. A losing line doesn't.
pub spec fn is_cash(game: Game, tier: Size?) -> Bool {
  won = tier else return false
  won < game.tiers.size and not is_cashless(game.tiers[won].prize, game.price)
}

pub spec fn is_cashless(prize: Prize, price: Money) -> Bool {
  match prize {
    :fixed(sum) | :shared(:money(sum)) => sum.units == 0
    :shared(:of_takings(percent)) => percent.units == 0 or price.units == 0
  }
}

// The number of draws in which the tier that a line wins pays money.
pub spec fn draws_won_cash(game: Game, line: [List<Bool>]) -> Int {
  draws(game.pools).count(draw => is_cash(game, tier_won(game, line, draw)))
}

// How many of an entry's lines win money in one draw.
pub spec fn lines_won_cash(game: Game, numbers: [List<Bool>], draw: [List<Fate>]) -> Int {
  lines(numbers, game.pools).count(line => is_cash(game, tier_won(game, line, draw)))
}

// The number of draws in which at least one of an entry's lines wins money.
pub spec fn draws_with_cash_winner(game: Game, numbers: [List<Bool>]) -> Int {
  draws(game.pools).count(draw => lines_won_cash(game, numbers, draw) > 0)
}
