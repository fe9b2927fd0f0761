// Draws as claims speak of them: listed ball by ball, with no formula. None of this runs.
import ./game { Condition, Game, Pool, Tier }

// What becomes of one ball in a draw.
pub type Fate = main | bonus | left

// Every draw of so many main and bonus balls from one pool, as the fate of each of its balls.
pub spec fn pool_draws(balls: Int, main: Int, bonus: Int) -> [List<Fate>] {
  decreases balls
  claim every draw in result { is_pool_draw(draw, max(balls, 0), main, bonus) }

  if balls <= 0 {
    return if main == 0 and bonus == 0 { [[]] } else { [] }
  }

  pool_draws(balls - 1, main - 1, bonus).map(draw => draw + [Fate.main])
    + pool_draws(balls - 1, main, bonus - 1).map(draw => draw + [Fate.bonus])
    + pool_draws(balls - 1, main, bonus).map(draw => draw + [Fate.left])
}

pub spec fn is_pool_draw(draw: [Fate], balls: Int, main: Int, bonus: Int) -> Bool {
  draw.size == balls and draw.count_of(:main) == main and draw.count_of(:bonus) == bonus
}

// Every draw of a game, with an item for each pool.
pub spec fn draws(pools: [Pool]) -> [List<List<Fate>>] {
  claim every draw in result { is_draw(draw, pools) }

  pool = pools.last() else return [[]]
  extended(draws(pools[..pools.size - 1]), pool_draws(pool.balls, pool.drawn, pool.bonus))
}

pub spec fn is_draw(draw: [List<Fate>], pools: [Pool]) -> Bool {
  draw.size == pools.size
    and every at, pool in pools { is_pool_draw(draw[at], pool.balls, pool.drawn, pool.bonus) }
}

// Each of the lists, followed by each of the choices.
pub spec fn extended<T: Exact>(lists: [List<T>], choices: [T]) -> [List<T>] {
  claim result.size == lists.size * choices.size
  claim every list in result {
    list.size > 0 and lists.has(list[..list.size - 1]) and choices.has(list[list.size - 1])
  }

  last = lists.last() else return []
  extended(lists[..lists.size - 1], choices) + choices.map(choice => last + [choice])
}

// A player's numbers. For each pool, they say of each ball whether it's held.
pub spec data Numbers { by_pool: List<List<Bool>> }

// Whether the numbers are so many of each pool's balls.
pub spec fn are_numbers(numbers: [List<Bool>], pools: [Pool], held: [Int]) -> Bool {
  numbers.size == pools.size == held.size and every at, pool in pools {
    numbers[at].size == pool.balls and numbers[at].count_of(true) == held[at]
  }
}

// How many of a pool's main and bonus balls are among a player's numbers.
pub spec data Matched { main: Int, bonus: Int }
pub spec data AllMatched { by_pool: List<Matched> }

pub spec fn pool_hits(numbers: [Bool], draw: [Fate]) -> Matched {
  is_held = numbers.last() else return Matched { main: 0, bonus: 0 }
  fate = draw.last() else return Matched { main: 0, bonus: 0 }
  earlier = pool_hits(numbers[..numbers.size - 1], draw[..draw.size - 1])
  if is_held and fate == :main { return Matched { ..earlier, main: earlier.main + 1 } }
  if is_held and fate == :bonus { return Matched { ..earlier, bonus: earlier.bonus + 1 } }
  earlier
}

pub spec fn hits(numbers: [List<Bool>], draw: [List<Fate>]) -> [Matched] {
  claim result.size == min(numbers.size, draw.size)

  pool_numbers = numbers.last() else return []
  pool_draw = draw.last() else return []
  hits(numbers[..numbers.size - 1], draw[..draw.size - 1]) + [pool_hits(pool_numbers, pool_draw)]
}

pub spec fn is_line(numbers: [List<Bool>], pools: [Pool]) -> Bool {
  are_numbers(numbers, pools, pools.map(pool => pool.picks))
}

pub spec fn meets(condition: Condition, matched: [Matched]) -> Bool {
  in_pool = matched.get(condition.pool) else return false
  count = if condition.ball == :main { in_pool.main } else { in_pool.bonus }
  match condition.need {
    :at_least(least) => count >= least
    :exactly(exact) => count == exact
  }
}

pub spec fn qualifies(tier: Tier, matched: [Matched]) -> Bool {
  every condition in tier.conditions { meets(condition, matched) }
}

// The highest tier that these hits qualify for, or none if they lose.
pub spec fn tier_for(game: Game, matched: [Matched]) -> Size? {
  opaque

  claim if result is some(won) {
    won < game.tiers.size
      and qualifies(game.tiers[won], matched)
      and every higher in 0..won { not qualifies(game.tiers[higher], matched) }
  }

  claim if result is none {
    every tier in game.tiers { not qualifies(tier, matched) }
  }

  game.tiers.find_where(tier => qualifies(tier, matched))
}

pub spec fn tier_won(game: Game, line: [List<Bool>], draw: [List<Fate>]) -> Size? {
  tier_for(game, hits(line, draw))
}

// The number of draws in which a line wins this tier, or loses if it's none.
pub spec fn draws_won(game: Game, line: [List<Bool>], tier: Size?) -> Int {
  draws(game.pools).count(draw => tier_won(game, line, draw) == tier)
}

// Every possible draw is listed, and none is listed twice.
pub proof fn each_draw_is_listed_once(draw: [List<Fate>], pools: [Pool]) {
  require is_draw(draw, pools)
  claim draws(pools).count(listed => listed == draw) == 1

  if pools.last() is some(pool) {
    last = pools.size - 1
    earlier = draw[..last]
    fates = draw[last]
    each_draw_is_listed_once(earlier, pools[..last])
    pool_draw_is_listed_once(fates, pool.balls, pool.drawn, pool.bonus)
    count_extended(
      draws(pools[..last]),
      pool_draws(pool.balls, pool.drawn, pool.bonus),
      listed => listed == earlier,
      listed => listed == fates,
      listed => listed == draw,
    )
  }
}

proof fn pool_draw_is_listed_once(draw: [Fate], balls: Int, main: Int, bonus: Int) {
  require is_pool_draw(draw, balls, main, bonus)
  decreases balls
  claim pool_draws(balls, main, bonus).count(listed => listed == draw) == 1

  if draw.last() is some(fate) {
    earlier = draw[..balls - 1]
    other_main = if fate == :main { main - 1 } else { main }
    other_bonus = if fate == :bonus { bonus - 1 } else { bonus }
    pool_draw_is_listed_once(earlier, balls - 1, other_main, other_bonus)
    count_followed(
      pool_draws(balls - 1, main - 1, bonus),
      Fate.main,
      listed => fate == :main and listed == earlier,
      listed => listed == draw,
    )
    count_followed(
      pool_draws(balls - 1, main, bonus - 1),
      Fate.bonus,
      listed => fate == :bonus and listed == earlier,
      listed => listed == draw,
    )
    count_followed(
      pool_draws(balls - 1, main, bonus),
      Fate.left,
      listed => fate == :left and listed == earlier,
      listed => listed == draw,
    )
  }
}

// Lists that all end with the same item can be counted by what comes before it.
pub proof fn count_followed<T: Exact>(
  lists: [List<T>],
  last: T,
  before: fn(List<T>) -> Bool,
  whole: fn(List<T>) -> Bool,
) {
  require every list in lists { whole(list + [last]) == before(list) }
  claim lists.map(list => list + [last]).count(whole) == lists.count(before)
}

// Independent choices multiply.
pub proof fn count_extended<T: Exact>(
  lists: [List<T>],
  choices: [T],
  before: fn(List<T>) -> Bool,
  last: fn(T) -> Bool,
  whole: fn(List<T>) -> Bool,
) {
  require every list in lists {
    every choice in choices { whole(list + [choice]) == (before(list) and last(choice)) }
  }

  decreases lists.size
  claim extended(lists, choices).count(whole) == lists.count(before) * choices.count(last)

  if lists.last() is some(list) {
    count_extended(lists[..lists.size - 1], choices, before, last, whole)
    prove choices.map(choice => list + [choice]).count(whole)
      == if before(list) { choices.count(last) } else { 0 }
  }
}
