// Why nothing is missing from the listings, or in them twice.
part of listing

// Every possible draw is listed, and none is listed twice.
pub proof fn each_draw_is_listed_once(draw: [List<Fate>], pools: [Pool]) {
  require is_draw(draw, pools)
  claim draws(pools).count(listed => listed == draw) == 1

  if pools.last() is some(pool) {
    last = pools.size - 1
    earlier = draw[..last]
    fates = draw[last]
    each_draw_is_listed_once(earlier, pools[..last])
    pool_draw_is_listed_once(fates, pool.balls, pool.drawn, pool.bonus)
    count_extended(
      draws(pools[..last]),
      pool_draws(pool.balls, pool.drawn, pool.bonus),
      listed => listed == earlier,
      listed => listed == fates,
      listed => listed == draw,
    )
  }
}

proof fn pool_draw_is_listed_once(draw: [Fate], balls: Int, main: Int, bonus: Int) {
  require is_pool_draw(draw, balls, main, bonus)
  decreases balls
  claim pool_draws(balls, main, bonus).count(listed => listed == draw) == 1

  if draw.last() is some(fate) {
    earlier = draw[..balls - 1]
    other_main = if fate == :main { main - 1 } else { main }
    other_bonus = if fate == :bonus { bonus - 1 } else { bonus }
    pool_draw_is_listed_once(earlier, balls - 1, other_main, other_bonus)
    count_followed(
      pool_draws(balls - 1, main - 1, bonus),
      Fate.main,
      listed => fate == :main and listed == earlier,
      listed => listed == draw,
    )
    count_followed(
      pool_draws(balls - 1, main, bonus - 1),
      Fate.bonus,
      listed => fate == :bonus and listed == earlier,
      listed => listed == draw,
    )
    count_followed(
      pool_draws(balls - 1, main, bonus),
      Fate.left,
      listed => fate == :left and listed == earlier,
      listed => listed == draw,
    )
  }
}

// Every line that can be made from an entry's numbers is listed, and none is listed twice.
pub proof fn each_line_is_listed_once(line: [List<Bool>], numbers: [List<Bool>], pools: [Pool]) {
  require is_line_of(line, numbers, pools)
  claim lines(numbers, pools).count(listed => listed == line) == 1

  if pools.last() is some(pool) {
    last = pools.size - 1
    earlier = line[..last]
    picked = line[last]
    each_line_is_listed_once(earlier, numbers[..last], pools[..last])
    pool_line_is_listed_once(picked, numbers[last], pool.picks)
    count_extended(
      lines(numbers[..last], pools[..last]),
      pool_lines(numbers[last], pool.picks),
      listed => listed == earlier,
      listed => listed == picked,
      listed => listed == line,
    )
  }
}

proof fn pool_line_is_listed_once(line: [Bool], numbers: [Bool], picks: Int) {
  require is_picked_from(line, numbers, picks)
  decreases line.size
  claim pool_lines(numbers, picks).count(listed => listed == line) == 1

  if line.last() is some(is_picked) {
    earlier = line[..line.size - 1]
    others = numbers[..line.size - 1]
    pool_line_is_listed_once(earlier, others, if is_picked { picks - 1 } else { picks })
    count_followed(
      pool_lines(others, picks),
      false,
      listed => not is_picked and listed == earlier,
      listed => listed == line,
    )
    count_followed(
      pool_lines(others, picks - 1),
      true,
      listed => is_picked and listed == earlier,
      listed => listed == line,
    )
  }
}

// Lists that all end with the same item can be counted by what comes before it.
pub proof fn count_followed<T: Exact>(
  lists: [List<T>],
  last: T,
  before: fn(List<T>) -> Bool,
  whole: fn(List<T>) -> Bool,
) {
  require every list in lists { whole(list + [last]) == before(list) }
  claim lists.map(list => list + [last]).count(whole) == lists.count(before)
}

// Independent choices multiply.
pub proof fn count_extended<T: Exact>(
  lists: [List<T>],
  choices: [T],
  before: fn(List<T>) -> Bool,
  last: fn(T) -> Bool,
  whole: fn(List<T>) -> Bool,
) {
  require every list in lists {
    every choice in choices { whole(list + [choice]) == (before(list) and last(choice)) }
  }

  decreases lists.size
  claim extended(lists, choices).count(whole) == lists.count(before) * choices.count(last)

  if lists.last() is some(list) {
    count_extended(lists[..lists.size - 1], choices, before, last, whole)
  }
}
