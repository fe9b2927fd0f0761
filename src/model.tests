// A slow, obvious model of a game, which lists every draw ball by ball. It uses no formula, and
// calls none of the program's functions.
import big { Integer }
import ./game { Amount, Condition, FourPlaces, Game, Pool, Prize, Tier, TwoPlaces }

// Every way to choose `size` of the numbers.
pub fn subsets(numbers: [Int], size: Int) -> List<List<Int>> {
  if size == 0 { return [[]] }
  if numbers.is_empty() { return [] }
  with_first = subsets(numbers[1..], size - 1).map(rest => rest + [numbers[0]])
  with_first + subsets(numbers[1..], size)
}

pub fn numbers_up_to(last: Int) -> List<Int> { List.filled_by(last, index => index + 1) }

// Every way to choose one item from each list.
fn one_of_each<T: Copy>(choices: [List<T>]) -> List<List<T>> {
  var all: List<List<T>> = [[]]
  for choice in choices {
    all = all.flat_map(earlier => choice.map(item => earlier + [item]))
  }

  all
}

pub data Drawn { main: List<Int>, bonus: List<Int> }

// A draw has an item for each pool, as a line does.
pub fn all_draws(game: Game) -> List<List<Drawn>> {
  one_of_each(game.pools.map(pool => {
    balls = numbers_up_to(pool.balls)
    subsets(balls, pool.drawn).flat_map(main => {
      left = balls.filter(ball => not main.has(ball))
      subsets(left, pool.bonus).map(bonus => Drawn { main, bonus })
    })
  }))
}

pub fn qualifies(tier: Tier, line: [List<Int>], draw: [Drawn]) -> Bool {
  tier.conditions.all(condition => {
    drawn = draw[condition.pool]
    balls = if condition.ball == :main { drawn.main } else { drawn.bonus }
    matched = line[condition.pool].count(number => balls.has(number))
    match condition.count {
      :at_least(count) => matched >= count
      :exactly(count) => matched == count
    }
  })
}

pub fn tier_won(game: Game, line: [List<Int>], draw: [Drawn]) -> Int? {
  for position, tier in game.tiers {
    if qualifies(tier, line, draw) { return position }
  }

  none
}

// The lines that an entry plays, given its numbers in each pool.
pub fn lines_of(game: Game, numbers: [List<Int>]) -> List<List<List<Int>>> {
  one_of_each(List.filled_by(numbers.size, at => subsets(numbers[at], game.pools[at].picks)))
}

pub fn winners_by_tier(game: Game, lines: [List<List<Int>>], draw: [Drawn]) -> List<Int> {
  won = lines.map(line => tier_won(game, line, draw))
  List.filled_by(game.tiers.size, tier => won.count(each_won => each_won == tier))
}

// What one draw pays to all the entries, in pennies.
pub data Payout { fixed: Int, shared: Int }

pub fn takings_in_pennies(game: Game, held: [Int], entries: Int) -> Int {
  entries * lines_of(game, held.map(count => numbers_up_to(count))).size * game.price.units
}

// Has an item for each draw and each choice of numbers by the entries, all equally likely.
pub fn all_payouts(game: Game, held: [Int], entries: Int) -> List<Payout> {
  takings = takings_in_pennies(game, held, entries)
  choices = one_of_each(
    List.filled_by(held.size, at => subsets(numbers_up_to(game.pools[at].balls), held[at]))
  )

  all_draws(game).flat_map(draw => {
    wins = choices.map(numbers => winners_by_tier(game, lines_of(game, numbers), draw))
    one_of_each(List.filled(entries, wins)).map(played => payout(game, played, takings))
  })
}

fn payout(game: Game, wins_of_entries: [List<Int>], takings: Int) -> Payout {
  var paid = Payout { fixed: 0, shared: 0 }
  for position, tier in game.tiers {
    winners = wins_of_entries.sum(wins => wins[position])
    if winners == 0 { continue }
    match tier.prize {
      :fixed(prize) => paid.fixed += winners * prize.units
      :shared(prize) => paid.shared += in_pennies(prize, takings)
    }
  }

  paid
}

// The fixed prizes so far, in pennies, and whether each tier's shared prize has a winner yet.
data Owed { fixed: Int, is_shared: List<Bool> }

// What all the prizes can come to, in millionths of a penny, and in how many ways. It adds entries
// one at a time, so it can take more of them than `all_payouts`, and a test compares the two.
pub fn costs(game: Game, held: [Int], entries: Int) -> Map<Int, Integer> {
  lines = lines_of(game, held.map(count => numbers_up_to(count)))
  var draws_by_wins = Map<List<Int>, Int>()
  for draw in all_draws(game) { draws_by_wins.increment(winners_by_tier(game, lines, draw)) }

  nothing = Owed { fixed: 0, is_shared: List.filled(game.tiers.size, false) }
  var ways_by_owed = Map.of_pairs([(nothing, Integer.from_int(1))])
  for _ in 0..entries {
    var next = Map<Owed, Integer>()
    for owed, ways in ways_by_owed {
      for wins, draws in draws_by_wins {
        add_ways(edit next, owed.after(game, wins), ways.mul_int(draws))
      }
    }

    ways_by_owed = next
  }

  takings = takings_in_pennies(game, held, entries)
  var ways_by_cost = Map<Int, Integer>()
  for owed, ways in ways_by_owed { add_ways(edit ways_by_cost, owed.cost(game, takings), ways) }
  ways_by_cost
}

fn add_ways<K: Key + Copy + Owned>(edit ways_by_key: Map<K, Integer>, key: K, more: Integer) {
  edit ways = ways_by_key.get_or_insert(key, Integer.from_int(0))
  ways = ways.add(more)
}

fn Owed.after(self, game: Game, wins: [Int]) -> Owed {
  var owed = copy self
  for position, tier in game.tiers {
    match tier.prize {
      :fixed(prize) => owed.fixed += wins[position] * prize.units
      :shared(_) => if wins[position] > 0 { owed.is_shared[position] = true }
    }
  }

  owed
}

fn Owed.cost(self, game: Game, takings: Int) -> Int {
  var millionths = 1_000_000 * @fixed
  for position, tier in game.tiers {
    if not @is_shared[position] { continue }
    if tier.prize is :shared(:money(sum)) { millionths += 1_000_000 * sum.units }
    if tier.prize is :shared(:of_takings(percent)) { millionths += takings * percent.units }
  }

  millionths
}

// The ways in which the prizes cost more than so many millionths of a penny.
pub fn ways_above(ways_by_cost: Map<Int, Integer>, limit: Int) -> Integer {
  var above = Integer.from_int(0)
  for cost, ways in ways_by_cost {
    if cost > limit { above = above.add(ways) }
  }

  above
}

// The largest reserve that any of these numbers of entries needs for a risk of top / bottom, in
// pennies, and the fewest entries that need it.
pub fn largest_need(
  game: Game,
  held: [Int],
  top: Integer,
  bottom: Integer,
  fewest: Int,
  most: Int,
) -> (Int, Int) {
  var largest = (0, fewest)
  for entries in fewest..=most {
    ways_by_cost = costs(game, held, entries)
    allowed = ways_above(ways_by_cost, -1).mul(top)

    // Going down from the dearest, this stops at the first cost that can't be left unpaid.
    var unpaid = Integer.from_int(0)
    for cost in ways_by_cost.keys().sorted().reversed() {
      unpaid = unpaid.add(ways_by_cost[cost])
      if unpaid.mul(bottom).compare(allowed) <= 0 { continue }
      need = cost.ceil_div(1_000_000) - takings_in_pennies(game, held, entries)
      if need > largest.0 { largest = (need, entries) }
      break
    }
  }

  largest
}

// Whether an entry is paid anything, if it has so many winning lines in each tier.
pub fn is_paid(game: Game, wins: [Int], takings: Int) -> Bool {
  paid = payout(game, [copy wins], takings)
  paid.fixed + paid.shared > 0
}

pub fn in_pennies(amount: Amount, takings: Int) -> Int {
  match amount {
    :money(sum) => sum.units

    // A generated game's prices and percentages are whole numbers, so this divides exactly.
    :of_takings(percent) => takings * percent.to_int(:down) / 100
  }
}

// Writes a game in the format that README.md describes.
pub fn file_text(game: Game) -> Text {
  var text = "price: {game.price}\nbudget: {amount_text(game.budget)}\n"
  match game.risk {
    some(:percent(percent)) => text.add("reserve: {game.reserve}\nrisk: {percent}%\n")
    some(:one_in(odds)) => text.add("risk: 1 in {odds}\nreserve: {game.reserve}\n")
    none => {}
  }

  for pool in game.pools {
    text.add("pool {pool.name}: pick {pool.picks} of {pool.balls}, ")
    text.add("draw {pool.drawn}, bonus {pool.bonus}\n")
  }

  for tier in game.tiers {
    rule = tier.conditions.map(condition => condition_text(condition, game.pools)).join(" and ")
    text.add(match tier.prize {
      :fixed(sum) => "tier {tier.name}: {rule} pays {sum}\n"
      :shared(amount) => "tier {tier.name}: {rule} shares {amount_text(amount)}\n"
    })
  }

  text
}

fn amount_text(amount: Amount) -> Text {
  match amount {
    :money(sum) => "{sum}"
    :of_takings(percent) => "{percent}%"
  }
}

fn condition_text(condition: Condition, pools: [Pool]) -> Text {
  ball: Text = if condition.ball == :bonus { " bonus" } else { "" }
  match condition.count {
    :at_least(count) => "at least {count} {pools[condition.pool].name}{ball}"
    :exactly(count) => "exactly {count} {pools[condition.pool].name}{ball}"
  }
}

// Turns any number into a valid count of numbers to hold in each pool.
pub fn held_numbers(game: Game, extra: u8) -> List<Int> {
  game.pools.map(pool => pool.picks + Int(extra) % (pool.balls - pool.picks + 1))
}

// Generated tests describe a small game with these. Any values make a valid game.
pub data PoolSeed { balls: u8, picks: u8, drawn: u8, bonus: u8 }
pub data ConditionSeed { pool: u8, is_bonus: Bool, is_exact: Bool, count: u8 }
pub type PrizeSeed = pounds(u8) | pennies(u8) | pot(u8) | percent(u8)
pub data TierSeed { first: ConditionSeed, second: ConditionSeed?, prize: PrizeSeed }
pub data GameSeed { first: PoolSeed, second: PoolSeed?, tiers: List<TierSeed> }

fn PoolSeed.pool(self, name: Str, max_balls: Int) -> Pool {
  balls = max_balls - Int(@balls) % max_balls
  picks = 1 + Int(@picks) % balls
  drawn = 1 + Int(@drawn) % balls
  Pool { name, balls, picks, drawn, bonus: Int(@bonus) % (balls - drawn + 1) }
}

fn ConditionSeed.condition(self, pools: [Pool]) -> Condition {
  pool = Int(@pool) % pools.size
  most = if @is_bonus { pools[pool].bonus } else { pools[pool].picks }
  count = most - Int(@count) % (most + 1)
  Condition {
    pool,
    ball: if @is_bonus { :bonus } else { :main },
    count: if @is_exact { :exactly(count) } else { :at_least(count) },
  }
}

fn PrizeSeed.prize(self) -> Prize {
  match self {
    :pounds(count) => :fixed(TwoPlaces.units(100 * (Int(count) % 8)))
    :pennies(count) => :fixed(TwoPlaces.units(count))
    :pot(count) => :shared(:money(TwoPlaces.units(count)))
    :percent(count) => :shared(:of_takings(FourPlaces.units(10_000 * Int(count))))
  }
}

pub fn GameSeed.game(self, max_balls: Int) -> Game {
  var pools: List<Pool> = [@first.pool("main", max_balls)]
  if @second is some(seed) { pools.push(seed.pool("star", 3)) }

  var tiers = List<Tier>()
  for position, seed in @tiers.first_items(5) {
    var conditions: List<Condition> = [seed.first.condition(pools)]
    if seed.second is some(second) { conditions.push(second.condition(pools)) }
    tiers.push(Tier { name: "Tier {position + 1}", conditions, prize: seed.prize.prize() })
  }

  Game { name: none, price: 1, budget: :of_takings(50), pools, tiers }
}
