// A game as the charity describes it, and the rule that says which tier a line wins.
import ./fraction { Fraction }
import ./listing { Matched }
import ./ratio { Ratio }

pub type TwoPlaces = Decimal(2)
pub type FourPlaces = Decimal(4)
pub type Money = TwoPlaces where it >= 0
pub type Percent = FourPlaces where it >= 0

// A sum that's given outright, or as a part of the takings.
pub type Amount = money(Money) | of_takings(Percent)

// A fixed prize is paid for each winning line. A shared one is paid once, if any line wins it.
pub type Prize = fixed(Money) | shared(Amount)

// A drum of numbered balls. A line picks some of the numbers. The draw takes out the main balls,
// and then any bonus balls from those that are left.
pub data Pool { name: Text, balls: Int, picks: Int, drawn: Int, bonus: Int }
  where 1 <= picks <= balls, 1 <= drawn <= balls, 0 <= bonus <= balls - drawn

// How many of a pool's main and bonus balls are among a player's numbers.
pub data Hits { main: Int, bonus: Int }

pub spec fn Hits.value(self) -> Matched { Matched { main: @main, bonus: @bonus } }
pub spec fn values_of(hits: [Hits]) -> [Matched] { hits.map(in_pool => in_pool.value()) }

pub type Ball = main | bonus

// How many of those balls a rule asks for.
pub type HitCount = at_least(Int) | exactly(Int)

// `pool` is a position in the game's pools.
pub data Condition { pool: Size, ball: Ball, count: HitCount }
pub data Tier { name: Text, conditions: List<Condition>, prize: Prize }

// The largest chance of running short that the charity accepts.
pub type RiskLimit = percent(RiskPercent) | one_in(RiskOdds)
pub type RiskPercent = FourPlaces where 0 <= it < 100
pub type RiskOdds = Int where 2 <= it <= 1_000_000_000

pub fn RiskLimit.chance(self) -> Fraction {
  claim result.value() == match self {
    :percent(percent) => Ratio { top: percent.units, bottom: 1_000_000 }
    :one_in(odds) => Ratio { top: 1, bottom: odds }
  }

  match self {
    :percent(percent) => Fraction.of_ints(percent.units, 100 * 10_000)
    :one_in(odds) => Fraction.of_ints(1, odds)
  }
}

// The tiers run from the highest to the lowest. The reserve is the sum that's held back.
pub data Game {
  name: Text?,
  price: Money,
  budget: Amount,
  pools: List<Pool>,
  tiers: List<Tier>,
  risk: RiskLimit? = none,
  reserve: Money = 0,
} where tiers.all(tier => tier.conditions.all(condition => condition.pool < pools.size))

fn Condition.is_met(self, hits: [Hits]) -> Bool {
  claim result == listing.meets(self, values_of(hits))

  matched = match @ball {
    :main => hits[@pool].main
    :bonus => hits[@pool].bonus
  }

  match @count {
    :at_least(count) => matched >= count
    :exactly(count) => matched == count
  }
}

// `hits` has an item for each pool.
pub fn Tier.accepts(self, hits: [Hits]) -> Bool {
  claim result == listing.qualifies(self, values_of(hits))

  @conditions.all(condition => condition.is_met(hits))
}

// Only fixed prizes are compared, and not one of 0, which may stand for a donated prize.
pub fn Tier.pays_less_than(self, other: Tier) -> Bool {
  @prize is :fixed(sum) and other.prize is :fixed(larger) and 0 < sum < larger
}

// Returns the position of the one tier that a line wins, or none if it loses.
pub fn Game.winning_tier(self, hits: [Hits]) -> Size? {
  claim result == listing.tier_for(self, values_of(hits))

  // A line qualifies for the tier that it wins, and for no higher one.
  claim if result is some(won) {
    won < @tiers.size
      and @tiers[won].accepts(hits)
      and every higher in 0..won { not @tiers[higher].accepts(hits) }
  }

  // A line that qualifies for something never goes without.
  claim if result is none {
    every tier in @tiers { not tier.accepts(hits) }
  }

  @tiers.find_where(tier => tier.accepts(hits))
}

// A tier that pays no money may still be a prize, such as a donated one.
pub fn Game.pays_money(self, tier: Tier) -> Bool {
  claim result == not listing.is_cashless(tier.prize, @price)

  match tier.prize {
    :fixed(sum) | :shared(:money(sum)) => sum > 0
    :shared(:of_takings(percent)) => percent > 0 and @price > 0
  }
}

pub fn Game.has_cashless_tier(self) -> Bool { @tiers.any(tier => not @pays_money(tier)) }

test "a line wins the first tier that it qualifies for" {
  three = Condition { pool: 0, ball: :main, count: :at_least(3) }
  bonus = Condition { pool: 0, ball: :bonus, count: :at_least(1) }
  nothing = Condition { pool: 0, ball: :main, count: :exactly(0) }
  game = Game {
    name: none,
    price: 1,
    budget: :of_takings(50),
    pools: [Pool { name: "main", balls: 20, picks: 5, drawn: 5, bonus: 1 }],
    tiers: [
      Tier { name: "Three and bonus", conditions: [three, bonus], prize: :fixed(50) },
      Tier { name: "Three", conditions: [three], prize: :fixed(10) },
      Tier { name: "Nothing", conditions: [nothing], prize: :fixed(1) },
    ],
  }

  expect game.winning_tier([Hits { main: 4, bonus: 1 }]) == 0
  expect game.winning_tier([Hits { main: 3, bonus: 0 }]) == 1
  expect game.winning_tier([Hits { main: 0, bonus: 1 }]) == 2
  expect game.winning_tier([Hits { main: 2, bonus: 1 }]) is none
}
