// Reads the --cover options, which say how many numbers an entry holds in each pool.
import ./game { Pool }

pub data BadCover { message: Text }

// A pool that no option names gets as many numbers as one line picks.
pub fn held_numbers(pools: [Pool], covers: [Text]) -> List<Int> {
  var held = pools.map(pool => pool.picks), named = Set<Int>()
  for cover in covers {
    (name, some(digits)) = cover.cut_last('=') else fail refusal(cover, "expected POOL=NUMBER")
    count = digits.to_int() else fail refusal(cover, "expected POOL=NUMBER")
    at = pools.find_where(pool => pool.name == name) else fail refusal(cover, "no such pool")
    if named.has(at) { fail refusal(cover, "that pool is already covered") }

    pool = pools[at]
    if count < pool.picks or count > pool.balls {
      fail refusal(cover, "an entry holds from {pool.picks} to {pool.balls} of that pool's numbers")
    }

    named.add(at)
    held[at] = count
  }

  held
}

fn refusal(cover: Str, reason: Str) -> BadCover {
  BadCover { message: "--cover {cover}: {reason}" }
}

test "covers are checked against the pools" {
  pools = [
    Pool { name: "main", balls: 50, picks: 5, drawn: 5, bonus: 0 },
    Pool { name: "star", balls: 12, picks: 2, drawn: 2, bonus: 0 },
  ]

  expect held_numbers(pools, []) == [5, 2]
  expect held_numbers(pools, ["star=12"]) == [5, 12]
  expect held_numbers(pools, ["star=2", "main=7"]) == [7, 2]
  expect held_numbers(pools, ["main=6", "main=7"]) fails BadCover { .. }
  for cover in ["7", "main=", "main=x", "moon=3", "main=4", "star=13"] {
    expect held_numbers(pools, [copy cover]) fails BadCover { .. }
  }
}
