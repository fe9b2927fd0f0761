// The three lines that a risk adds to the report, and --fewest.
import server/scenarios { CommandResult, run_command, write_file }
import ./games { club, lotto, one_of_ten }
import ./helpers { expect_report, with_game }

// Checks the lines that a risk adds to the report.
fn expect_ending(game: Str, arguments: Str, exit_code: Int, ending: Str) {
  with_game(game, () => {
    run = run_command(arguments)
    expect run.stdout.ends_with(".\n\n{ending}\n") and run.exit_code == exit_code
  })
}

test "a shared jackpot can need a reserve when fixed prizes don't" with scenarios {
  game = """
    price: 1.00
    budget: 60%
    risk: 1%
    pool main: pick 4 of 20
    tier Jackpot: 4 main shares 2,000.00
    tier Three: 3 main pays 10.00
    """

  expect_ending(game, "game --entries 500", exit_code: 1, ending: """
    Chance that all prizes exceed the takings plus the reserve of 0.00: 9.807% (1 in 10.19).
    Reserve needed for a risk of at most 1%: 1,600.00.
    NOT ENOUGH RESERVE.
    """)
}

test "a chance that equals the risk is within it, and so is a cost that equals the funds"
    with scenarios {
  game = """
    price: 1.00
    budget: 50%
    risk: 1 in 100
    reserve: 3.00
    pool main: pick 1 of 10
    tier Win: 1 main pays 5.00
    """

  expect_ending(game, "game --entries 2", exit_code: 0, ending: """
    Chance that all prizes exceed the takings plus the reserve of 3.00: 1% (1 in 100).
    Reserve needed for a risk of at most 1 in 100: 3.00.
    ENOUGH RESERVE.
    """)
}

test "both chances are 100% when even the least prizes cost too much" with scenarios {
  game = """
    price: 1.00
    budget: 200%
    risk: 1 in 2
    reserve: 0.03
    pool main: pick 1 of 2
    tier Win: 1 main pays 2.00
    tier Miss: exactly 0 main pays 1.01
    """

  expected = """
    A line costs 1.00, and the payout budget is 200% of takings.
    Pool main: pick 1 of 2; draw 1.

    Tier  Needs           Prize
    Win   1+ main         2.00
    Miss  exactly 0 main  1.01

    Odds for one line, which wins only its highest tier (rounded against the player)
    Tier       Draws  Exact chance       Odds
    Win            1           1/2  1 in 2.00
    Miss           1           1/2  1 in 2.00
    Any prize      2             1  1 in 1.00
    No prize       0             0      never
    All draws      2

    Expected from 4 random entries, with takings of 4.00 (payouts are rounded up)
    Tier   Winning lines  Payout  Of takings
    Win                2    4.00     100.00%
    Miss               2    2.02      50.50%
    Total                   6.02     150.50%

    WITHIN BUDGET: the expected payout leaves 1.98 of the budget of 8.00.
    Chance that fixed prizes exceed the takings: 100%, since every entry wins more in fixed prizes than it costs.

    Chance that all prizes exceed the takings plus the reserve of 0.03: 100%.
    Reserve needed for a risk of at most 1 in 2: 2.02.
    NOT ENOUGH RESERVE.
    """

  expect_report(game, "game --entries 4", exit_code: 1, report: expected)
}

test "one entry can win several shared prizes, which aren't rounded" with scenarios {
  game = """
    price: 0.50
    budget: 80%
    risk: 2.5%
    reserve: 50.00
    pool main: pick 3 of 12, bonus 1
    tier Jackpot: 3 main shares 40.00
    tier Two and bonus: 2 main and 1 main bonus shares 12.345%
    tier Two: 2 main pays 1.50
    """

  expect_ending(game, "game --entries 6 --cover main=4 --fewest 2", exit_code: 0, ending: """
    Chance that all prizes exceed the takings plus the reserve of 50.00: 0.00008222% (1 in 1,216,306).
    Reserve needed for a risk of at most 2.5% with 2 to 6 entries: 40.50, at 2 entries.
    ENOUGH RESERVE.
    """)
}

test "the reserve for a range may be needed at no round number" with scenarios {
  game = club.utf8_lossy()
  expect_ending(game, "game --entries 1000 --fewest 100", exit_code: 1, ending: """
    Chance that all prizes exceed the takings plus the reserve of 1,250.00: 0.5617% (1 in 178).
    Reserve needed for a risk of at most 1% with 100 to 1,000 entries: 1,389.40, at 734 entries.
    NOT ENOUGH RESERVE.
    """)
}

test "a share above 100% needs its largest reserve at the most entries" with scenarios {
  game = """
    price: 1.00
    budget: 100%
    risk: 5%
    pool main: pick 1 of 2
    tier Win: 1 main shares 120%
    tier Miss: exactly 0 main pays 0.10
    """

  expected = """
    A line costs 1.00, and the payout budget is 100% of takings.
    Pool main: pick 1 of 2; draw 1.

    Tier  Needs           Prize
    Win   1+ main         shares 120% of takings
    Miss  exactly 0 main  0.10

    Odds for one line, which wins only its highest tier (rounded against the player)
    Tier       Draws  Exact chance       Odds
    Win            1           1/2  1 in 2.00
    Miss           1           1/2  1 in 2.00
    Any prize      2             1  1 in 1.00
    No prize       0             0      never
    All draws      2

    Expected from 20 random entries, with takings of 20.00 (payouts are rounded up)
    Tier   Winning lines  Payout  Of takings
    Win               10   24.00     120.00%
    Miss              10    1.00       5.00%
    Total                  25.00     125.00%

    OVER BUDGET: the expected payout is 5.00 more than the budget of 20.00.
    Chance that fixed prizes exceed the takings: none, since no entry can win more in fixed prizes than it costs.

    Chance that all prizes exceed the takings plus the reserve of 0.00: more than 99.99%.
    Reserve needed for a risk of at most 5% with 15 to 20 entries: 5.40, at 20 entries.
    NOT ENOUGH RESERVE.
    """

  expect_report(game, "game --entries 20 --fewest 15", exit_code: 1, report: expected)
}

test "a risk of 0 needs the worst case, and a tie goes to the fewest entries" with scenarios {
  game = """
    price: 2.00
    budget: 10%
    risk: 0%
    reserve: 98.00
    pool main: pick 2 of 10
    tier Both: 2 main shares 100.00
    tier One: 1 main shares 2.00
    """

  expect_ending(game, "game --entries 5 --fewest 1", exit_code: 1, ending: """
    Chance that all prizes exceed the takings plus the reserve of 98.00: none.
    Reserve needed for a risk of at most 0% with 1 to 5 entries: 98.00, at 1 entry.
    ENOUGH RESERVE.
    """)
}

test "a range that needs no reserve names its fewest entries" with scenarios {
  game = """
    price: 1.00
    budget: 50%
    risk: 1 in 1,000
    pool main: pick 4 of 20
    tier Jackpot: 4 main shares 30%
    tier Three: 3 main pays 5.00
    """

  expect_ending(game, "game --entries 200 --fewest 50", exit_code: 0, ending: """
    Chance that all prizes exceed the takings plus the reserve of 0.00: less than 1 in a billion.
    Reserve needed for a risk of at most 1 in 1,000 with 50 to 200 entries: 0.00, at 50 entries.
    ENOUGH RESERVE.
    """)
}

test "--fewest is said back even if it equals --entries" with scenarios {
  expect_ending("{one_of_ten}\nrisk: 0.50%", "game -n 1 --fewest 1", exit_code: 1, ending: """
    Chance that all prizes exceed the takings plus the reserve of 0.00: 10% (1 in 10).
    Reserve needed for a risk of at most 0.5% with 1 to 1 entries: 4.00, at 1 entry.
    NOT ENOUGH RESERVE.
    """)
}

test "a safe game needs no reserve, which is found at once for any number of entries"
    with scenarios {
  expect_ending(
    "{lotto}\nrisk: 1 in 1,000,000,000",
    "game -n {Int.max_value()}",
    exit_code: 0,
    ending: """
      Chance that all prizes exceed the takings plus the reserve of 0.00: less than 1 in a billion.
      Reserve needed for a risk of at most 1 in 1,000,000,000: 0.00.
      ENOUGH RESERVE.
      """,
  )
}

// The worst case pays 50,000 to every entry but the one that wins 20% of the takings.
test "so is the worst case, however large the sum" with scenarios {
  arguments = "game -n 1000000000000000000 --fewest 1"
  entries = "1,000,000,000,000,000,000 entries"
  expect_ending("{lotto}\nrisk: 0%", arguments, exit_code: 1, ending: """
    Chance that all prizes exceed the takings plus the reserve of 0.00: less than 1 in a billion.
    Reserve needed for a risk of at most 0% with 1 to {entries}: 49,998,399,999,999,999,950,000.00, at {entries}.
    NOT ENOUGH RESERVE.
    """)
}

test "a reserve or --fewest needs a risk, and --fewest is from 1 to --entries" with scenarios {
  with_game("{one_of_ten}\nreserve: 1,250.00", () => {
    expect run_command("game -n 500") == CommandResult {
      exit_code: 2,
      stderr: "prizecheck: game:5: a reserve needs a line such as 'risk: 1%'\n",
    }

    write_file("game", one_of_ten)
    expect run_command("game -n 500 --fewest 500") == CommandResult {
      exit_code: 2,
      stderr: "prizecheck: --fewest 500: the game needs a line such as 'risk: 1%'\n",
    }

    write_file("game", "{one_of_ten}\nrisk: 1%")
    for fewest in ["501", "0", "-1", "1.5", "x", ""] {
      run = run_command("game -n 500 --fewest {fewest}")
      expect run.exit_code == 2 and run.stdout == "" and run.stderr.contains("--fewest")
    }
  })
}
