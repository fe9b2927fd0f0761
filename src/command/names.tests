// The names of the game, its pools and its tiers: which are refused, and how the others print.
import server/scenarios { CommandResult, run_command, write_file }
import ./games { four_of_twenty, lotto }
import ./helpers { expect_poster, expect_report, with_game }

test "a tier with a summary row's name is refused" with scenarios {
  tiers = "tier Jackpot: 4 main pays 1,000.00\ntier Three: 3 main pays 10.00"
  reason = "like one of the report's summary rows"
  with_game("{four_of_twenty}\n{tiers}\ntier No prize: at least 0 main pays 0.00", () => {
    expect run_command("game --entries 100") == CommandResult {
      exit_code: 2,
      stderr: "prizecheck: game:6: a tier can't be named 'No prize', {reason}\n",
    }

    write_file("game", "{four_of_twenty}\ntier ANY  cash Prize: 4 main pays 1,000.00")
    expect run_command("game --entries 100") == CommandResult {
      exit_code: 2,
      stderr: "prizecheck: game:4: a tier can't be named 'ANY cash Prize', {reason}\n",
    }
  })
}

test "a tier's name may begin with a summary row's" with scenarios {
  game = """
    price: 1.00
    budget: 50%
    pool main: pick 4 of 20
    tier Jackpot: 4 main pays 1,000.00
    tier Three: 3 main pays 10.00
    tier Total wipeout: exactly 0 main pays 0.25
    """

  expected = """
    A line costs 1.00, and the payout budget is 50% of takings.
    Pool main: pick 4 of 20; draw 4.

    Tier           Needs           Prize
    Jackpot        4+ main         1,000.00
    Three          3+ main         10.00
    Total wipeout  exactly 0 main  0.25

    Odds for one line, which wins only its highest tier (rounded against the player)
    Tier           Draws  Exact chance           Odds
    Jackpot            1       1/4,845  1 in 4,845.00
    Three             64      64/4,845     1 in 75.71
    Total wipeout  1,820       364/969      1 in 2.67
    Any prize      1,885       377/969      1 in 2.58
    No prize       2,960       592/969      1 in 1.63
    All draws      4,845

    Expected from 20 random entries, with takings of 20.00 (payouts are rounded up)
    Tier           Winning lines  Payout  Of takings
    Jackpot             0.004127    4.13      20.64%
    Three                 0.2641    2.65      13.21%
    Total wipeout          7.512    1.88       9.40%
    Total                           8.65      43.25%

    WITHIN BUDGET: the expected payout leaves 1.35 of the budget of 10.00.
    Chance that fixed prizes exceed the takings: 3.233% (1 in 30.93).
    """

  expect_report(game, "game --entries 20", exit_code: 0, report: expected)
}

test "a tier is refused if a no-break space is all that sets its name apart" with scenarios {
  tiers = "tier Match 3: 4 main pays 500.00\ntier Match\u{a0}3: 3 main pays 10.00"
  with_game("{four_of_twenty}\n{tiers}", () => {
    expect run_command(each("game --poster", "game --entries 100")) == CommandResult {
      exit_code: 2,
      stderr: "prizecheck: game:5: two tiers are named 'Match 3'\n",
    }
  })
}

test "capitals do set a tier's name apart" with scenarios {
  tiers = "tier Top prize: 4 main pays 500.00\ntier Top Prize: 3 main pays 10.00"
  expect_poster(
    "{four_of_twenty}\n{tiers}",
    """
      A line costs 1.00.
      Pool main: pick 4 of 20; draw 4.

      Tier       Needs    Prize   Odds
      Top prize  4+ main  500.00  1 in 4,845
      Top Prize  3+ main  10.00   1 in 76
      Any prize                   1 in 75

      A line wins only its highest tier.
      """,
  )
}

test "a pool named 'and' is refused on its own line" with scenarios {
  game = """
    price: 1.00
    budget: 50%
    pool and: pick 4 of 20
    tier Jackpot: 4 and pays 1,000.00
    tier Three: 3 and pays 10.00
    """

  with_game(game, () => {
    expect run_command("game --entries 100") == CommandResult {
      exit_code: 2,
      stderr: "prizecheck: game:3: a pool can't be named 'and', which joins a rule's conditions\n",
    }
  })
}

test "a comment after the game's name is refused, so it can't reach the poster" with scenarios {
  with_game("name: Lotto # budget is 50%\n{four_of_twenty}\ntier Four: 4 main pays 500.00", () => {
    expect run_command(each("game --poster", "game -n 1")) == CommandResult {
      exit_code: 2,
      stderr: "prizecheck: game:1: a comment needs its own line, so # can't stand alone in the name\n",
    }
  })
}

test "each tab in the game's name prints as one space" with scenarios {
  with_game("name: Spring\tDraw\t\t#3\n{lotto}", () => {
    run = run_command(each("game --poster", "game -n 1"))
    expect run.exit_code == 0 and run.stdout.starts_with("Spring Draw  #3\nA line costs")
  })
}

test "a name can't send control characters to the terminal" with scenarios {
  game = "name: \u{1b}[2J\n{lotto}\ntier \u{1b}[2J: 2 main pays 1"
  with_game(game, () => {
    output = run_command("game -n 100").stdout
    expect output.contains("[2J") and not output.contains("\u{1b}")
  })
}

test "a name can't send control characters to the terminal by a poster or its warning"
    with scenarios {
  with_game("name: \u{1b}[1m\n{lotto}\ntier \u{1b}[1m: 7 main pays 1", () => {
    run = run_command("game --poster")
    for output in [run.stdout, run.stderr] {
      expect output.contains("[1m") and not output.contains("\u{1b}")
    }
  })
}
