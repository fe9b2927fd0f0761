// The expected payout, the budget verdict, and the chance that fixed prizes exceed the takings.
import server/scenarios { run_command, write_file }
import ./games { lotto }
import ./helpers { expect_report, has_row, with_game }

// Each of two entries wins one time in three, so somebody wins with a chance of 5/9.
test "the verdict is exact, whatever the figures round to" with scenarios {
  rules = "price: 1\npool main: pick 1 of 3\ntier Win: 1 main shares 1"
  with_game("budget: 27.7778%\n{rules}", () => {
    run = run_command("game -n 2")
    expect run.exit_code == 0
    expect has_row(run.stdout, "Win 0.6666 0.56 27.78%")
    expect run.stdout.contains(
      "WITHIN BUDGET: the expected payout leaves 0.00 of the budget of 0.555556."
    )

    write_file("game", "budget: 27.7777%\n{rules}")
    over = run_command("game -n 2")
    expect over.exit_code == 1
    expect over.stdout.contains("OVER BUDGET: the expected payout is 0.01 more ")
  })
}

test "a payout that equals the budget is within it, in a file from Windows" with scenarios {
  lines = [
    "\u{FEFF}# Saved on Windows",
    "",
    "price: 1.00",
    "budget: 15.00",
    "pool main: pick 1 of 3",
    "tier Win: 1 main pays 1.50",
  ]

  game = lines.map(line => "{line}\r\n").join("")
  expected = """
    A line costs 1.00, and the payout budget is 15.00.
    Pool main: pick 1 of 3; draw 1.

    Tier  Needs    Prize
    Win   1+ main  1.50

    Odds for one line, which wins only its highest tier (rounded against the player)
    Tier       Draws  Exact chance       Odds
    Win            1           1/3  1 in 3.00
    Any prize      1           1/3  1 in 3.00
    No prize       2           2/3  1 in 1.50
    All draws      3

    Expected from 30 random entries, with takings of 30.00 (payouts are rounded up)
    Tier   Winning lines  Payout  Of takings
    Win               10   15.00      50.00%
    Total                  15.00      50.00%

    WITHIN BUDGET: the expected payout leaves 0.00 of the budget of 15.00.
    Chance that fixed prizes exceed the takings: 0.004434% (1 in 22,557).
    """

  expect_report(game, "game --entries 30", exit_code: 0, report: expected)
}

test "a free draw has no takings" with scenarios {
  with_game("price: 0\nbudget: 20\npool main: pick 1 of 4\ntier Win: 1 main pays 2", () => {
    run = run_command("game -n 10")
    expect run.exit_code == 0
    expect has_row(run.stdout, "Total 5.00 -")
  })
}

test "fixed prizes that just equal the takings don't exceed them" with scenarios {
  rules = "price: 1\nbudget: 100%\npool main: pick 1 of 2\ntier Win: 1 main pays"
  label = "Chance that fixed prizes exceed the takings:"
  with_game("{rules} 2", () => {
    expect has_row(run_command("game -n 2").stdout, "{label} 25% (1 in 4).")
    write_file("game", "{rules} 2.01")
    expect has_row(run_command("game -n 2").stdout, "{label} 75% (1 in 1.333).")
    write_file("game", "{rules} 1")
    expect run_command("game -n 2").stdout.contains("{label} none,")
    write_file("game", "{rules} 2\ntier Lose: exactly 0 main pays 1.01")
    expect run_command("game -n 2").stdout.contains("{label} 100%,")
  })
}

test "the chance of a shortfall is found at once for any number of entries" with scenarios {
  with_game(lotto, () => {
    most = "game -n {Int.max_value()}"
    expect run_command(most).stdout.ends_with("takings: less than 1 in a billion.\n")
    write_file("game", lotto.replace("pays 25", "pays 250"))
    expect run_command(most).stdout.ends_with("takings: more than 99.99%.\n")

    // Only the jackpot can cause this one, and 1 - (1 - 1/13,983,816)^10,000,000 is 0.51086.
    write_file("game", lotto.replace("shares 20%", "pays 25,000,000"))
    expect run_command("game -n 10000000").stdout.ends_with("takings: 51.09% (1 in 1.957).\n")
  })
}
