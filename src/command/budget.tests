// The expected payout, the budget verdict, and the chance that fixed prizes exceed the takings.
import server/scenarios { run_command, write_file }
import ./games { lotto }
import ./helpers { has_row, with_game }

// Each of two entries wins one time in three, so somebody wins with a chance of 5/9.
test "the verdict is exact, whatever the figures round to" with scenarios {
  rules = "price: 1\npool main: pick 1 of 3\ntier Win: 1 main shares 1"
  with_game("budget: 27.7778%\n{rules}", () => {
    run = run_command("game -n 2")
    expect run.exit_code == 0
    expect has_row(run.stdout, "Win 0.6666 0.56 27.78%")
    expect run.stdout.contains(
      "WITHIN BUDGET: the expected payout leaves 0.00 of the budget of 0.555556."
    )

    write_file("game", "budget: 27.7777%\n{rules}")
    over = run_command("game -n 2")
    expect over.exit_code == 1
    expect over.stdout.contains("OVER BUDGET: the expected payout is 0.01 more ")
  })
}

test "a free draw has no takings" with scenarios {
  with_game("price: 0\nbudget: 20\npool main: pick 1 of 4\ntier Win: 1 main pays 2", () => {
    run = run_command("game -n 10")
    expect run.exit_code == 0
    expect has_row(run.stdout, "Total 5.00 -")
  })
}

test "fixed prizes that just equal the takings don't exceed them" with scenarios {
  rules = "price: 1\nbudget: 100%\npool main: pick 1 of 2\ntier Win: 1 main pays"
  label = "Chance that fixed prizes exceed the takings:"
  with_game("{rules} 2", () => {
    expect has_row(run_command("game -n 2").stdout, "{label} 25% (1 in 4).")
    write_file("game", "{rules} 2.01")
    expect has_row(run_command("game -n 2").stdout, "{label} 75% (1 in 1.333).")
    write_file("game", "{rules} 1")
    expect run_command("game -n 2").stdout.contains("{label} none,")
    write_file("game", "{rules} 2\ntier Lose: exactly 0 main pays 1.01")
    expect run_command("game -n 2").stdout.contains("{label} 100%,")
  })
}

test "the chance of a shortfall is found at once for any number of entries" with scenarios {
  with_game(lotto, () => {
    most = "game -n {Int.max_value()}"
    expect run_command(most).stdout.ends_with("takings: less than 1 in a billion.\n")
    write_file("game", lotto.replace("pays 25", "pays 250"))
    expect run_command(most).stdout.ends_with("takings: more than 99.99%.\n")

    // Only the jackpot can cause this one, and 1 - (1 - 1/13,983,816)^10,000,000 is 0.51086.
    write_file("game", lotto.replace("shares 20%", "pays 25,000,000"))
    expect run_command("game -n 10000000").stdout.ends_with("takings: 51.09% (1 in 1.957).\n")
  })
}
