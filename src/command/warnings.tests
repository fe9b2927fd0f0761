// The warnings about tiers that can never be won or are out of order, in the report and beside the
// poster.
import server/scenarios { CommandResult, run_command }
import ./games { hall, lotto }
import ./helpers { has_row, with_game }

test "a tier that can never be won is flagged, with exit code 1" with scenarios {
  late = "tier Late: 4 main and 1 main bonus pays 200"
  full = "tier Full: 6 main and 1 main bonus pays 200"
  with_game("{lotto}\n{late}\n{full}", () => {
    run = run_command("game -n 100")
    expect run.exit_code == 1 and run.stdout.contains("WITHIN BUDGET")
    expect has_row(run.stdout, "Late 0 0 never")
    expect run.stdout.lines().filter(line => line.starts_with("WARNING")) == [
      "WARNING: 'Late' can never be won: every line that qualifies wins 'Bonus' or 'Four' instead.",
      "WARNING: 'Full' can never be won: no draw gives a line what it needs.",
    ]
  })
}

test "a tier that can never be won is flagged beside the poster, with exit code 1" with scenarios {
  with_game("{hall}\ntier Late: 4 main pays 9\ntier Five: 5 main pays 9", () => {
    run = run_command("game --poster")
    expect run.exit_code == 1 and not run.stdout.contains("WARNING")
    expect has_row(run.stdout, "Late 4+ main 9.00 never")
    expect has_row(run.stdout, "Any prize 1 in 115")
    expect run.stderr == """
      WARNING: 'Late' can never be won: every line that qualifies wins 'Jackpot' instead.
      WARNING: 'Five' can never be won: no draw gives a line what it needs.\n
      """
  })
}

test "so is one that asks for more matches than a line has numbers" with scenarios {
  game = """
    name: Keno Night
    price: 1.00
    budget: 70%
    pool keno: pick 4 of 80, draw 20
    tier Five: 5 keno pays 500.00
    tier Four: 4 keno pays 100.00
    tier Three: 3 keno pays 4.00
    tier Blank: exactly 0 keno shares 0.00
    """

  poster = """
    Keno Night
    A line costs 1.00.
    Pool keno: pick 4 of 80; draw 20.

    Tier            Needs           Prize    Odds
    Five            5+ keno         500.00   never
    Four            4+ keno         100.00   1 in 327
    Three           3+ keno         4.00     1 in 24
    Blank           exactly 0 keno  no cash  1 in 4
    Any prize                                1 in 3
    Any cash prize                           1 in 22

    A line wins only its highest tier.
    """

  warning = "WARNING: 'Five' can never be won: no draw gives a line what it needs."
  with_game(game, () => {
    expect run_command("game --poster")
      == CommandResult { exit_code: 1, stdout: "{poster}\n", stderr: "{warning}\n" }
  })
}

const misordered = """
  price: 1.00
  budget: 60%
  pool main: pick 4 of 23, bonus 1
  tier Bonus: 1 main bonus pays 2.00
  tier Three: 3 main pays 25.00
  """

test "a tier that takes lines from a larger prize is flagged beside the poster, with exit code 0"
    with scenarios {
  poster = """
    A line costs 1.00.
    Pool main: pick 4 of 23; draw 4, then 1 bonus.

    Tier       Needs          Prize  Odds
    Bonus      1+ main bonus  2.00   1 in 6
    Three      3+ main        25.00  1 in 122
    Any prize                        1 in 6

    A line wins only its highest tier.
    """

  warning =
    "WARNING: 'Bonus' pays 2.00, but takes lines that qualify for 'Three', which pays 25.00."
  with_game(misordered, () => {
    expect run_command("game --poster")
      == CommandResult { exit_code: 0, stdout: "{poster}\n", stderr: "{warning}\n" }

    report = run_command("game -n 20")
    expect report.exit_code == 0 and report.stdout.contains("\n\n{warning}\n\nExpected from ")
  })
}

test "those warnings follow the others, and skip a tier that can never be won" with scenarios {
  game = """
    price: 2.00
    budget: 60%
    pool main: pick 4 of 12, bonus 1
    tier Bonus: 1 main bonus pays 1.00
    tier Three: 3 main pays 5.00
    tier Four: 4 main pays 100.00
    tier Two: 2 main pays 1.50
    """

  with_game(game, () => {
    run = run_command("game --entries 20")
    expect run.exit_code == 1 and run.stdout.contains("""
      All draws  3,960

      WARNING: 'Four' can never be won: every line that qualifies wins 'Three' instead.
      WARNING: 'Bonus' pays 1.00, but takes lines that qualify for 'Three', which pays 5.00.
      WARNING: 'Bonus' pays 1.00, but takes lines that qualify for 'Two', which pays 1.50.

      Expected from 20 random entries
      """)
  })
}

test "there's no such warning for a prize of 0, a shared one, or a tier that shares no lines"
    with scenarios {
  game = """
    price: 1.00
    budget: 70%
    pool main: pick 4 of 23, bonus 1
    tier Hamper: 3 main and 1 main bonus pays 0.00
    tier Pot: 2 main and 1 main bonus shares 10.00
    tier Two: exactly 2 main pays 2.00
    tier Three: 3 main pays 25.00
    tier Bonus: 1 main bonus pays 1.00
    """

  with_game(game, () => {
    run = run_command("game --entries 20")
    expect run.exit_code == 0 and not run.stdout.contains("WARNING")
  })
}
