// The report as a whole, and mistakes in how the command is run. The tests of each subject are in
// command/.
import server/scenarios { CommandResult, run_command, write_file }
import ./command/games { club, four_of_twenty, hall, lotto, village }
import ./command/helpers { expect_report, has_row, with_game }

const village_report = """
  Village Hall Lotto
  A line costs 2.00, and the payout budget is 50% of takings.
  Pool main: pick 4 of 24; draw 4, then 1 bonus.

  Tier             Needs                      Prize
  Jackpot          4+ main                    shares 20% of takings
  Three and bonus  3+ main and 1+ main bonus  500.00
  Three            3+ main                    25.00
  Two              2+ main                    2.00

  Odds for one line, which wins only its highest tier (rounded against the player)
  Tier               Draws  Exact chance            Odds
  Jackpot               20      1/10,626  1 in 10,626.00
  Three and bonus       80       2/5,313   1 in 2,656.50
  Three              1,520      38/5,313     1 in 139.82
  Two               22,800     190/1,771       1 in 9.33
  Any prize         24,420        37/322       1 in 8.71
  No prize         188,100       285/322       1 in 1.12
  All draws        212,520

  Odds for an entry of 6 main numbers, which plays 15 lines
  Tier             Best in draws  Odds as best  Won in draws  Odds of winning  Average lines
  Jackpot                    300   1 in 708.40           300      1 in 708.40        5/3,542
  Three and bonus          1,080   1 in 196.78         1,110      1 in 191.46       10/1,771
  Three                    6,120    1 in 34.73         7,500       1 in 28.34      190/1,771
  Two                     45,900     1 in 4.64        53,400        1 in 3.98    2,850/1,771
  Any prize               53,400     1 in 3.98
  No prize               159,120     1 in 1.33
  All draws              212,520

  Winning lines in each tier for that entry
  Entry matches          Draws  Jackpot  Three and bonus  Three  Two
  4 main, 1 main bonus      30        1                4      4    6
  4 main                   270        1                0      8    6
  3 main, 1 main bonus   1,080        0                1      2    9
  3 main                 6,120        0                0      3    9
  2 main, 1 main bonus   9,180        0                0      0    6
  2 main                36,720        0                0      0    6

  Expected from 200 random entries, with takings of 6,000.00 (payouts are rounded up)
  Tier             Winning lines    Payout  Of takings
  Jackpot                 0.2823    295.35       4.93%
  Three and bonus          1.129    564.66       9.42%
  Three                    21.45    536.43       8.95%
  Two                      321.8    643.71      10.73%
  Total                           2,040.13      34.01%

  WITHIN BUDGET: the expected payout leaves 959.87 of the budget of 3,000.00.
  Chance that fixed prizes exceed the takings: 0.02235% (1 in 4,475).
  """

test "the sample game's whole report is as it should be" with scenarios {
  expect_report(
    village.utf8_lossy(),
    "game --entries 200 --cover main=6",
    exit_code: 0,
    report: village_report,
  )
}

test "a game is said back as it was written" with scenarios {
  game = """
    price: 0.50
    budget: 1,200
    pool keno: pick 10 of 80, draw 20
    pool star: pick 12 of 30, bonus 2
    tier Top: exactly 1 star bonus and 9 keno shares 300
    tier Miss: exactly 0 keno and at least 3 star pays 1
    """

  with_game(game, () => {
    output = run_command("game -n 1234 --cover star=13").stdout
    expect output.starts_with("""
      A line costs 0.50, and the payout budget is 1,200.00.
      Pool keno: pick 10 of 80; draw 20.
      Pool star: pick 12 of 30; draw 12, then 2 bonus.

      Tier  Needs                             Prize
      Top   exactly 1 star bonus and 9+ keno  shares 300.00
      Miss  exactly 0 keno and 3+ star        1.00
      """)
    expect has_row(output, "Odds for an entry of 10 keno and 13 star numbers, which plays 13 lines")
    expect output.contains("Expected from 1,234 random entries, with takings of 8,021.00 ")
  })
}

test "the number of entries is required, and is at least 1" with scenarios {
  with_game(lotto, () => {
    for arguments in ["game", "game -n 0", "game -n -1", "game -n 1.5"] {
      run = run_command(arguments)
      expect run.exit_code == 2 and run.stdout == "" and run.stderr.contains("--entries")
    }
  })
}

test "without --poster, --entries is still needed" with scenarios {
  with_game(hall, () => {
    expect run_command(each("game", "game --cover main=5", "missing"))
      == CommandResult { exit_code: 2, stderr: "prizecheck: --entries is needed (see --help)\n" }
  })
}

test "bad input is reported with its place, and exit code 2" with scenarios {
  with_game("price: 1\nprice: 2", () => {
    expect run_command("game -n 100")
      == CommandResult { exit_code: 2, stderr: "prizecheck: game:2: the price is given twice\n" }
    expect run_command("x -n 100")
      == CommandResult { exit_code: 2, stderr: "prizecheck: \"x\": no such file or folder\n" }
    expect run_command("").exit_code == 2
  })
}

test "a mistake in a cover or in a rule is refused before anything is printed" with scenarios {
  (tier, options, message) = each(
    ("", "--cover main=3", "--cover main=3: an entry holds from 4 to 20"),
    ("tier Blank: 0 main pays 1.00\n", "", "game:5: 0 is unclear"),
  )

  with_game("{four_of_twenty}\ntier Four: 4 main pays 500.00\n{tier}", () => {
    run = run_command("game --entries 10 {options}")
    expect run.exit_code == 2 and run.stdout == "" and run.stderr.contains(message)
  })
}

const readme: [u8] = embed "../README.md"

// Whether README.md has these lines as an indented block.
fn is_in_readme(lines: [Str]) -> Bool {
  block = lines.map(line => "    {line}".trim_end() + "\n").join("")
  readme.utf8_lossy().contains("\n\n{block}\n")
}

test "README.md's examples run as they're shown" with scenarios {
  game = village.utf8_lossy()
  expect is_in_readme(game.lines())
  with_game(game, () => {
    expect is_in_readme(run_command("game --entries 1000").stdout.lines())
    expect is_in_readme(run_command("game --poster").stdout.lines())

    write_file("game", club)
    expect is_in_readme(
      run_command("game --entries 1000 --fewest 100").stdout.lines().last_items(3)
    )
  })
}
