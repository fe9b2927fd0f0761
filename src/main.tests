// These tests run the real main on a simulated machine.
import server/scenarios { CommandResult, run_command }
import ./command/games { hall, lotto, powerball, village }
import ./command/helpers { has_row, with_game }

// The well-known counts out of 13,983,816 are 1, 6, 252, 13,545 and 246,820. Each of those sets of
// main balls can be followed by any of 43 bonus balls.
test "6 of 49 with a bonus ball has its published odds" with scenarios {
  with_game(lotto, () => {
    output = run_command("game -n 100").stdout
    expect has_row(output, "Six 43 1/13,983,816 1 in 13,983,816.00")
    expect has_row(output, "Bonus 258 1/2,330,636 1 in 2,330,636.00")
    expect has_row(output, "Five 10,836 3/166,474 1 in 55,491.34")
    expect has_row(output, "Four 582,435 645/665,896 1 in 1,032.40")
    expect has_row(output, "Three 10,613,260 8,815/499,422 1 in 56.66")
    expect has_row(output, "No prize 590,097,256 245,057/249,711 1 in 1.01")
    expect has_row(output, "All draws 601,304,088")
  })
}

test "a game with two pools has its published odds" with scenarios {
  with_game(powerball, () => {
    output = run_command("game -n 100").stdout
    expect has_row(output, "5+1 1 1/292,201,338 1 in 292,201,338.00")
    expect has_row(output, "5 25 25/292,201,338 1 in 11,688,053.52")
    expect has_row(output, "Any prize 11,750,538 1,958,423/48,700,223 1 in 24.87")
  })
}

const village_report = """
  Village Hall Lotto
  A line costs 2.00, and the payout budget is 50% of takings.
  Pool main: pick 4 of 24; draw 4, then 1 bonus.

  Tier             Needs                      Prize
  Jackpot          4+ main                    shares 20% of takings
  Three and bonus  3+ main and 1+ main bonus  500.00
  Three            3+ main                    25.00
  Two              2+ main                    2.00

  Odds for one line, which wins only its highest tier (rounded against the player)
  Tier               Draws  Exact chance            Odds
  Jackpot               20      1/10,626  1 in 10,626.00
  Three and bonus       80       2/5,313   1 in 2,656.50
  Three              1,520      38/5,313     1 in 139.82
  Two               22,800     190/1,771       1 in 9.33
  Any prize         24,420        37/322       1 in 8.71
  No prize         188,100       285/322       1 in 1.12
  All draws        212,520

  Odds for an entry of 6 main numbers, which plays 15 lines
  Tier             Best in draws  Odds as best  Won in draws  Odds of winning  Average lines
  Jackpot                    300   1 in 708.40           300      1 in 708.40        5/3,542
  Three and bonus          1,080   1 in 196.78         1,110      1 in 191.46       10/1,771
  Three                    6,120    1 in 34.73         7,500       1 in 28.34      190/1,771
  Two                     45,900     1 in 4.64        53,400        1 in 3.98    2,850/1,771
  Any prize               53,400     1 in 3.98
  No prize               159,120     1 in 1.33
  All draws              212,520

  Winning lines in each tier for that entry
  Entry matches          Draws  Jackpot  Three and bonus  Three  Two
  4 main, 1 main bonus      30        1                4      4    6
  4 main                   270        1                0      8    6
  3 main, 1 main bonus   1,080        0                1      2    9
  3 main                 6,120        0                0      3    9
  2 main, 1 main bonus   9,180        0                0      0    6
  2 main                36,720        0                0      0    6

  Expected from 200 random entries, with takings of 6,000.00 (payouts are rounded up)
  Tier             Winning lines    Payout  Of takings
  Jackpot                 0.2823    295.35       4.93%
  Three and bonus          1.129    564.66       9.42%
  Three                    21.45    536.43       8.95%
  Two                      321.8    643.71      10.73%
  Total                           2,040.13      34.01%

  WITHIN BUDGET: the expected payout leaves 959.87 of the budget of 3,000.00.
  Chance that fixed prizes exceed the takings: 0.02235% (1 in 4,475).
  """

test "the sample game's whole report is as it should be" with scenarios {
  with_game(village.utf8_lossy(), () => {
    expect run_command("game --entries 200 --cover main=6")
      == CommandResult { exit_code: 0, stdout: "{village_report}\n" }
  })
}

test "a game is said back as it was written" with scenarios {
  game = """
    price: 0.50
    budget: 1,200
    pool keno: pick 10 of 80, draw 20
    pool star: pick 12 of 30, bonus 2
    tier Top: exactly 1 star bonus and 9 keno shares 300
    tier Miss: exactly 0 keno and at least 3 star pays 1
    """

  with_game(game, () => {
    output = run_command("game -n 1234 --cover star=13").stdout
    expect output.starts_with("""
      A line costs 0.50, and the payout budget is 1,200.00.
      Pool keno: pick 10 of 80; draw 20.
      Pool star: pick 12 of 30; draw 12, then 2 bonus.

      Tier  Needs                             Prize
      Top   exactly 1 star bonus and 9+ keno  shares 300.00
      Miss  exactly 0 keno and 3+ star        1.00
      """)
    expect has_row(output, "Odds for an entry of 10 keno and 13 star numbers, which plays 13 lines")
    expect output.contains("Expected from 1,234 random entries, with takings of 8,021.00 ")
  })
}

test "an entry of eight numbers plays 28 lines" with scenarios {
  with_game(lotto, () => {
    output = run_command("game -n 100 --cover main=8").stdout
    expect has_row(output, "Odds for an entry of 8 main numbers, which plays 28 lines")
    expect has_row(output, "Six 1,204 1 in 499,422.00 1,204 1 in 499,422.00 1/499,422")
    expect has_row(output, "6 main, 1 main bonus 56 1 6 6 15 0")
    expect has_row(output, "3 main 22,684,480 0 0 0 0 10")
    expect run_command("game -n 100 --cover main=5") == CommandResult {
      exit_code: 2,
      stderr: "prizecheck: --cover main=5: an entry holds from 6 to 49 of that pool's numbers\n",
    }
  })
}

test "the number of entries is required, and is at least 1" with scenarios {
  with_game(lotto, () => {
    for arguments in ["game", "game -n 0", "game -n -1", "game -n 1.5"] {
      run = run_command(arguments)
      expect run.exit_code == 2 and run.stdout == "" and run.stderr.contains("--entries")
    }
  })
}

test "bad input is reported with its place, and exit code 2" with scenarios {
  with_game("price: 1\nprice: 2", () => {
    expect run_command("game -n 100")
      == CommandResult { exit_code: 2, stderr: "prizecheck: game:2: the price is given twice\n" }
    expect run_command("x -n 100")
      == CommandResult { exit_code: 2, stderr: "prizecheck: \"x\": no such file or folder\n" }
    expect run_command("").exit_code == 2
  })
}

test "a tier that pays 0 doesn't hide the odds of winning money" with scenarios {
  game = """
    price: 1.00
    budget: 50%
    pool main: pick 4 of 20
    tier Jackpot: 4 main pays 1,000.00
    tier Three: 3 main pays 10.00
    tier Hard luck: at least 0 main pays 0.00
    """

  expected = """
    A line costs 1.00, and the payout budget is 50% of takings.
    Pool main: pick 4 of 20; draw 4.

    Tier       Needs    Prize
    Jackpot    4+ main  1,000.00
    Three      3+ main  10.00
    Hard luck  0+ main  0.00

    Odds for one line, which wins only its highest tier (rounded against the player)
    Tier            Draws  Exact chance           Odds
    Jackpot             1       1/4,845  1 in 4,845.00
    Three              64      64/4,845     1 in 75.71
    Hard luck       4,780       956/969      1 in 1.02
    Any prize       4,845             1      1 in 1.00
    Any cash prize     65        13/969     1 in 74.54
    No prize            0             0          never
    All draws       4,845

    Expected from 500 random entries, with takings of 500.00 (payouts are rounded up)
    Tier       Winning lines  Payout  Of takings
    Jackpot           0.1031  103.20      20.64%
    Three              6.604   66.05      13.21%
    Hard luck          493.2    0.00       0.00%
    Total                     169.25      33.85%

    WITHIN BUDGET: the expected payout leaves 80.75 of the budget of 250.00.
    Chance that fixed prizes exceed the takings: 9.807% (1 in 10.19).
    """

  with_game(game, () => {
    expect run_command("game --entries 500")
      == CommandResult { exit_code: 0, stdout: "{expected}\n" }
  })
}

test "an entry wins money if any of its lines does, whatever its best tier is" with scenarios {
  game = """
    price: 1.00
    budget: 50%
    pool main: pick 4 of 20
    tier Hamper: 4 main pays 0.00
    tier Three: 3 main pays 10.00
    tier Badge: 2 main shares 0.00
    """

  expected = """
    A line costs 1.00, and the payout budget is 50% of takings.
    Pool main: pick 4 of 20; draw 4.

    Tier    Needs    Prize
    Hamper  4+ main  0.00
    Three   3+ main  10.00
    Badge   2+ main  shares 0.00

    Odds for one line, which wins only its highest tier (rounded against the player)
    Tier            Draws  Exact chance           Odds
    Hamper              1       1/4,845  1 in 4,845.00
    Three              64      64/4,845     1 in 75.71
    Badge             720        48/323      1 in 6.73
    Any prize         785       157/969      1 in 6.18
    Any cash prize     64      64/4,845     1 in 75.71
    No prize        4,060       812/969      1 in 1.19
    All draws       4,845

    Odds for an entry of 5 main numbers, which plays 5 lines
    Tier            Best in draws  Odds as best  Won in draws  Odds of winning  Average lines
    Hamper                      5   1 in 969.00             5      1 in 969.00          1/969
    Three                     150    1 in 32.30           155       1 in 31.26         64/969
    Badge                   1,050     1 in 4.62         1,200        1 in 4.04        240/323
    Any prize               1,205     1 in 4.03
    Any cash prize            155    1 in 31.26
    No prize                3,640     1 in 1.33
    All draws               4,845

    Winning lines in each tier for that entry
    Entry matches  Draws  Hamper  Three  Badge
    4 main             5       1      4      0
    3 main           150       0      2      3
    2 main         1,050       0      0      3

    Expected from 10 random entries, with takings of 50.00 (payouts are rounded up)
    Tier    Winning lines  Payout  Of takings
    Hamper        0.01031    0.00       0.00%
    Three          0.6604    6.61      13.21%
    Badge            7.43    0.00       0.00%
    Total                    6.61      13.21%

    WITHIN BUDGET: the expected payout leaves 18.39 of the budget of 25.00.
    Chance that fixed prizes exceed the takings: 0.5572% (1 in 179.4).
    """

  with_game(game, () => {
    expect run_command("game --entries 10 --cover main=5")
      == CommandResult { exit_code: 0, stdout: "{expected}\n" }
  })
}

test "a share of a free draw's takings isn't money" with scenarios {
  game = """
    price: 0.00
    budget: 100.00
    pool main: pick 4 of 20
    tier Jackpot: 4 main shares 20%
    """

  expected = """
    A line costs 0.00, and the payout budget is 100.00.
    Pool main: pick 4 of 20; draw 4.

    Tier     Needs    Prize
    Jackpot  4+ main  shares 20% of takings

    Odds for one line, which wins only its highest tier (rounded against the player)
    Tier            Draws  Exact chance           Odds
    Jackpot             1       1/4,845  1 in 4,845.00
    Any prize           1       1/4,845  1 in 4,845.00
    Any cash prize      0             0          never
    No prize        4,844   4,844/4,845      1 in 1.00
    All draws       4,845

    Expected from 10 random entries, with takings of 0.00 (payouts are rounded up)
    Tier     Winning lines  Payout  Of takings
    Jackpot       0.002063    0.00           -
    Total                     0.00           -

    WITHIN BUDGET: the expected payout leaves 100.00 of the budget of 100.00.
    Chance that fixed prizes exceed the takings: none, since no entry can win more in fixed prizes than it costs.
    """

  with_game(game, () => {
    expect run_command("game --entries 10")
      == CommandResult { exit_code: 0, stdout: "{expected}\n" }
  })
}

test "a tier that pays no money adds the row, even if it can never be won" with scenarios {
  game = """
    price: 1.00
    budget: 50%
    pool main: pick 4 of 20
    tier Jackpot: 4 main pays 1,000.00
    tier Three: 3 main pays 10.00
    tier Hamper: 4 main shares 0%
    """

  expected = """
    A line costs 1.00, and the payout budget is 50% of takings.
    Pool main: pick 4 of 20; draw 4.

    Tier     Needs    Prize
    Jackpot  4+ main  1,000.00
    Three    3+ main  10.00
    Hamper   4+ main  shares 0% of takings

    Odds for one line, which wins only its highest tier (rounded against the player)
    Tier            Draws  Exact chance           Odds
    Jackpot             1       1/4,845  1 in 4,845.00
    Three              64      64/4,845     1 in 75.71
    Hamper              0             0          never
    Any prize          65        13/969     1 in 74.54
    Any cash prize     65        13/969     1 in 74.54
    No prize        4,780       956/969      1 in 1.01
    All draws       4,845

    WARNING: 'Hamper' can never be won: every line that qualifies wins 'Jackpot' instead.

    Expected from 100 random entries, with takings of 100.00 (payouts are rounded up)
    Tier     Winning lines  Payout  Of takings
    Jackpot        0.02063   20.64      20.64%
    Three             1.32   13.21      13.21%
    Hamper               0    0.00       0.00%
    Total                    33.85      33.85%

    WITHIN BUDGET: the expected payout leaves 16.15 of the budget of 50.00.
    Chance that fixed prizes exceed the takings: 2.044% (1 in 48.94).
    """

  with_game(game, () => {
    expect run_command("game --entries 100")
      == CommandResult { exit_code: 1, stdout: "{expected}\n" }
  })
}

test "without --poster, --entries is still needed" with scenarios {
  with_game(hall, () => {
    expect run_command(each("game", "game --cover main=5", "missing"))
      == CommandResult { exit_code: 2, stderr: "prizecheck: --entries is needed (see --help)\n" }
  })
}
