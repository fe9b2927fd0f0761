// The report's odds for a line and for an entry with extra numbers, including those of any cash
// prize.
import server/scenarios { CommandResult, run_command }
import ./games { lotto }
import ./helpers { expect_report, has_row, with_game }

const powerball = """
  price: 2
  budget: 50%
  pool white: pick 5 of 69
  pool red: pick 1 of 26
  tier 5+1: 5 white and 1 red shares 34%
  tier 5: 5 white pays 1,000,000
  tier 4+1: 4 white and 1 red pays 50,000
  tier 4: 4 white pays 100
  tier 3+1: 3 white and 1 red pays 100
  tier 3: 3 white pays 7
  tier 2+1: 2 white and 1 red pays 7
  tier 1+1: 1 white and 1 red pays 4
  tier 0+1: 1 red pays 4
  """

// The well-known counts out of 13,983,816 are 1, 6, 252, 13,545 and 246,820. Each of those sets of
// main balls can be followed by any of 43 bonus balls.
test "6 of 49 with a bonus ball has its published odds" with scenarios {
  with_game(lotto, () => {
    output = run_command("game -n 100").stdout
    expect has_row(output, "Six 43 1/13,983,816 1 in 13,983,816.00")
    expect has_row(output, "Bonus 258 1/2,330,636 1 in 2,330,636.00")
    expect has_row(output, "Five 10,836 3/166,474 1 in 55,491.34")
    expect has_row(output, "Four 582,435 645/665,896 1 in 1,032.40")
    expect has_row(output, "Three 10,613,260 8,815/499,422 1 in 56.66")
    expect has_row(output, "No prize 590,097,256 245,057/249,711 1 in 1.01")
    expect has_row(output, "All draws 601,304,088")
  })
}

test "a game with two pools has its published odds" with scenarios {
  with_game(powerball, () => {
    output = run_command("game -n 100").stdout
    expect has_row(output, "5+1 1 1/292,201,338 1 in 292,201,338.00")
    expect has_row(output, "5 25 25/292,201,338 1 in 11,688,053.52")
    expect has_row(output, "Any prize 11,750,538 1,958,423/48,700,223 1 in 24.87")
  })
}

test "an entry of eight numbers plays 28 lines" with scenarios {
  with_game(lotto, () => {
    output = run_command("game -n 100 --cover main=8").stdout
    expect has_row(output, "Odds for an entry of 8 main numbers, which plays 28 lines")
    expect has_row(output, "Six 1,204 1 in 499,422.00 1,204 1 in 499,422.00 1/499,422")
    expect has_row(output, "6 main, 1 main bonus 56 1 6 6 15 0")
    expect has_row(output, "3 main 22,684,480 0 0 0 0 10")
    expect run_command("game -n 100 --cover main=5") == CommandResult {
      exit_code: 2,
      stderr: "prizecheck: --cover main=5: an entry holds from 6 to 49 of that pool's numbers\n",
    }
  })
}

test "an entry may cover extra numbers in two pools" with scenarios {
  game = """
    name: Star Draw
    price: 0.50
    budget: 60%
    pool main: pick 3 of 10
    pool star: pick 1 of 4
    tier Top: 3 main and 1 star shares 25%
    tier Three: 3 main pays 12.00
    tier Two and star: exactly 2 main and 1 star pays 2.50
    """

  expected = """
    Star Draw
    A line costs 0.50, and the payout budget is 60% of takings.
    Pool main: pick 3 of 10; draw 3.
    Pool star: pick 1 of 4; draw 1.

    Tier          Needs                       Prize
    Top           3+ main and 1+ star         shares 25% of takings
    Three         3+ main                     12.00
    Two and star  exactly 2 main and 1+ star  2.50

    Odds for one line, which wins only its highest tier (rounded against the player)
    Tier          Draws  Exact chance         Odds
    Top               1         1/480  1 in 480.00
    Three             3         1/160  1 in 160.00
    Two and star     21         7/160   1 in 22.86
    Any prize        25          5/96   1 in 19.20
    No prize        455         91/96    1 in 1.05
    All draws       480

    Odds for an entry of 4 main and 2 star numbers, which plays 8 lines
    Tier          Best in draws  Odds as best  Won in draws  Odds of winning  Average lines
    Top                       8    1 in 60.00             8       1 in 60.00           1/60
    Three                     8    1 in 60.00            16       1 in 30.00           1/20
    Two and star             72     1 in 6.67            80        1 in 6.00           7/20
    Any prize                88     1 in 5.46
    No prize                392     1 in 1.22
    All draws               480

    Winning lines in each tier for that entry
    Entry matches   Draws  Top  Three  Two and star
    3 main, 1 star      8    1      1             3
    3 main, 0 star      8    0      2             0
    2 main, 1 star     72    0      0             2

    Expected from 12 random entries, with takings of 48.00 (payouts are rounded up)
    Tier          Winning lines  Payout  Of takings
    Top                     0.2    2.20       4.57%
    Three                   0.6    7.20      15.00%
    Two and star            4.2   10.50      21.88%
    Total                         19.90      41.45%

    WITHIN BUDGET: the expected payout leaves 8.90 of the budget of 28.80.
    Chance that fixed prizes exceed the takings: 4.759% (1 in 21.01).
    """

  expect_report(game, "game -n 12 --cover star=2 --cover main=4", exit_code: 0, report: expected)
}

test "a tier that pays 0 doesn't hide the odds of winning money" with scenarios {
  game = """
    price: 1.00
    budget: 50%
    pool main: pick 4 of 20
    tier Jackpot: 4 main pays 1,000.00
    tier Three: 3 main pays 10.00
    tier Hard luck: at least 0 main pays 0.00
    """

  expected = """
    A line costs 1.00, and the payout budget is 50% of takings.
    Pool main: pick 4 of 20; draw 4.

    Tier       Needs    Prize
    Jackpot    4+ main  1,000.00
    Three      3+ main  10.00
    Hard luck  0+ main  0.00

    Odds for one line, which wins only its highest tier (rounded against the player)
    Tier            Draws  Exact chance           Odds
    Jackpot             1       1/4,845  1 in 4,845.00
    Three              64      64/4,845     1 in 75.71
    Hard luck       4,780       956/969      1 in 1.02
    Any prize       4,845             1      1 in 1.00
    Any cash prize     65        13/969     1 in 74.54
    No prize            0             0          never
    All draws       4,845

    Expected from 500 random entries, with takings of 500.00 (payouts are rounded up)
    Tier       Winning lines  Payout  Of takings
    Jackpot           0.1031  103.20      20.64%
    Three              6.604   66.05      13.21%
    Hard luck          493.2    0.00       0.00%
    Total                     169.25      33.85%

    WITHIN BUDGET: the expected payout leaves 80.75 of the budget of 250.00.
    Chance that fixed prizes exceed the takings: 9.807% (1 in 10.19).
    """

  expect_report(game, "game --entries 500", exit_code: 0, report: expected)
}

test "an entry wins money if any of its lines does, whatever its best tier is" with scenarios {
  game = """
    price: 1.00
    budget: 50%
    pool main: pick 4 of 20
    tier Hamper: 4 main pays 0.00
    tier Three: 3 main pays 10.00
    tier Badge: 2 main shares 0.00
    """

  expected = """
    A line costs 1.00, and the payout budget is 50% of takings.
    Pool main: pick 4 of 20; draw 4.

    Tier    Needs    Prize
    Hamper  4+ main  0.00
    Three   3+ main  10.00
    Badge   2+ main  shares 0.00

    Odds for one line, which wins only its highest tier (rounded against the player)
    Tier            Draws  Exact chance           Odds
    Hamper              1       1/4,845  1 in 4,845.00
    Three              64      64/4,845     1 in 75.71
    Badge             720        48/323      1 in 6.73
    Any prize         785       157/969      1 in 6.18
    Any cash prize     64      64/4,845     1 in 75.71
    No prize        4,060       812/969      1 in 1.19
    All draws       4,845

    Odds for an entry of 5 main numbers, which plays 5 lines
    Tier            Best in draws  Odds as best  Won in draws  Odds of winning  Average lines
    Hamper                      5   1 in 969.00             5      1 in 969.00          1/969
    Three                     150    1 in 32.30           155       1 in 31.26         64/969
    Badge                   1,050     1 in 4.62         1,200        1 in 4.04        240/323
    Any prize               1,205     1 in 4.03
    Any cash prize            155    1 in 31.26
    No prize                3,640     1 in 1.33
    All draws               4,845

    Winning lines in each tier for that entry
    Entry matches  Draws  Hamper  Three  Badge
    4 main             5       1      4      0
    3 main           150       0      2      3
    2 main         1,050       0      0      3

    Expected from 10 random entries, with takings of 50.00 (payouts are rounded up)
    Tier    Winning lines  Payout  Of takings
    Hamper        0.01031    0.00       0.00%
    Three          0.6604    6.61      13.21%
    Badge            7.43    0.00       0.00%
    Total                    6.61      13.21%

    WITHIN BUDGET: the expected payout leaves 18.39 of the budget of 25.00.
    Chance that fixed prizes exceed the takings: 0.5572% (1 in 179.4).
    """

  expect_report(game, "game --entries 10 --cover main=5", exit_code: 0, report: expected)
}

test "a share of a free draw's takings isn't money" with scenarios {
  game = """
    price: 0.00
    budget: 100.00
    pool main: pick 4 of 20
    tier Jackpot: 4 main shares 20%
    """

  expected = """
    A line costs 0.00, and the payout budget is 100.00.
    Pool main: pick 4 of 20; draw 4.

    Tier     Needs    Prize
    Jackpot  4+ main  shares 20% of takings

    Odds for one line, which wins only its highest tier (rounded against the player)
    Tier            Draws  Exact chance           Odds
    Jackpot             1       1/4,845  1 in 4,845.00
    Any prize           1       1/4,845  1 in 4,845.00
    Any cash prize      0             0          never
    No prize        4,844   4,844/4,845      1 in 1.00
    All draws       4,845

    Expected from 10 random entries, with takings of 0.00 (payouts are rounded up)
    Tier     Winning lines  Payout  Of takings
    Jackpot       0.002063    0.00           -
    Total                     0.00           -

    WITHIN BUDGET: the expected payout leaves 100.00 of the budget of 100.00.
    Chance that fixed prizes exceed the takings: none, since no entry can win more in fixed prizes than it costs.
    """

  expect_report(game, "game --entries 10", exit_code: 0, report: expected)
}

test "a tier that pays no money adds the row, even if it can never be won" with scenarios {
  game = """
    price: 1.00
    budget: 50%
    pool main: pick 4 of 20
    tier Jackpot: 4 main pays 1,000.00
    tier Three: 3 main pays 10.00
    tier Hamper: 4 main shares 0%
    """

  expected = """
    A line costs 1.00, and the payout budget is 50% of takings.
    Pool main: pick 4 of 20; draw 4.

    Tier     Needs    Prize
    Jackpot  4+ main  1,000.00
    Three    3+ main  10.00
    Hamper   4+ main  shares 0% of takings

    Odds for one line, which wins only its highest tier (rounded against the player)
    Tier            Draws  Exact chance           Odds
    Jackpot             1       1/4,845  1 in 4,845.00
    Three              64      64/4,845     1 in 75.71
    Hamper              0             0          never
    Any prize          65        13/969     1 in 74.54
    Any cash prize     65        13/969     1 in 74.54
    No prize        4,780       956/969      1 in 1.01
    All draws       4,845

    WARNING: 'Hamper' can never be won: every line that qualifies wins 'Jackpot' instead.

    Expected from 100 random entries, with takings of 100.00 (payouts are rounded up)
    Tier     Winning lines  Payout  Of takings
    Jackpot        0.02063   20.64      20.64%
    Three             1.32   13.21      13.21%
    Hamper               0    0.00       0.00%
    Total                    33.85      33.85%

    WITHIN BUDGET: the expected payout leaves 16.15 of the budget of 50.00.
    Chance that fixed prizes exceed the takings: 2.044% (1 in 48.94).
    """

  expect_report(game, "game --entries 100", exit_code: 1, report: expected)
}
