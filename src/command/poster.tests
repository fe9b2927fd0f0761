// What --poster prints, and what it refuses.
import server/scenarios { CommandResult, run_command, write_file }
import ./games { four_of_twenty, hall, village }
import ./helpers { expect_poster, has_row, with_game }

test "a poster has the odds in whole numbers, and needs no --entries" with scenarios {
  expect_poster(hall, """
    Village Hall Lotto
    A line costs 2.00.
    Pool main: pick 4 of 23; draw 4, then 1 bonus.

    Tier             Needs                      Prize                  Odds
    Jackpot          4+ main                    shares 20% of takings  1 in 8,855
    Three and bonus  3+ main and 1+ main bonus  500.00                 1 in 2,214
    Three            3+ main                    25.00                  1 in 123
    Any prize                                                          1 in 115

    A line wins only its highest tier.
    """)
}

test "a poster lists each pool" with scenarios {
  game = """
    name: Star Draw
    price: 0.50
    budget: 45%
    pool main: pick 3 of 20
    pool star: pick 1 of 8
    tier Top: 3 main and 1 star shares 12.5%
    tier Three: 3 main pays 100.00
    tier Two and star: exactly 2 main and 1 star pays 7.50
    """

  expect_poster(game, """
    Star Draw
    A line costs 0.50.
    Pool main: pick 3 of 20; draw 3.
    Pool star: pick 1 of 8; draw 1.

    Tier          Needs                       Prize                    Odds
    Top           3+ main and 1+ star         shares 12.5% of takings  1 in 9,120
    Three         3+ main                     100.00                   1 in 1,303
    Two and star  exactly 2 main and 1+ star  7.50                     1 in 179
    Any prize                                                          1 in 155

    A line wins only its highest tier.
    """)
}

test "a poster's odds are rounded up, even when the number below is nearer" with scenarios {
  with_game(village.utf8_lossy(), () => {
    expect has_row(run_command("game --poster").stdout, "Two 2+ main 2.00 1 in 10")  // 9.32
    write_file("game", "price: 1\nbudget: 1\npool a: pick 1 of 100, draw 99\ntier Win: 1 a pays 1")
    expect has_row(run_command("game --poster").stdout, "Any prize 1 in 2")  // 1.01
  })
}

test "a certain win is 1 in 1 on a poster" with scenarios {
  game = """
    name: Prize Every Time
    price: 1.00
    budget: 100%
    pool ball: pick 1 of 5, draw 4
    tier Everyone: at least 0 ball pays 0.20
    """

  expect_poster(game, """
    Prize Every Time
    A line costs 1.00.
    Pool ball: pick 1 of 5; draw 4.

    Tier       Needs    Prize  Odds
    Everyone   0+ ball  0.20   1 in 1
    Any prize                  1 in 1

    A line wins only its highest tier.
    """)
}

test "a poster neither shows nor checks the budget, the risk and the reserve" with scenarios {
  game = """
    price: 1.00
    budget: 10.00
    risk: 1 in 1,000
    reserve: 5.00
    pool main: pick 6 of 45
    tier Six: 6 main shares 25,000.00
    tier Five: 5 main pays 2,000.00
    tier Four: 4 main pays 250.00
    tier Three: 3 main pays 49.99
    """

  expect_poster(game, """
    A line costs 1.00.
    Pool main: pick 6 of 45; draw 6.

    Tier       Needs    Prize             Odds
    Six        6+ main  shares 25,000.00  1 in 8,145,060
    Five       5+ main  2,000.00          1 in 34,808
    Four       4+ main  250.00            1 in 733
    Three      3+ main  49.99             1 in 45
    Any prize                             1 in 42

    A line wins only its highest tier.
    """)
}

test "a tier that pays 0 doesn't hide the odds of winning money on a poster" with scenarios {
  tiers = "tier Three: 3 main pays 10\ntier Hard luck: at least 0 main pays 0"
  expect_poster(
    "{four_of_twenty}\n{tiers}",
    """
      A line costs 1.00.
      Pool main: pick 4 of 20; draw 4.

      Tier            Needs    Prize    Odds
      Three           3+ main  10.00    1 in 75
      Hard luck       0+ main  no cash  1 in 2
      Any prize                         1 in 1
      Any cash prize                    1 in 75

      A line wins only its highest tier.
      """,
  )
}

test "a prize that isn't money is 'no cash' on a poster, and the report keeps its wording"
    with scenarios {
  tiers = """
    tier Hamper: 4 main pays 0.00
    tier Three: 3 main pays 10.00
    tier Badge: 2 main shares 0%
    """

  poster = """
    Spring Draw #3
    A line costs 1.00.
    Pool main: pick 4 of 20; draw 4.

    Tier            Needs    Prize    Odds
    Hamper          4+ main  no cash  1 in 4,845
    Three           3+ main  10.00    1 in 76
    Badge           2+ main  no cash  1 in 7
    Any prize                         1 in 7
    Any cash prize                    1 in 76

    A line wins only its highest tier.
    """

  with_game("name: Spring\tDraw #3\n{four_of_twenty}\n{tiers}", () => {
    expect run_command("game --poster") == CommandResult { exit_code: 0, stdout: "{poster}\n" }
    output = run_command("game -n 1").stdout
    expect has_row(output, "Hamper 4+ main 0.00")
    expect has_row(output, "Badge 2+ main shares 0% of takings")
  })
}

test "--poster refuses the report's options, and names those that were given" with scenarios {
  (options, named) = each(
    ("--entries 1000", "--entries"),
    ("-n 1", "--entries"),
    ("--fewest 1", "--fewest"),
    ("--cover main=5", "--cover"),
    ("--cover main=4", "--cover"),
    ("--effort 60", "--effort"),
    ("--effort 1 -n 9 --fewest 2", "--entries or --fewest or --effort"),
  )

  with_game("{hall}\nrisk: 1%", () => {
    expect run_command("game --poster {options}")
      == CommandResult { exit_code: 2, stderr: "prizecheck: --poster can't be used with {named}\n" }
  })
}

test "a mistake in the file is refused for a poster as it is for a report" with scenarios {
  (game, message) = each(
    (hall.replace("2.00", "2,00"), "game:2: expected a sum of money"),
    (hall.replace("budget: 50%", ""), "game: the game needs a line such as 'budget: 50%'"),
    ("{hall}\nreserve: 5", "game:8: a reserve needs"),
  )

  with_game(game, () => {
    run = run_command("game --poster")
    expect run.exit_code == 2 and run.stdout == "" and run.stderr.contains(message)
    expect run == run_command("game -n 1")
  })
}
