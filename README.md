# Prize Table Checker

This command is for a charity that's planning a pick-your-numbers draw. You describe the balls, the
price and the prizes in a short file. It works out the exact odds of every prize, and tells you
whether the expected payout is within your budget. It can also say how much money to hold in
reserve, and print the odds for a poster.

## Checking a game
This game is in examples/village.game:

    # Pick four numbers out of 24. Four main balls are drawn, and then a bonus ball.
    name: Village Hall Lotto
    price: 2.00
    budget: 50%

    pool main: pick 4 of 24, bonus 1

    tier Jackpot: 4 main shares 20%
    tier Three and bonus: 3 main and 1 main bonus pays 500
    tier Three: 3 main pays 25
    tier Two: 2 main pays 2

Build the program, which calls itself prizecheck, and check the game for 1,000 entries:

    stet build
    tmp/main examples/village.game --entries 1000

It says the game back, and then gives the odds, the payout and its verdict:

    Village Hall Lotto
    A line costs 2.00, and the payout budget is 50% of takings.
    Pool main: pick 4 of 24; draw 4, then 1 bonus.

    Tier             Needs                      Prize
    Jackpot          4+ main                    shares 20% of takings
    Three and bonus  3+ main and 1+ main bonus  500.00
    Three            3+ main                    25.00
    Two              2+ main                    2.00

    Odds for one line, which wins only its highest tier (rounded against the player)
    Tier               Draws  Exact chance            Odds
    Jackpot               20      1/10,626  1 in 10,626.00
    Three and bonus       80       2/5,313   1 in 2,656.50
    Three              1,520      38/5,313     1 in 139.82
    Two               22,800     190/1,771       1 in 9.33
    Any prize         24,420        37/322       1 in 8.71
    No prize         188,100       285/322       1 in 1.12
    All draws        212,520

    Expected from 1,000 random entries, with takings of 2,000.00 (payouts are rounded up)
    Tier             Winning lines  Payout  Of takings
    Jackpot                 0.0941   35.93       1.80%
    Three and bonus         0.3764  188.22       9.42%
    Three                    7.152  178.81       8.95%
    Two                      107.2  214.57      10.73%
    Total                           617.53      30.88%

    WITHIN BUDGET: the expected payout leaves 382.47 of the budget of 1,000.00.
    Chance that fixed prizes exceed the takings: 0.102% (1 in 980.5).

The exit code is 0 if the game passes. It's 1 if the game is over budget, has a tier that can never
be won, or has a risk and isn't told "ENOUGH RESERVE". It's 2 for a mistake in the file or the
options, and 3 if the output was lost.

## The game's file
A game needs a price, a budget, a pool and a tier. A comment is a whole line that begins with #.

| Line | Meaning |
|-|-|
| `name: TEXT` | This is an optional title. A tab prints as one space. `#` can't stand alone as a word, but "Draw #3" is allowed. |
| `price: 2.00` | One line of numbers costs this much. |
| `budget: 50%` or `budget: 1,000` | The expected payout may be at most this part of the takings, or this sum. |
| `risk: 1%` or `risk: 1 in 1,000` | You accept this chance of running short. It's optional, and is from 0% to below 100%, or from 1 in 2 to 1 in 1,000,000,000. |
| `reserve: 500` | You hold back this sum, which is otherwise 0. The line needs a risk, even if it says 0. |
| `pool NAME: pick 6 of 49` | This is a drum of balls. Add `, draw 20` if the draw takes more or fewer than a line picks, and `, bonus 1` for bonus balls from those that are left. A ball from its own drum is another pool. |
| `tier NAME: RULE pays 25` | Each winning line gets this fixed prize. |
| `tier NAME: RULE shares 500` or `shares 20%` | The winners share this sum, or this part of the takings. |

- **Tiers** come after the pools, from the highest down. A line wins the first one that it qualifies
  for, whatever that pays.
- **A rule** is one or more conditions joined by `and`. For a pool named main, `3 main` or
  `at least 3 main` needs three or more of its main balls, `exactly 3 main` needs just three, and
  `1 main bonus` needs one of its bonus balls. A bare `0 main` is refused as unclear.
- **Money** has at most two decimal places, and a percentage four. Commas may only separate
  thousands, so 1,50 and 1.000 are refused. A price or a prize may be 0, and a share or a budget may
  be above 100%.
- **A tier pays no money** if it `pays 0`, `shares 0` or `shares 0%`, or shares a percentage when the
  price is 0. It may stand for a donated prize, so it counts toward "Any prize", and the odds gain a
  row for "Any cash prize".
- **A tier's name** can't be "Any prize", "Any cash prize", "No prize", "All draws" or "Total", with
  any capitals or spacing. Two tiers' names have to differ in more than spacing or invisible
  characters, and different capitals are enough.
- **A pool's name** is one word. It can't be `and`, or the same as another pool's.
- **Lines** end with LF or CR LF. Any other line break is refused, even in a comment.

You're warned of a tier that can never be won, such as one that asks for too many matches. You're
also warned if a tier with a fixed prize above 0 takes lines that qualify for a larger fixed prize
further down. You may mean that order, so that warning changes neither the odds nor the exit code.

## The options
| Option | Meaning |
|-|-|
| `--entries N` or `-n N` | This many random entries are sold. It's required, except for a poster. |
| `--cover POOL=N` | Each entry holds N of that pool's numbers, and pays for and plays every line that they make. N is from the number that a line picks to the whole pool. The report adds that entry's odds. Repeat the option for other pools. |
| `--fewest M` | The reserve needed has to do for any number of entries from M to `--entries`. Every other figure is for `--entries` alone. It needs a risk. |
| `--effort N` | Each of the two chances, and the reserve needed, may take about N seconds and 25N MB. It's 60 unless you give it. |
| `--poster` | This prints the odds for the players in place of the report. It refuses the four options above, even with their usual values. |

### The reserve
The draw runs short when all its prizes, fixed and shared, exceed the takings plus the reserve. If
the game has a risk, the report ends with that chance, the least reserve that keeps it within the
risk, and whether yours is enough. With `--fewest`, it names the fewest entries that need all of that
sum. For example, `tmp/main examples/club.game --entries 1000 --fewest 100` ends like this:

    Chance that all prizes exceed the takings plus the reserve of 1,250.00: 0.5617% (1 in 178).
    Reserve needed for a risk of at most 1% with 100 to 1,000 entries: 1,389.40, at 734 entries.
    NOT ENOUGH RESERVE.

### The poster
`tmp/main examples/village.game --poster` prints the odds of one plain line:

    Village Hall Lotto
    A line costs 2.00.
    Pool main: pick 4 of 24; draw 4, then 1 bonus.

    Tier             Needs                      Prize                  Odds
    Jackpot          4+ main                    shares 20% of takings  1 in 10,626
    Three and bonus  3+ main and 1+ main bonus  500.00                 1 in 2,657
    Three            3+ main                    25.00                  1 in 140
    Two              2+ main                    2.00                   1 in 10
    Any prize                                                          1 in 9

    A line wins only its highest tier.

The odds are rounded up to whole numbers, so only a certain win is "1 in 1". A prize with no money in
it reads "no cash". A poster neither shows nor checks the budget, the risk or the reserve. Its
warnings go to standard error, and it exits with 1 only if a tier can never be won.

## Time and memory
Most games take under a second, but two kinds of work can take much longer.

**The odds** grow with the pools, and not with the number of entries. Huge pools take time: a poster
for `pick 1 of 400000, draw 100000` took 7 s. Many pools take memory: one for 20 pools of
`pick 1 of 3` took 1.2 GB. They take time too, if an entry covers extra numbers in each. `--effort`
limits neither the time nor the memory that the odds take.

**The two chances and the reserve** grow with the takings, and the rest is printed first. Large
prizes, shared tiers, a wide range of entries and odd pennies all add work, so a prize of 24.99 is far
slower than one of 25. Once the effort is spent, you get a range such as "between 49.99% and 50.01%",
which can be wide. If that leaves your reserve in doubt, the last line is "RESERVE NOT SETTLED: allow
more effort." The effort counts steps, so every machine gives the same answer.

## What's proved, and what's only tested
These are proved for every game that gets an answer, against a list of every possible draw:
- A line wins the first tier whose rule it meets, and loses only if it meets none. The counts of
  draws for each tier, for losing and for any cash prize are right, and the tiers' and the losing ones
  add up to all the draws.
- An entry with extra numbers wins just what its lines would win one by one, and its counts are right.
- Just the right tiers are flagged as never won, and just the right pairs as out of order.
- The verdict is "within budget" just when the unrounded expected payout is at most the budget.
- A chance that's one figure is the exact chance, rounded up to at least four digits. "None", "100%",
  "less than 1 in a billion" and "more than 99.99%" are only said when they're true. A certainty is
  always "100%", and an impossibility "none" unless the effort runs out on the chance of running short.
- A reserve needed that's one sum is the least that keeps within the risk at every number of entries
  asked about. The number that's named is the fewest that need it all.
- A range is given only once the effort is spent, and it holds the true figure.
- A reserve is never wrongly called enough or not enough, and is left unsettled only if it lies within
  the range. If the chance of running short is surely above the risk, it's called not enough. If that's
  surely within the risk, and one number of entries is asked about, it's called enough.
- Payouts, an overspend and the odds of a win are rounded up. What's left of the budget and the odds
  of a loss are rounded down. Each moves by less than one in its last digit, and a win is rounded to
  1 in 1 only if it's certain.
- A poster's text is the same whatever the budget, the risk and the reserve are.

The proofs are about entries that are picked at random. If players favour the same numbers, a line's
odds still hold, but the expected payout, the chances and the reserve may not.

These are only tested, mostly on generated games against a slow model that lists every draw:
- The file and the options are read correctly, and are handed to the proved code.
- Each figure, verdict and warning is printed in the right place, with the right words and the
  rounding that's meant for that place, and the exit code is right. That includes the "Any prize"
  rows, the percentages of the takings and the expected winning lines.
- Random entries in one draw win independently, each with a fixed entry's chances, as the proofs assume.
- An answer comes at all. A failed check inside the program would stop it with exit code 101.
- You usually get one figure and a settled verdict. The proofs would allow "between 0% and 100%".

## For the next programmer
NOTES.md has the rules that must always hold. Run `stet test` as you work, and `stet prove --thorough`
and `stet test --thorough --scripts` before you finish. This is what the modules in src/ do:

| Job | Modules |
|-|-|
| Reading | `main` does all the input and output. `game_file` reads a `game`, and `cover` reads `--cover`. |
| The odds | `odds` counts a line's wins, and `entry` counts those of an entry. `budget` works out the payout and its verdict. |
| The chances | `shortfall` is for fixed prizes, and `running_short` is for all `prizes`. Both use `fixed_prizes`, and `chances` narrows both within an `effort`. |
| Their bounds | For fixed prizes, `shortcut` gives quick bounds and `totals` counts. For all prizes, `rough` gives quick bounds, `counter` counts, and `extremes` finds the best and worst cases. |
| The reserve | `reserve` has the answer and its verdict. `reserve_search` finds it, by putting each `span` of sales to a `gauge`. |
| Printing | `report` lays out the text, `figures` rounds it, and `summary_rows` names the rows below the tiers. |
| Arithmetic | `counting` and `fraction` are exact, and `bounds` and `estimate` keep track of their error. |
| Claims | `listing`, `formulas`, `groups`, `ratio`, `ways`, `paying` and `miller` never run. The longer lemmas of the other modules are in proofs/. |

A module's tests are beside it, and those of the whole command are in src/command/, by subject. The
slow model is src/model.tests. The scripts in test/ run the built program on games of a real size, and
slow/hard_chances.sh, which you run by hand, has three that use up the effort.
