# Prize Table Checker

Works out the exact odds of every tier of a number-drawing game, and checks the prizes against a
payout budget. It also gives the chance that fixed prizes alone exceed the takings.

## Running it
    stet build    # writes tmp/main, which calls itself prizecheck
    tmp/main examples/village.game --entries 1000
    tmp/main examples/village.game --entries 200 --cover main=6

`--entries` is the number of random entries sold. With `--cover POOL=N`, each entry holds N of that
pool's numbers, and pays for and plays every line that can be made from them. The report then counts
that entry's outcomes too. Repeat the option for other pools.

The first example says the game back, and then prints:

    Odds for one line, which wins only its highest tier (rounded against the player)
    Tier               Draws  Exact chance            Odds
    Jackpot               20      1/10,626  1 in 10,626.00
    Three and bonus       80       2/5,313   1 in 2,656.50
    Three              1,520      38/5,313     1 in 139.82
    Two               22,800     190/1,771       1 in 9.33
    Any prize         24,420        37/322       1 in 8.71
    No prize         188,100       285/322       1 in 1.12
    All draws        212,520

    Expected from 1,000 random entries, with takings of 2,000.00 (payouts are rounded up)
    Tier             Winning lines  Payout  Of takings
    Jackpot                 0.0941   35.93       1.80%
    Three and bonus         0.3764  188.22       9.42%
    Three                    7.152  178.81       8.95%
    Two                      107.2  214.57      10.73%
    Total                           617.53      30.88%

    WITHIN BUDGET: the expected payout leaves 382.47 of the budget of 1,000.00.
    Chance that fixed prizes exceed the takings: 0.102% (1 in 980.5).

It exits with 0 if the game passes, 1 if it's over budget or has a tier that can never be won, 2 for
a mistake in the file or the options, and 3 if the output was lost.

## Describing a game
    # Pick four numbers out of 24. Four main balls are drawn, and then a bonus ball.
    name: Village Hall Lotto
    price: 2.00
    budget: 50%

    pool main: pick 4 of 24, bonus 1

    tier Jackpot: 4 main shares 20%
    tier Three and bonus: 3 main and 1 main bonus pays 500
    tier Three: 3 main pays 25
    tier Two: 2 main pays 2

| Line | Meaning |
|-|-|
| `name: TEXT` | An optional title. |
| `price: 2.00` | What one line costs. |
| `budget: 50%` or `budget: 1,000` | The most that the expected payout may be, as a part of the takings or as a sum. |
| `pool NAME: pick 6 of 49` | A drum of balls. Add `, draw 20` if the draw takes more or fewer than a line picks, and `, bonus 1` for bonus balls from those that are left. A special ball from its own drum is another pool, such as `pool red: pick 1 of 26`. |
| `tier NAME: RULE pays 25` | A fixed prize for each winning line. |
| `tier NAME: RULE shares 500` or `shares 20%` | A sum, or a part of the takings, that the winners share. |

List the tiers after the pools, from the highest down. A rule is one or more conditions joined by
`and`. For a pool named main, `3 main` or `at least 3 main` needs three or more of its main balls,
`exactly 3 main` needs just three, and `1 main bonus` needs one of its bonus balls.

## How long it takes
The odds and the verdict take a moment, for any number of entries. The last line can take longer,
when the chance is neither tiny nor near certain: its work grows with the takings divided by the
prizes' common unit. A 6-of-49 game takes under a second. Powerball's prizes with 3 million entries
took 15 s and 230 MB, and a keno game with 25p prizes and 30,000 entries took 27 s and 400 MB.
Everything else is printed first. Each extra pool multiplies the work, and 16 pools take half a second.

## What's proved, and what's tested
Proved, for every game on which the program gives an answer:
- A line is given the first tier whose rule accepts it, and loses only if none does. What a rule
  accepts is only tested.
- A line's tier counts and its losing draws add up to the number of possible draws. So do the counts
  by best tier for an entry with extra numbers, and in each draw its winning and losing lines add up
  to all its lines. That each count is under the right tier is only tested.
- A tier is flagged if its count is 0, and only then.
- The verdict is "within budget" just when the unrounded expected payout is at most the budget.
  The proof starts from the budget as a sum of money and from each tier's cost and chance, and
  working those out is only tested.

Only tested:
- The counts, flags, expected payout and chance of exceeding the takings are compared with a model
  that lists every draw and every entry of small games, and the odds with published ones.
- For larger numbers, that chance is held between two fractions until they print alike. Those bounds
  are compared with exact counting.
- Reading the file and the options, the direction of rounding, and the report's layout.
