# Prize Table Checker

Works out the exact odds of every tier of a number-drawing game, and checks the prizes against a
payout budget. It also gives the chance that fixed prizes alone exceed the takings, and how large a
reserve the draw needs, and it prints the odds for a poster.

## Running it
    stet build    # writes tmp/main, which calls itself prizecheck
    tmp/main examples/village.game --entries 1000
    tmp/main examples/village.game --entries 200 --cover main=6
    tmp/main examples/village.game --poster

`--entries` is the number of random entries sold. With `--cover POOL=N`, each entry holds N of that
pool's numbers, and pays for and plays every line that can be made from them. The report then counts
that entry's outcomes too. Repeat the option for other pools.

The first example says the game back, and then prints:

    Odds for one line, which wins only its highest tier (rounded against the player)
    Tier               Draws  Exact chance            Odds
    Jackpot               20      1/10,626  1 in 10,626.00
    Three and bonus       80       2/5,313   1 in 2,656.50
    Three              1,520      38/5,313     1 in 139.82
    Two               22,800     190/1,771       1 in 9.33
    Any prize         24,420        37/322       1 in 8.71
    No prize         188,100       285/322       1 in 1.12
    All draws        212,520

    Expected from 1,000 random entries, with takings of 2,000.00 (payouts are rounded up)
    Tier             Winning lines  Payout  Of takings
    Jackpot                 0.0941   35.93       1.80%
    Three and bonus         0.3764  188.22       9.42%
    Three                    7.152  178.81       8.95%
    Two                      107.2  214.57      10.73%
    Total                           617.53      30.88%

    WITHIN BUDGET: the expected payout leaves 382.47 of the budget of 1,000.00.
    Chance that fixed prizes exceed the takings: 0.102% (1 in 980.5).

A tier pays no money if it `pays 0`, `shares 0` or `shares 0%`, or shares a percentage when the price
is 0. It may stand for a donated prize, so it counts toward "Any prize". If a game has such a tier,
even one that can never be won, the next row is "Any cash prize". That counts the draws in which the
line wins a tier that pays money, or in which at least one of an entry's lines does, whatever the
entry's best tier is.

It exits with 0 if the game passes, 1 if it's over budget, has a tier that can never be won or has a
risk and isn't told "ENOUGH RESERVE", 2 for a mistake in the file or the options, and 3 if the
output was lost.

## Describing a game
    # Pick four numbers out of 24. Four main balls are drawn, and then a bonus ball.
    name: Village Hall Lotto
    price: 2.00
    budget: 50%

    pool main: pick 4 of 24, bonus 1

    tier Jackpot: 4 main shares 20%
    tier Three and bonus: 3 main and 1 main bonus pays 500
    tier Three: 3 main pays 25
    tier Two: 2 main pays 2

| Line | Meaning |
|-|-|
| `name: TEXT` | An optional title. `#` can't stand alone as a word in it, since a comment needs its own line, but "Draw #3" is allowed. A tab prints as one space. |
| `price: 2.00` | What one line costs. |
| `budget: 50%` or `budget: 1,000` | The most that the expected payout may be, as a part of the takings or as a sum. |
| `risk: 1%` or `risk: 1 in 1,000` | Optional. The largest chance of running short that you accept: from 0% to below 100%, or from 1 in 2 to 1 in 1,000,000,000. |
| `reserve: 500` | Optional, and needs a risk. The sum that's held back, which is 0 unless you give it. |
| `pool NAME: pick 6 of 49` | A drum of balls. Add `, draw 20` if the draw takes more or fewer than a line picks, and `, bonus 1` for bonus balls from those that are left. A special ball from its own drum is another pool, such as `pool red: pick 1 of 26`. |
| `tier NAME: RULE pays 25` | A fixed prize for each winning line. |
| `tier NAME: RULE shares 500` or `shares 20%` | A sum, or a part of the takings, that the winners share. |

List the tiers after the pools, from the highest down. A rule is one or more conditions joined by
`and`. For a pool named main, `3 main` or `at least 3 main` needs three or more of its main balls,
`exactly 3 main` needs just three, and `1 main bonus` needs one of its bonus balls.

The report and the poster warn of each pair of tiers in which a line can win the first, whose fixed
prize is above 0, though it also qualifies for the later one, whose fixed prize is larger:

    WARNING: 'Bonus' pays 2.00, but takes lines that qualify for 'Three', which pays 25.00.

Shared prizes aren't compared. A later tier that can never be won has only its own warning, which
comes before these. You may mean the order, so these warnings change neither the odds nor the exit
code.

A tier can't be named "Any prize", "Any cash prize", "No prize", "All draws" or "Total", with any
capitals or spacing, since those are the report's summary rows. Two tiers' names have to differ in
more than spacing or invisible characters, and different capitals are enough. A pool can't be named
`and`.

## The reserve
The draw runs short when all its prizes, fixed and shared, exceed the takings plus the reserve. If
the game has a risk, the report ends with that chance, the least reserve that keeps it within the
risk, and whether yours is enough. If sales are uncertain, `--fewest M` asks for a reserve that does
for every number of entries from M to `--entries`, and names the fewest entries that need all of it.
Every other figure is for `--entries` alone. `--fewest` needs a risk.

    tmp/main examples/club.game --entries 1000 --fewest 100

    Chance that all prizes exceed the takings plus the reserve of 1,250.00: 0.5617% (1 in 178).
    Reserve needed for a risk of at most 1% with 100 to 1,000 entries: 1,389.40, at 734 entries.
    NOT ENOUGH RESERVE.

## The poster
`--poster` prints the odds of one plain line for the players, in place of the report:

    Village Hall Lotto
    A line costs 2.00.
    Pool main: pick 4 of 24; draw 4, then 1 bonus.

    Tier             Needs                      Prize                  Odds
    Jackpot          4+ main                    shares 20% of takings  1 in 10,626
    Three and bonus  3+ main and 1+ main bonus  500.00                 1 in 2,657
    Three            3+ main                    25.00                  1 in 140
    Two              2+ main                    2.00                   1 in 10
    Any prize                                                          1 in 9

    A line wins only its highest tier.

The odds are rounded up to whole numbers, so that no prize looks likelier than it is: 1 in 9.32
becomes 1 in 10, and only a certain win is "1 in 1". If a tier pays no money, its prize reads "no
cash", and the last row is "Any cash prize", as in the report.

A poster needs no `--entries`, and refuses that, `--fewest`, `--cover` and `--effort` with exit code
2. It neither shows nor checks the budget, the risk or the reserve. It exits with 1 only if a tier
can never be won. That tier's odds are then "never". All warnings go to standard error.

## How long it takes
The odds and the verdict take a moment, for any number of entries. The chance for fixed prizes can
take longer, when it's neither tiny nor near certain: its work grows with the takings divided by the
prizes' common unit, so a prize of 24.99 is far more work than one of 25. Most games take under a
second. Powerball's prizes with 3 million entries took 15 s and 230 MB, and a keno game with 25p
prizes and 30,000 entries took 27 s and 400 MB. Everything above it is printed first.

That work stops after about a minute or 1.5 GB, and the chance is then given as a range, such as
"between 49.99% and 50.01%". The range can be wide. `--effort N` allows about N seconds and 25N MB,
and is 60 unless you give it. It counts steps, so every machine gives the same answer.

With a risk, the chance of running short and the reserve needed may each take as much effort again.
A 6 from 49 game with a shared jackpot took half a second for 1,000 to 20,000 entries. Large fixed
prizes, odd pennies and a wide range all add work, and each shared tier can triple it. Odd pennies
are counted exactly only for the numbers of entries that rounded prizes can't rule out. A 4 from 24
game with prizes of 10,000 and 9.99 took 11 s in all for 1 to 500 entries. With thousands of entries,
such a game may still use up the effort.

Once the effort is spent, the reserve needed is a range, such as "between 1,200.00 and 1,500.00",
which can be wide too. The chance of running short can still settle the verdict: the reserve isn't
enough if that's surely above the risk, and is enough if it's surely within it and only one number
of entries is asked about. The range then agrees. If your reserve may or may not be enough, the last
line is "RESERVE NOT SETTLED: allow more effort."

Each extra pool multiplies the work on the odds, which has no such limit. 16 pools take half a
second, or 13 s if an entry covers an extra number in each.

## What's proved, and what's tested
The claims speak of every draw and every line, listed ball by ball in src/listing.stet. Those lists
are proved to hold each possible draw, and each of an entry's lines, exactly once.

Proved, for every game on which the program gives an answer, and whichever numbers a player holds:
- A line wins the first tier whose rule it meets, and loses only if it meets none.
- A tier's count is the number of draws in which the line wins that tier, and the same goes for
  losing. Together they add up to all the possible draws.
- A tier is flagged if no draw wins it, and only then.
- A pair of tiers is flagged as out of order just if some draw gives a line the first one's fixed
  prize, which is above 0, when it qualifies for the other's larger one, and the other can be won.
- In every draw, an entry with extra numbers wins just what its lines would win one by one. Its counts
  of draws by best tier, of draws that win each tier and of winning lines are right too.
- The "Any cash prize" count is the number of draws in which a line, or at least one of an entry's
  lines, wins a prize that's worth more than 0. If every tier pays money, those are just the draws
  that win any prize.
- The verdict is "within budget" just when the unrounded expected payout is at most the budget. That
  includes working out the takings, the budget and each tier's cost from the game.
- The chance that fixed prizes exceed the takings is the exact chance, rounded up to at least four
  digits. So is the chance of running short, in which each shared prize is paid once, unrounded, if
  any line wins it.
- For either chance, "none", "100%", "less than 1 in a billion" and "more than 99.99%" are only said
  when they're true. A certainty is always "100%". An impossibility is always "none", unless the
  effort runs out on the chance of running short.
- The reserve needed, when it's one sum, keeps the exact chance of running short within the risk at
  every number of entries asked about, and no smaller reserve does. The number of entries that's
  named is the fewest that need it all.
- A chance or a reserve is given as a range only once the effort is spent, and the range holds the
  true figure.
- A reserve that's called enough is enough, and one that's called not enough isn't. It's left
  unsettled only when it lies within the range given for the reserve needed.
- At any effort, the reserve is called not enough if the chance of running short that's given is
  surely above the risk. It's called enough if that's surely within the risk, and only one number of
  entries is asked about. The reserve needed agrees with either verdict.
- Payouts, an overspend and the odds of a win are rounded up. What's left of the budget and the odds
  of a loss are rounded down. Each moves by less than one in its last digit.
- Odds that are rounded up to a whole number come to 1 in 1 just when the win is certain.
- A poster's text is the same whatever the game's budget, risk and reserve are.

Where the proofs stop:
- They're about entries whose numbers are picked at random. If players favour the same numbers, the
  odds of a line still hold, but the expected payout, both chances and the reserve may not.
- They assume that random entries in the one real draw win independently, each with the chances that
  a fixed entry has in a random draw. That's only tested, by listing every draw with every set of up
  to three entries in small games.
- They cover the working out. Reading the game and the options, handing them to the proved code, and
  printing its figures and verdicts are only tested. The one proof about printed text is that the
  poster doesn't depend on the budget, the risk or the reserve.
- They don't say how narrow a range is, or how soon the effort is spent. "Between 0% and 100%" would
  satisfy them. That you usually get one figure and a settled verdict is only tested.
- They don't say that an answer comes. Conditions inside the program, such as that a divisor is above
  0, are checked at run time, and a failed one would stop it with exit code 101.

Only tested:
- Reading the file and the options. Generated games are written out and read back. Each summary row's
  name is tried as a tier's, with generated capitals and spacing. Titles and pairs of tiers' names
  are tried with generated spacing and invisible characters.
- That each number goes in the right place in the report, with the right rounding for that place, and
  the exit code. For generated small games, every count, chance and payout is read back from the
  command's output and compared with a model that lists every draw and every entry. That includes the
  "Any prize" rows, when and where "Any cash prize" is printed, the percentages of the takings and
  the expected winning lines.
- That the game's reserve and risk, and the range of entries, are what the reserve's three lines are
  worked out from. Those lines and the exit code are read back and compared with the model for
  generated games, and with worked examples for `--fewest`.
- That each row of the poster has the right odds, rounded up, which rows say "no cash", and the
  poster's warnings and exit code. They're read back and compared with the model for generated small
  games. Generated budgets, risks and reserves leave its exit code as it was.
- Writing numbers as text, putting a fraction in its lowest terms, and the layout of the report and
  the poster.
- The reason that a warning gives for a tier that can never be won.
- That each pair of tiers that's out of order is printed once, in the right place. Those warnings are
  compared with the model's for generated games.
- Two real games have their published odds, and test/large.sh runs games of a real size.
  test/odd_pennies.sh runs small draws with prizes such as 9.99, and slow/hard_chances.sh runs
  three games that use up the effort.
