# Reviews

## 2027-01-07, of 603fe6c
No bug found.

### What was tried
- About 149,000 generated small games, against a separate model that lists every entry and uses exact
  fractions. They had bonus balls, two pools, `--cover`, `--fewest`, free draws, shares above 100% and
  risks from 0% to 90%. The poster's odds, the budget line, both chances, the reserve needed, its
  verdict and the exit code all agreed.
- About 5,300 larger games with `--effort 1`, up to the largest sums and 9,223,372,036,854,775,807
  entries. None panicked, or took over 7 s or 120 MB. Their figures weren't checked.
- Games like Powerball, EuroMillions (13 shared tiers), keno, bingo and a raffle, for time and memory.
- The 24 cases in examples.jsonl and ticket.jsonl, which pass.
- Odd sums, percentages and names, repeated and refused options, a file that's empty, doubled, not
  UTF-8 or reached by a link, a poster read back as a game, and a full or closed output.

### For the owner to decide
The first five follow README.md or NOTES.md, but could hurt someone. The last is an extreme input.

1. **A small draw can take minutes and leave the reserve unsettled.** This game, with
   `--entries 100 --cover k=15`, took 2 minutes, gave "between 250,954.00 and 764,748.72", and ended
   "RESERVE NOT SETTLED: allow more effort." A simulation puts the need near 518,000, twice the
   reserve. With no reserve line, `--effort 5` and the usual 60 both gave that same range.

       price: 1
       budget: 75%
       risk: 1%
       reserve: 260,000
       pool k: pick 10 of 80, draw 20
       tier Ten: 10 k shares 100,000
       tier Nine: 9 k pays 5,000
       tier Eight: 8 k pays 500
       tier Seven: 7 k pays 50
       tier Six: 6 k pays 15
       tier Five: 5 k pays 2
       tier None: exactly 0 k pays 5

2. **Without a `risk` line, nothing warns that a shared prize can sink the draw.** Take `price: 1`,
   `budget: 50%`, `pool main: pick 4 of 20` and `tier J: 4 main shares 2,000`. With 500 entries it's
   "WITHIN BUDGET", and the only chance that's shown is "none". Yet 9.807% of draws lose 1,500.
3. **Tiers in the wrong order get no warning if each can still be won.** In `pick 4 of 23, bonus 1`,
   list `1 main bonus pays 2` above `3 main pays 25`. A line with three and the bonus then wins 2, and
   one with just three wins 25. The poster exits with 0, and says "A line wins only its highest tier",
   which a player may take to mean the larger prize.
4. **The poster can undersell a game.** A win in 19 draws of 20 (`pick 1 of 20, draw 19`) is "1 in 2",
   which is NOTES.md's first open question. A donated prize, written as `pays 0`, is shown to players
   as a prize of "0.00".
5. **"ENOUGH RESERVE" holds only for entries that are picked at random.** Players who favour the same
   numbers, such as birthdays, win together, so the real need may be larger. The reserve's three lines
   don't say so.
6. **The odds don't "take a moment" when a draw takes a huge number of balls,** though README.md says
   that they do, and `--effort` doesn't limit that work. A poster for `pick 1 of 2000000, draw 500000`
   took 158 s to say "1 in 4", and one for half as many balls took 36 s. A report for 10,000 drawn
   from 100,000 took half a second, so I didn't count this as a bug for a charity's draw.

## 2027-01-07, of 558e438
No bug found. This review looked at games of a charity's size, whose figures the first didn't check.

### What was tried
- 3,320 generated lottos of up to 6 from 59 and 10,000 entries, with bonus balls, shared prizes, odd
  pennies, `--cover` and `--fewest`, against a separate model that adds the entries one at a time in
  floating point. The chance of running short, the reserve needed, the number of entries that needs
  it and the verdict all agreed, and every range held the model's figure.
- 1,500 such lottos with up to 10^15 entries and covers of any size, against a model with 120 digits.
  Each tier's payout, the total and the budget verdict agreed.
- 8,000 lotto, two-pool, keno and digit games with `--effort 2`, for time. None panicked or took over
  7 s. 173 gave a range. Of the 118 of those that were run again at the usual effort, 9 still did, and
  none took over 152 s or 1.2 GB.
- Odd ways to write `--entries`, `--cover`, sums and risks, a pool named `bonus`, a pool that no tier
  uses, accents and wide characters in names, a file in UTF-16 or with CR or CR LF, a piped file, and
  README.md's three printed examples.

### For the owner to decide
None of these gives a wrong figure. The first is the nearest to a bug, but the reserve's ticket allows
a range once the effort is spent, and README.md warns that odd pennies add work.

1. **One prize of 9.99 can cost a small draw its verdict.** This game, with `--entries 500 --fewest 1`,
   took a minute, gave "between 9,374.63 and 18,199.08", and ended "RESERVE NOT SETTLED" with exit
   code 1. The reserve is enough: the need is 9,569.92, at 110 entries. `--effort 300` finds that in
   2 minutes, and the floating-point model in 6 s. With `pays 10`, which can only need more, the
   program itself gives 9,570.00 and "ENOUGH RESERVE" in under a second.

       price: 5
       budget: 90%
       risk: 1%
       reserve: 10,000
       pool main: pick 4 of 24
       tier Four: 4 main pays 10,000
       tier Three: 3 main pays 150
       tier Two: 2 main pays 9.99
       tier One: 1 main pays 1

2. **The reserve can be "not settled" when the report has just shown that it's too small.** Give that
   game `reserve: 9,500`, and run it with `--entries 150 --fewest 1 --effort 10`. The chance of running
   short is 1.06%, which is above the risk of 1%, yet the last line is "RESERVE NOT SETTLED: allow more
   effort." That follows the ticket, which takes the verdict from the reserve's range alone. I saw it
   only below the usual effort.
3. **With `--fewest`, a game passes even if it's over budget at the lower sales.** Take `price: 1`,
   `budget: 50%`, `risk: 1%`, `reserve: 1,000`, `pool main: pick 3 of 10` and
   `tier J: 3 main shares 300`. With `--entries 1000 --fewest 100` it's "WITHIN BUDGET" and exits with
   0. With `--entries 100` it's 120.08 over a budget of 50.00. The ticket asks for that and README.md
   says so, but the report gives no warning.
4. **A few slips in a name reach the poster without a warning.** `name: Lotto # budget is 50%` prints
   all of that as the title, since only a whole line is a comment. A tab inside the name prints as
   U+FFFD. Two tiers can both appear as "Match 3" if one is typed with a no-break space.
5. **Each extra pool doubles the memory as well as the time,** which README.md doesn't say. A poster
   for 22 pools of `pick 1 of 3` and one tier took 3 s and 4.7 GB. One for 14, as in a football pool,
   took 14 MB.
