# Reviews

## 2027-01-07, of 603fe6c
No bug found.

### What was tried
- About 149,000 generated small games, against a separate model that lists every entry and uses exact
  fractions. They had bonus balls, two pools, `--cover`, `--fewest`, free draws, shares above 100% and
  risks from 0% to 90%. The poster's odds, the budget line, both chances, the reserve needed, its
  verdict and the exit code all agreed.
- About 5,300 larger games with `--effort 1`, up to the largest sums and 9,223,372,036,854,775,807
  entries. None panicked, or took over 7 s or 120 MB. Their figures weren't checked.
- Games like Powerball, EuroMillions (13 shared tiers), keno, bingo and a raffle, for time and memory.
- The 24 cases in examples.jsonl and ticket.jsonl, which pass.
- Odd sums, percentages and names, repeated and refused options, a file that's empty, doubled, not
  UTF-8 or reached by a link, a poster read back as a game, and a full or closed output.

### For the owner to decide
The first five follow README.md or NOTES.md, but could hurt someone. The last is an extreme input.

1. **A small draw can take minutes and leave the reserve unsettled.** This game, with
   `--entries 100 --cover k=15`, took 2 minutes, gave "between 250,954.00 and 764,748.72", and ended
   "RESERVE NOT SETTLED: allow more effort." A simulation puts the need near 518,000, twice the
   reserve. With no reserve line, `--effort 5` and the usual 60 both gave that same range.

       price: 1
       budget: 75%
       risk: 1%
       reserve: 260,000
       pool k: pick 10 of 80, draw 20
       tier Ten: 10 k shares 100,000
       tier Nine: 9 k pays 5,000
       tier Eight: 8 k pays 500
       tier Seven: 7 k pays 50
       tier Six: 6 k pays 15
       tier Five: 5 k pays 2
       tier None: exactly 0 k pays 5

2. **Without a `risk` line, nothing warns that a shared prize can sink the draw.** Take `price: 1`,
   `budget: 50%`, `pool main: pick 4 of 20` and `tier J: 4 main shares 2,000`. With 500 entries it's
   "WITHIN BUDGET", and the only chance that's shown is "none". Yet 9.807% of draws lose 1,500.
3. **Tiers in the wrong order get no warning if each can still be won.** In `pick 4 of 23, bonus 1`,
   list `1 main bonus pays 2` above `3 main pays 25`. A line with three and the bonus then wins 2, and
   one with just three wins 25. The poster exits with 0, and says "A line wins only its highest tier",
   which a player may take to mean the larger prize.
4. **The poster can undersell a game.** A win in 19 draws of 20 (`pick 1 of 20, draw 19`) is "1 in 2",
   which is NOTES.md's first open question. A donated prize, written as `pays 0`, is shown to players
   as a prize of "0.00".
5. **"ENOUGH RESERVE" holds only for entries that are picked at random.** Players who favour the same
   numbers, such as birthdays, win together, so the real need may be larger. The reserve's three lines
   don't say so.
6. **The odds don't "take a moment" when a draw takes a huge number of balls,** though README.md says
   that they do, and `--effort` doesn't limit that work. A poster for `pick 1 of 2000000, draw 500000`
   took 158 s to say "1 in 4", and one for half as many balls took 36 s. A report for 10,000 drawn
   from 100,000 took half a second, so I didn't count this as a bug for a charity's draw.
