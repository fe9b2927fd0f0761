# Notes

## Open questions about the spec
None.

## Rules that must always hold
1. A line wins one tier at most, and it's the highest that it qualifies for.
2. Every possible draw is counted once: the tiers' counts and the losing draws add up to all draws.
3. An entry with extra numbers wins just what its lines would win if they were played one by one.
4. If a tier can never be won, I'm told, and I'm never told that of a tier that can.
5. The budget verdict comes from exact fractions. Rounding never changes it.
6. Rounding never flatters: no prize looks likelier, and no loss, payout or risk smaller, than it is.
7. The report and the poster always give the true odds of winning money, as "Any cash prize" or, if
   that row is absent, as "Any prize". They never look better than they are.
8. No tier's row has the name of a summary row.
9. The reserve needed, when it's one sum, keeps the exact chance of running short within the risk at
   every number of entries asked about, and no smaller reserve does. When it's a range, that holds the
   true sum.
10. I'm never told "ENOUGH RESERVE" or "NOT ENOUGH RESERVE" wrongly, whatever the rounding or the
    effort.
11. The poster's odds come from the same exact counts as the report's.
12. The poster shows nothing of the budget, the risk or the reserve.
13. I'm warned of every pair of tiers where a line can win the first, whose fixed prize is above 0,
    and qualify for the later one, whose fixed prize is larger and can be won. I'm warned of no other
    pair.
14. No two tiers' names differ only in spacing or invisible characters.
15. The reserve's three lines never contradict each other. If the printed chance is surely above the
    risk, the reserve is not enough. If it's surely within the risk, and only one number of entries is
    asked about, the reserve is enough. A range for the reserve needed agrees with the verdict.

## Other rules that a user would notice
- The budget is checked against the expected payout of all the entries, fixed and shared prizes
  together, and not against the worst case. A payout that equals the budget is within it.
- The highest tier is the one that's listed first, whatever it pays. A rule such as "3 main" means
  at least 3, so a tier that's listed too early takes the winners of later ones.
- Warnings about the tiers' order are sorted by the first tier, and then by the later one.
- A shared prize that nobody wins isn't paid, and doesn't roll over or down.
- Once the effort is spent, a range is an acceptable chance of a shortfall, even a wide one.
- All of a run's entries cover as many numbers as each other.
- Every draw is equally likely. Each random entry picks its numbers evenly, and independently of
  the others, so two entries may hold the same numbers.
- Two draws differ if their main balls or their bonus balls do. So 6 of 49 with a bonus ball has
  43 times 13,983,816 draws, and the exact chances are the familiar ones.
- Fixed prizes that equal the takings don't exceed them. Shared prizes don't count toward that chance,
  and it has no part in the verdict or the exit code.
- That chance, like the chance of running short, has at least four significant digits, less any
  trailing zeros, or is "less than 1 in a billion", "more than 99.99%" or a range. It's "none" or
  "100%" only when it's exactly so.
- We run short when all the prizes paid exceed the takings plus the reserve, by even a part of a penny.
  Equal isn't short, and a chance that equals the risk is within it.
- A shared prize is paid once, unrounded, if any line wins it. One entry with extra numbers may win
  several shared prizes together.
- With `--fewest`, each number of entries has its own takings, and so its own shares of them. If no
  number needs a reserve, the one that's named is the fewest.
- If the effort is spent when the sum is known but the number of entries that needs it isn't, the
  reserve needed is a range whose two ends are the same.
- `--fewest` that equals `--entries` asks about only one number of entries.
- A poster is still printed if a tier can never be won, and that tier's odds are "never". The warning
  goes to standard error, since it isn't for the players, and the exit code is 1.
- `--poster` refuses `--entries`, `--fewest`, `--cover` and `--effort` even with their usual values,
  as in `--effort 60`. The message names each one that was given, before the game's file is read.
- A `reserve` line needs a `risk` line even if it's 0.
- Each expected payout is rounded up to a penny by itself, so the rows may add up to more than the
  total. A shared prize isn't rounded when it's divided among its winners.
- Money has at most two decimal places, and a percentage four. Commas may only separate thousands,
  so 1,50 and 1.000 are refused. A price or a prize may be 0, and a percentage may be above 100.
- A bare `0 main` is refused, since it could mean exactly 0 or at least 0.
- A rule that asks for more matches than there can be is flagged as never won, and isn't refused.
- Two pools, or two tiers, can't have the same name. A comment is a whole line that begins with #.
- When a tier's name is compared with another's or a summary row's, any Unicode space parts two words,
  and invisible characters are ignored. "Noprize" is another word, and is allowed, as "Match3" is
  beside "Match 3". A # that stands alone in the game's name is found in the same way.
- Lines end with LF or CR LF. Any other line break inside one is refused, even in a comment.
