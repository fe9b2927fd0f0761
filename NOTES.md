# Notes

## Open questions about the spec
None.

## Rules that must always hold
1. A line wins one tier at most, and it's the highest that it qualifies for.
2. Every possible draw is counted once: the tiers' counts and the losing draws add up to all draws.
3. An entry with extra numbers wins just what its lines would win if they were played one by one.
4. Every warning is true, and none is missing. There's one for each tier that can never be won. There's
   also one for each pair of tiers where a line can win the first, whose fixed prize is above 0, and
   qualify for the later one, whose fixed prize is larger and can be won.
5. Rounding never flatters: no prize looks likelier, and no loss, payout or chance of harm smaller,
   than it is. It never changes the budget verdict, which comes from exact fractions.
6. The report and the poster take their odds from the same exact counts. Both always give the true
   odds of winning money, as "Any cash prize" or, if that row is absent, as "Any prize".
7. No row can be mistaken for another. A tier never has a summary row's name, or one that differs
   from another tier's only in spacing or invisible characters.
8. The reserve's three lines are true and agree with each other, whatever the rounding or the effort.
   - The reserve needed is the least that keeps the exact chance of running short within the risk at
     every number of entries asked about. If it's given as a range, that holds the true sum.
   - "ENOUGH RESERVE" and "NOT ENOUGH RESERVE" are never said wrongly, and a range agrees with them.
   - If the printed chance is surely above the risk, the reserve is not enough. If it's surely within
     the risk, and only one number of entries is asked about, the reserve is enough.
9. The poster shows nothing of the budget, the risk or the reserve.

## Other rules that a user would notice
### The file and the options
- When a tier's name is compared with another's or a summary row's, any Unicode space parts two words,
  and invisible characters are ignored. "Noprize" is another word, and is allowed, as "Match3" is
  beside "Match 3". A # that stands alone in the game's name is found in the same way.
- `--fewest` that equals `--entries` asks about only one number of entries.
- When `--poster` refuses options, it names each one that was given, before the game's file is read.

### The odds and the payout
- Every draw is equally likely. Each random entry picks its numbers evenly, and independently of
  the others, so two entries may hold the same numbers.
- Two draws differ if their main balls or their bonus balls do. So 6 of 49 with a bonus ball has
  43 times 13,983,816 draws, and the exact chances are the familiar ones.
- "Any cash prize" follows "Any prize" if any tier pays no money, even one that can never be won. For
  an entry, it counts the draws in which any line wins money, whatever the entry's best tier is.
- A tier that can never be won has odds of "never", and the report or the poster is still printed.
  Its warning comes before those about the tiers' order, which are sorted by the first tier and then
  by the later one.
- The budget is checked against the expected payout of all the entries, fixed and shared prizes
  together, and not against the worst case. A payout that equals the budget is within it.
- A shared prize is paid once, unrounded, if any line wins it. Otherwise it isn't paid, and doesn't
  roll over or down. One entry with extra numbers may win several shared prizes together.
- Each expected payout is rounded up to a penny by itself, so the rows may add up to more than the
  total.

### The two chances and the reserve
- Fixed prizes that equal the takings don't exceed them. Shared prizes don't count toward that chance,
  and it has no part in the verdict or the exit code.
- The draw runs short if the prizes exceed the takings plus the reserve by even a part of a penny.
  Equal isn't short, and a chance that equals the risk is within it.
- Either chance has at least four significant digits, less any trailing zeros, or is "less than 1 in
  a billion", "more than 99.99%" or a range. It's "none" or "100%" only when it's exactly so.
- With `--fewest`, each number of entries has its own takings, and so its own shares of them. If no
  number needs a reserve, the one that's named is the fewest.
- If the effort is spent when the sum is known but the number of entries that needs it isn't, the
  reserve needed is a range whose two ends are the same.
