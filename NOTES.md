# Notes

## Open questions about the spec
Each has the answer that the program gives today.
- **What is checked against the budget?** The expected payout of all the entries, fixed and shared
  prizes together. It isn't the worst case. A payout that equals the budget is within it.
- **Which tier is the highest?** The one that's listed first, whatever it pays. A rule such as
  "3 main" means at least 3, so a tier that's listed too early takes the winners of later ones.
- **What happens to a shared prize that nobody wins?** It isn't paid, and doesn't roll over or down.
- **Can one run mix kinds of entry?** No. All of its entries cover as many numbers as each other.

## Rules that must always hold
1. A line wins one tier at most, and it's the highest that it qualifies for.
2. Every possible draw is counted once: the tiers' counts and the losing draws add up to all draws.
3. An entry with extra numbers wins just what its lines would win if they were played one by one.
4. If a tier can never be won, I'm told, and I'm never told that of a tier that can.
5. The budget verdict comes from exact fractions. Rounding never changes it.
6. Rounding never flatters: no prize looks likelier, and no payout or risk smaller, than it is.

## Other rules that a user would notice
- Every draw is equally likely. Each random entry picks its numbers evenly, and independently of
  the others, so two entries may hold the same numbers.
