#!/bin/sh
# Runs the built program, $PROGRAM, on games of a real size. The chances that are marked "checked"
# were also worked out separately, by adding up the entries one at a time in floating point.
set -eu
. "$(dirname "$0")/helpers.sh"

write_lotto
expect_line 0 'takings: 0.4282% (1 in 233.5).' lotto -n 10000  # checked
expect_line 0 'takings: less than 1 in a billion.' lotto -n 9223372036854775807
expect_line 0 'which plays 38,760 lines' lotto -n 100 --cover main=20

# An entry with every number is paid the same in any draw: 1 jackpot, and then 6, 252, 13,545 and
# 246,820 fixed prizes, which come to 8,203,000. The jackpot is 20% of 27,967,632.
expect_line 0 '13,796,526.40' lotto -n 1 --cover main=49

# Most lines win, and some win less than they cost, which is the hardest case for the precision.
cat > keno <<'END'
price: 1
budget: 75%
pool keno: pick 10 of 80, draw 20
tier Ten: 10 keno pays 100,000
tier Nine: 9 keno pays 5,000
tier Eight: 8 keno pays 500
tier Seven: 7 keno pays 50
tier Six: 6 keno pays 15
tier Five: 5 keno pays 2
tier Three: 3 keno pays 0.50
tier Two: 2 keno pays 0.25
tier None: exactly 0 keno pays 5
END

expect_line 1 'takings: 19.03% (1 in 5.254).' keno -n 1000  # checked
expect_line 1 'takings: 20.13% (1 in 4.968).' keno -n 10000
expect_line 1 '3,535,316,142,212,174,320' keno -n 10 --cover keno=20

# Ten is 1 in 8,911,711.18. The game is over its budget, which a poster doesn't check.
expect_line 0 '1 in 8,911,712' keno --poster

# This chance is exactly 50%, and would take minutes to settle.
printf 'price: 1\nbudget: 100%%\npool main: pick 1 of 2\ntier Win: 1 main pays 2\n' > coin
expect_line 0 'takings: between 49.99% and 50.01% (a higher --effort' coin -n 1000001 --effort 5

cat > shared <<'END'
price: 1.00
budget: 50%
risk: 0.1%
pool main: pick 6 of 49, bonus 1
tier Six: 6 main shares 25,000
tier Bonus: 5 main and 1 main bonus pays 2,000
tier Five: 5 main pays 250
tier Four: 4 main pays 25
tier Three: 3 main pays 5
END

expect_line 1 '20,000 entries: 12,244.00, at 14,031 entries.' shared -n 20000 --fewest 1000
expect_line 1 ': 12,244.00, at 14,031 entries.' shared -n 9223372036854775807 --fewest 1

# The need is about 10,002,349,611, by the normal distribution, and is far too long a count.
write_coin_with_reserve() {
  printf 'price: 1\nbudget: 200%%\nrisk: 1%%\nreserve: %s\n' "$1" > coin
  printf 'pool main: pick 1 of 2\ntier Win: 1 main pays 2.02\n' >> coin
}

write_coin_with_reserve 0
expect_line 1 '1%: between ' coin -n 1000000000000 --effort 1
expect_last_line 'NOT ENOUGH RESERVE.'

write_coin_with_reserve 10,002,349,611
expect_line 1 '1%: between ' coin -n 1000000000000 --effort 1
expect_last_line 'RESERVE NOT SETTLED: allow more effort.'

write_coin_with_reserve 11,000,000,000
expect_line 0 '1%: between ' coin -n 1000000000000 --effort 1
expect_last_line 'ENOUGH RESERVE.'
