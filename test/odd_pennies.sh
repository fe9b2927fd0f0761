#!/bin/sh
# Runs the built program, $PROGRAM, on small draws whose odd pennies make each exact count long.
set -eu
. "$(dirname "$0")/helpers.sh"

cat > odd <<'END'
price: 5
budget: 90%
risk: 1%
reserve: 10,000
pool main: pick 4 of 24
tier Four: 4 main pays 10,000
tier Three: 3 main pays 150
tier Two: 2 main pays 9.99
tier One: 1 main pays 1
END

# The effort runs out on the reserve needed, but the chance of running short settles the verdict.
sed 's/reserve: 10,000/reserve: 9,500/' odd > thin
expect_line 1 'NOT ENOUGH RESERVE.' thin -n 150 --fewest 1 --effort 10
expect_text out 'reserve of 9,500.00: 1.06% (1 in 94.37).'
expect_line 0 'ENOUGH RESERVE.' odd -n 110 --effort 1

# This reserve is so near the need that the same effort can't settle it.
sed 's/reserve: 10,000/reserve: 9,565/' odd > near
expect_line 1 'at most 1%: between 9,562.00 and 9,570.00.' near -n 110 --effort 1
expect_text out 'takings: 6.072% (1 in 16.47).'
expect_text out '9,565.00: between 0.5803% and 1.03% (a higher --effort may narrow that).'
expect_last_line 'RESERVE NOT SETTLED: allow more effort.'

# The usual effort finds the reserve needed.
expect_line 0 '1 to 500 entries: 9,569.92, at 110 entries.' odd -n 500 --fewest 1
expect_last_line 'ENOUGH RESERVE.'

# Coarsely rounded prizes need 2,048 bits here. An exact count with that many wouldn't fit in memory.
cat > steep <<'END'
price: 2.50
budget: 90%
risk: 0.5%
pool main: pick 4 of 22
tier Four: 4 main pays 5,000
tier Three: 3 main pays 50
tier Two: 2 main pays 2.99
tier One: 1 main pays 1
END

expect_line 1 'at most 0.5%: 8,776.96.' steep -n 1000 --effort 20
