#!/bin/sh
# Checks that $PROGRAM finishes on games whose chance or reserve is hard to find. It takes a
# few minutes, so the gate doesn't run it: PROGRAM=$PWD/tmp/main slow/hard_chances.sh
set -e
folder=$(mktemp -d)
trap 'rm -r "$folder"' EXIT
cd "$folder"

expect_chance() {
  expected=$1
  shift
  code=0
  STET_MEMORY=2G timeout 200 "$PROGRAM" "$@" > out || code=$?
  if [ "$code" != 0 ] || ! grep -qF -- "exceed the takings: $expected" out; then
    echo "$*: expected '$expected', but got exit code $code and: $(tail -n 1 out)"
    exit 1
  fi
}

# The odd penny leaves hundreds of millions of totals to count.
cat > odd <<'END'
price: 2
budget: 50%
pool main: pick 6 of 49, bonus 1
tier Six: 6 main pays 1,000,000
tier Bonus: 5 main and 1 main bonus pays 50,000
tier Five: 5 main pays 1,500
tier Four: 4 main pays 100
tier Three: 3 main pays 24.99
END

expect_chance 'between 0.0003' odd -n 3000000

# The chance is exactly 50%, which only a count with a million bits could tell.
cat > coin <<'END'
price: 1
budget: 100%
pool main: pick 1 of 2
tier Win: 1 main pays 2
END

expect_chance 'between 49.99% and 50.01%' coin -n 1000001

# The odd penny makes each count of this range long, so the search uses up its effort.
(cat odd; echo 'risk: 0.1%') > risky
code=0
STET_MEMORY=2G timeout 200 "$PROGRAM" risky -n 20000 --fewest 1000 > out || code=$?
if [ "$code" != 1 ] || ! grep -qF 'with 1,000 to 20,000 entries: between ' out; then
  echo "risky: expected a range, but got exit code $code and: $(tail -n 2 out)"
  exit 1
fi
