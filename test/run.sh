#!/bin/sh
# Tests the output and exit codes of the built program, $PROGRAM. It runs in an empty folder.
set -e
set -u

# Runs a command, saves what it prints in the files out and err, and checks its exit code.
expect_exit() {
  expected_code=$1
  shift
  code=0
  "$@" > out 2> err || code=$?
  if [ "$code" != "$expected_code" ]; then
    echo "$*: expected exit code $expected_code, but got $code: $(cat err)"
    exit 1
  fi
}

expect_text() {
  grep -qF -- "$2" "$1" || { echo "expected '$2' in $1, but got: $(cat "$1")"; exit 1; }
}

cat > lotto <<'END'
price: 2
budget: 50%
pool main: pick 6 of 49, bonus 1
tier Six: 6 main shares 20%
tier Bonus: 5 main and 1 main bonus pays 50,000
tier Five: 5 main pays 1,500
tier Four: 4 main pays 100
tier Three: 3 main pays 25
END

expect_exit 0 "$PROGRAM" lotto --entries 10000
expect_text out '1 in 13,983,816.00'

expect_exit 0 "$PROGRAM" lotto --poster
expect_text out '1 in 55,492'

expect_exit 2 "$PROGRAM" missing --entries 1
expect_text err 'no such file or folder'

expect_exit 0 "$PROGRAM" --help
expect_text out usage

sed 's/50%/40%/; s/pays 25$/pays 50/' lotto > generous
expect_exit 1 "$PROGRAM" generous --entries 10000
expect_text out 'OVER BUDGET'

# Whatever was to be printed, losing it gives exit code 3.
for arguments in 'lotto -n 1' 'generous -n 1' 'lotto --poster' --help -h 'lotto -n 1 --help'; do
  expect_exit 3 sh -c '"$PROGRAM" "$@" >&-' sh $arguments
  expect_text err 'the output is incomplete'
  if [ -w /dev/full ]; then
    expect_exit 3 sh -c '"$PROGRAM" "$@" > /dev/full' sh $arguments
    expect_text err 'the output is incomplete'
  fi
done
