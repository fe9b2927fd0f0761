#!/bin/sh
# Tests the output and exit codes of the built program, $PROGRAM.
set -eu
. "$(dirname "$0")/helpers.sh"

write_lotto
expect_line 0 '1 in 13,983,816.00' lotto --entries 10000

expect_line 0 '1 in 55,492' lotto --poster

expect_exit 2 "$PROGRAM" missing --entries 1
expect_text err 'no such file or folder'

expect_line 0 usage --help

sed 's/50%/40%/; s/pays 25$/pays 50/' lotto > generous
expect_line 1 'OVER BUDGET' generous --entries 10000

# Whatever was to be printed, losing it gives exit code 3.
for arguments in 'lotto -n 1' 'generous -n 1' 'lotto --poster' --help -h 'lotto -n 1 --help'; do
  expect_exit 3 sh -c '"$PROGRAM" "$@" >&-' sh $arguments
  expect_text err 'the output is incomplete'
  if [ -w /dev/full ]; then
    expect_exit 3 sh -c '"$PROGRAM" "$@" > /dev/full' sh $arguments
    expect_text err 'the output is incomplete'
  fi
done
