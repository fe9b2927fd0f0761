# What the scripts in this folder share. Each of them starts in an empty folder, with the built
# program's path in $PROGRAM.

# expect_exit CODE COMMAND...
# Runs a command, saves what it prints in the files out and err, and checks its exit code.
expect_exit() {
  expected_code=$1
  shift
  code=0
  "$@" > out 2> err || code=$?
  if [ "$code" != "$expected_code" ]; then
    echo "$*: expected exit code $expected_code, but got $code: $(tail -n 2 out) $(cat err)"
    exit 1
  fi
}

# expect_text FILE TEXT
expect_text() {
  grep -qF -- "$2" "$1" || { echo "expected '$2' in $1, but got: $(cat "$1")"; exit 1; }
}

# expect_line CODE TEXT ARGUMENTS...
# Runs the program, and checks its exit code and that it prints the text.
expect_line() {
  line_code=$1
  line_text=$2
  shift 2
  expect_exit "$line_code" "$PROGRAM" "$@"
  expect_text out "$line_text"
}

# expect_last_line TEXT
# Checks the whole of the last line that the latest run printed.
expect_last_line() {
  [ "$(tail -n 1 out)" = "$1" ] || { echo "expected '$1', but got: $(tail -n 2 out)"; exit 1; }
}

write_lotto() {
  cat > lotto <<'END'
price: 2
budget: 50%
pool main: pick 6 of 49, bonus 1
tier Six: 6 main shares 20%
tier Bonus: 5 main and 1 main bonus pays 50,000
tier Five: 5 main pays 1,500
tier Four: 4 main pays 100
tier Three: 3 main pays 25
END
}
