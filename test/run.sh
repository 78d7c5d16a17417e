#!/bin/sh
# Tests the output and exit codes of the built program, $PROGRAM. It runs in an empty folder.
set -eu

# Runs a command, saves what it prints in the files out and err, and checks its exit code.
expect_exit() {
  expected_code=$1
  shift
  code=0
  "$@" > out 2> err || code=$?
  if [ "$code" != "$expected_code" ]; then
    echo "$*: expected exit code $expected_code, but got $code: $(cat err)"
    exit 1
  fi
}

expect_text() {
  grep -qF -- "$2" "$1" || { echo "expected '$2' in $1, but got: $(cat "$1")"; exit 1; }
}

printf 'let x = 1\nprint x + 1\n' > script
expect_exit 0 "$PROGRAM" script
expect_text out 'print check<Int#1>(x) + 1'

printf 'let x = "1"\nprint x + 1\n' > script
expect_exit 1 "$PROGRAM" script
expect_text err 'script:2:7: check #1 failed'

printf 'print 1 / 0' > script
expect_exit 4 "$PROGRAM" script

printf 'print 1 +' > script
expect_exit 3 "$PROGRAM" script
expect_text err 'script:1:10: expected an expression'

# Output that's lost is a failure, whether it's the explicit program or what the script prints.
printf 'print 1' > script
if [ -w /dev/full ]; then
  for option in --no-run --quiet; do
    expect_exit 2 sh -c '"$PROGRAM" "$1" script > /dev/full' sh "$option"
    expect_text err 'the output is incomplete'
  done
fi

expect_exit 2 "$PROGRAM" missing
expect_text err 'no such file or folder'

expect_exit 0 "$PROGRAM" --help
expect_text out usage
