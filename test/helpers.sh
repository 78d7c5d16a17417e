# What large.sh and lists.sh share. This file has no #!, so it isn't run as a test.
#
# Each helper runs the file `script`, and takes what that's a test of as its last argument. A script
# takes a few seconds at most, so only time that grows faster than the script or its values should
# reach the limit.

fail() {
  echo "$1" | cut -c 1-200
  exit 1
}

# Checks the exit code, and leaves what's printed in the files out and err.
expect_exit_code() {
  code=0
  timeout 30 "$PROGRAM" script > out 2> err || code=$?
  [ "$code" = "$1" ] || fail "$2: expected exit code $1, but got $code: $(head -n 1 err)"
}

# Checks that the script runs to its end, and the last line of the output.
expect_last_line() {
  expect_exit_code 0 "$2"
  last=$(tail -n 1 out)
  [ "$last" = "$1" ] || fail "$2: expected $1, but got $last"
}

# Checks that the script is rejected for leaving out a function at the line and column $1, because
# of the use at $2.
expect_left_out() {
  expect_exit_code 3 "$3"
  grep -q "^script:$1: .* leaves out a function" err || fail "$3: nothing is left out at $1"
  grep -q "^script:$2: this is where" err || fail "$3: the cause isn't at $2"
}
