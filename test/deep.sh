#!/bin/sh
# Runs recursions up to the limit on depth, and past it, through the built program, $PROGRAM.
set -eu

# Runs the script on standard input under the name $1. Checks its exit code, all that it prints, and
# the first line of its report.
expect_run() {
  cat > "$1"
  code=0
  timeout 30 "$PROGRAM" -q "$1" > out 2> err || code=$?
  got="$code | $(cat out) | $(head -n 1 err)"
  [ "$got" = "$2 | $3 | $4" ] || { echo "$1: expected $2 | $3 | $4, but got $got"; exit 1; }
}

too_deep='this recursion goes too deep'

# The last call of sum(1999998) has its `if` and its `==` waiting, which makes exactly 2,000,000.
# These two end by themselves, so they go first: with no limit, the later ones take all the memory.
expect_run sum.flea 4 1999997000001 "sum.flea:1:47: $too_deep" <<'END'
fn sum(n: Int) -> Int = if n == 0 then 0 else n + sum(n - 1)
print sum(1999998)
print sum(1999999)
END

expect_run mixed.flea 4 1999997000001 "mixed.flea:1:35: $too_deep" <<'END'
fn sum(n) = if n == 0 then 0 else n + again(n - 1)
fn again(n: Int) -> Int = sum(n) as Int as Any
print sum(1999998)
print sum(1999999)
END

expect_run days.flea 4 3 "days.flea:1:56: $too_deep" <<'END'
fn days(price: Int) -> Int = if price == 0 then 0 else 1 + days(price - 3)
print days(9)
print days(10)
END
diff - err <<'END'
days.flea:1:56: this recursion goes too deep
  1 | fn days(price: Int) -> Int = if price == 0 then 0 else 1 + days(price - 3)
    |                                                        ^^^^^^^^^^^^^^^^^^^
END

# The report shows the recursion, and not the helper that was running.
expect_run total.flea 4 5 "total.flea:3:15: $too_deep" <<'END'
fn tax(price) = price / 5 + 1
fn fee(price: Int) -> Int = 2 + tax(price)
fn total(n) = fee(n) + total(n - 1)
print fee(10)
print total(3)
END

expect_run tie.flea 4 '' "tie.flea:2:27: $too_deep" <<'END'
fn seller(n) = 1 + buyer(n)
fn buyer(n: Int) -> Int = 2 + seller(n)
print buyer(0)
END

# Tail calls leave nothing waiting.
expect_run rounds.flea 0 7 '' <<'END'
fn seller(n: Int) -> Int = if n == 0 then 7 else let left = n - 1 in buyer(left)
fn buyer(n) = seller(n)
print seller(2100000)
END
