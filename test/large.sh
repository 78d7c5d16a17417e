#!/bin/sh
# Runs long, deep and large scripts through the built program, $PROGRAM.
set -eu
. "$(dirname "$0")/helpers.sh"

repeat() {
  awk -v text="$1" -v count="$2" 'BEGIN { for (i = 0; i < count; i++) printf "%s", text }'
}

cat > script <<'END'
fn typed(rule: fn(Int) -> Int, n: Int) -> Int = if n == 0 then rule(40) else untyped(rule, n - 1)
fn untyped(rule, n) = typed(rule, n)
print typed(fn(price) => price / 2, 2000000)
END
expect_last_line 20 'two million round trips'

cat > script <<'END'
fn sum(n) = if n == 0 then 0 else n + sum(n - 1)
print sum(1000000)
END
expect_last_line 500000500000 'a million calls deep'

cat > script <<'END'
fn chain(n, next) = if n == 0 then next else chain(n - 1, fn(x) => next(x + 1))
let million = chain(1000000, fn(x) => x)
print million(0)
END
expect_last_line 1000000 'a chain of a million functions'

awk 'BEGIN {
  print "fn f0(a, b) = a + b"
  for (i = 1; i <= 20000; i++) printf "fn f%d(a: Int, b) -> Int = f%d(b, a + 1)\n", i, i - 1
  print "print f20000(0, 0)"
}' > script
expect_last_line 20000 'twenty thousand functions'

# No kind of statement may take time for all that comes before it, in the script or on its line.
{ printf 'let x = 1 let notes = "'; repeat 'lamp, radio, table; ' 2000000; printf '"'; } > start
for separator in '\n' ' '; do
  for statement in 'print x + x' 'let v%d: Int = x + x' 'fn f%d(a, g) -> Int = g(a)'; do
    {
      cat start
      awk "BEGIN { for (i = 0; i < 100000; i++) printf \"$separator$statement\", i }"
      echo ' print 7'
    } > script
    expect_last_line 7 "'$statement' many times, with '$separator' between"
  done
done

# Each of these nests almost as deep as is allowed.
{ echo 'let x = 1 print'; repeat '(' 1990; echo x; repeat ')' 1990; } > script
expect_last_line 1 'parentheses'

{ echo 'let x = 1 print x'; repeat ' + x' 1990; } > script
expect_last_line 1991 'a long sum'

{ echo 'let x = 1 let f = fn(a) => a print'; repeat 'f(' 1990; echo x; repeat ')' 1990; } > script
expect_last_line 1 'calls'

{ echo 'let x = false fn f(a) ='; repeat 'if x then 0 else ' 1990; echo 'a print f(7)'; } > script
expect_last_line 7 'branches'

deep_type="$(repeat 'fn(' 1990)Int$(repeat ') -> Int' 1990)"
echo "let f: $deep_type = fn(x) => 1 print f as Any as $deep_type" > script
expect_last_line '<function>' 'a type'
