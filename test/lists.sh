#!/bin/sh
# Runs long, deep and wide lists and records through the built program, $PROGRAM.
set -eu
. "$(dirname "$0")/helpers.sh"

# Prints a printf format once for each number from $2 down to 1.
count_down() {
  awk -v format="$1" -v count="$2" 'BEGIN { for (i = count; i > 0; i--) printf format, i }'
}

cat > script <<'END'
fn stock(n, stall) = if n == 0 then stall else stock(n - 1, [{name: "cup", price: n}, ..stall])
fn seller(stall: [{price: Int}], sum: Int) -> Int =
  if empty(stall) then sum else buyer(rest(stall), sum + first(stall).price)
fn buyer(stall, sum) = seller(stall, sum)
print buyer(stock(200000, []), 0)
END
expect_last_line 20000100000 'a long list that crosses a boundary for each item'

cat > script <<'END'
fn typed(sale: {rules: [fn(Int) -> Int]}, n: Int) -> Int =
  if n == 0 then 0 else first(sale.rules)(1) + untyped(sale, n - 1)
fn untyped(sale, n) = typed(sale, n)
print untyped({rules: [fn(price) => price]}, 300000)
END
expect_last_line 300000 'a record that is read on each of many round trips'

{
  echo 'fn typed(r: {f7: Int}, n: Int) -> Int = if n == 0 then r.f7 else untyped(r, n - 1)'
  echo 'fn untyped(r, n) = typed(r, n)'
  echo 'let wide = {'; count_down 'f%d: 7, ' 200000; echo 'last: 0}'
  echo 'print untyped(wide, 500000)'
} > script
expect_last_line 7 'a wide record that crosses a boundary many times'

{
  echo 'let wide = {'; count_down 'f%d: 7, ' 100000; echo 'last: 0}'
  echo 'print wide as {'; count_down 'f%d: Int, ' 100000; echo 'last: Int} as Any'
  echo 'as {'; count_down 'f%d: Int, ' 100000; echo 'last: Any} == wide'
} > script
expect_last_line true 'a wide type'

{ echo 'let x = 1 print ['; count_down 'x, "%d", ' 200000; echo '..[]] == []'; } > script
expect_last_line false 'a long written list'

{
  echo 'print let wide = [{'; count_down 'f%d: 7, ' 100000; echo 'last: 7}] in first(first([wide,'
  count_down '[], if %d > 0 then wide else [], ' 100000; echo '[]])).last'
} > script
expect_last_line 7 'many empty lists that take a wide type'

cat > script <<'END'
fn upto(n, xs) = if n == 0 then xs else upto(n - 1, [n, ..xs])
let xs: [Int] = upto(2500000, [])
print xs == upto(2500000, []) and show(xs) != show(rest(xs))
END
expect_last_line true 'showing and comparing a long list'

cat > script <<'END'
fn stock(n: Int) -> [{name: Text, price: Int}] =
  if n == 0 then [] else [{name: "cup", price: n}, ..stock(n - 1)]
fn total(stall: [{name: Text, price: Int}]) -> Int =
  if stall == [] then 0 else first(stall).price + total(rest(stall))
fn count(stall, none, n) = if none != stall then count(rest(stall), none, n + 1) else n
print [total(stock(100000)), count(stock(100000), [], 0)]
END
expect_last_line '[5000050000, 100000]' 'loops that compare a long list with an empty one'

cat > script <<'END'
fn nest(n, x) = if n == 0 then x else nest(n - 1, [{a: x}])
print if nest(1100000, 0) == nest(1100000, 0) then nest(1100000, 0) else false
END
expect_last_line "$(count_down '[{a: ' 1100000)0$(count_down '}]' 1100000)" 'a deep value'

# This nests almost as deep as is allowed.
deep_type="$(count_down '[{a: ' 995)fn(Int) -> Int$(count_down '}]' 995)"
deep_value="$(count_down '[{a: ' 995)fn(x) => x$(count_down '}]' 995)"
echo "let x: $deep_type = $deep_value print show(x as Any as $deep_type as Any) != \"\"" > script
expect_last_line true 'a deep type'

{
  echo 'let wide: {'; count_down 'f%d: fn(Int) -> Int, ' 100000; echo 'last: Int} = {'
  count_down 'f%d: halve, ' 100000; echo 'last: 7}'
  echo 'fn halve(price: Int) -> Int = price / 2'
  echo 'fn last(r: {last: Int}) -> Int = r.last'
  echo 'print last(wide)'
} > script
expect_last_line 7 'a wide record whose functions are left out'

fewer_type="$(count_down '[{a: ' 995){b: Int}$(count_down '}]' 995)"
more_type="$(count_down '[{a: ' 995){b: Int, c: fn(Int) -> Int}$(count_down '}]' 995)"
more_value="$(count_down '[{a: ' 995){b: 1, c: fn(x: Int) => x}$(count_down '}]' 995)"
echo "let x: $more_type = $more_value let y: $fewer_type = x print show(y) == show(x)" > script
expect_last_line true 'a function that is left out deep inside'

# Each record hides the one before, so the first only gets to untyped code if the last does.
awk 'BEGIN {
  print "let v0: {f0: Int} = {f0: 1, rule: fn(price: Int) => price}"
  for (i = 1; i <= 50000; i++) printf "let v%d: {f%d: Int} = {f%d: 7, before: v%d}\n", i, i, i, i - 1
  print "print v50000.f50000"
}' > script
expect_last_line 7 'many shapes of record that are sealed'

echo 'let untyped = v50000' >> script
expect_left_out 1:21 50003:15 'many shapes of record that get to untyped code'

{
  echo 'print wide as {'; count_down 'k%d: Int, ' 50000; echo 'last: Int} == kept'
  echo 'let untyped = kept'
  echo 'fn halve(price: Int) -> Int = price / 2'
  echo 'let kept: {'; count_down 'k%d: Int, ' 50000; echo 'last: Int} = wide'
  echo 'let wide: {'; count_down 'f%d: fn(Int) -> Int, ' 50000; count_down 'k%d: Int, ' 50000
  echo 'last: Int} = {'; count_down 'f%d: halve, ' 50000; count_down 'k%d: 7, ' 50000
  echo 'last: 7}'
} > script
expect_left_out 1:7 3:15 'a wide shape of record that gets to untyped code'
