// A pricing rule goes back and forth between typed and untyped code a million times. It ends up
// with one wrapper, and the run needs no more memory than a single round does.
fn seller(rule: fn(Int) -> Int, rounds: Int) -> Int =
  if rounds == 0 then rule(40) else buyer(rule, rounds - 1)

fn buyer(rule, rounds) = seller(rule, rounds)

print seller(fn(price) => price - 5, 1000000)

// Checks in a row become one, and one that can't fail is dropped.
let deposit = 10
print deposit as Int as Any as Int
print seller as Any as fn(fn(Int) -> Int, Int) -> Int
