# Notes

## Open questions about the spec
- SPEC.md gives no language. Scripts are written in a small one of our own, with numbers, truth
  values, text and functions. It has no lists or records. Do the real listing scripts need them? A
  list would have to be checked as its items are read, since two checks of a whole list can blame
  another boundary once they're merged.
- How hard should the compiler look for checks that can't fail? It goes by types alone. It doesn't
  follow values, so `x + x` checks an untyped `x` twice. It also keeps the test of a result that no
  call can reach: with `fn f(a: Int) = a`, `f as Any as fn(Text) -> Int` refuses every argument, and
  still has one. Dropping more would change no run, only the explicit program.
- Should `print if sold then 40 else "free"` always be allowed? Today it's accepted while any
  definition is untyped, so giving the last one its types gets this line rejected. Writing
  `40 as Any` mends it. If it were always allowed, a fully typed script could get checks from a
  `print` that mixes a function with something else.
- Should a run have a limit on its depth? It has none, so `fn f(n) = 1 + f(n)` takes about half a
  gigabyte a second until memory runs out, and nothing points at the script. A limit would stop it
  with exit code 4 and a place, but would also stop a correct script that goes deeper.

## Rules that must always hold
1. Typed code never operates on a value of the wrong type.
2. Fully typed code gets no checks.
3. Merging checks, and dropping those that can't fail, changes neither the result nor the boundary
   that's blamed.
4. A failure points at the boundary that broke its promise, and never blames the typed side of it.
5. Passing a function back and forth never piles up wrappers without limit.

## Other rules
- A use whose two types can't agree, such as a Text for an Int, is rejected before the script runs.
  One that goes through `Any` is never rejected, even if its check is sure to fail.
- A function takes its arguments one at a time, and has at least one. `f(a, b)` is `f(a)(b)`, so `a`
  is checked before `b` is worked out, and `f(a)` alone gives a function.
- When an `if` or a `let` is used as a type, the boundary is at the branch or the body that gives
  the value. One that's called is a boundary as a whole.
- If nothing asks for a type and its branches differ, an `if` is `Any`, and each whole branch is a
  boundary. Branches that can't agree are then rejected in a definition whose head has no `Any`, and
  in a `print` once no definition's head has one.
- A name at the top of the script is defined once, and can be used anywhere in it. Functions are
  defined first. Using a `let` before it has run stops the script, with exit code 4.
- `==`, `!=`, `show` and `print` take a value as it is, with no check. Untyped values of different
  kinds are unequal. Comparing a function is rejected if the types show it, and otherwise stops the
  script. A function is shown as `<function>`.
- An Int has 64 bits, and overflow stops the script. `/` rounds toward zero, and `%` has the sign of
  its left side. `and` and `or` skip their right side when the left one settles the answer. A
  number is read without its sign, so the smallest Int is written `-9223372036854775807 - 1`.
- A line ends at LF or CR LF. A lone CR doesn't end a comment.
- Only one mistake in a script is reported. A bad character, number or text comes first, wherever it
  is, then a mistake of grammar, then a name that's defined twice, and then the first of the rest.
- Expressions and types nest 2,000 levels deep at most, where each operator in a chain is a level.
  That keeps the compiler within its stack. A run has no limit on its time or its depth, so a
  recursion that never ends, and isn't a tail call, goes on until memory runs out. A call on the
  right of `and` or `or` isn't a tail call.
- The explicit program is for reading. It leaves out comments and `as`, and `check<…>` can't be
  written in a script. Nor can `\u{1b}`, which is how it and a report show a control character or a
  direction mark in a text. What the script itself prints is left as it is.
