# Notes

## Open questions about the spec
- SPEC.md gives no language. Scripts are written in a small one of our own, with numbers, truth
  values, text and functions. It has no lists or records. Do the real listing scripts need them? A
  list would have to be checked as its items are read, since two checks of a whole list can blame
  another boundary once they're merged.
- How hard should the compiler look for checks that can't fail? It goes by types alone. It doesn't
  follow values, so `x + x` checks an untyped `x` twice.

## Rules that must always hold
1. Typed code never operates on a value of the wrong type.
2. Fully typed code gets no checks.
3. Merging checks, and dropping those that can't fail, changes neither the result nor the boundary
   that's blamed.
4. A failure points at the boundary that broke its promise, and never blames the typed side of it.
5. Passing a function back and forth never piles up wrappers without limit.

## Other rules
- A use whose two types can't agree, such as a Text for an Int, is rejected before the script runs.
  One that goes through `Any` is never rejected, even if its check is sure to fail.
- A function takes its arguments one at a time, and has at least one. `f(a, b)` is `f(a)(b)`, so `a`
  is checked before `b` is worked out, and `f(a)` alone gives a function.
- When an `if` or a `let` is used as a type, the boundary is at the branch or the body that gives
  the value. If nothing asks for a type and the branches differ, the `if` is `Any`. Branches that
  can't agree are then rejected in a definition whose head has no `Any`, and in a `print` once no
  definition's head has one.
- A name at the top of the script is defined once, and can be used anywhere in it. Functions are
  defined first. Using a `let` before it has run stops the script, with exit code 4.
- `==`, `!=`, `show` and `print` take a value as it is, with no check. Untyped values of different
  kinds are unequal. Comparing a function is rejected if the types show it, and otherwise stops the
  script. A function is shown as `<function>`.
- An Int has 64 bits, and overflow stops the script. `/` rounds toward zero, and `%` has the sign of
  its left side. `and` and `or` skip their right side when the left one settles the answer.
- Only the first mistake in a script is reported.
- Expressions and types nest 2,000 levels deep at most, where each operator in a chain is a level.
  That keeps the compiler within its stack. A run has no limit on its time or its depth, so a
  recursion that never ends, and isn't a tail call, goes on until memory runs out.
- The explicit program is for reading. It leaves out comments and `as`, and `check<…>` can't be
  written in a script. Nor can `\u{1b}`, which is how it and a report show a control character or a
  direction mark in a text. What the script itself prints is left as it is.
