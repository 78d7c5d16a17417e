# Notes

## Rules that must always hold
1. Typed code never operates on a value of the wrong type, even one that it reads from a list or a
   record.
2. Fully typed code gets no checks, not even for a list, a record or a function that it leaves out.
3. Merging checks, and dropping those that can't fail, changes neither the result nor the boundary
   that's blamed, whether for a value itself or for an argument, a result, an item or a field.
4. A failure points at the boundary that broke its promise, however deep in a function, a list or a
   record the wrong value is, and never blames the typed side of it. Nor does it blame typed code
   for what untyped code did with a field that was left out.
5. Passing a function, a list or a record back and forth never piles up wrappers without limit, on
   it or on anything inside it.
6. However a script recurses, even through lists and records, no more than 2,000,000 expressions
   ever wait at once, and a run that needs no more is never stopped for its depth.
7. Checks and wrappers, merged or not and on any kind of value, never change whether a run is too
   deep, or where the report points.
8. A list or record crosses a boundary in the same time whatever it holds, and reading from it gets
   no slower however often it has crossed.
9. A record keeps all its fields, whatever types it's used as.
10. Comparing a list with an empty one takes the same time however long it is.
11. Nothing in a message can steer a terminal, whatever the script holds or is called.

## Other rules

### Types and boundaries
- A use whose type can't fit, such as a Text for an Int, is rejected before the script runs. One
  that goes through `Any` is never rejected, even if its check is sure to fail.
- Whether a check can fail is judged by the types alone, so `x + x` checks an untyped `x` twice.
- When an `if` or a `let` is used as a type, the boundary is at the branch or the body that gives
  the value. One that's called is a boundary as a whole.
- When a written list or record is used as a type, even `Any`, each item, `..more` and field is its
  own boundary, so it's tested as the list or record is made. A written record that lacks a field
  that's asked for is rejected as a whole.
- Branches or items that nothing asks a type of mix by one rule, in which `..more` counts as its
  item type. If their types differ, each is a whole boundary to `Any`. If two can't agree and none
  is `Any`, they're rejected in a definition whose head has no `Any`, and in a `print` once no
  definition's head has one. The message says to write `as Any` after one.
- A `[]` in parentheses still takes its type from the branch or the items beside it. One that
  follows `..` isn't an item, so it doesn't, and counts as `Any`.
- A field that a record's type doesn't name is held as `Any`, and keeps the checks that it has. So a
  use that leaves out a field with a typed function inside wraps that function.
  - A wrong argument is reported at that use. The blame names the field, at any depth and in either
    direction, if one record type names it and the other leaves it out. A use as `Any` leaves
    nothing out.
  - If neither type of the use has an `Any`, it only gets the wrapper if the record may go on to
    untyped code. It may if the script anywhere uses a record type with just the remaining names as
    `Any`, directly or through other types. A written record doesn't count if it's used as `Any`
    right where it's written, with no field left out. A script with a use like this also has its
    other wrappers dropped, on fields that untyped code can't get.
  - The cause that a rejection shows is where a record is used as `Any`, and not a use on the way
    there. Of two that start at the same place, the shorter is the first. If it takes two uses
    together, it's the one for the outer record.

### Running
- A name at the top of the script is defined once, and can be used anywhere in it. Functions are
  defined first. Using a `let` before it has run stops the script, with exit code 4.
- A function takes its arguments one at a time, and has at least one. `f(a, b)` is `f(a)(b)`, so `a`
  is checked before `b` is worked out, and `f(a)` alone gives a function. Two calls are waiting
  while `a` is worked out, and one while `b` is.
- An expression waits even for a part that's only a name or a number.
- `first`, `rest` and `empty` aren't values, so they have to be called. A definition anywhere in the
  script hides one, as does a local name. `first(fs, a)` is `first(fs)(a)`.
- `==`, `!=`, `show` and `print` take a value as it is, with no check of their own. A wrong item
  stops a `print` before any of its line is written. A function is shown as `<function>`, and a text
  inside a value as a script would write it.
- Untyped values of different kinds are unequal. Comparing a function is rejected if the types show
  it, even in a list that's compared with `[]`. Otherwise, unless they compare a list with an empty
  one, `==` and `!=` read both operands to the end, even if they differ, and only then stop the
  script for a function in either.
- `/` rounds toward zero, and `%` has the sign of its left side. `and` and `or` skip their right
  side when the left one settles the answer.

### Reading a script, and messages
- A line ends at LF or CR LF. A lone CR doesn't end a comment.
- A number is read without its sign, so the smallest Int is written `-9223372036854775807 - 1`.
- `[..more]` is a list too. No list or record ends with a comma, and no field is named by a keyword.
- Only one mistake in a script is reported. A bad character, number or text comes first, wherever it
  is, then a mistake of grammar or a field that's named twice, then a name that's defined twice, and
  then the first of the rest. A function that's left out comes last.
- The explicit program is for reading. It leaves out comments and `as`, and `check<…>` can't be
  written in a script. Nor can `\u{1b}`, which is how it and a report show a control character or a
  direction mark in a text. What the script itself prints is left as it is.
- In a script's name, every message writes a control character or a direction mark by its bytes, as
  in `\x1b`, and so a tab or a line break too. The rest of the name is left as it is.
