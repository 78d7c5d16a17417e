# checks

A compiler for partly typed scripts. It puts a check wherever an untyped value enters typed code,
and wraps functions, lists and records, whose insides can only be checked later. It merges checks
that come in a row, and drops those that can't fail. Then it prints the explicit program and runs
it. If a check fails, it points at the boundary that broke its promise.

    stet build                          # writes tmp/main
    tmp/main examples/stall.flea        # prints the explicit program, and runs it
    tmp/main -n examples/haggle.flea    # only prints it
    echo 'print 6 * 7' | tmp/main -q    # only runs it

In examples/stall.flea, the typed function `halve` is handed to untyped code. In the explicit
program, that line reads:

    print on_sale(check<fn(Int#4) -> _>(halve), "radio")

A check is written like a type. `Int#4` tests for an Int, and blames boundary 4, which is listed
below the program. `_` tests nothing. `fn#1` tests for a function, and `fn(…) -> …` wraps one.
`Int#1 then Text#2` is two merged checks that no value can pass. The run ends with:

    examples/stall.flea:10:15: check #4 failed: argument 1 of this function has to be Int, but is "make an offer"
      10 | print on_sale(halve, "radio")
         |               ^^^^^
      boundary: argument 1 of on_sale: fn(Int) -> Int is used as Any
      to blame: the code that the underlined function was handed to

The exit code is 1 if a check fails, 2 for a wrong option or a failed read or write, 3 if the script
doesn't compile, and 4 if it stops for another reason, such as dividing by zero or going too
deep. A run has no limit on its memory. One that uses it all up ends with 102, unless the system
kills it first.

## The language
A script is a list of these, with `//` comments. Every type is optional.

    fn discount(price: Int, percent) -> Int = price - price * percent / 100
    let fee: Int = 2
    print discount(40, 10) + fee

| | |
|-|-|
| Types | `Int`, `Bool`, `Text`, `fn(Int, Text) -> Bool`, `[Int]`, `{name: Text, price: Int}`, and `Any`, which is untyped |
| Values | `40`, `true`, `"lamp"` with `\"`, `\\`, `\n` and `\t`, and `fn(x: Int) -> Int => x + 1` |
| Expressions | `f(a, b)`, `if c then a else b`, `let x: Int = a in b`, and `show(a)`, which gives a Text |
| Lists | `[]`, `[a, b]` and `[a, b, ..more]`, which doesn't copy `more`. `first(xs)`, `rest(xs)` and `empty(xs)` look into one, unless the script's own names hide them |
| Records | `{name: "lamp", price: 40}`, and `r.price`, which binds like a call |
| Operators, loosest first | `or`; `and`; `not`; `==` `!=` `<` `<=` `>` `>=`; `++`, which joins Texts; `+` `-`; `*` `/` `%`; `a as Int`; `-a` |

A missing type is `Any` on a parameter and on anything that's defined at the top of the script. A
local `let` and a `fn(…) =>` get theirs from their value. NOTES.md has the finer rules.

### Lists and records
In examples/listings.flea, an untyped stall is handed to a typed function:

    fn total(stall: [{name: Text, price: Int}]) -> Int =
      if empty(stall) then 0 else first(stall).price + total(rest(stall))

    let stall = [{name: "lamp", price: 40}, {name: "radio", price: "make an offer"}]
    print total(stall)

In the explicit program, the last line reads:

    print total(check<[{name: Text#3, price: Int#3}#3]#3>(stall))

A boundary tests at once only that the value is a list, or a record with each field that the type
names. It may have more, and keeps them. An item or a field is checked when it's read, by every
boundary that it has crossed, earliest first. `first` and `.` read one, and `show`, `print`, `==`
and `!=` read everything. So the radio's name is never checked, and the run ends at its price:

    examples/listings.flea:7:13: check #3 failed: field price of an item of this list has to be Int, but is "make an offer"

| Check | Meaning |
|-|-|
| `[Int#2]#1` | Boundary 1 tests for a list, and boundary 2 tests each item that's read |
| `{name: _, price: Int#2}#1` | Boundary 1 tests for a record with both fields, and boundary 2 tests the price when it's read |
| `[Int#2]` or `{price: Int#2}` | With no number after it, only what's read later is tested |
| `{b: Int#1}#1 then {a: Text#2, b: _}#2` | Two merged tests for fields. A field's own check is written where it's first named |

`show` and `print` quote the texts inside a value, and sort its fields by name. `==` and `!=` compare
contents. If both operands are lists and either is empty, they read no item, so no item's check
fails, and no function inside stops the run. That doesn't go for a list inside an operand.

Crossing a boundary copies no item and no field. Its time goes by the types of the boundaries that
the value has crossed, and not by how often it has, or by what it holds. Finding a field is a binary
search among the record's names.

### The type of `[]`
A `[]` has the list type that's asked of it. Where nothing asks for a type, a branch or an item
that's a written `[]` takes the type of the other branch, or of the items that aren't a written
`[]`, if that's one list type. `..more` counts as its item type. The script is treated as if `as`
and that type followed the `[]`, so this has no checks:

    fn pick(stall: [Int], open: Bool) -> Int =
      let shown = if open then stall else [] in first(shown)

Any other `[]` that nothing asks a type of is `[Any]`, as in `fn(p: Int) => []`, `{tags: []}` or
`[1, ..[]]`, and may bring checks. To avoid that, write `[] as [Int]`, or have something ask for the
type, as in `fn(p: Int) -> [Int] => []`.

### More fields than are asked for
Where a value is used as a type, a record's type may have more fields than are asked for. Each field
that's asked for has to be there, with a type that fits. This prints 40, and has no checks:

    fn price_of(listing: {price: Int}) -> Int = listing.price
    let lamp: {name: Text, price: Int} = {name: "lamp", price: 40}
    print price_of(lamp)

- The same goes for a list's items, a record's fields and a function's result, at any depth. For a
  parameter it's the other way round, so `price_of` may be used as
  `fn({name: Text, price: Int}) -> Int`.
- The record keeps its other fields. `show`, `print`, `==` and `!=` see them, and untyped code may
  read them. Reading a field that the type lacks is rejected.
- A written record may have more fields too. Each one that's asked for is its own boundary, and
  nothing asks a type of the others.
- The two sides of `==` or `!=`, and branches or items that nothing asks a type of, only agree if
  their records have the same field names.

There's one exception. If a field that's left out holds a typed function, and the record may go on
to untyped code, that function needs a wrapper. Fully typed code gets no checks, so there the use is
rejected. Write `as Any` after the value, and it gets the wrapper:

    let sale: {from: Int, rule: fn(Int) -> Int} = {from: 10, rule: fn(p: Int) => p / 2}
    let offer: {from: Int} = sale as Any    // Only the next line makes `as Any` necessary.
    print (offer as Any).rule(40)

Whether a record may go on to untyped code is judged by its field names, over the whole script. So
an unrelated record can set off the rejection, even a written one that's first given a type. After
`let plain: {from: Int} = {from: 3}`, `let copy = plain` does. The message goes on to show the use
that causes it, or the first in the script if several would:

    copy.flea:5:12: this is where such a record may reach untyped code
      5 | let copy = plain
        |            ^^^^^

Code that has an `Any` gets the wrapper where the field is left out. If its check fails, the typed
code that passed the record on isn't at fault, and the report ends:

      to blame: untyped code that got field rule, which this boundary leaves out

### How deep a recursion can go
At most 2,000,000 expressions may be waiting at once. An expression waits for an operand (also of
`show`, `first`, `rest`, `empty` and `.`, and on the right of `and` or `or`), the condition of an
`if`, the value of a local `let`, a call's function or argument, or a part of a written list or
record. Nothing waits for a branch, the body of a `let` or the body of a called function, so a loop
of tail calls runs for as long as it likes. An `as`, a check, a wrapper and a statement never count.

When one more would have to wait, the run stops with `this recursion goes too deep`. The report
points at the expression that occurs most often among those that are waiting, or on a tie, the one
of them that has been waiting longest.

## What's proved
- **Typed code never operates on a value of the wrong type.** In any script that's accepted, every
  operator, `if`, call, `first`, `rest` and `empty` gets the kind of value it needs, and every field
  that's read is there. This covers a function in a field that a type has left out.
- **Fully typed code gets no checks,** even beside untyped code. In a script that leaves out a
  function, this rule is checked on every compile, and the script is rejected if it fails.
  - A definition or a `print` is fully typed if it has no `Any`, written or implied, and uses no
    definition whose head has one. A `[]` implies an `Any` if nothing asks for its type, unless it
    takes one from the branch or the items beside it.
  - While any definition's head has an `Any`, a `print` may mix types. So the proof then leaves out
    a `print` with a list of several parts that nothing asks a type of, or such an `if`, unless one
    branch is `[]`.
- **Plain data needs no check.** A boundary tests nothing if the value's own type has no `Any` and
  no function, whatever fields are left out.
- **A record keeps all its fields** through every check, whatever types it's used as.
- **Merging and dropping checks changes neither the result nor the boundary that's blamed.** A run
  prints the same lines as one that tests each value at every boundary in turn, and merges nothing.
  If it ends, it ends the same way: at the same boundary, for the same argument, result, item or
  field, and naming the same wrong value, or else with the same fault at the same place. This also
  covers what the operators work out, and the order in which `show`, `print`, `==` and `!=` read.
  src/plain.stet defines the run that merges nothing.
- **Comparing a list with an empty one** always has an answer, and never starts the reading that
  other comparisons do. The time that it takes is only tested.
- **The explicit program has no two checks in a row,** even through an `if` or a `let`, **and no
  test that can't fail,** going by the types on either side of the check. Each test is judged
  alone, so a wrapper that's sure to refuse its argument may still have one for the result. A test
  for a record's fields is one test, and stays if any of them may be missing.
- **A boundary's check stops exactly the values that break its promise,** at once or in any later
  call or read. It names that boundary and that argument, result, item or field.
- **A report blames the side that has `Any` for the wrong value,** and never the side that gave it a
  type. It names the kind of value that was asked for, or the first field that's missing. If the
  wrong value is inside a field that the boundary leaves out, it names that field, and blames the
  untyped code that got it. So a side whose type has no `Any` is never blamed.
- **Wrappers don't pile up.** A function, a list or a record has one merged check, and however long
  a script runs, no check that it holds gets deeper than the deepest one in its explicit program. No
  check keeps a test that those before it have made needless.
- **No more than 2,000,000 expressions ever wait at once,** and a check is never one of them. A run
  is only stopped for its depth when one more would have to wait, and the report then points at the
  commonest of them, as above. Merging or dropping checks changes neither.

All of these start from the expressions, types and boundaries that the compiler found. That those
are the ones you wrote is only tested, and so is that a correct script is accepted. The proofs take
the small helpers in src/types.stet, such as which kinds of value a type admits, as their meaning of
a type. They say nothing of a run that uses up its memory.

## What's only tested
- That the compiler turns a script into the right expressions, names and boundaries. 3,000 random
  scripts, with every operator, hidden names and functions that call each other, are compared with a
  model that runs the script as it was written, and so are 3,000 more with lists and records, and
  some 3,500 whose records have more fields than are asked for. So is what their reports say.
- That crossing a boundary takes no longer for a long list or a wide record, that reading is no
  slower after many crossings, that a loop which ends on `stall == []` is quick, and that no value
  is too long or too deep to show or compare. test/lists.sh tries these at full size.
- That a `[]` which takes a type gives the same explicit program as one that's followed by `as`.
- The brackets, commas and escapes with which a list or a record is shown.
- That the printed program is the one that runs. It's read back from its text and its list of
  boundaries, for random scripts, for checks between generated types and for each pair of operators.
- That a correct, fully typed script is accepted, and prints the same with any of its types changed
  to `Any`, unless it's then rejected for a function that's left out. Deleting the type of a local
  `let`, or of the result of a `fn(…) =>`, isn't the same. Records with different fields may then
  meet in a list, an `if` or a comparison, and be rejected.
- Which records may go on to untyped code. If the search missed a record, the script would be
  rejected, and never run unchecked. In random scripts, the use that a rejection shows is compared
  with the first that causes it when the others are taken out.
- Which of a script's expressions wait. Under low limits, those scripts and 600 random recursions go
  too deep when the model does, and at the same place. Taking types out of a recursion, which adds
  checks and wrappers, changes neither. test/deep.sh tries the real limit.
- That a tail call across a boundary takes no room on the stack.
- That nothing in the explicit program or a message can steer a terminal, whatever a script holds or
  is called.
- Reading a script, the numbers and places of boundaries, the wording of messages, writing the
  output, and the exit codes.

Overflow and division by zero are checked as the script runs.
