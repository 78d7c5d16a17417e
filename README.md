# checks

This program is for scripts that get their types one function at a time. While some functions have
types and others don't, untyped code can hand a typed function a value of the wrong type. The
program finds each place where that could happen, and puts a check there. It prints the script with
those checks written out, and then runs it. If a check fails, it tells you which code is at fault.

It uses three words of its own:
- A **boundary** is a place in the script where a value of one type is used as another, as when an
  untyped value is passed to a function that takes an Int. Whatever is untyped has the type `Any`.
- A **wrapper** holds the checks that have to wait. Looking at a function doesn't show what it will
  be given or return, so a boundary wraps it, and the wrapper checks each call. A list or a record
  gets a wrapper too, which checks each item or field when it's read.
- To **blame** is to name the boundary whose check failed, and the side of it that supplied the
  wrong value. That may be far from where the script was running.

## Running a script
In examples/stall.flea, only the function `halve` has its types so far:

    // The old script, with no types.
    fn asking(item) = if item == "lamp" then 40 else "make an offer"
    fn on_sale(rule, item) = rule(asking(item))

    // The first function to get them.
    fn halve(price: Int) -> Int = price / 2

    print halve(asking("lamp"))
    print on_sale(halve, "lamp")
    print on_sale(halve, "radio")

From the top of this project, build the program and give it the script:

    stet build
    tmp/main examples/stall.flea

It prints the *explicit program*, which is the script with every type and check written out. Then it
lists the boundaries that are checked, and runs the script:

    -- explicit program
    fn asking(item: Any) -> Any =
      if item == "lamp" then
        40
      else
        "make an offer"

    fn on_sale(rule: Any, item: Any) -> Any =
      check<fn#1>(rule)(asking(item))

    fn halve(price: Int) -> Int =
      price / 2

    print halve(check<Int#2>(asking("lamp")))
    print on_sale(check<fn(Int#3) -> _>(halve), "lamp")
    print on_sale(check<fn(Int#4) -> _>(halve), "radio")

    -- checked boundaries
    #1 at 3:26, a function that's called: Any is used as fn(Any) -> Any
    #2 at 8:13, argument 1 of halve: Any is used as Int
    #3 at 9:15, argument 1 of on_sale: fn(Int) -> Int is used as Any
    #4 at 10:15, argument 1 of on_sale: fn(Int) -> Int is used as Any

    -- output
    20
    20

The radio has no price, so the last line fails. The report goes to standard error. It points at the
boundary where `halve` was handed to untyped code, and blames that code, which is `on_sale`:

    examples/stall.flea:10:15: check #4 failed: argument 1 of this function has to be Int, but is "make an offer"
      10 | print on_sale(halve, "radio")
         |               ^^^^^
      boundary: argument 1 of on_sale: fn(Int) -> Int is used as Any
      to blame: the code that the underlined function was handed to

With `-n` the program only prints the explicit program and its boundaries, and with `-q` it only
runs the script. With no file, it reads standard input, so `echo 'print 6 * 7' | tmp/main -q`
prints 42.

The exit code is 1 if a check fails, 2 for a wrong option or a failed read or write, 3 if the script
doesn't compile, and 4 if it stops for another reason, such as dividing by zero or going too deep.

### Reading a check
A check is written like a type, with the number of the boundary that each test would blame. Checks
that come in a row are merged into one, and those that can't fail are dropped, as
examples/haggle.flea shows.

| Check | Meaning |
|-|-|
| `Int#4` | Boundary 4 tests for an Int |
| `_` | Nothing is tested |
| `Int#1 then Text#2` | Two checks are merged, and no value can pass both |
| `fn#1` | Boundary 1 tests for a function |
| `fn(Int#4) -> _` | A function gets a wrapper, in which boundary 4 tests each argument |
| `[Int#2]#1` | Boundary 1 tests for a list, and boundary 2 tests each item that's read |
| `{name: _, price: Int#2}#1` | Boundary 1 tests for a record with both fields, and boundary 2 tests the price when it's read |
| `[Int#2]` or `{price: Int#2}` | With no number after it, only what's read later is tested |
| `{b: Int#1}#1 then {a: Text#2, b: _}#2` | Two tests for fields are merged. A field's own check is written where it's first named |

## The language
A script is a list of statements like these three, with `//` comments. Every type is optional.

    fn discount(price: Int, percent) -> Int = price - price * percent / 100
    let fee: Int = 2
    print discount(40, 10) + fee

| | |
|-|-|
| Types | `Int`, `Bool`, `Text`, `fn(Int, Text) -> Bool`, `[Int]`, `{name: Text, price: Int}`, and `Any`, which is untyped |
| Values | `40`, `true`, `"lamp"` with `\"`, `\\`, `\n` and `\t`, and `fn(x: Int) -> Int => x + 1` |
| Expressions | `f(a, b)`, `if c then a else b`, `let x: Int = a in b`, and `show(a)`, which gives a Text |
| Lists | `[]`, `[a, b]` and `[a, b, ..more]`, which doesn't copy `more`. `first(xs)`, `rest(xs)` and `empty(xs)` look into one, unless the script's own names hide them |
| Records | `{name: "lamp", price: 40}`, and `r.price`, which binds like a call |
| Operators, loosest first | `or`; `and`; `not`; `==` `!=` `<` `<=` `>` `>=`; `++`, which joins Texts; `+` `-`; `*` `/` `%`; `a as Int`; `-a` |

A missing type is `Any` on a parameter and on anything that's defined at the top of the script. A
local `let` and a `fn(…) =>` get theirs from their value. NOTES.md has the finer rules.

A statement is *fully typed* if it has no `Any`, written or implied, and uses no definition whose
head has one. The head is what comes before its `=`. Fully typed code gets no checks.

### Lists and records
In examples/listings.flea, an untyped stall is handed to a typed function:

    fn total(stall: [{name: Text, price: Int}]) -> Int =
      if empty(stall) then 0 else first(stall).price + total(rest(stall))

    let stall = [{name: "lamp", price: 40}, {name: "radio", price: "make an offer"}]
    print total(stall)

In the explicit program, the last line reads:

    print total(check<[{name: Text#3, price: Int#3}#3]#3>(stall))

A boundary tests at once only that the value is a list, or a record with each field that the type
names. It may have more, and keeps them. An item or a field is checked when it's read, by every
boundary that it has crossed, earliest first. `first` and `.` read one, and `show`, `print`, `==`
and `!=` read everything. So the radio's name is never checked, and the run ends at its price:

    examples/listings.flea:7:13: check #3 failed: field price of an item of this list has to be Int, but is "make an offer"

`show` and `print` quote the texts inside a value, and sort its fields by name. `==` and `!=` compare
contents. If both operands are lists and either is empty, they read no item, so no item's check
fails, and no function inside stops the run. That doesn't go for a list inside an operand.

Crossing a boundary copies no item and no field. Its time goes by the types of the boundaries that
the value has crossed, and not by how often it has, or by what it holds. Finding a field is a binary
search among the record's names.

### The type of `[]`
A `[]` has the list type that's asked of it. Where nothing asks for a type, a branch or an item
that's a written `[]` takes the type of the other branch, or of the items that aren't a written
`[]`, if that's one list type. `..more` counts as its item type. The script is treated as if `as`
and that type followed the `[]`, so this has no checks:

    fn pick(stall: [Int], open: Bool) -> Int =
      let shown = if open then stall else [] in first(shown)

Any other `[]` that nothing asks a type of is `[Any]`, as in `fn(p: Int) => []`, `{tags: []}` or
`[1, ..[]]`, and may bring checks. To avoid that, write `[] as [Int]`, or have something ask for the
type, as in `fn(p: Int) -> [Int] => []`.

### More fields than are asked for
Where a value is used as a type, a record's type may have more fields than are asked for. Each field
that's asked for has to be there, with a type that fits. This prints 40, and has no checks:

    fn price_of(listing: {price: Int}) -> Int = listing.price
    let lamp: {name: Text, price: Int} = {name: "lamp", price: 40}
    print price_of(lamp)

- The same goes for a list's items, a record's fields and a function's result, at any depth. For a
  parameter it's the other way round, so `price_of` may be used as
  `fn({name: Text, price: Int}) -> Int`.
- The record keeps its other fields. `show`, `print`, `==` and `!=` see them, and untyped code may
  read them. Reading a field that the type lacks is rejected.
- A written record may have more fields too. Each one that's asked for is its own boundary, and
  nothing asks a type of the others.
- The two sides of `==` or `!=`, and branches or items that nothing asks a type of, only agree if
  their records have the same field names.

There's one exception. If a field that's left out holds a typed function, and the record may go on
to untyped code, that function needs a wrapper. Fully typed code gets no checks, so there the use is
rejected. Write `as Any` after the value, and it gets the wrapper:

    let sale: {from: Int, rule: fn(Int) -> Int} = {from: 10, rule: fn(p: Int) => p / 2}
    let offer: {from: Int} = sale as Any    // Only the next line makes `as Any` necessary.
    print (offer as Any).rule(40)

Without `as Any`, the message goes on to show the use by which such a record may reach untyped code,
or the first in the script if several would cause the rejection.

Code that has an `Any` gets the wrapper where the field is left out. If its check fails, the typed
code that passed the record on isn't at fault, and the report ends:

      to blame: untyped code that got field rule, which this boundary leaves out

## Limits
- **At most 2,000,000 expressions may be waiting at once.** An expression waits for an operand (also
  of `show`, `first`, `rest`, `empty` and `.`, and on the right of `and` or `or`), the condition of
  an `if`, the value of a local `let`, a call's function or argument, or a part of a written list or
  record. Nothing waits for a branch, the body of a `let` or the body of a called function, so a
  loop of tail calls is never too deep. An `as`, a check, a wrapper and a statement never count.
  When one more would have to wait, the run stops with `this recursion goes too deep`. The report
  points at the expression that occurs most often among those that are waiting, or on a tie, the one
  of them that has been waiting longest.
- **Expressions and types nest 2,000 levels deep at most.** Each operator in a chain is a level. A
  list or a record is one level, however many parts it has.
- **An Int has 64 bits,** and overflow stops the script.
- **A run has no limit on its memory.** One that uses it all up ends with exit code 102, unless the
  system kills it first.
- **A tail loop that makes a function in each round keeps them all.** That took 125 MB for 1,000,000
  rounds.
- **Building a long text by `++` in a loop takes quadratic time.**
- **Very large worked-out types compile slowly,** and nothing limits their size. So do thousands of
  items with different types.
- **`as` binds tightly.** Where a message says to write `as Any` after something that has an
  operator, that takes parentheses, as in `(40 + 2) as Any`.
- **A correct script can be rejected for a function that's left out.** Whether a record may go on to
  untyped code is judged by its field names, over the whole script. So an unrelated record can set
  off the rejection, even a written one that's first given a type. After
  `let plain: {from: Int} = {from: 3}`, `let copy = plain` does.
- **Deleting a type can get a correct script rejected,** if it's that of a local `let` or of the
  result of a `fn(…) =>`. Records with different fields may then meet in a list, an `if` or a
  comparison.

## What's proved
- **Typed code never operates on a value of the wrong type,** or reads a field that isn't there.
- **Fully typed code gets no checks.** In a script that leaves out a function, this rule is checked
  on every compile. While any definition's head has an `Any`, a `print` may mix types. The proof
  then leaves out a `print` that has a list of several parts, or an `if` with no `[]` for a branch,
  that nothing asks a type of.
- **Merging and dropping checks changes neither the result nor the blame.** A run prints the same
  lines as one that tests each value at every boundary in turn. If it ends, it ends the same way.
- **A boundary's check stops exactly the values that its types rule out,** at once or in a later
  call or read. It tests nothing if the value's own type has no `Any` and no function.
- **A report blames the side that has `Any` for the wrong value,** or else names the field that was
  left out and blames the untyped code that got it. It says what was asked for.
- **The explicit program has no two checks in a row, and no test that can't fail,** judging each
  test alone by the types on either side. A test for a record's fields counts as one.
- **Wrappers don't pile up.** A value has one merged check, which never gets deeper than the deepest
  one in the explicit program, and keeps no test that those before it have made needless.
- **A record keeps all its fields** through every check.
- **Comparing a list with an empty one** always has an answer, and never starts the reading that
  other comparisons do.
- **No more than 2,000,000 expressions ever wait at once.** A run is only stopped for its depth when
  one more would have to, and checks change neither that nor where the report points.

The proofs start from the expressions, types and boundaries that the compiler found, and take the
helpers in src/types.stet as their meaning of a type. They say nothing of a run that uses up its
memory.

## What's only tested
- That a script is read correctly and gets the right boundaries, and which of its expressions wait.
  Thousands of random scripts are compared with a model that runs them as they were written.
- That a correct, fully typed script is accepted, and prints the same with any of its types changed
  to `Any`, unless it's rejected for a function that's left out.
- Which records may go on to untyped code, and which use a rejection shows. A mistake there could
  get a script rejected, but never run unchecked.
- That a `[]` which takes a type is compiled as if `as` followed it.
- That the explicit program that's printed is the one that runs.
- That crossing a boundary, reading after many crossings and comparing with `[]` stay quick for
  large values, that no value is too long or too deep to show or compare, and that a tail call across
  a boundary takes no room on the stack.
- That nothing in the explicit program or a message can steer a terminal.
- The numbers and places of boundaries, the rest of each message, the punctuation with which a value
  is shown, writing the output, and the exit codes.

Overflow and division by zero are checked as the script runs.
