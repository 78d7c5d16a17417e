# checks

A compiler for partly typed scripts. It puts a check wherever an untyped value enters typed code,
and wraps functions whose arguments or results can only be checked later. It merges checks that
come in a row, and drops those that can't fail. Then it prints the explicit program and runs it. If
a check fails, it points at the boundary that broke its promise.

    stet build                          # writes tmp/main
    tmp/main examples/stall.flea        # prints the explicit program, and runs it
    tmp/main -n examples/haggle.flea    # only prints it
    echo 'print 6 * 7' | tmp/main -q    # only runs it

In examples/stall.flea, the typed function `halve` is handed to untyped code. In the explicit
program, that line reads:

    print on_sale(check<fn(Int#4) -> _>(halve), "radio")

A check is written like a type. `Int#4` tests for an Int, and blames boundary 4, which is listed
below the program. `_` tests nothing. `fn#1` tests for a function, and `fn(…) -> …` wraps one.
`Int#1 then Text#2` is two merged checks that no value can pass. The run ends with:

    examples/stall.flea:10:15: check #4 failed: argument 1 of this function has to be Int, but is "make an offer"
      10 | print on_sale(halve, "radio")
         |               ^^^^^
      boundary: argument 1 of on_sale: fn(Int) -> Int is used as Any
      to blame: the code that the underlined function was handed to

The exit code is 1 if a check fails, 2 for a wrong option or a failed read or write, 3 if the script
doesn't compile, and 4 if it stops for another reason, such as dividing by zero.

## The language
A script is a list of these, with `//` comments. Every type is optional.

    fn discount(price: Int, percent) -> Int = price - price * percent / 100
    let fee: Int = 2
    print discount(40, 10) + fee

| | |
|-|-|
| Types | `Int`, `Bool`, `Text`, `fn(Int, Text) -> Bool`, and `Any`, which is untyped |
| Values | `40`, `true`, `"lamp"` with `\"`, `\\`, `\n` and `\t`, and `fn(x: Int) -> Int => x + 1` |
| Expressions | `f(a, b)`, `if c then a else b`, `let x: Int = a in b`, and `show(a)`, which gives a Text |
| Operators, loosest first | `or`; `and`; `not`; `==` `!=` `<` `<=` `>` `>=`; `++`, which joins Texts; `+` `-`; `*` `/` `%`; `a as Int`; `-a` |

A missing type is `Any` on a parameter and on anything that's defined at the top of the script. A
local `let` and a `fn(…) =>` get theirs from their value. NOTES.md has the finer rules.

## What's proved
- **Typed code never operates on a value of the wrong type.** Whatever the compiler accepts is well
  typed, and in a well-typed program every operator, `if` and call gets the kind of value it needs.
- **Fully typed code gets no checks,** even beside untyped code. A definition is fully typed if it
  has no `Any`, written or implied, and uses no name that's defined with one. A `print` counts once
  every definition does.
- **A boundary's check stops exactly the values that break its promise,** at once or in any later
  call. It names that boundary and that argument or result, and blames a side that had `Any` there.
- **Two merged checks stop the same values and blame the same promise** as they would one after the
  other. Dropping the parts that can't fail changes nothing for any value that the types allow, and
  wherever a value is still tested, some such value would fail.
- **Wrappers don't pile up.** A function has one merged check, and however long a script runs, no
  check gets deeper than the deepest one in its explicit program.

## What's only tested
- That a whole run prints and blames the same as if nothing were merged or dropped. The proofs about
  blame cover one check or one merge, and not how the compiler and the machine use them. So 3,000
  random scripts are compared with a plain model that stacks every check.
- Which promise a single value breaks (`Gate.broken_by`), since the proofs take that as their meaning
  of a check.
- That correct scripts are accepted, and print the same with any of their types taken out.
- That a tail call across a boundary takes no room on the stack.
- Reading a script, what the operators work out, the printed program and the wording of messages.

Overflow and division by zero are checked as the script runs.
