# Reviews

## 2027-01-09, at 879408f
No bug was found in the program. Two sentences in README.md were wrong, as items 1 and 3 below show.

### What was tried
- 40,000 random scripts with functions, lists and records with more fields, against a model that was
  written for this review and merges nothing. The output, the exit code, the place that's reported
  and the side that's blamed all agreed, except in the 959 that were rejected for leaving out a
  function. Those that ran gave the same answers beside a statement that leaves one out.
- 6,805 of them also compile at efcc492, before records could have more fields. Each has the same
  explicit program, output and report in both builds.
- Eleven kinds of nesting, just under the limit, just over it and a million deep, and very deep
  types inside very deep expressions. A list of 100,000 records that leave out a function, and one
  such record that goes back and forth 3,000,000 times.
- The smallest Int, control characters, a lone CR, a byte order mark, bad UTF-8, an empty script, a
  folder, a missing file, a full disk, and the program's own output as a script.

### For the owner to decide
These follow NOTES.md or the ticket, but could hurt a user. The worst is first.

1. **A report can blame a fully typed function that did nothing wrong.**

       let sale: {from: Int, rule: fn(Int) -> Int} = {from: 10, rule: fn(p: Int) => p / 2}
       fn same(offer: {from: Int}) -> {from: Int} = offer
       fn misuse(offer) = offer.rule("free")
       print misuse(same(sale))

   The report underlines `sale` in line 4, calls the boundary `argument 1 of same`, with no `Any` in
   either type, and blames "the code that the underlined record was handed to". A user will read that
   as `same`, but the wrong call is in `misuse`, which the report doesn't name. Rule 4 says that the
   typed side is never blamed, and it holds here only because a field that's left out counts as
   `Any`.

2. **A correct script is rejected because of a record that has nothing to do with it.**

       let sale: {from: Int, rule: fn(Int) -> Int} = {from: 10, rule: fn(p: Int) => p / 2}
       fn from_of(offer: {from: Int}) -> Int = offer.from
       print from_of(sale)
       let plain: {from: Int} = {from: 3}
       let copy = plain

   Line 3 is rejected: it "leaves out a function that untyped code may call". No untyped code can get
   `sale`, and the ticket's rule alone would print 10, as the script does without line 5. The message
   doesn't point to that line. This is the open question in NOTES.md.

3. **Leaving out a local type can get a correct script rejected.**

       let lamp: {name: Text, price: Int} = {name: "lamp", price: 40}
       print let stall: [{price: Int}] = [lamp, {price: 2}] in first(stall).price

   This prints 40, and so it does with `stall: Any`. With no type on `stall` it's rejected, since the
   items then have different field names. The ticket asks for that, but README.md said that a script
   prints the same with any of its types taken out.

4. **The advice to "write `as Any` after one" fails for a branch with an operator.**
   `print if true then 40 + 2 as Any else "free"` gets that same message again, because `as` takes
   only the `2`. It needs `(40 + 2) as Any`, and nothing says so.

5. **Two kinds of script are slow.** The first is unlikely unless a program wrote the script.
   - A worked-out type has no limit on its size, and compiling takes time for all of it. In
     `print let a0 = 1 in let a1 = {l: a0, r: a0} in let a2 = {l: a1, r: a1} in … 1`, each `let`
     doubles the time. With 30 it's 17 seconds, and with 33, in under 1 KB, over two minutes.
   - Adding a 21-byte line to a text with `++` in a loop takes 0.1 seconds for 20,000 lines, 3 for
     100,000 and 27 for 200,000.
