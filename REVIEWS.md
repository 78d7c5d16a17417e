# Reviews

## 2027-01-09, at 879408f
No bug was found in the program. Two sentences in README.md were wrong, as items 1 and 3 below show.

### What was tried
- 40,000 random scripts with functions, lists and records with more fields, against a model that was
  written for this review and merges nothing. The output, the exit code, the place that's reported
  and the side that's blamed all agreed, except in the 959 that were rejected for leaving out a
  function. Those that ran gave the same answers beside a statement that leaves one out.
- 6,805 of them also compile at efcc492, before records could have more fields. Each has the same
  explicit program, output and report in both builds.
- Eleven kinds of nesting, just under the limit, just over it and a million deep, and very deep
  types inside very deep expressions. A list of 100,000 records that leave out a function, and one
  such record that goes back and forth 3,000,000 times.
- The smallest Int, control characters, a lone CR, a byte order mark, bad UTF-8, an empty script, a
  folder, a missing file, a full disk, and the program's own output as a script.

### For the owner to decide
These follow NOTES.md or the ticket, but could hurt a user. The worst is first.

1. **A report can blame a fully typed function that did nothing wrong.**

       let sale: {from: Int, rule: fn(Int) -> Int} = {from: 10, rule: fn(p: Int) => p / 2}
       fn same(offer: {from: Int}) -> {from: Int} = offer
       fn misuse(offer) = offer.rule("free")
       print misuse(same(sale))

   The report underlines `sale` in line 4, calls the boundary `argument 1 of same`, with no `Any` in
   either type, and blames "the code that the underlined record was handed to". A user will read that
   as `same`, but the wrong call is in `misuse`, which the report doesn't name. Rule 4 says that the
   typed side is never blamed, and it holds here only because a field that's left out counts as
   `Any`.

2. **A correct script is rejected because of a record that has nothing to do with it.**

       let sale: {from: Int, rule: fn(Int) -> Int} = {from: 10, rule: fn(p: Int) => p / 2}
       fn from_of(offer: {from: Int}) -> Int = offer.from
       print from_of(sale)
       let plain: {from: Int} = {from: 3}
       let copy = plain

   Line 3 is rejected: it "leaves out a function that untyped code may call". No untyped code can get
   `sale`, and the ticket's rule alone would print 10, as the script does without line 5. The message
   doesn't point to that line. This is the open question in NOTES.md.

3. **Leaving out a local type can get a correct script rejected.**

       let lamp: {name: Text, price: Int} = {name: "lamp", price: 40}
       print let stall: [{price: Int}] = [lamp, {price: 2}] in first(stall).price

   This prints 40, and so it does with `stall: Any`. With no type on `stall` it's rejected, since the
   items then have different field names. The ticket asks for that, but README.md said that a script
   prints the same with any of its types taken out.

4. **The advice to "write `as Any` after one" fails for a branch with an operator.**
   `print if true then 40 + 2 as Any else "free"` gets that same message again, because `as` takes
   only the `2`. It needs `(40 + 2) as Any`, and nothing says so.

5. **Two kinds of script are slow.** The first is unlikely unless a program wrote the script.
   - A worked-out type has no limit on its size, and compiling takes time for all of it. In
     `print let a0 = 1 in let a1 = {l: a0, r: a0} in let a2 = {l: a1, r: a1} in … 1`, each `let`
     doubles the time. With 30 it's 17 seconds, and with 33, in under 1 KB, over two minutes.
   - Adding a 21-byte line to a text with `++` in a loop takes 0.1 seconds for 20,000 lines, 3 for
     100,000 and 27 for 200,000.

## 2027-01-09, at baee41a
A second review of the same code, which looked where the first didn't. It found one small bug, and
no wrong answer or wrong blame.

### Bug
1. **A script's file name can steer the terminal.**

       name=$(printf 'a\033[31m.flea')
       echo 'print 1+true' > "$name"
       tmp/main "$name"

   The report should show the ESC as an escape, as the message for a missing file does. README.md
   says that nothing in a message can steer a terminal, though it has the script's contents in mind.
   The report begins with the name's raw bytes, also on a terminal, so what follows turns red. It
   only matters for a file that someone else named.

### What was tried
- 400,000 random scripts of `let`s and `print`s, against a type checker that was written for this
  review. Both rejected the same 85,515 for their types, on the same line and for the same reason.
- For the rest, the printed program was run by an interpreter that was written for this review. The
  output and the failed check's number agreed, and each report matched its line in the list of
  boundaries. 15,081 were first rejected for leaving out a function, and all of those compiled once
  `as Any` was written where the messages said.
- Nesting just under the limit in a script that also leaves out a function, runaway recursions
  through lists and records, an 11 MB stall of 100,000 listings, and memory over 10,000,000 round
  trips of a record and a list, which stays flat.
- Options and odd file names, links, a pipe as the file, closed input and output, UTF-16, direction
  marks, and wide and combining characters before an underline.

### For the owner to decide
These follow a ticket or NOTES.md, but could hurt a user. The worst is first.

1. **A loop that ends on `stall == []` takes minutes, even in a fully typed script.**

       fn stock(n: Int) -> [{name: Text, price: Int}] =
         if n == 0 then [] else [{name: "cup", price: n}, ..stock(n - 1)]
       fn total(stall: [{name: Text, price: Int}]) -> Int =
         if stall == [] then 0 else first(stall).price + total(rest(stall))
       print total(stock(60000))

   This takes 187 seconds, or 49 for 30,000 listings. With `empty(stall)` it takes 0.07. The ticket
   for lists has `==` read everything, but this script has no check that could fail and no function
   to find, and nothing warns of the cost.

2. **More correct scripts are rejected for a left-out function than the first review's item 2
   shows.** This prints 40:

       let lamp: {name: Text, price: Int, rule: fn(Int) -> Int} =
         {name: "lamp", price: 40, rule: fn(p: Int) => p / 2}
       fn price_of(listing: {name: Text, price: Int}) -> Int = listing.price
       print price_of(lamp)

   Add either pair of lines, and `price_of(lamp)` "leaves out a function that untyped code may call":

       let stall: [{name: Text, price: Int}] = [{name: "cup", price: 2}]
       print if empty(stall) then [] else rest(stall)

       let cup: {name: Text} = {name: "cup", price: 2}
       let copy = cup

   With the first, every definition has its type and no `Any` is written, so the user has no untyped
   code to look for. The `[]` implies one. With the second, the only record with just those two
   names is a written one, and NOTES.md says that one "that's written right there doesn't count".
   That holds only if it's used as `Any` straight away.

3. **A tail loop that makes a function in each round keeps them all.**

       fn halve(p: Int) -> Int = p / 2
       fn haggle(rule: fn(Int) -> Int, n: Int) -> Int =
         if n == 0 then rule(40) else haggle(fn(p: Int) => p / 2, n - 1)
       print haggle(halve, 10000000)

   This takes 1.2 GB, though only the last function can ever be called. With `halve` for the
   `fn(…) =>`, it takes at most 13 MB. A run has no limit on its memory, but README.md also says that
   a loop of tail calls runs for as long as it likes.

4. **Code that looks fully typed gets a check for a `[]`.**
   `let none: fn(Int) -> [Int] = fn(p: Int) => []` gets a wrapper, since nothing asks a type of the
   function's body. With `-> [Int]` before the `=>`, it gets none.

5. **One kind of written list compiles slowly, once every definition has its type.** Take
   `print let s = [{t0: [], t1: [1], …}, …] in empty(s)`, where each record has 14 fields that are
   `[]` or `[1]` at random. 5,000 records take 4 seconds, and 20,000 take 56. With an untyped
   `let u = 1` in the script, 20,000 take 0.5. With 6 such fields, it's quick either way.
