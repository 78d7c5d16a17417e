# Notes

## Open questions about the spec
- SPEC.md gives no language. Scripts are written in a small one of our own, with numbers, truth
  values, text and functions. It has no lists or records. Do the real listing scripts need them? A
  list would have to be checked as its items are read, since two checks of a whole list can blame
  another boundary once they're merged.
- How hard should the compiler look for checks that can't fail? It goes by types alone. It doesn't
  follow values, so `x + x` checks an untyped `x` twice.

## Rules that must always hold
1. Typed code never operates on a value of the wrong type.
2. Fully typed code gets no checks.
3. Merging checks, and dropping those that can't fail, changes neither the result nor the boundary
   that's blamed.
4. A failure points at the boundary that broke its promise, and never blames the typed side of it.
5. Passing a function back and forth never piles up wrappers without limit.
