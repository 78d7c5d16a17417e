// How a script is compiled if it leaves a function out of a record's type, from start to end.
//
//     let sale: {from: Int, rule: fn(Int) -> Int} = {from: 10, rule: halve}
//     let offer: {from: Int} = sale
//
// A record keeps the fields that its type leaves out, and holds them as Any. Untyped code that gets
// `offer` could call its rule with a Text, so the second line needs a wrapper. But that line is
// fully typed, and fully typed code gets no checks. So the script is only safe if `offer` never
// gets to untyped code. A record type for which that's known is *sealed*: it holds its other fields
// as sealed, so they need no wrapper, and it can't be used as Any.
//
// 1. The direct pass compiles any other script. It gives up at the first use that has no Any and
//    still needs a check, which only a function that's left out can cause.
// 2. The unmerged pass starts again and merges no checks, so that every use shows in its terms.
// 3. seals.stet searches those uses for the record types that may get to untyped code.
// 4. The sealing pass starts again, with all other record types sealed. It checks the types like
//    any pass, so a mistake in the search could get a script rejected, but never run unchecked.
// 5. A statement that has no Any and still has a check is rejected, in the words of left_out.stet.
//    One that has an Any keeps its wrapper, and if that fails, report.stet names the field.
part of compiler

type Pass = direct | unmerged | sealing(Seals)

// How the direct pass gives up. It comes from `Pass.check_at`, and ends in `compile_directly`.
type LeavesOutFunction {}

// Step 1. This is none if the script needs the other steps.
fn compile_directly(script: [Statement]) -> List<CompiledStatement>? {
  compile_in(:direct, script) catch LeavesOutFunction(_) { none }
}

// Steps 2 to 5.
fn compile_sealed(script: [Statement]) -> List<CompiledStatement> {
  claim if succeeds { is_well_typed_program(result) and result.size == script.size }
  claim if succeeds {
    every i, compiled in result {
      is_lean(compiled.term)
        and (not is_fully_typed_statement(script[i], script) or has_no_checks(compiled.term))
    }
  }

  unmerged = compile_again(:unmerged, script)
  found = Seals.of(unmerged)
  heads_sealed =
    script.map(each => Statement { ..each, declared: found.seal_records_in(each.declared) })
  sealed = compile_again(:sealing(found), heads_sealed)

  // Merging checks can hide an Any, so that's looked for in the unmerged term.
  for slot, compiled in sealed {
    if has_checks(compiled.term) and not has_any_inside(unmerged[slot].term) {
      fail left_out.rejection(compiled, found)
    }
  }

  sealed
}

fn compile_again(pass: Pass, script: [Statement]) -> List<CompiledStatement> {
  compile_in(pass, script) catch LeavesOutFunction(_) { panic("only the direct pass gives up") }
}

// The check for a boundary, unless this pass gives up there.
fn Pass.check_at(self, boundary: Frozen<Boundary>) -> Check {
  proved require types.fits(boundary.from, boundary.to)

  check = checks.at_boundary(boundary)
  if self is :direct and not check.is_empty() and not boundary.has_any() {
    fail LeavesOutFunction {}
  }

  check
}

// What a type that the script has written stands for in this pass.
fn Pass.type_for(self, written: Type) -> Type {
  if self is :sealing(found) { found.seal_records_in(written) } else { written }
}

// Whether this pass seals a record that's written with these fields.
fn Pass.seals(self, names: Names) -> Bool { self is :sealing(found) and found.is_sealed(names) }

fn has_checks(term: Term) -> Bool {
  claim result == not has_no_checks(term)

  (term.action is :checked(_, check, _) and not check.is_empty())
    or term.parts().any(part => has_checks(part.value))
}

fn has_any_inside(term: Term) -> Bool {
  claim result == not fully_typed.has_no_any_inside(term)

  term.gives.has_any() or term.parts().any(part => has_any_inside(part.value))
}
