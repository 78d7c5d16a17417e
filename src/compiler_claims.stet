// The terms in which the compiler's claims are stated.
//
// "Fully typed" is said only of code as it's written, and fully_typed.stet defines it. A type or a
// term "has no Any".
part of compiler

spec fn Globals.types(self) -> [Type] { @script.map(statement => statement.declared) }

spec fn Locals.types(self) -> [Type] {
  :bound(_, declared, outer) = self else return []
  [declared] + outer.types()
}

spec fn Locals.all(self) -> [Local] {
  :bound(name, declared, outer) = self else return []
  [Local { name, declared }] + outer.all()
}

spec fn Locals.has_no_any(self) -> Bool {
  :bound(_, declared, outer) = self else return true
  declared.has_no_any() and outer.has_no_any()
}

spec fn Context.setting(self) -> Setting {
  Setting { script: @globals.script, locals: @locals.all(), rejects_mixes: @rejects_mixes }
}

// Whether the rule that fully typed code gets no checks applies to this expression and its use. The
// sealing pass is let off, since its answer is tested afterward.
spec fn Context.owes_no_checks(self, expression: Expression, use: Use?) -> Bool {
  @globals.pass is not :sealing(_)
    and @locals.has_no_any()
    and fully_typed.is_fully_typed(expression, use?.wanted, @setting())
    and has_no_any_if_given(use?.wanted)
}

// What this pass makes of fully typed code. The direct pass gives it no checks. The unmerged pass
// may wrap a function that's left out, but brings in no Any.
spec fn Pass.keeps_typed(self, term: Term) -> Bool {
  term.gives.has_no_any()
    and if self is :direct { has_no_checks(term) } else { fully_typed.has_no_any_inside(term) }
}

spec fn Pass.leaves_lean(self, term: Term) -> Bool { self is :unmerged or is_lean(term) }

// Each of the next three builds on the one before it.

// Whether the term is well typed here, and has the type that its use wants.
spec fn Context.is_well_typed_as(self, term: Term, use: Use?) -> Bool {
  is_well_typed(term, @locals.types(), @globals.types())
    and (use is none or use?.wanted == term.gives)
}

// The three things that `compile` guarantees, for one term: it's well typed, it's lean, and it has
// no checks if its code is owed none.
spec fn Context.keeps_guarantees(self, term: Term, owes_no_checks: Bool) -> Bool {
  @is_well_typed_as(term, none)
    and @globals.pass.leaves_lean(term)
    and (not owes_no_checks or @globals.pass.keeps_typed(term))
}

// What's claimed of the term that an expression compiles to. It keeps the guarantees, and fully
// typed code that nothing asks a type of has its own type.
spec fn Context.is_valid_output(self, expression: Expression, use: Use?, term: Term) -> Bool {
  @keeps_guarantees(term, @owes_no_checks(expression, use))
    and (use is not none
      or not @owes_no_checks(expression, none)
      or term.gives == own_type(expression, @setting()))
}
