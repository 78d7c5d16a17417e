// Compiles the expressions that build a list or a record, and those that look into one.
part of compiler

fn Context.list(self, items: Items, use: Use?, span: Span) -> Term {
  spec whole = Expression { form: :list(items), span }
  spec fits = use?.wanted.admits(:list) else true
  claim if succeeds {
    @keeps_guarantees(result, false) and result.gives is :list(_)
  }

  claim if succeeds and fits { @is_valid_output(whole, use, result) }

  Items { parts, has_more } = items
  spec owes_no_checks = @owes_no_checks(whole, use) and fits

  // A use that no list can fit isn't handed on, so that the whole list is rejected.
  asked = if use is some(given) and given.wanted.admits(:list) { given } else { none }
  var compiled = List<Term>()
  for index, part in parts {
    invariant compiled.size == index
    invariant every done, term in compiled {
      @keeps_guarantees(term, owes_no_checks and (use is not none or not items.is_empty_item(done)))
    }

    invariant every done, term in compiled {
      if owes_no_checks and use is none {
        if items.is_empty_item(done) {
          term.gives is :list(_)
        } else {
          term.gives == own_type(parts[done], @setting())
        }
      }
    }

    compiled.push(@term(part, asked.map(outer => part_use(outer, items.is_more(index)))))
  }

  item = asked?.wanted.item() else @item_type(items, offered_types(compiled, items), span)
  prove if owes_no_checks
      and use is none
      and (not has_more or compiled[parts.size - 1].gives is :list(_)) {
    list_type(item) == own_type(whole, @setting()) and item.has_no_any()
  }

  own = Use { wanted: list_type(item), role: "a list" }
  limit_nesting(own.wanted, span)

  var fitted = List<Frozen<Term>>()
  for index, term in compiled {
    invariant fitted.size == index
    invariant if owes_no_checks and has_more and index == parts.size {
      compiled[index - 1].gives is :list(_)
    }

    invariant every fit in fitted {
      @keeps_guarantees(fit.value, owes_no_checks and own.wanted.has_no_any())
    }

    invariant every done, fit in fitted { fit.gives == part_type(own.wanted.item(), items, done) }

    fitted.push(
      Frozen.of(
        if items.is_empty_item(index) and item is :list(_) {
          empty_list(item, parts[index].span)
        } else {
          @convert(term, part_use(own, items.is_more(index)), parts[index].span)
        }
      )
    )
  }

  Term { action: :build(:list(has_more), fitted), gives: own.wanted, span }
}

// A written `[]` that takes this type.
fn empty_list(gives: Type, span: Span) -> Term {
  Term { action: :build(:list(false), []), gives, span }
}

// What a list's use needs of one of its items, or of the list that follows `..`.
fn part_use(whole: Use, is_more: Bool) -> Use {
  item = whole.wanted.item()
  if is_more {
    return Use { wanted: list_type(item), role: "the rest of {whole.role}" }
  }

  Use { wanted: item, role: "an item of {whole.role}" }
}

// The type of the items that each part gives to its list.
fn offered_types(parts: [Term], items: Items) -> List<Type> {
  List.filled_by(parts.size, index => {
    if items.is_more(index) { parts[index].gives.item() } else { parts[index].gives }
  })
}

// The item type of a list that nothing asks a type of. Each `[]` takes the type of the other items,
// if that's one list type.
fn Context.item_type(self, items: Items, offered: [Type], span: Span) -> Type {
  require offered.size == items.parts.size
  claim if succeeds
      and (offered.size == 1 or @rejects_mixes)
      and items.parts.find_where(part => not is_written_empty(part)) is some(at)
      and every index, each in offered {
        if items.is_empty_item(index) {
          each is :list(_) and offered[at] is :list(_)
        } else {
          each.has_no_any()
        }
      } {
    result == offered[at]
  }

  if items.parts.find_where(part => not part.is_empty_list()) is some(at)
      and offered[at] is :list(_)
      and every index, other in offered { other == offered[at] or items.is_empty_item(index) } {
    return offered[at]
  }

  @mixed(offered, span)
}

// Items mix as the branches of an `if` do.
fn Context.mixed(self, offered: [Type], span: Span) -> Type {
  claim if succeeds and offered.size > 0 and every each in offered { each == offered[0] } {
    result == offered[0]
  }

  claim if succeeds and @rejects_mixes and not offered.has(:untyped) {
    every a in offered {
      every b in offered { a == b or types.agree(a, b) }
    }
  }

  [first, ..] = offered else return :untyped
  if offered.all(other => other == first) { return first }
  if not @rejects_mixes or offered.has(:untyped) { return :untyped }

  var distinct = List<Type>()
  for done, later in offered {
    invariant every earlier in offered[..done] { distinct.has(earlier) }
    invariant every a in distinct {
      every b in distinct { a == b or types.agree(a, b) }
    }

    if distinct.first_where(earlier => not are_consistent(earlier, later)) is some(earlier) {
      message = "one item is {earlier.written()}, but another is {later.written()}{how_to_mix}"
      fail Rejection { span, message }
    }

    distinct.push_unique(later)
  }

  :untyped
}

fn Context.record(self, record: Record, use: Use?, span: Span) -> Term {
  spec whole = Expression { form: :record(record), span }
  spec fits = use?.wanted.admits(:record(record.layout.places.names)) else true
  claim if succeeds { @keeps_guarantees(result, false) }
  claim if succeeds { result.gives.kind() == :record(record.layout.places.names) }
  claim if succeeds and fits { @is_valid_output(whole, use, result) }

  Record { layout, parts } = record

  // As for a list, a use that the record can't fit isn't handed on.
  own: Kind = :record(layout.places.names)
  asked = if use is some(given) and given.wanted.admits(own) { given } else { none }

  spec owes_no_checks = @owes_no_checks(whole, use) and fits
  var compiled = List<Frozen<Term>>()
  for index, part in parts {
    invariant compiled.size == index
    invariant every term in compiled { @keeps_guarantees(term.value, owes_no_checks) }
    invariant every done, term in compiled {
      use is not none or not owes_no_checks or term.gives == own_type(parts[done], @setting())
    }

    compiled.push(Frozen.of(@term(part, field_use(asked, layout.written[index]))))
  }

  is_sealed = @globals.pass.seals(layout.places.names.value)
  gives = record_type(layout.fill(compiled.map(term => term.gives)), is_sealed)
  limit_nesting(gives, span)
  prove if owes_no_checks { gives.has_no_any() }
  Term { action: :build(:record(layout), compiled), gives, span }
}

// What a record's use needs of one of its fields. A record type needs nothing of those it lacks.
fn field_use(use: Use?, name: Str) -> Use? {
  whole = try use
  if whole.wanted.fields() is some(named) and not named.names.has(name) { return none }
  Use { wanted: whole.wanted.field(name), role: "field {name} of {whole.role}" }
}

// What a call of this expression does, if it's a built-in name that the script doesn't hide.
fn Context.built_in(self, callee: Expression) -> Access? {
  claim (result is not none) == fully_typed.is_built_in(callee, @setting())
  claim result is none or (callee.form is :name(name) and result == terms.built_in(name))

  :name(name) = callee.form else return none
  access = try terms.built_in(name)
  if @locals.find(name) is none and not @globals.slots.has(name) { access } else { none }
}

fn Context.access(self, access: Access, operand: Expression, span: Span) -> Term {
  claim if succeeds { @keeps_guarantees(result, @owes_no_checks(operand, none)) }
  claim if succeeds and @owes_no_checks(operand, none) {
    result.gives == access.gives(own_type(operand, @setting()))
  }

  var whole = @term(operand, none)
  role = "an operand of `{access.symbol()}`"
  if whole.gives is :untyped {
    whole = @convert(whole, Use { wanted: access.takes(), role }, operand.span)
  }

  if not access.suits(whole.gives) {
    message = if access is :field(name) {
      "this is {whole.gives.written()}, which has no field {name}"
    } else {
      "{role} has to be a list, but this is {whole.gives.written()}"
    }

    fail Rejection { span: operand.span, message }
  }

  gives = access.gives(whole.gives)
  Term { action: :access(access, Frozen.of(whole)), gives, span }
}
