// Compiles the expressions that build a list or a record, and those that look into one.
part of compiler

fn Context.list(self, items: Items, use: Use?, span: Span) -> Term {
  spec whole = Expression { form: :list(items), span }
  spec fits = use?.wanted.admits(:list) else true
  claim if succeeds {
    @keeps_guarantees(result, false) and result.gives is :list(_)
  }

  claim if succeeds and fits { @is_valid_output(whole, use, result) }
  claim if succeeds and use is none and items.parts.is_empty() { result.gives.item() is :untyped }

  // A use that no list can fit isn't handed on, so that the whole list is rejected.
  if use is some(given) and given.wanted.admits(:list) {
    @list_as_asked(items, given, span)
  } else {
    @list_of_own_type(items, span)
  }
}

// A list whose parts each take their type from its use.
fn Context.list_as_asked(self, items: Items, use: Use, span: Span) -> Term {
  spec whole = Expression { form: :list(items), span }
  proved require use.wanted.admits(:list)
  claim if succeeds {
    @is_valid_output(whole, use, result) and result.gives is :list(_)
  }

  var parts = List<Frozen<Term>>()
  for index, part in items.parts {
    invariant parts.size == index
    invariant every done, term in parts {
      @keeps_guarantees(term.value, @owes_no_checks(whole, use))
        and term.gives == part_type(use.wanted.item(), items, done)
    }

    parts.push(Frozen.of(@term(part, part_use(use, items.is_more(index)))))
  }

  gives = list_type(use.wanted.item())
  limit_nesting(gives, span)
  Term { action: :build(:list(items.has_more), parts), gives, span }
}

// A list that nothing asks a type of, so that its items have to find one to share.
fn Context.list_of_own_type(self, items: Items, span: Span) -> Term {
  spec whole = Expression { form: :list(items), span }
  claim if succeeds {
    @is_valid_output(whole, none, result) and result.gives is :list(_)
  }

  claim if succeeds and items.parts.is_empty() { result.gives.item() is :untyped }

  spec owes_no_checks = @owes_no_checks(whole, none)
  terms = @parts_alone(items)
  offers = List.filled_by(terms.size, index => item_offer(items, index, terms[index].gives))
  own = Use { wanted: list_type(@shared_type(offers, :items, span)), role: "a list" }
  limit_nesting(own.wanted, span)
  prove if owes_no_checks and (not items.has_more or terms[terms.size - 1].gives is :list(_)) {
    own.wanted == own_type(whole, @setting()) and own.wanted.has_no_any()
  }

  spec alone = terms
  var parts = List<Frozen<Term>>()
  for index, term in take terms {
    invariant parts.size == index
    invariant if owes_no_checks and items.has_more and index == alone.size {
      alone[index - 1].gives is :list(_)
    }

    invariant every done, part in parts {
      @keeps_guarantees(part.value, owes_no_checks and own.wanted.has_no_any())
        and part.gives == part_type(own.wanted.item(), items, done)
    }

    use = part_use(own, items.is_more(index))
    parts.push(Frozen.of(@fit(term, offers[index], use, items.parts[index].span)))
  }

  Term { action: :build(:list(items.has_more), parts), gives: own.wanted, span }
}

// Compiles each part of a list with nothing asked of it.
fn Context.parts_alone(self, items: Items) -> List<Term> {
  claim if succeeds {
    result.size == items.parts.size and every index, term in result {
      @is_valid_output(items.parts[index], none, term)
        and (not is_written_empty(items.parts[index]) or term.gives is :list(_))
    }
  }

  items.parts.map(part => @term(part, none))
}

// What a list's use needs of one of its items, or of the list that follows `..`.
fn part_use(whole: Use, is_more: Bool) -> Use {
  item = whole.wanted.item()
  if is_more {
    return Use { wanted: list_type(item), role: "the rest of {whole.role}" }
  }

  Use { wanted: item, role: "an item of {whole.role}" }
}

// What follows `..` isn't an item, and offers the type of its own items.
fn item_offer(items: Items, index: Size, gives: Type) -> Offer {
  if items.is_more(index) {
    Offer { gives: gives.item(), is_empty_list: false }
  } else {
    offer(items.parts[index], gives)
  }
}

fn Context.record(self, record: Record, use: Use?, span: Span) -> Term {
  spec whole = Expression { form: :record(record), span }
  spec fits = use?.wanted.admits(:record(record.layout.places.names)) else true
  claim if succeeds { @keeps_guarantees(result, false) }
  claim if succeeds { result.gives.kind() == :record(record.layout.places.names) }
  claim if succeeds and fits { @is_valid_output(whole, use, result) }

  Record { layout, parts } = record

  // As for a list, a use that the record can't fit isn't handed on.
  own: Kind = :record(layout.places.names)
  asked = if use is some(given) and given.wanted.admits(own) { given } else { none }

  spec owes_no_checks = @owes_no_checks(whole, use) and fits
  var compiled = List<Frozen<Term>>()
  for index, part in parts {
    invariant compiled.size == index
    invariant every term in compiled { @keeps_guarantees(term.value, owes_no_checks) }
    invariant every done, term in compiled {
      use is not none or not owes_no_checks or term.gives == own_type(parts[done], @setting())
    }

    compiled.push(Frozen.of(@term(part, field_use(asked, layout.written[index]))))
  }

  is_sealed = @globals.pass.seals(layout.places.names.value)
  gives = record_type(layout.fill(compiled.map(term => term.gives)), is_sealed)
  limit_nesting(gives, span)
  prove if owes_no_checks { gives.has_no_any() }
  Term { action: :build(:record(layout), compiled), gives, span }
}

// What a record's use needs of one of its fields. A record type needs nothing of those it lacks.
fn field_use(use: Use?, name: Str) -> Use? {
  whole = try use
  if whole.wanted.fields() is some(named) and not named.names.has(name) { return none }
  Use { wanted: whole.wanted.field(name), role: "field {name} of {whole.role}" }
}

// What a call of this expression does, if it's a built-in name that the script doesn't hide.
fn Context.built_in(self, callee: Expression) -> Access? {
  claim (result is not none) == fully_typed.is_built_in(callee, @setting())
  claim result is none or (callee.form is :name(name) and result == terms.built_in(name))

  :name(name) = callee.form else return none
  access = try terms.built_in(name)
  if @locals.find(name) is none and not @globals.slots.has(name) { access } else { none }
}

fn Context.access(self, access: Access, operand: Expression, span: Span) -> Term {
  claim if succeeds { @keeps_guarantees(result, @owes_no_checks(operand, none)) }
  claim if succeeds and @owes_no_checks(operand, none) {
    result.gives == access.gives(own_type(operand, @setting()))
  }

  var whole = @term(operand, none)
  role = "an operand of `{access.symbol()}`"
  if whole.gives is :untyped {
    whole = @convert(whole, Use { wanted: access.takes(), role }, operand.span)
  }

  if not access.suits(whole.gives) {
    message = if access is :field(name) {
      "this is {whole.gives.written()}, which has no field {name}"
    } else {
      "{role} has to be a list, but this is {whole.gives.written()}"
    }

    fail Rejection { span: operand.span, message }
  }

  gives = access.gives(whole.gives)
  Term { action: :access(access, Frozen.of(whole)), gives, span }
}
