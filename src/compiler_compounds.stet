// Compiles the expressions that build a list or a record, and those that look into one.
part of compiler

fn Context.list(self, parts: [Expression], has_more: Bool, use: Use?, span: Span) -> Term {
  // A use that no list can fit isn't handed on, so that the whole list is rejected.
  asked = if use is some(given) and given.wanted.admits(:list) { given } else { none }
  var compiled = List<Term>()
  for index, part in parts {
    is_more = has_more and index == parts.size - 1
    compiled.push(@term(part, asked.map(whole => part_use(whole, is_more))))
  }

  item = asked?.wanted.item() else @mixed(offered_types(compiled, has_more), span)
  own = Use { wanted: list_type(item), role: "a list" }
  limit_nesting(own.wanted, span)

  var fitted = List<Frozen<Term>>()
  for index, term in compiled {
    is_more = has_more and index == parts.size - 1
    fitted.push(Frozen.of(@convert(term, part_use(own, is_more), parts[index].span)))
  }

  Term { action: :build(:list(has_more), fitted), gives: own.wanted, span }
}

// What a list's use needs of one of its items, or of the list that follows `..`.
fn part_use(whole: Use, is_more: Bool) -> Use {
  item = whole.wanted.item()
  if is_more {
    return Use { wanted: list_type(item), role: "the rest of {whole.role}" }
  }

  Use { wanted: item, role: "an item of {whole.role}" }
}

// The type of the items that each part gives to its list.
fn offered_types(parts: [Term], has_more: Bool) -> List<Type> {
  List.filled_by(parts.size, index => {
    if has_more and index == parts.size - 1 {
      parts[index].gives.item()
    } else {
      parts[index].gives
    }
  })
}

// The item type of a list that nothing asks a type of. Items mix as the branches of an `if` do.
fn Context.mixed(self, offered: [Type], span: Span) -> Type {
  [first, ..] = offered else return :untyped
  if offered.all(other => other == first) { return first }
  if not @is_typed or offered.has(:untyped) { return :untyped }

  var distinct = List<Type>()
  for later in offered {
    if distinct.first_where(earlier => not are_consistent(earlier, later)) is some(earlier) {
      message = "one item is {earlier.written()}, but another is {later.written()}{how_to_mix}"
      fail Rejection { span, message }
    }

    distinct.push_unique(later)
  }

  :untyped
}

fn Context.record(
  self,
  layout: Frozen<Layout>,
  parts: [Expression],
  use: Use?,
  span: Span,
) -> Term {
  // As for a list, a use that the record can't fit isn't handed on.
  own: Kind = :record(layout.places.names)
  asked = if use is some(given) and (given.wanted.kind() else own) == own { given } else { none }

  var compiled = List<Frozen<Term>>()
  for index, part in parts {
    compiled.push(
      Frozen.of(@term(part, asked.map(whole => field_use(whole, layout.written[index]))))
    )
  }

  gives = record_type(layout.fill(compiled.map(term => term.gives)))
  limit_nesting(gives, span)
  Term { action: :build(:record(layout), compiled), gives, span }
}

fn field_use(whole: Use, name: Str) -> Use {
  Use { wanted: whole.wanted.field(name), role: "field {name} of {whole.role}" }
}

// What a call of this expression does, if it's a built-in name that the script doesn't hide.
fn Context.built_in(self, callee: Expression) -> Access? {
  :name(name) = callee.form else return none
  access = try terms.built_in(name)
  if @locals.find(name) is none and not @globals.slots.has(name) { access } else { none }
}

fn Context.access(self, access: Access, operand: Expression, span: Span) -> Term {
  var whole = @term(operand, none)
  role = "an operand of `{access.symbol()}`"
  if whole.gives is :untyped {
    whole = @convert(whole, Use { wanted: access.takes(), role }, operand.span)
  }

  if not access.suits(whole.gives) {
    message = if access is :field(name) {
      "this is {whole.gives.written()}, which has no field {name}"
    } else {
      "{role} has to be a list, but this is {whole.gives.written()}"
    }

    fail Rejection { span: operand.span, message }
  }

  gives = access.gives(whole.gives)
  Term { action: :access(access, Frozen.of(whole)), gives, span }
}
