// The one rule for the branches of an `if` and the items of a list, where nothing asks a type of
// them. Each is compiled alone and offers its type. `shared_type` chooses one for them all, and
// `fit` then gives it to each. Both are inlined, which saves copying each type and term.
part of compiler

// How a message names two that can't agree.
table Siblings | one: Str     | other: Str {
  branches     | "one branch" | "the other"
  items        | "one item"   | "another"
}

// The type that a branch or an item has alone, and whether it's a written `[]`.
data Offer { gives: Type, is_empty_list: Bool }

fn offer(written: Expression, gives: Type) -> Offer {
  Offer { gives, is_empty_list: written.is_empty_list() }
}

// Those that aren't a `[]` decide, if they have one list type. Otherwise a `[]` counts as `[Any]`.
inline fn Context.shared_type(self, offers: [Offer], siblings: Siblings, span: Span) -> Type {
  claim if succeeds and offers.is_empty() { result is :untyped }
  claim if succeeds and offers.size > 0 and every each in offers { each.gives == offers[0].gives } {
    result == offers[0].gives
  }

  claim if succeeds
      and (offers.size == 1 or @rejects_mixes)
      and offers.find_where(each => not each.is_empty_list) is some(at)
      and every each in offers {
        if each.is_empty_list {
          each.gives is :list(_) and offers[at].gives is :list(_)
        } else {
          each.gives.has_no_any()
        }
      } {
    result == offers[at].gives
  }

  deciding =
    offers.first_where(each => not each.is_empty_list) else offers.first() else return :untyped
  is_list = deciding.gives is :list(_)
  if offers.all(each => (is_list and each.is_empty_list) or each.gives == deciding.gives) {
    return deciding.gives
  }

  // Untyped code may mix what it likes. In typed code, a mix would bring in an Any unasked.
  if @rejects_mixes and not offers.any(each => each.gives is :untyped) {
    reject_disagreement(offers, siblings, span)
  }

  :untyped
}

fn reject_disagreement(offers: [Offer], siblings: Siblings, span: Span) {
  claim if succeeds {
    every a in offers {
      every b in offers { a.gives == b.gives or types.agree(a.gives, b.gives) }
    }
  }

  var distinct = List<Type>()
  for done, later in offers {
    invariant every earlier in offers[..done] { distinct.has(earlier.gives) }
    invariant every a in distinct {
      every b in distinct { a == b or types.agree(a, b) }
    }

    if distinct.first_where(earlier => not are_consistent(earlier, later.gives)) is some(earlier) {
      message = "{siblings.one} is {earlier.written()}, but {siblings.other} is "
        + "{later.gives.written()}: to mix them, write `as Any` after one"
      fail Rejection { span, message }
    }

    distinct.push_unique(later.gives)
  }
}

// Gives a branch or an item the shared type. A `[]` takes any list type, with no check.
inline fn Context.fit(self, take term: Term, offered: Offer, shared: Use, span: Span) -> Term {
  proved require @is_well_typed_as(term, none)

  if offered.is_empty_list and shared.wanted is :list(_) {
    Term { action: :build(:list(false), []), gives: shared.wanted, span }
  } else {
    @convert(term, shared, span)
  }
}
