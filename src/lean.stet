// What it means for a term to have its checks merged, and to keep none that can't fail.
import ./checks { is_all_needed }
import ./terms { Term }

pub spec fn is_lean(term: Term) -> Bool {
  match term.action {
    :checked(inner, check, _) => is_all_needed(check, inner.gives, term.gives)
      and makes_its_own_value(inner.value)
      and is_lean(inner.value)
    :constant(_) | :local(_, _) | :global(_, _) => true
    :function(_, inner) | :unary(_, inner) | :access(_, inner) => is_lean(inner.value)
    :build(_, parts) => every part in parts { is_lean(part.value) }
    :call(left, right) | :binary(_, left, right) | :bind(_, left, right) =>
      is_lean(left.value) and is_lean(right.value)
    :branch(condition, yes, no) =>
      is_lean(condition.value) and is_lean(yes.value) and is_lean(no.value)
  }
}

// These three only hand on the value of a part, so a check on them could follow another check.
spec fn makes_its_own_value(term: Term) -> Bool {
  term.action is not :checked(_, _, _) | :branch(_, _, _) | :bind(_, _, _)
}
