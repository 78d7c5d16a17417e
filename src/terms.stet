// The explicit program: each part has a type, each name is resolved, and each check is written out.
import ./casts { Cast }
import ./checks { Check }
import ./fields { Layout }
import ./source { Span }
import ./syntax { Binary, Constant, Purpose, Unary }
import ./types { Type, list_type, record_type }

// A statement at the top of the program. A global's slot is its statement's position.
pub data CompiledStatement { purpose: Purpose, declared: Type, term: Term }

pub data Term { action: Action, gives: Type, span: Span }

pub type Action =
  | constant(Constant)
  | local(name: Text, distance: Size)  // The innermost local's distance is 0.
  | global(name: Text, slot: Size)
  | function(parameter: Text, body: Frozen<Term>)
  | call(callee: Frozen<Term>, argument: Frozen<Term>)
  | unary(Unary, Frozen<Term>)
  | binary(Binary, Frozen<Term>, Frozen<Term>)
  | branch(condition: Frozen<Term>, yes: Frozen<Term>, no: Frozen<Term>)
  | bind(name: Text, bound: Frozen<Term>, body: Frozen<Term>)
  | build(Compound, parts: List<Frozen<Term>>)  // The parts are in the order that's written.
  | access(Access, Frozen<Term>)
  // The check is empty if all that changes is the type. It stands for one cast at each boundary
  // that the value crosses here, and proofs keep those to compare it with.
  | checked(Frozen<Term>, Check, unmerged: ProofOnly<List<Cast>>)

// What's built from some parts. If a list has more, that's its last part.
pub type Compound = list(has_more: Bool) | record(Frozen<Layout>)

// A way to look into a list or a record.
pub type Access = first | rest | empty | field(Text)

pub table Access.symbol(self) -> Text {
  :first       => "first"
  :rest        => "rest"
  :empty       => "empty"
  :field(name) => ".{name}"
}

pub table built_in(name: Str) -> Access? {
  "first" => :first
  "rest"  => :rest
  "empty" => :empty
  else    => none
}

// The type that an untyped value is used as.
pub fn Access.takes(self) -> Type {
  :field(name) = self else return list_type(:untyped)
  record_type(fields.no_fields<Type>().with_field(name, :untyped))
}

pub fn Access.suits(self, whole: Type) -> Bool {
  :field(name) = self else return whole is :list(_)
  whole.fields() is some(named) and named.names.has(name)
}

pub fn Access.gives(self, whole: Type) -> Type {
  match self {
    :first => whole.item()
    :rest => whole
    :empty => :bool
    :field(name) => whole.field(name)
  }
}

// The type that an operator needs of its operands, or none if it takes them as they are, and the
// type that it gives.
pub data Signature { takes: Type?, gives: Type }

pub table unary_signature(operator: Unary) -> Signature {
  :negate => Signature { takes: :int, gives: :int }
  :invert => Signature { takes: :bool, gives: :bool }
  :show   => Signature { takes: none, gives: :text }
}

pub fn binary_signature(operator: Binary) -> Signature {
  match operator {
    :either | :both => Signature { takes: :bool, gives: :bool }
    :equal | :unequal => Signature { takes: none, gives: :bool }
    :less | :less_or_equal | :greater | :greater_or_equal => Signature { takes: :int, gives: :bool }
    :join => Signature { takes: :text, gives: :text }
    :add | :subtract | :multiply | :divide | :remainder => Signature { takes: :int, gives: :int }
  }
}

pub table constant_type(constant: Constant) -> Type {
  :int(_)  => :int
  :bool(_) => :bool
  :text(_) => :text
}

// The terms directly inside this one, from left to right.
pub fn Term.parts(self) -> List<Frozen<Term>> {
  match @action {
    :constant(_) | :local(_, _) | :global(_, _) => []
    :function(_, inner) | :unary(_, inner) | :access(_, inner) | :checked(inner, _, _) => [inner]
    :build(_, parts) => parts
    :call(left, right) | :binary(_, left, right) | :bind(_, left, right) => [left, right]
    :branch(condition, yes, no) => [condition, yes, no]
  }
}

// Whether no check in the term nests deeper than the limit.
pub spec fn Term.is_within(self, limit: Int) -> Bool {
  match @action {
    :constant(_) | :local(_, _) | :global(_, _) => true
    :checked(inner, check, _) => checks.depth(check) <= limit and inner.is_within(limit)
    :function(_, inner) | :unary(_, inner) | :access(_, inner) => inner.is_within(limit)
    :build(_, parts) => every part in parts { part.is_within(limit) }
    :call(left, right) | :binary(_, left, right) | :bind(_, left, right) =>
      left.is_within(limit) and right.is_within(limit)
    :branch(condition, yes, no) =>
      condition.is_within(limit) and yes.is_within(limit) and no.is_within(limit)
  }
}
