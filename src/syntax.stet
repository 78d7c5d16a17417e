// A script as it was written.
import ./fields { Layout }
import ./source { Span }
import ./types { Type }

// How deep expressions and types may nest. The compiler recurses on them, and this fits its stack.
pub const max_nesting = 2_000

pub fn too_deep() -> Text {
  "this nests more than {max_nesting.with_commas()} levels deep"
}

// What a statement at the top of a script is for.
pub type Purpose = define_function(name: Text) | define_value(name: Text) | print

pub data Statement {
  purpose: Purpose,
  span: Span,      // The name that it defines, or the word `print`.
  declared: Type,  // This has Any wherever the script gives no type.
  value: Expression,
}

pub data Expression { form: Form, span: Span }

pub type Form =
  | constant(Constant)
  | name(Text)
  | function(Frozen<Function>)
  | call(callee: Frozen<Expression>, argument: Frozen<Expression>)
  | unary(Unary, Frozen<Expression>)
  | binary(Binary, Frozen<Expression>, Frozen<Expression>)
  | branch(condition: Frozen<Expression>, yes: Frozen<Expression>, no: Frozen<Expression>)
  | bind(name: Text, declared: Type?, bound: Frozen<Expression>, body: Frozen<Expression>)
  | used_as(Frozen<Expression>, Type)
  | list(Items)
  | record(Record)
  | field(Frozen<Expression>, name: Text)

pub type Constant = int(Int) | bool(Bool) | text(Frozen<Text>)

// A list as it's written. If it has more, that's its last part, which follows `..`.
pub data Items { parts: List<Expression>, has_more: Bool } where not (has_more and parts.is_empty())

pub data Record { layout: Frozen<Layout>, parts: List<Expression> }
  where parts.size == layout.written.size

// A function of several parameters is a function of the first, whose body takes the others.
pub data Function { name: Text?, parameter: Text, takes: Type, gives: Type?, body: Expression }

pub table Unary | symbol: Str {
  negate        | "-"
  invert        | "not"
  show          | "show"
}

// An operator with a higher level binds more tightly.
pub table Binary   | symbol: Str | level: Int {
  either           | "or"        | 1
  both             | "and"       | 2
  equal            | "=="        | 3
  unequal          | "!="        | 3
  less             | "<"         | 3
  less_or_equal    | "<="        | 3
  greater          | ">"         | 3
  greater_or_equal | ">="        | 3
  join             | "++"        | 4
  add              | "+"         | 5
  subtract         | "-"         | 5
  multiply         | "*"         | 6
  divide           | "/"         | 6
  remainder        | "%"         | 6
}

// Whether this is a written `[]`.
pub fn Expression.is_empty_list(self) -> Bool { @form is :list(items) and items.parts.is_empty() }

pub fn Items.is_more(self, index: Int) -> Bool { @has_more and index == @parts.size - 1 }

pub fn Constant.shown(self) -> Text {
  match self {
    :int(number) => "{number}"
    :bool(truth) => "{truth}"
    :text(text) => text.value
  }
}

pub fn Purpose.defined_name(self) -> Str? {
  match self {
    :define_function(name) | :define_value(name) => name
    :print => none
  }
}
