// Types for tests to generate. Their fields have few names, so that records often share some.
import ./fields { Layout }
import ./types { Type, function_type, list_type, record_type }

pub type SomeType =
  | untyped
  | int
  | bool
  | text
  | function(SomeType, SomeType)
  | list(SomeType)
  | record(first: (Label, SomeType), others: List<(Label, SomeType)>)

pub type Label = a | b | c

pub fn SomeType.made(self) -> Type {
  match self {
    :untyped => :untyped
    :int => :int
    :bool => :bool
    :text => :text
    :function(takes, gives) => function_type(takes.made(), gives.made())
    :list(item) => list_type(item.made())
    :record(first, others) => {
      fields = Map.of([first] + others, field => ("{field.0.name}", field.1.made()))
      record_type(Layout.of(fields.keys()).fill(fields.values()))
    }
  }
}
