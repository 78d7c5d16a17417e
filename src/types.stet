// The types of the script language.
import ./fields { Fields, Names }

// What a check can tell about a value by looking at it.
pub type Kind = int | bool | text | function | list | record(Frozen<Names>)

// Whether a value of this kind will do where that one is wanted. A record may have more fields.
pub inline fn Kind.meets(self, wanted: Kind) -> Bool {
  if self is :record(own) and wanted is :record(needed) {
    own.has_all(needed.value)
  } else {
    self == wanted
  }
}

// The least kind that meets both of these, if there is one.
pub fn both(take first: Kind?, second: Kind) -> Kind? {
  claim every kind: Kind {
    (result is some(least) and kind.meets(least))
      == (old first is some(own) and kind.meets(own) and kind.meets(second))
  }

  match take first {
    some(:record(own)) if second is :record(more) => {
      var names = own
      spec before = names.value
      for done, name in more.sorted {
        invariant every other: Text {
          names.has(other) == (before.has(other) or more.sorted[..done].has(other))
        }

        names.edit_value(shared => shared.add(name))
      }

      :record(names)
    }
    some(kind) if kind == second => kind
    else => none
  }
}

// The kind as a message names it.
pub table Kind.described(self) -> Str {
  :int       => "Int"
  :bool      => "Bool"
  :text      => "Text"
  :function  => "a function"
  :list      => "a list"
  :record(_) => "a record"
}

// A way into a value: to what a function is given or returns, to an item or to a field.
pub type Step = argument | result | item | field(Text)

// The ways into a value of this kind.
pub fn Kind.steps(self) -> List<Step> {
  claim every step: Step {
    result.has(step)
      == if self is :record(names) {
        step is :field(name) and names.has(name)
      } else {
        @may_have(step)
      }
  }

  match self {
    :int | :bool | :text => []
    :function => [:argument, :result]
    :list => [:item]
    :record(names) => names.sorted.map(name => Step.field(name))
  }
}

// Whether a value that meets this kind may have this way in.
pub fn Kind.may_have(self, step: Step) -> Bool {
  (self, step) is (:function, :argument | :result) | (:list, :item) | (:record(_), :field(_))
}

// A function takes one argument. One that's written with two returns a function of the second.
pub type Type =
  | untyped  // Scripts call this Any.
  | int
  | bool
  | text
  | function(parameter: Frozen<Type>, result: Frozen<Type>)
  | list(item: Frozen<Type>)
  | record(Frozen<Fields<Type>>)
  // No script can write the rest. A sealed record never gets to untyped code, so it holds its other
  // fields as sealed, and not as Any. compiler_passes.stet says what that's for.
  | sealed_record(Frozen<Fields<Type>>)
  | sealed   // Such a value can only be shown or compared.
  | nothing  // No value has this type, which is what a sealed function takes.

pub fn function_type(take parameter: Type, take returned: Type) -> Type {
  :function(Frozen.of(parameter), Frozen.of(returned))
}

pub fn list_type(take item: Type) -> Type { :list(Frozen.of(item)) }

pub fn record_type(take fields: Fields<Type>, is_sealed: Bool = false) -> Type {
  if is_sealed { :sealed_record(Frozen.of(fields)) } else { :record(Frozen.of(fields)) }
}

// The fields that the type names, if it's a record's.
pub fn Type.fields(self) -> Frozen<Fields<Type>>? {
  if self is :record(fields) | :sealed_record(fields) { fields } else { none }
}

// The kind that all this type's values meet, if there's one. Any has every kind.
pub fn Type.kind(self) -> Kind? {
  match self {
    :untyped | :sealed | :nothing => none
    :int => :int
    :bool => :bool
    :text => :text
    :function(_, _) => :function
    :list(_) => :list
    :record(fields) | :sealed_record(fields) => :record(fields.names)
  }
}

pub fn Type.admits(self, kind: Kind) -> Bool {
  if @kind() is some(wanted) { kind.meets(wanted) } else { self is not :nothing }
}

// What a function of this type takes. A function that's held as Any has to take anything.
pub fn Type.parameter(self) -> Type {
  match self {
    :function(parameter, _) => parameter.value
    :sealed => :nothing
    :nothing => :sealed
    else => :untyped
  }
}

// The type of a result, an item or a field, where this type says nothing of it.
fn Type.unnamed(self) -> Type {
  if self is :sealed | :nothing { self } else { :untyped }
}

// What a function of this type returns. A function that's held as Any may return anything.
pub fn Type.returned(self) -> Type {
  if self is :function(_, returned) { returned.value } else { @unnamed() }
}

// The type of a list's items. A list that's held as Any may have any.
pub fn Type.item(self) -> Type {
  if self is :list(item) { item.value } else { @unnamed() }
}

// The type of a record's field. One that the type doesn't name is held as Any, unless it's sealed.
pub fn Type.field(self, name: Str) -> Type {
  match self {
    :record(fields) => fields.get(name) else :untyped
    :sealed_record(fields) => fields.get(name) else :sealed
    else => @unnamed()
  }
}

pub fn Type.at(self, step: Step) -> Type {
  claim result.weight() <= max(@weight() - 1, 0)

  match step {
    :argument => @parameter()
    :result => @returned()
    :item => @item()
    :field(name) => @field(name)
  }
}

// Where a `from` is used as a `to`, the type that the value one step in comes from. With the two
// swapped, it's the type that it goes to. An argument crosses the boundary the other way.
pub fn supplied(from: Type, to: Type, step: Step) -> Type {
  if step is :argument { to.at(step) } else { from.at(step) }
}

// How many levels the type has, leaving out those in parameters, which are always written.
pub fn Type.nesting(self) -> Int {
  match self {
    :untyped | :sealed | :nothing | :int | :bool | :text => 0
    :function(_, inner) | :list(inner) => 1 + inner.nesting()
    :record(fields) | :sealed_record(fields) =>
      1 + (fields.values.map(each => each.nesting()).max() else 0)
  }
}

// Whether the type is a function's, or shows one anywhere inside.
pub fn Type.has_function(self) -> Bool {
  match self {
    :untyped | :sealed | :nothing | :int | :bool | :text => false
    :function(_, _) => true
    :list(item) => item.has_function()
    :record(fields) | :sealed_record(fields) => fields.values.any(each => each.has_function())
  }
}

// How many parts the type has that are of one kind.
pub spec fn Type.weight(self) -> Int {
  claim result >= 0 and (result == 0) == (self is :untyped | :sealed | :nothing)

  match self {
    :untyped | :sealed | :nothing => 0
    :int | :bool | :text => 1
    :function(parameter, returned) => 1 + parameter.weight() + returned.weight()
    :list(item) => 1 + item.weight()
    :record(fields) | :sealed_record(fields) => 1 + fields.values.sum(each => each.weight())
  }
}

pub spec fn Type.has_no_any(self) -> Bool {
  match self {
    :untyped | :sealed | :nothing => false
    :int | :bool | :text => true
    :function(parameter, returned) => parameter.has_no_any() and returned.has_no_any()
    :list(item) => item.has_no_any()
    :record(fields) | :sealed_record(fields) => every each in fields.values { each.has_no_any() }
  }
}

// Whether the type has no Any and no function in it.
pub spec fn Type.is_plain_data(self) -> Bool {
  match self {
    :untyped | :sealed | :nothing | :function(_, _) => false
    :int | :bool | :text => true
    :list(item) => item.is_plain_data()
    :record(fields) | :sealed_record(fields) => every each in fields.values { each.is_plain_data() }
  }
}

pub fn Type.has_any(self) -> Bool {
  claim result == not @has_no_any()

  match self {
    :untyped | :sealed | :nothing => true
    :int | :bool | :text => false
    :function(parameter, returned) => parameter.has_any() or returned.has_any()
    :list(item) => item.has_any()
    :record(fields) | :sealed_record(fields) => fields.values.any(each => each.has_any())
  }
}

// Whether the two types are the same wherever neither is Any.
pub spec fn agree(a: Type, b: Type) -> Bool {
  if a is :function(a_takes, a_gives) and b is :function(b_takes, b_gives) {
    agree(a_takes.value, b_takes.value) and agree(a_gives.value, b_gives.value)
  } else if a is :list(a_item) and b is :list(b_item) {
    agree(a_item.value, b_item.value)
  } else if (a, b) is (:record(a_fields), :record(b_fields))
      | (:sealed_record(a_fields), :sealed_record(b_fields)) {
    a_fields.names == b_fields.names
      and every index, a_field in a_fields.values { agree(a_field, b_fields.values[index]) }
  } else {
    a is :untyped or b is :untyped or a == b
  }
}

// Whether values of the two types may be compared, or mixed where nothing asks for a type.
pub fn are_consistent(a: Type, b: Type) -> Bool {
  claim result == agree(a, b)

  match (a, b) {
    (:untyped, _) | (_, :untyped) => true
    (:function(a_takes, a_gives), :function(b_takes, b_gives)) =>
      are_consistent(a_takes.value, b_takes.value) and are_consistent(a_gives.value, b_gives.value)
    (:list(a_item), :list(b_item)) => are_consistent(a_item.value, b_item.value)
    (:record(a_fields), :record(b_fields))
      | (:sealed_record(a_fields), :sealed_record(b_fields)) => a_fields.names == b_fields.names
        and every index, a_field in a_fields.values {
          are_consistent(a_field, b_fields.values[index])
        }
    else => a == b
  }
}

// Whether a `from` may be used as a `to`. It has to be of the right kind wherever neither is Any,
// so a record may have more fields than are asked for.
pub spec fn fits(from: Type, to: Type) -> Bool {
  decreases from.weight() + to.weight()

  if not stays_sealed(from, to) { return false }
  if from.weight() + to.weight() == 0 { return true }
  if from.kind() is some(kind) and not to.admits(kind) { return false }
  every step: Step { fits(supplied(from, to, step), supplied(to, from, step)) }
}

// Whether using a `from` as a `to` leaves no way to call a sealed function, at this level.
pub fn stays_sealed(from: Type, to: Type) -> Bool {
  match (from, to) {
    (:nothing, _) | (_, :sealed) => true
    (:sealed, _) | (_, :nothing) => false
    (:sealed_record(_), _) => to is :sealed_record(_)
    else => true
  }
}

pub fn Type.can_be_used_as(self, wanted: Type) -> Bool {
  claim result == fits(self, wanted)

  if not stays_sealed(self, wanted) { return false }
  kind = @kind() else wanted.kind() else return true
  wanted.admits(kind) and kind.steps().all(step => {
    supplied(self, wanted, step).can_be_used_as(supplied(wanted, self, step))
  })
}

// The type as a script would write it.
pub fn Type.written(self) -> Text {
  match self {
    :untyped => "Any"
    :sealed | :nothing => panic("no part of a script has this type")
    :int => "Int"
    :bool => "Bool"
    :text => "Text"
    :list(item) => "[{item.written()}]"
    :record(fields) | :sealed_record(fields) => {
      each_field = List.filled_by(fields.values.size, index => {
        "{fields.names.sorted[index]}: {fields.values[index].written()}"
      })

      "\{{each_field.join(", ")}}"
    }
    :function(_, _) => {
      var parameters = List<Text>(), rest = self
      while rest is :function(parameter, returned) {
        parameters.push(parameter.written())
        rest = returned.value
      }

      "fn({parameters.join(", ")}) -> {rest.written()}"
    }
  }
}

pub proof fn agreement_is_mutual(a: Type, b: Type) {
  about agree(a, b)
  claim agree(a, b) == agree(b, a)
}

pub proof fn typed_types_agree_only_if_equal(a: Type, b: Type) {
  about agree(a, b)
  claim if a.has_no_any() and b.has_no_any() and agree(a, b) { a == b }
}
