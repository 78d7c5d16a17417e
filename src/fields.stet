// The fields of a record, of its type or of its check, which are kept in order of their names.

pub type Names { pub readonly sorted: List<Text> = [] }
  claim every later in 0..@sorted.size {
    every earlier in 0..later { @sorted[earlier] < @sorted[later] }
  }

pub fn Names.empty() -> Names { Names {} }

// Where this name is, or else where it would go.
fn Names.place_for(self, name: Str) -> Size { @sorted.partition_point(other => other < name) }

pub fn Names.find(self, name: Str) -> Size? {
  claim result == @sorted.find(name)
  claim never panics
  claim terminates

  at = @place_for(name)
  if at < @sorted.size and @sorted[at] == name { at } else { none }
}

pub fn Names.has(self, name: Str) -> Bool { @find(name) is not none }

pub fn Names.has_all(self, others: Names) -> Bool { others.sorted.all(name => @has(name)) }

pub fn Names.add(edit self, name: Str) {
  claim every other: Text { @has(other) == (other == name or (old self).has(other)) }

  if not @has(name) { @sorted.insert(@place_for(name), name) }
}

// The names are shared, so that each record needs room only for its values.
pub data Fields<T> { names: Frozen<Names>, values: List<T> } where values.size == names.sorted.size

pub fn no_fields<T>() -> Fields<T> { Fields { names: Frozen.of(Names.empty()), values: [] } }

pub fn Fields.get(self, name: Str) -> read T? { @values[try @names.find(name)] }

// Sets a field. A new one is quickest to add if it's the last.
pub fn Fields.with_field(take self, name: Str, take value: T) -> Fields<T> {
  claim every other: Text {
    identical(result.get(other), if other == name { old value } else { (old self).get(other) })
  }

  var names = take @names, values = take @values
  if names.find(name) is some(at) {
    values[at] = value
  } else {
    values.insert(names.place_for(name), value)
    names.edit_value(shared => shared.add(name))
  }

  Fields { names, values }
}

// The names of a record's fields as they were written, and the place of each among those.
pub type Layout { pub readonly written: List<Text>, pub readonly places: Fields<Size> }
  claim every index, place in @places.values {
    place < @written.size and @written[place] == @places.names.sorted[index]
  }
  claim every name in @written { @places.names.has(name) }

pub fn Layout.of(written: [Text]) -> Layout {
  claim result.written == written

  var places = no_fields<Size>()
  order = List.filled_by(written.size, place => place).sorted_by(place => written[place][..])
  for done, place in order {
    invariant every name: Text {
      if places.get(name) is some(found) { found < written.size and written[found] == name }
    }

    invariant every earlier in order[..done] { places.names.has(written[earlier]) }

    places = places.with_field(written[place], place)
  }

  prove every index, place in places.values { places.get(places.names.sorted[index]) == place }
  prove every place in 0..written.size { order.has(place) }
  Layout { written, places }
}

// Makes fields of some parts that are in the written order.
pub fn Layout.fill<T: Copy>(self, parts: [T]) -> Fields<T> {
  require parts.size == @written.size

  Fields { names: @places.names, values: @places.values.map(place => parts[place]) }
}
