test "fields are sorted by name, in whatever order they were written" {
  fields = Layout.of(["price", "Name", "name", "a_1"]).fill([1, 2, 3, 4])
  expect fields.names.sorted == ["Name", "a_1", "name", "price"]
  expect fields.values == [2, 4, 3, 1]
  expect fields.get("name") == 3 and fields.get("nam") is none
}

test "fields hold what a map would" (entries: List<(u8, Int)>) {
  var fields = no_fields<Int>(), map = Map<Text, Int>()
  for (key, value) in entries {
    fields = fields.with_field("f{key % 20}", value)
    map["f{key % 20}"] = value
  }

  expect fields.names.sorted == map.keys().sorted()
  for name, value in map { expect fields.get(name) == value }
}
