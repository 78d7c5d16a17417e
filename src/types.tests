test "types are consistent where they agree apart from Any" {
  pricing = function_type(:text, :int)
  expect are_consistent(pricing, :untyped)
  expect are_consistent(pricing, function_type(:untyped, :int))
  expect not are_consistent(pricing, function_type(:untyped, :text))
  expect not are_consistent(pricing, function_type(:int, :untyped))
  expect not are_consistent(pricing, :int)
  expect not are_consistent(:bool, :int)
}

test "list types agree if their item types do" {
  expect are_consistent(list_type(:int), list_type(:untyped))
  expect not are_consistent(list_type(:int), list_type(:text))
  expect not are_consistent(list_type(:untyped), :int)
}

test "consistency goes both ways, and is equality for types with no Any" (a: Type, b: Type) {
  expect are_consistent(a, a)
  expect are_consistent(a, b) == are_consistent(b, a)
  if a.is_fully_typed() and b.is_fully_typed() { expect are_consistent(a, b) == (a == b) }
}

test "a function that returns a function is written with several parameters" {
  rule = function_type(:int, :untyped)
  expect function_type(rule, function_type(:text, :bool)).written()
    == "fn(fn(Int) -> Any, Text) -> Bool"
}
