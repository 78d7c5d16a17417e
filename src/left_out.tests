import ./stages { compiled, outcome }

const sale = """
  fn halve(price: Int) -> Int = price / 2
  fn misuse(offer) = offer.rule("free")
  let sale: \{from: Int, rule: fn(Int) -> Int} = \{from: 10, rule: halve}

  """

fn after_sale(script: Str) -> List<Text> { outcome(sale + script) }

fn is_refused(script: Str) -> Bool {
  after_sale(script) is [message] and message.contains("leaves out a function")
}

// Each defines `offer` as a sale whose rule is left out, in fully typed code.
const ways_to_leave_out: List<Text> = [
  `let offer: {from: Int} = sale`,
  `let offer: {from: Int} = {rule: halve, from: 10}`,
  `let offer: {from: Int} = if true then sale else {from: 1}`,
  `let offer: {from: Int} = first([sale] as [{from: Int}])`,
  `let offer: {from: Int} = (let box = {it: sale} in box as {it: {from: Int}}).it`,
  `let offer: {from: Int} = ((fn(n: Int) => sale) as fn(Int) -> {from: Int})(1)`,
  `let offer: {from: Int} = same(sale)  fn same(it: {from: Int}) -> {from: Int} = it`,
  `let offer: {from: Int} = ((fn(it: {from: Int}) => it)`
    + ` as fn({from: Int, rule: fn(Int) -> Int}) -> {from: Int})(sale)`,
]

test "fully typed code can't leave out a function that untyped code may call" {
  expect is_refused("{each(ways_to_leave_out)}  print misuse(offer)")
}

test "a use that leaves out a function is checked in code that has an Any" {
  head = each("let offer = sale as", "let offer: \{from: Int} = sale as Any as")
  expect after_sale("{head} \{from: Int}  print (offer as Any).rule(8)  print misuse(offer)")
      is ["4", blame]
    and blame.starts_with("blame the value before `as`")
  expect after_sale(`fn f(unused) -> {from: Int} = sale  print misuse(f(1))`)
    == [`blame the result of f for "free"`]
  expect after_sale(
    `let offer: {from: Int} = {from: 1, rule: halve, tags: []}  print misuse(offer)`
  ) == [`blame the value of offer for "free"`]
}

test "a field that needs no wrapper can always be left out" {
  expect after_sale(`let offer: {from: Int} = {from: 1, rule: fn(p) => p}  print misuse(offer)`)
    == ["free"]
  expect after_sale(`let offer: {rule: fn(Int) -> Int} = sale  print misuse(offer)`)
    == [`blame argument 1 of misuse for "free"`]
}

test "fully typed code leaves out a function with no check, if no untyped code can get it" {
  // Untyped code gets the whole sale, makes an offer of its own, and is given a part of each.
  beside = each("", "print (sale as Any).rule(8)  print twice(offer.from)  fn twice(a) = 2 * a")
  own = `let made = {from: 3}  let other: {from: Int} = made  print [other.from, {from: 4}]`
  script = "{each(ways_to_leave_out)}  print offer  {beside}  {each("", own)}"
  expect after_sale(script)[0] == `{from: 10, rule: <function>}`

  program = compiled(sale + script)
  offer = program.first_where(each => each.purpose.defined_name() == "offer")
    else panic("each way defines it")
  expect Boundaries.of([offer]).in_order.is_empty()
}

test "a record gets to untyped code through any other type, and from any depth" {
  way_out = each(
    `print misuse(first([offer] as Any))`,
    `let offers: [{from: Int}] = [offer]  print misuse(first(offers as Any))`,
    `let blurred: {from: Any} = offer  print misuse(blurred)`,
    `print misuse(if true then offer else 1)`,
    `print misuse({rule: offer})`,
    `print if true then {it: offer} else 1`,
    `print offer as Any as {from: Int}`,
    `fn give(n: Int) -> {from: Int} = offer  let untyped = give`,
    `let typed: fn({from: Int}) -> Any = misuse`,
    `fn box(n) -> {n: Int} = {n: 1, it: offer}  print misuse((box(1) as Any).it)`,
    `let box: {n: Int} = {n: 1, it: [offer]}  let untyped = box`,
  )

  expect is_refused("let offer: \{from: Int} = sale  {way_out}")
  expect is_refused(
    `let wide: {a: Int, b: Int} = {a: 1, b: 2, rule: halve}  let slim: {a: Int} = wide`
      + "  print misuse(slim)"
  )
}

test "only the use whose record gets to untyped code is rejected" {
  script = """
    let kept: \{from: Int} = sale
    let lost: \{to: Int} = \{to: 1, rule: halve}
    print misuse(lost)
    """
  expect after_sale(script) is [message] and message.starts_with("the value of lost: ")
}

test "a sealed field is still shown and compared, with the checks that it has" {
  script = """
    let asked = [1, "free"]
    let full: \{asks: [Int], from: Int, rule: fn(Int) -> Int} = \{asks: asked, from: 1, rule: halve}
    let offer: \{from: Int} = full
    let other: \{from: Int} = sale
    """
  expect after_sale("{script}  print offer") == [`blame field asks of the value of full for "free"`]
  expect after_sale("{script}  print other == \{from: 10}") == ["compared_function"]
}
