// Makes random scripts that leave out a function, and use some records as Any. The function may or
// may not get to untyped code that way.
import random

// In these, `va` is a record whose only field is `a`. X and Y each stand for a, b or c.
const leaving_out_functions: List<Text> = [
  `{X: 1, rule: halve} as {X: Int}`,
  `(fn(it: {X: Int}) => 1) as fn({X: Int, rule: fn(Int) -> Int}) -> Int`,
  `(let two = {p: {X: 1, rule: halve}, q: {Y: 1, rule: halve}} in two)`
    + ` as {p: {X: Int}, q: {Y: Int}}`,
  `(let box = {Y: 1, it: {X: 1, rule: halve}} in box) as {Y: Int, it: {X: Int}} as {Y: Int}`,
]

const hiding_records: List<Text> = [`{X: 1, it: vY} as {X: Int}`, `{X: 1, all: [vY]} as {X: Int}`]

const using_as_any: List<Text> = [
  "vX as Any",
  "[vX, vY] as [Any]",
  `{X: 1} as Any`,
  `(fn(it) => 1) as fn({X: Int}) -> Int`,
  `(fn(it: {X: Int}) => 1) as Any`,
]

fn some_print(edit rng: random.Rng, forms: [Text]) -> Text {
  var line = copy forms[rng.below(forms.size)]
  for placeholder in ["X", "Y"] {
    line = line.replace(placeholder, ["a", "b", "c"][rng.below(3)])
  }

  "print {line}"
}

// The lines of a script, which still needs its definitions.
pub fn random_prints(seed: Int) -> List<Text> {
  var rng = random.new(seed)
  var prints: List<Text> = [some_print(edit rng, leaving_out_functions)]
  for _ in 0..rng.below(3) { prints.push(some_print(edit rng, hiding_records)) }
  for _ in 0..4 { prints.push(some_print(edit rng, using_as_any)) }
  rng.shuffle(edit prints)
  prints
}

// The definitions come last, so that each `print` is on the line of its position.
pub fn with_definitions(prints: [Text]) -> Text {
  records = ["a", "b", "c"].map(name => "  let v{name}: \{{name}: Int} = \{{name}: 1}").join("")
  "{prints.join("\n")}\nfn halve(p: Int) -> Int = p / 2{records}"
}
