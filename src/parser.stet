// Reads a script, by recursive descent. README.md describes the language.
import ./fields { Layout }
import ./lexer { Token }
import ./source { Rejection, Span }
import ./syntax { Binary, Expression, Form, Function, Items, Record, Statement, max_nesting }
import ./types { Type, function_type, list_type, record_type }

// `at` never moves past the last token, which is `:end`.
type Parser { tokens: List<Token>, at: Size = 0 }

pub fn parse(script: Str) -> List<Statement> {
  var parser = Parser { tokens: lexer.tokenize(script) }, statements = List<Statement>()
  while parser.next().word is not :end {
    statement = parser.statement() catch TooDeep(_) {
      fail Rejection { span: parser.next().span, message: syntax.too_deep() }
    }

    statements.push(statement)
  }

  statements
}

fn Parser.statement(edit self) -> Statement {
  keyword = @next().span
  if @eat("print") {
    return Statement { purpose: :print, span: keyword, declared: :untyped, value: @expression() }
  }

  if @eat("let") {
    (name, span) = (@name(), @last_span())
    declared = @annotation(":") else Type.untyped
    @expect_symbol("=")
    return Statement { purpose: :define_value(name), span, declared, value: @expression() }
  }

  if not @eat("fn") { fail @expected("`fn`, `let` or `print`") }
  (name, span) = (@name(), @last_span())
  @expect_symbol("(")
  (value, declared) = @function(keyword, name)
  Statement { purpose: :define_function(name), span, declared, value }
}

// Reads a function from one of its parameters on. Also returns the type that its head declares.
fn Parser.function(edit self, start: Span, name: Text?) -> (Expression, Type) {
  max_depth max_nesting

  parameter = @name()
  takes = @annotation(":") else Type.untyped
  if @eat(",") {
    (body, rest) = @function(start, name)
    function = Function { name, parameter, takes, gives: none, body }
    return (@node(:function(Frozen.of(function)), start), function_type(takes, rest))
  }

  @expect_symbol(")")
  written = @annotation("->")
  @expect_symbol(if name is not none { "=" } else { "=>" })

  // Callers see only a named function's head, so its result's type can't come from its body.
  declared = written else Type.untyped
  gives = if name is not none { declared } else { written }
  function = Function { name, parameter, takes, gives, body: @expression() }
  (@node(:function(Frozen.of(function)), start), function_type(takes, declared))
}

// Reads an expression whose operators have this level or a higher one.
fn Parser.expression(edit self, lowest: Int = 0) -> Expression {
  max_depth max_nesting

  var left = @operand()
  start = left.span
  while @eat("as") {
    left = @node(:used_as(Frozen.of(left), @written_type()), start)
  }

  while Binary.all.first_where(each => each.level >= lowest and @sees(each.symbol))
      is some(operator) {
    @at += 1
    right = @expression(operator.level + 1)
    left = @node(:binary(operator, Frozen.of(left), Frozen.of(right)), start)
  }

  left
}

fn Parser.operand(edit self) -> Expression {
  max_depth max_nesting

  start = @next().span
  if @eat("-") { return @node(:unary(:negate, Frozen.of(@operand())), start) }
  if @eat("not") {
    return @node(:unary(:invert, Frozen.of(@expression(Binary.equal.level))), start)
  }

  if @eat("if") { return @node(@branch(), start) }
  if @eat("let") { return @node(@binding(), start) }
  if @eat("fn") {
    @expect_symbol("(")
    return @function(start, name: none).0
  }

  var whole = @node(@atom(), start)
  loop {
    if @eat("(") {
      whole = @arguments(whole)
    } else if @eat(".") {
      whole = @node(:field(Frozen.of(whole), @name()), start)
    } else {
      return whole
    }
  }
}

// Reads a call from its first argument on.
fn Parser.arguments(edit self, take function: Expression) -> Expression {
  start = function.span
  var callee = function
  loop {
    argument = @expression()
    is_last = @eat(")")
    callee = @node(:call(Frozen.of(callee), Frozen.of(argument)), start)
    if is_last { return callee }
    if not @eat(",") { fail @expected("`,` or `)`") }
  }
}

fn Parser.branch(edit self) -> Form {
  condition = @expression()
  @expect_symbol("then")
  yes = @expression()
  @expect_symbol("else")
  :branch(Frozen.of(condition), Frozen.of(yes), Frozen.of(@expression()))
}

fn Parser.binding(edit self) -> Form {
  name = @name()
  declared = @annotation(":")
  @expect_symbol("=")
  bound = @expression()
  @expect_symbol("in")
  :bind(name, declared, Frozen.of(bound), Frozen.of(@expression()))
}

fn Parser.atom(edit self) -> Form {
  if @sees("(") { return @in_parentheses().form }
  if @eat("show") { return :unary(:show, Frozen.of(@in_parentheses())) }
  if @eat("[") { return @list() }
  if @eat("\{") { return @record() }

  form: Form = match @next().word {
    :number(number) => :constant(:int(number))
    :text(text) => :constant(:text(Frozen.of(text)))
    :symbol("true") => :constant(:bool(true))
    :symbol("false") => :constant(:bool(false))
    :name(name) => :name(name)
    :symbol(_) | :end => fail @expected("an expression")
  }

  @at += 1
  form
}

fn Parser.list(edit self) -> Form {
  var parts = List<Expression>()
  if @eat("]") { return :list(Items { parts, has_more: false }) }

  while not @eat("..") {
    parts.push(@expression())
    if @ends_with("]") { return :list(Items { parts, has_more: false }) }
  }

  parts.push(@expression())
  @expect_symbol("]")
  :list(Items { parts, has_more: true })
}

fn Parser.record(edit self) -> Form {
  var names = Set<Text>(), parts = List<Expression>()
  loop {
    @label(edit names)
    parts.push(@expression())
    if @ends_with("}") {
      return :record(Record { layout: Frozen.of(Layout.of(names.keys())), parts })
    }
  }
}

// Reads the closing symbol, or else the comma before another part.
fn Parser.ends_with(edit self, closing: Str) -> Bool {
  if @eat(closing) { return true }
  if not @eat(",") { fail @expected("`,` or `{closing}`") }
  false
}

fn Parser.in_parentheses(edit self) -> Expression {
  @expect_symbol("(")
  inner = @expression()
  @expect_symbol(")")
  inner
}

// Reads a type, if the symbol that introduces one comes next.
fn Parser.annotation(edit self, symbol: Str) -> Type? {
  if @eat(symbol) { @written_type() } else { none }
}

fn Parser.written_type(edit self) -> Type {
  if @eat("fn") {
    @expect_symbol("(")
    return @inner_type(:signature)
  }

  if @eat("[") { return @inner_type(:item) }
  if @eat("\{") { return @inner_type(:fields) }

  named: Type = match @next().word {
    :name("Any") => :untyped
    :name("Int") => :int
    :name("Bool") => :bool
    :name("Text") => :text
    else => fail @expected("a type: `Int`, `Bool`, `Text`, `Any`, `fn(…) -> …`, `[…]` or `\{…}`")
  }

  @at += 1
  named
}

type Level = signature | item | fields

// Every level of a type is read through here, so that all kinds count toward one limit.
fn Parser.inner_type(edit self, level: Level) -> Type {
  max_depth max_nesting

  match level {
    :signature => @signature()
    :item => {
      item = @written_type()
      @expect_symbol("]")
      list_type(item)
    }
    :fields => {
      var names = Set<Text>(), types = List<Type>()
      loop {
        @label(edit names)
        types.push(@written_type())
        if @ends_with("}") { return record_type(Layout.of(names.keys()).fill(types)) }
      }
    }
  }
}

// Reads a function's type from one of its parameters on.
fn Parser.signature(edit self) -> Type {
  takes = @written_type()
  if @eat(",") { return function_type(takes, @inner_type(:signature)) }
  @expect_symbol(")")
  @expect_symbol("->")
  function_type(takes, @written_type())
}

// Reads a field's name and its colon, and adds the name to those of the fields before it.
fn Parser.label(edit self, edit names: Set<Text>) {
  name = @name()
  if names.has(name) {
    fail Rejection { span: @last_span(), message: "field {name} is named twice" }
  }

  names.add(name)
  @expect_symbol(":")
}

fn Parser.name(edit self) -> Text {
  :name(name) = copy @next().word else fail @expected("a name")
  @at += 1
  name
}

// An expression that runs from `start` to the last token that was read.
fn Parser.node(self, take form: Form, start: Span) -> Expression {
  Expression { form, span: start.through(@last_span()) }
}

fn Parser.next(self) -> read Token { @tokens[@at] }

fn Parser.last_span(self) -> Span { @tokens[@at - 1].span }

fn Parser.sees(self, symbol: Str) -> Bool { @next().word is :symbol(found) and found == symbol }

fn Parser.eat(edit self, symbol: Str) -> Bool {
  is_next = @sees(symbol)
  if is_next { @at += 1 }
  is_next
}

fn Parser.expect_symbol(edit self, symbol: Str) {
  if not @eat(symbol) { fail @expected("`{symbol}`") }
}

fn Parser.expected(self, wanted: Str) -> Rejection {
  Rejection { span: @next().span, message: "expected {wanted}" }
}
