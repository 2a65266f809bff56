// Parses a query file by recursive descent. The functions for expressions go from the loosest
// operator to the tightest.
import ./fields { Field }
import ./source { Mistake, Span }
import ./syntax { Column, Definition, Expression, Form, Name, Query, SortKey, Statement }
import ./tokens { Token }
import ./types { Arithmetic, Comparison, Function }

const keywords: List<Text> = [
  "let", "list", "where", "show", "as", "sort", "by", "ascending", "descending", "and", "or", "not",
  "else", "is", "missing", "day", "days", "week", "weeks",
]

pub fn parse(text: Str) -> List<Statement> {
  var parser = Parser { text, tokens: tokens.split(text) }, statements = List<Statement>()
  for token in parser.tokens {
    if token.form is :word(word) and keywords.has(word.lower_ascii()) and not keywords.has(word) {
      fail Mistake { span: token.span, message: "write `{word.lower_ascii()}` in lower case" }
    }
  }

  while parser.peek().form is not :end {
    statements.push(parser.statement() catch TooDeep(_) {
      fail Mistake { span: parser.peek().span, message: "this is nested too deeply" }
    })
  }

  statements
}

type Parser {
  text: Str,
  tokens: List<Token>,
  at: Size = 0,

  // Each list sets this, and it lasts through every `let` until the next list or the end of the
  // file. Layout means nothing, so a `where` that was meant for that list would be read as part of
  // a `let` above it, and the list would have every cow. `definition` refuses one while this is
  // true.
  last_list_lacks_where: Bool = false,
}

fn Parser.statement(edit self) -> Statement {
  if @eat("let") { return :definition(@definition()) }
  if @eat("list") { return :query(@query()) }

  fail Mistake {
    ..@expected("`list` or `let`"),
    hint: "A list's parts go in this order: list \"Title\" where … show …, … sort by …, …",
  }
}

fn Parser.definition(edit self) -> Definition {
  name = @word("a new name")
  name_span = @last_span()
  @need("=")
  if not @last_list_lacks_where { return Definition { name, name_span, value: @expression() } }

  // This stops short of a `where` that's outside parentheses.
  value = @either()
  if @eat("where") {
    fail Mistake {
      span: @last_span(),
      message: "this `where` would belong to `let {name}`, and not to the list above it",
      hint: "Move the `let` above the list, or put its value in parentheses.",
    }
  }

  Definition { name, name_span, value }
}

fn Parser.query(edit self) -> Query {
  title = @quoted("the list's title, in double quotes")
  title_span = @last_span()
  condition: Expression? = if @eat("where") { @expression() } else { none }
  @last_list_lacks_where = condition is none

  var columns = List<Column>(), order = List<SortKey>()
  if @eat("show") {
    columns.push(@column())
    while @eat(",") { columns.push(@column()) }
  }

  if @eat("sort") {
    @need("by")
    order.push(@sort_key())
    while @eat(",") { order.push(@sort_key()) }
  }

  Query { title, title_span, condition, columns, order }
}

fn Parser.column(edit self) -> Column {
  first = @at
  value = @expression()
  heading = if @eat("as") { @quoted("a heading, in double quotes") } else { @spelling_from(first) }
  Column { heading, value }
}

fn Parser.sort_key(edit self) -> SortKey {
  value = @expression()
  SortKey { value, is_descending: not @eat("ascending") and @eat("descending") }
}

fn Parser.expression(edit self) -> Expression {
  max_depth 200

  start = @peek().span
  var series = @either()
  while @eat("where") { series = @spanning(start, :filter(series, @either())) }
  series
}

fn Parser.either(edit self) -> Expression {
  var left = @both()
  while @eat("or") { left = @spanning(left.span, :either(left, @both())) }
  left
}

fn Parser.both(edit self) -> Expression {
  var left = @negation()
  while @eat("and") { left = @spanning(left.span, :both(left, @negation())) }
  left
}

fn Parser.negation(edit self) -> Expression {
  max_depth 200

  start = @peek().span
  if @eat("not") { @spanning(start, :negation(@negation())) } else { @comparison() }
}

fn Parser.comparison(edit self) -> Expression {
  left = @fallback()
  if @eat("is") {
    is_negated = @eat("not")
    if not @eat("missing") {
      fail Mistake { ..@expected("`missing`"), hint: "To compare two values, write = or !=." }
    }

    missing = @spanning(left.span, :is_missing(left))
    return if is_negated { @spanning(missing.span, :negation(missing)) } else { missing }
  }

  operator = @eat_comparison() else return left
  right = @fallback()
  if @eat_comparison() is not none {
    fail Mistake {
      span: @last_span(),
      message: "comparisons can't be chained",
      hint: "Join two of them with `and`.",
    }
  }

  @spanning(left.span, :comparison(operator, left, right))
}

fn Parser.eat_comparison(edit self) -> Comparison? {
  for operator in Comparison.all {
    if @eat(operator.symbol) { return operator }
  }

  none
}

fn Parser.fallback(edit self) -> Expression {
  var left = @sum()
  while @eat("else") { left = @spanning(left.span, :fallback(left, @sum())) }
  left
}

fn Parser.sum(edit self) -> Expression {
  var left = @product()
  loop {
    operator: Arithmetic = if @eat("+") {
      :add
    } else if @eat("-") {
      :subtract
    } else {
      return left
    }

    left = @spanning(left.span, :arithmetic(operator, left, @product()))
  }
}

fn Parser.product(edit self) -> Expression {
  var left = @member()
  while @eat("*") {
    left = @spanning(left.span, :arithmetic(:multiply, left, @member()))
  }

  left
}

fn Parser.member(edit self) -> Expression {
  var record = @atom()
  while @eat(".") {
    record = @spanning(record.span, :member(record, @name("a name after the dot")))
  }

  record
}

fn Parser.atom(edit self) -> Expression {
  token = @peek()
  if @eat("(") {
    inner = @expression()
    @need(")")
    return @spanning(token.span, inner.form)
  }

  form: Form = match token.form {
    :number(number) => {
      @at += 1
      @count_or_duration(number)
    }
    :date(day) => {
      @at += 1
      :date(day)
    }
    :text(text) => {
      @at += 1
      :text(text)
    }
    else => @call_or_name()
  }

  @spanning(token.span, form)
}

fn Parser.count_or_duration(edit self, number: Int) -> Form {
  span = @last_span()
  if @eat("days") or @eat("day") { return :duration(number) }
  if @eat("weeks") or @eat("week") {
    return :duration(number.checked_mul(7)
      else fail Mistake { span, message: "this number is too large" })
  }

  if @peek().form is :word(unit) and not keywords.has(unit) {
    fail Mistake { span: @peek().span, message: "a duration is in days or weeks" }
  }

  :count(number)
}

fn Parser.call_or_name(edit self) -> Form {
  for function in Function.all {
    if not @eat(function.name) { continue }
    @need("(")
    series = @expression()
    @need(")")
    return :call(function, series)
  }

  name = @name("a value")
  if @eat("(") {
    fail Mistake {
      span: name.span,
      message: "this isn't a function",
      hint: "The functions are {Function.all.map(function => function.name).join(", ")}.",
    }
  }

  :name(name)
}

fn Parser.name(edit self, wanted: Str) -> Name {
  word = @word(wanted)
  Name {
    meaning: if Field.from_name(word) is some(field) { :field(field) } else { :defined(word) },
    span: @last_span(),
  }
}

fn Parser.word(edit self, wanted: Str) -> Text {
  :word(word) = @peek().form else fail @expected(wanted)
  if keywords.has(word) or Function.from_name(word) is not none { fail @expected(wanted) }

  @at += 1
  word
}

fn Parser.quoted(edit self, wanted: Str) -> Text {
  :text(text) = @peek().form else fail @expected(wanted)
  @at += 1
  text
}

// Consumes a keyword or a symbol if it comes next.
fn Parser.eat(edit self, spelling: Str) -> Bool {
  is_next = @peek().form is :word(found) | :symbol(found) and found == spelling
  if is_next { @at += 1 }
  is_next
}

fn Parser.need(edit self, spelling: Str) {
  if not @eat(spelling) { fail @expected("`{spelling}`") }
}

// The final :end is never consumed, so there's always a next token.
fn Parser.peek(self) -> Token { @tokens[@at] }

fn Parser.last_span(self) -> Span { @tokens[@at - 1].span }

// Makes an expression that reaches from `start` through the last token that was consumed.
fn Parser.spanning(self, start: Span, take form: Form) -> Expression {
  Expression { form, span: start.through(@last_span()) }
}

// Returns the tokens since `first` on one line, without the comments between them.
fn Parser.spelling_from(self, first: Size) -> Text {
  var spelling = ""
  for at in first..@at {
    span = @tokens[at].span
    if at > first and @tokens[at - 1].span.end < span.start { spelling.add(" ") }
    spelling.add(@text[span.start..span.end])
  }

  spelling
}

fn Parser.expected(self, wanted: Str) -> Mistake {
  Token { form, span } = @peek()
  found = if form is :end { "the end of the file" } else { "`{@text[span.start..span.end]}`" }
  Mistake { span, message: "expected {wanted}, but found {found}" }
}
