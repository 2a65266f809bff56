// Checks a query file's names and types, without looking at any records.
import unicode
import ./fields { Field }
import ./parser
import ./source { Mistake, Span }
import ./syntax { Definition, Expression, Name, Query, Statement }
import ./tokens
import ./types { Arithmetic, Comparison, Kind, Type }
import ./typing { Scope, are_well_typed, is_well_typed, type_in }
import ./typos

// Only `compile` can make one, so nothing runs that hasn't been checked.
pub type Program {
  pub readonly definitions: Map<Text, Defined> = Map(),
  pub readonly queries: List<Query> = [],
  pub readonly needs_dry_offs: Bool,
}
  claim are_well_typed(@definitions)
  claim every query in @queries { is_well_typed(@definitions, query) }

pub data Defined { value: Expression, type_of: Type }

// Fails with the file's first mistake of syntax, or else its first mistake of any other kind.
pub fn compile(text: Str) -> Program {
  // No statement is skipped, so a file is refused if any part of it is misused.
  claim if succeeds {
    parser.parse(text) returns statements
      and every statement in statements { result.has(statement) }
  }

  statements = parser.parse(text)
  var program = Program { needs_dry_offs: asks_about_dry_offs(text) }
  for at, statement in statements {
    invariant every earlier in statements[..at] { program.has(earlier) }

    match statement {
      :definition(definition) => program.add_definition(definition)
      :query(query) => program.add_query(query)
    }
  }

  if program.queries.is_empty() {
    fail mistake(
      Span { start: 0, end: 0 },
      "this file has no lists",
      "Start one with: list \"Title\"",
    )
  }

  program
}

// A built-in name can't be reused, so each word that spells one is a use of it.
fn asks_about_dry_offs(text: Str) -> Bool {
  tokens.split(text).any(token => {
    token.form is :word(word) and Field.from_name(word) is some(field) and field.needs_dry_offs()
  })
}

spec fn Program.has(self, statement: Statement) -> Bool {
  match statement {
    :definition(definition) => @definitions.get(definition.name)?.value == definition.value
    :query(query) => @queries.has(query)
  }
}

pub fn Program.query_titled(self, title: Str) -> read Query? {
  @queries.first_where(query => unicode.name_key(query.title) == unicode.name_key(title))
}

fn Program.add_definition(edit self, definition: Definition) {
  Definition { name, name_span, value } = definition
  if Field.from_name(name) is not none { fail mistake(name_span, "`{name}` is a built-in name") }
  if @definitions.has(name) { fail mistake(name_span, "`{name}` is already defined") }

  type_of = @type_at_top(value)
  spec before = @definitions
  @definitions[name] = Defined { value, type_of }
  prove typing.only_adds(before, @definitions)
  prove every _, defined in @definitions {
    type_in(@definitions, defined.value, Scope {}) == defined.type_of
  } by {
    typing.keeps_its_type(before, @definitions, defined.value, Scope {})
  }

  prove every query in @queries { is_well_typed(@definitions, query) } by {
    typing.stays_well_typed(before, @definitions, query)
  }
}

fn Program.add_query(edit self, query: Query) {
  if @query_titled(query.title) is not none {
    fail mistake(query.title_span, "an earlier list has this title")
  }

  if query.condition is some(condition) { need_truth(condition, @type_at_top(condition)) }

  for column in query.columns {
    found = @type_at_top(column.value)
    if found.kind().is_record() {
      hint = "Choose one of its fields, with a dot: {fields_of(found.kind())}."
      fail mistake(column.value.span, "can't show {found.noun()}", hint)
    }
  }

  for key in query.order {
    found = @type_at_top(key.value)
    if found is :many(_) or found.kind().is_record() {
      fail mistake(key.value.span, "can't sort by {found.noun()}")
    }
  }

  @queries.push(query)
}

fn Program.type_at_top(self, expression: Expression) -> Type {
  claim if succeeds { type_in(@definitions, expression, Scope {}) == result }

  @type_of(expression, [:lactation]) catch TooDeep(_) {
    fail mistake(expression.span, "this has too many parts", "Name some of them with `let`.")
  }
}

// `scope` has the kinds of record whose fields can be named without a dot.
fn Program.type_of(self, expression: Expression, scope: [Kind]) -> Type {
  max_depth 1000
  proved require scope.has(:lactation)
  spec by_the_rules = type_in(@definitions, expression, scope_of(scope))

  // It finds each misuse, however deep in the expression, and objects to nothing else.
  claim if succeeds { by_the_rules == result }
  claim if fails Mistake(_) { by_the_rules is none }

  span = expression.span
  match expression.form {
    :count(_) => :one(:count)
    :duration(_) => :one(:duration)
    :date(_) => :one(:date)
    :text(_) => :one(:text)
    :name(name) => @type_of_bare_name(name, scope)
    :member(record, name) => @type_of_member(@type_of(record, scope), name)
    :call(function, series) => {
      found = @type_of(series, scope)
      if found is :many(item) and function.result_kind(item) is some(kind) { return :one(kind) }
      fail mistake(
        series.span,
        "`{function.name}` needs {function.needs}, but this is {found.noun()}",
      )
    }
    :arithmetic(operator, left, right) =>
      type_of_arithmetic(span, operator, @type_of(left, scope), @type_of(right, scope))
    :comparison(operator, left, right) =>
      type_of_comparison(span, operator, @type_of(left, scope), @type_of(right, scope))
    :fallback(value, other) => {
      wanted = @type_of(value, scope)
      need_optional(value, wanted)
      found = @type_of(other, scope)
      if found == wanted { return wanted }
      message =
        "this has to be {wanted.noun()}, like the value before `else`, but it's {found.noun()}"
      fail mistake(other.span, message, hint_for_mixing(wanted, found))
    }
    :is_missing(value) => {
      need_optional(value, @type_of(value, scope))
      :one(:truth)
    }
    :negation(value) => {
      need_truth(value, @type_of(value, scope))
      :one(:truth)
    }
    :both(left, right) | :either(left, right) => {
      need_truth(left, @type_of(left, scope))
      need_truth(right, @type_of(right, scope))
      :one(:truth)
    }
    :filter(series, condition) => {
      found = @type_of(series, scope)
      if found is :one(_) or not found.kind().is_record() {
        message =
          "`where` picks from lactations, breedings or treatments, but this is {found.noun()}"
        fail mistake(series.span, message)
      }

      need_truth(condition, @type_of(condition, scope + [found.kind()]))
      found
    }
  }
}

spec fn scope_of(kinds: [Kind]) -> Scope {
  Scope { has_breeding: kinds.has(:breeding), has_treatment: kinds.has(:treatment) }
}

fn Program.type_of_bare_name(self, name: Name, scope: [Kind]) -> Type {
  (owner, found) = @look_up(name)
  if owner is some(kind) and not scope.has(kind) {
    hint = "Write `last({kind.plural}).{name.text()}`, or use it after `{kind.plural} where`."
    fail mistake(name.span, "`{name.text()}` belongs to {kind.noun}", hint)
  }

  found
}

fn Program.type_of_member(self, record: Type, name: Name) -> Type {
  kind = record.kind()
  if not kind.is_record() { fail mistake(name.span, "{record.noun()} has no fields") }

  (owner, found) = @look_up(name)
  if owner != kind {
    fail mistake(name.span, "{kind.noun} has no `{name.text()}`", "It has {fields_of(kind)}.")
  }

  if record is :one(_) { return found }

  // `any(breedings.found_open)` would look like a test of that field, but only ask for a breeding.
  if found == :one(:truth) {
    hint = "Write `{kind.plural} where {name.text()}`."
    fail mistake(name.span, "a test of each of several {kind.plural} needs `where`", hint)
  }

  :many(found.kind())
}

// Returns the kind of record that a name belongs to, and its type. A definition can be worked out
// for any lactation, so it's like one more of a lactation's fields.
fn Program.look_up(self, name: Name) -> (Kind?, Type) {
  if name.meaning is :field(field) { return (field.owner, field.type_of) }
  if @definitions.get(name.text()) is some(defined) { return (:lactation, defined.type_of) }

  known = Field.all.map(field => copy field.name) + @definitions.keys()
  hint = match typos.likely_meant(name.text(), known) {
    some(meant) => "Did you mean `{meant}`?"
    none => "Text goes in double quotes, and a name of your own needs a `let` above its first use."
  }

  fail mistake(name.span, "`{name.text()}` isn't a known name", hint)
}

fn type_of_arithmetic(span: Span, operator: Arithmetic, left: Type, right: Type) -> Type {
  if (left, right) is (:one(a), :one(b)) and types.arithmetic_kind(operator, a, b) is some(kind) {
    return :one(kind)
  }

  fail match operator {
    :add => mistake(span, "can't add {right.noun()} to {left.noun()}", hint_for_mixing(left, right))
    :subtract => mistake(
      span,
      "can't subtract {right.noun()} from {left.noun()}",
      hint_for_mixing(left, right),
    )
    :multiply => mistake(span, "can't multiply {left.noun()} by {right.noun()}")
  }
}

fn type_of_comparison(span: Span, operator: Comparison, left: Type, right: Type) -> Type {
  if (left, right) is (:one(a), :one(b)) and types.can_compare(operator, a, b) {
    return :one(:truth)
  }

  if left == right and left is :one(kind) and not kind.is_record() {
    fail mistake(span, "{kind.plural} can only be compared with = or !=")
  }

  fail mistake(
    span,
    "can't compare {left.noun()} with {right.noun()}",
    hint_for_mixing(left, right),
  )
}

fn need_truth(expression: Expression, found: Type) {
  if found == :one(:truth) { return }

  hint: Text? = if found is :many(_) {
    "To ask whether it has anything in it, write any(…)."
  } else {
    none
  }

  fail mistake(expression.span, "this has to be a yes-or-no test, but it's {found.noun()}", hint)
}

fn need_optional(expression: Expression, found: Type) {
  if found is :many(_) | :one(:truth) {
    fail mistake(expression.span, "this is {found.noun()}, which is never missing")
  }
}

fn hint_for_mixing(left: Type, right: Type) -> Text? {
  match (left, right) {
    (:many(_), _) | (_, :many(_)) =>
      "Get one value from a series with count, first, last, min or max."
    (:one(:count), :one(:duration)) | (:one(:duration), :one(:count)) =>
      "A duration has a unit, as in `30 days`, and a count has none."
    (:one(:count), :one(:date)) | (:one(:date), :one(:count)) =>
      "Write a duration as `30 days`, and a date as 2027-01-06."
    (:one(:duration), :one(:date)) | (:one(:date), :one(:duration)) =>
      "The time since a date is a duration, as in `today - calved`."
    (:one(:count), :one(:text)) | (:one(:text), :one(:count)) =>
      "A cow's tag is text, so it goes in double quotes."
    else => none
  }
}

fn fields_of(kind: Kind) -> Text {
  Field.all.filter(field => field.owner == kind).map(field => field.name).join(", ")
}

fn mistake(span: Span, message: Str, take hint: Text? = none) -> Mistake {
  Mistake { span, message, hint }
}
