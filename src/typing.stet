// What it means for a query to be well typed. This is only for proofs. The checker is proved to
// accept just this, and the evaluator to need no more.
import ./checker { Defined }
import ./syntax { Expression, Name, Query }
import ./types { Kind, Type, arithmetic_kind, can_compare }

pub type Definitions = Map<Text, Defined>

// The records whose fields can be named without a dot. A lactation's always can.
pub spec data Scope { has_breeding: Bool = false, has_treatment: Bool = false }

pub spec fn Scope.has(self, kind: Kind) -> Bool {
  kind is :lactation
    or (kind is :breeding and @has_breeding)
    or (kind is :treatment and @has_treatment)
}

pub spec fn Scope.inside(self, kind: Kind) -> Scope {
  Scope {
    has_breeding: @has_breeding or kind is :breeding,
    has_treatment: @has_treatment or kind is :treatment,
  }
}

// Returns none if any part of the expression is misused.
pub spec fn type_in(definitions: Definitions, expression: Expression, scope: Scope) -> Type? {
  match expression.form {
    :count(_) => :one(:count)
    :duration(_) => :one(:duration)
    :date(_) => :one(:date)
    :text(_) => :one(:text)
    :name(name) => if is_in_scope(name, scope) { type_of_name(definitions, name) } else { none }
    :member(record, name) => member_rule(
      type_in(definitions, record, scope),
      owner_of(name),
      type_of_name(definitions, name),
    )
    :call(function, series) => if type_in(definitions, series, scope) is some(:many(item)) {
      one(function.result_kind(item))
    } else {
      none
    }
    :arithmetic(operator, left, right) => if type_in(definitions, left, scope) is some(:one(a))
        and type_in(definitions, right, scope) is some(:one(b)) {
      one(arithmetic_kind(operator, a, b))
    } else {
      none
    }
    :comparison(operator, left, right) => test_if(
      type_in(definitions, left, scope) is some(:one(a))
        and type_in(definitions, right, scope) is some(:one(b))
        and can_compare(operator, a, b)
    )
    :fallback(value, other) => {
      wanted = type_in(definitions, value, scope)
      if may_be_missing(wanted) and type_in(definitions, other, scope) == wanted {
        wanted
      } else {
        none
      }
    }
    :is_missing(value) => test_if(may_be_missing(type_in(definitions, value, scope)))
    :negation(value) => test_if(is_test(type_in(definitions, value, scope)))
    :both(left, right) | :either(left, right) => test_if(
      is_test(type_in(definitions, left, scope)) and is_test(type_in(definitions, right, scope))
    )
    :filter(series, condition) => if type_in(definitions, series, scope) is some(:many(kind))
        and kind.is_record()
        and is_test(type_in(definitions, condition, scope.inside(kind))) {
      :many(kind)
    } else {
      none
    }
  }
}

// A definition is like one more of a lactation's fields.
pub spec fn owner_of(name: Name) -> Kind? {
  if name.meaning is :field(field) { field.owner } else { :lactation }
}

pub spec fn is_in_scope(name: Name, scope: Scope) -> Bool {
  owner_of(name) is not some(kind) or scope.has(kind)
}

pub spec fn type_of_name(definitions: Definitions, name: Name) -> Type? {
  match name.meaning {
    :field(field) => field.type_of
    :defined(text) => definitions.get(text)?.type_of
  }
}

// A dot on a series gives a series, but there's no series of tests.
pub spec fn member_rule(record: Type?, owner: Kind?, field: Type?) -> Type? {
  match (record, field) {
    (some(:one(kind)), some(found)) if owner == kind => found
    (some(:many(kind)), some(found)) if owner == kind and not is_test(found) => :many(found.kind())
    else => none
  }
}

spec fn one(kind: Kind?) -> Type? {
  if kind is some(known) { :one(known) } else { none }
}

spec fn test_if(is_allowed: Bool) -> Type? {
  if is_allowed { :one(:truth) } else { none }
}

spec fn is_test(found: Type?) -> Bool { found is some(:one(:truth)) }
spec fn may_be_missing(found: Type?) -> Bool { found is some(:one(kind)) and kind != :truth }

// Each definition has the type that's recorded for it, and none is a series of tests.
pub spec fn are_well_typed(definitions: Definitions) -> Bool {
  every _, defined in definitions {
    type_in(definitions, defined.value, Scope {}) == defined.type_of
      and defined.type_of != :many(:truth)
  }
}

// Its condition is a test, its columns can be shown, and its keys can be put in order.
pub spec fn is_well_typed(definitions: Definitions, query: Query) -> Bool {
  (query.condition is not some(condition) or is_test(type_in(definitions, condition, Scope {})))
    and (every column in query.columns {
      type_in(definitions, column.value, Scope {}) is some(found) and not found.kind().is_record()
    })
    and every key in query.order {
      type_in(definitions, key.value, Scope {}) is some(:one(kind)) and not kind.is_record()
    }
}

pub spec fn only_adds(before: Definitions, after: Definitions) -> Bool {
  every name, defined in before { after.get(name)?.type_of == defined.type_of }
}

// A later definition can't change the type of what was checked above it.
pub proof fn keeps_its_type(
  before: Definitions,
  after: Definitions,
  expression: Expression,
  scope: Scope,
) {
  require only_adds(before, after)
  claim if type_in(before, expression, scope) is some(found) {
    type_in(after, expression, scope) == found
  }

  if expression.form is :member(inner, _)
      | :call(_, inner)
      | :is_missing(inner)
      | :negation(inner) {
    keeps_its_type(before, after, inner, scope)
  }

  if expression.form is :arithmetic(_, left, right)
      | :comparison(_, left, right)
      | :fallback(left, right)
      | :both(left, right)
      | :either(left, right) {
    keeps_its_type(before, after, left, scope)
    keeps_its_type(before, after, right, scope)
  }

  if expression.form is :filter(series, condition) {
    keeps_its_type(before, after, series, scope)
    if type_in(before, series, scope) is some(:many(kind)) {
      keeps_its_type(before, after, condition, scope.inside(kind))
    }
  }
}

// Nor can it spoil a list that was checked above it.
pub proof fn stays_well_typed(before: Definitions, after: Definitions, query: Query) {
  require only_adds(before, after), is_well_typed(before, query)
  claim is_well_typed(after, query)

  prove every expression: Expression {
    if type_in(before, expression, Scope {}) is some(found) {
      type_in(after, expression, Scope {}) == found
    }
  } by {
    keeps_its_type(before, after, expression, Scope {})
  }
}
