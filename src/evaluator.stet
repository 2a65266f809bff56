// Works out a checked program's expressions for one cow.
import ./checker { Defined, Program }
import ./history { Focus, History }
import ./source { Mistake }
import ./syntax { Expression, Name }
import ./types { Type }
import ./typing { Scope, is_in_scope, owner_of, type_in, type_of_name }
import ./values { OutOfRange, Value, ill_typed }

pub type Evaluator {
  pub readonly program: read Program,
  history: History,

  // Each definition's value in each lactation that it has been asked for.
  known: Map<(Text, Size), Value> = Map(),
}
  claim every key, value in @known {
    @program.definitions.get(key.0) is some(defined)
      and value.has_type(defined.type_of)
      and value.is_within(@history.lactations.size)
  }

  claim every method {
    identical(@program, old @program) and identical(@history, old @history)
  }

pub fn Evaluator.new(program: Program, take history: History) -> Evaluator {
  Evaluator { program, history }
}

// The expression has to be one of the program's. This only fails if a value is out of range, or a
// chain of definitions is thousands long.
pub fn Evaluator.evaluate(edit self, expression: Expression) -> Value {
  spec checked = type_in((old self).program.definitions, expression, Scope {})
  proved require checked is not none
  claim if succeeds { checked is some(found) and result.has_type(found) }
  claim never panics except ["deep recursion", "deep values"]

  @value_of(expression, @history.focus()) catch TooDeep(_) {
    fail Mistake { span: expression.span, message: "this goes through too many definitions" }
  }
}

fn Evaluator.value_of(edit self, expression: Expression, focus: Focus) -> Value
    fails Mistake | TooDeep {
  max_depth 2000
  spec checked = type_in((old self).program.definitions, expression, focus.scope())
  proved require checked is not none, @can_focus_on(focus)
  claim if succeeds { checked is some(found) and @fits(result, found) }

  match expression.form {
    :count(number) => :count(number)
    :duration(number) => :duration(number)
    :date(day) => :date(day)
    :text(text) => :text(text)
    :name(name) => @value_of_name(name, focus)
    :member(record, name) => @member(@value_of(record, focus), name, focus)
    :call(function, series) => values.summarize(
      function,
      @value_of(series, focus),
    ) catch OutOfRange(_) {
      fail @out_of_range(expression)
    }
    :arithmetic(operator, left, right) => {
      values.calculate(
        operator,
        @value_of(left, focus),
        @value_of(right, focus),
      ) catch OutOfRange(_) {
        fail @out_of_range(expression)
      }
    }
    :comparison(operator, left, right) =>
      :truth(values.compare(operator, @value_of(left, focus), @value_of(right, focus)))
    :fallback(value, other) => {
      found = @value_of(value, focus)
      if found is :missing { @value_of(other, focus) } else { found }
    }
    :is_missing(value) => :truth(@value_of(value, focus) is :missing)
    :negation(value) => :truth(not @is_true(value, focus))
    :both(left, right) => :truth(@is_true(left, focus) and @is_true(right, focus))
    :either(left, right) => :truth(@is_true(left, focus) or @is_true(right, focus))
    :filter(series, condition) => {
      :series(kind, records) = @value_of(series, focus) else ill_typed()
      :series(kind, records.filter(record => @is_true(condition, focus.on(record))))
    }
  }
}

fn Evaluator.is_true(edit self, condition: Expression, focus: Focus) -> Bool {
  proved require type_in(@program.definitions, condition, focus.scope()) is some(:one(:truth))
  proved require @can_focus_on(focus)

  :truth(is_true) = @value_of(condition, focus) else ill_typed()
  is_true
}

fn Evaluator.member(edit self, owner: Value, name: Name, focus: Focus) -> Value {
  spec field = type_of_name((old self).program.definitions, name)
  proved require @can_focus_on(focus)
  proved require owner_of(name) is some(kind)
    and field is some(found)
    and (@fits(owner, :one(kind)) or (@fits(owner, :many(kind)) and found != :one(:truth)))
  claim if succeeds {
    field is some(found)
      and @fits(result, if owner is :series(_, _) { :many(found.kind()) } else { found })
  }

  match owner {
    :missing => values.blank(@type_of(name))
    :series(_, records) => {
      parts = records.map(record => @value_of_name(name, focus.on(record)))
      prove every part in parts { field is some(found) and @fits(part, found) }
      values.gather(@type_of(name).kind(), parts)
    }
    else => @value_of_name(name, focus.on(owner))
  }
}

fn Evaluator.value_of_name(edit self, name: Name, focus: Focus) -> Value {
  spec checked = type_of_name((old self).program.definitions, name)
  proved require checked is not none and is_in_scope(name, focus.scope()), @can_focus_on(focus)
  claim if succeeds { checked is some(found) and @fits(result, found) }

  if name.meaning is :field(field) { return @history.value_of(field, focus) }

  key: (Text, Size) = (name.text(), focus.lactation)
  if @known.get(key) is some(value) { return value }

  value = @value_of(definition(@program, name).value, Focus { lactation: focus.lactation })
  @known[key] = value
  value
}

fn Evaluator.type_of(self, name: Name) -> Type {
  proved require type_of_name(@program.definitions, name) is not none
  claim type_of_name(@program.definitions, name) == result

  if name.meaning is :field(field) { field.type_of } else { definition(@program, name).type_of }
}

fn definition(program: Program, name: Name) -> read Defined {
  from program
  proved require name.meaning is :defined(text) and program.definitions.has(text)

  program.definitions.get(name.text()) else ill_typed()
}

fn Evaluator.out_of_range(self, expression: Expression) -> Mistake {
  Mistake {
    span: expression.span,
    message: "for cow {@history.cow.tag}, this is out of range",
    hint: "A date has to be in the years 0 to 9999, and a number has to fit in 64 bits.",
  }
}

// The value has this type, and names no lactation that she hasn't had.
spec fn Evaluator.fits(self, value: Value, wanted: Type) -> Bool {
  value.has_type(wanted) and value.is_within(@history.lactations.size)
}

spec fn Evaluator.can_focus_on(self, focus: Focus) -> Bool {
  focus.lactation < @history.lactations.size
}
