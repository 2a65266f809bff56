// The values that expressions have, and the operations on them. The checker has ruled out operands
// of the wrong kind.
import unicode
import ./cows { Breeding }
import ./days { Day }
import ./treatments { Treatment }
import ./types { Arithmetic, Comparison, Function, Kind, Type, arithmetic_kind, can_compare }

pub type Value =
  | missing  // Such as a heifer's calving date. A test or a series is never missing.
  | truth(Bool)
  | count(Int)
  | duration(Int)
  | date(Day)
  | text(Text)
  | lactation(Size)
  | breeding(Breeding)
  | treatment(Treatment)
  | series(Kind, List<Value>)  // With its kind, an empty series can sum to 0 or to 0 days.

// An answer that's too large a number, or a date outside the years 0 to 9999.
pub data OutOfRange {}

// Returns none for a series or a missing value.
pub fn Value.kind(self) -> Kind? {
  match self {
    :missing | :series(_, _) => none
    :truth(_) => :truth
    :count(_) => :count
    :duration(_) => :duration
    :date(_) => :date
    :text(_) => :text
    :lactation(_) => :lactation
    :breeding(_) => :breeding
    :treatment(_) => :treatment
  }
}

pub fn Value.has_type(self, wanted: Type) -> Bool {
  match wanted {
    :one(kind) => @kind() == kind or (self is :missing and kind != :truth)
    :many(kind) =>
      self is :series(found, items) and found == kind and items.all(item => item.kind() == kind)
  }
}

// Each lactation in it is one of the first `count`.
pub spec fn Value.is_within(self, count: Int) -> Bool {
  match self {
    :lactation(number) => number < count
    :series(_, items) => every item in items { item is not :lactation(number) or number < count }
    else => true
  }
}

// Returns the value of a field of a record that's missing.
pub fn blank(wanted: Type) -> Value {
  claim result.has_type(wanted)

  match wanted {
    :one(:truth) => :truth(false)
    :one(_) => :missing
    :many(kind) => :series(kind, [])
  }
}

// Returns the number inside a count, a duration or a date.
pub fn Value.amount(self) -> Int? {
  match self {
    :count(amount) | :duration(amount) => amount
    :date(day) => day
    else => none
  }
}

pub fn calculate(operator: Arithmetic, left: Value, right: Value) -> Value {
  proved require left is :missing
    or right is :missing
    or (left.kind() is some(a)
      and right.kind() is some(b)
      and arithmetic_kind(operator, a, b) is not none)
  claim if left is :missing or right is :missing { succeeds and result is :missing }

  // An answer has the kind that the checker expected, and is exact.
  claim if succeeds and left.kind() is some(a) and right.kind() is some(b) {
    result.kind() == arithmetic_kind(operator, a, b)
  }

  claim if succeeds and left.amount() is some(a) and right.amount() is some(b) {
    result.amount() is some(answer)
      and answer == match operator {
        :add => a + b
        :subtract => a - b
        :multiply => a * b
      }
  }

  if left is :missing or right is :missing { return :missing }

  (some(a), some(b)) = (left.amount(), right.amount()) else ill_typed()
  exact = match operator {
    :add => a.checked_add(b)
    :subtract => a.checked_sub(b)
    :multiply => a.checked_mul(b)
  }

  answer = exact else fail OutOfRange {}

  match arithmetic_kind(operator, left.kind() else ill_typed(), right.kind() else ill_typed()) {
    some(:count) => :count(answer)
    some(:duration) => :duration(answer)
    some(:date) => :date(Day.of(answer) else fail OutOfRange {})
    else => ill_typed()
  }
}

// No comparison holds of a missing value, not even `!=`.
pub fn compare(operator: Comparison, left: Value, right: Value) -> Bool {
  // Only the numbers are compared below, so nothing else would stop a date from equaling a count.
  proved require left is :missing
    or right is :missing
    or (left.kind() is some(a) and right.kind() is some(b) and can_compare(operator, a, b))
  claim if left is :missing or right is :missing { not result }
  claim if left.amount() is some(a) and right.amount() is some(b) {
    result
      == ((a < b and operator is :less | :at_most | :unequal)
        or (a == b and operator is :at_most | :equal | :at_least)
        or (a > b and operator is :unequal | :at_least | :greater))
  }

  if left is :missing or right is :missing { return false }

  if (left.amount(), right.amount()) is (some(a), some(b)) {
    return match operator {
      :equal => a == b
      :unequal => a != b
      :less => a < b
      :at_most => a <= b
      :greater => a > b
      :at_least => a >= b
    }
  }

  is_same = match (left, right) {
    (:truth(a), :truth(b)) => a == b
    (:text(a), :text(b)) => unicode.name_key(a) == unicode.name_key(b)
    else => ill_typed()
  }

  is_same == (operator is :equal)
}

pub fn summarize(function: Function, series: Value) -> Value {
  proved require series is :series(kind, _)
    and series.has_type(:many(kind))
    and kind != :truth
    and function.result_kind(kind) is not none
  claim if succeeds and series is :series(kind, _) and function.result_kind(kind) is some(found) {
    result.has_type(:one(found))
  }

  claim if series is :series(_, items) {
    if succeeds { is_summary(result, function, items) } else { function is :sum }
  }

  :series(kind, items) = series else ill_typed()
  match function {
    :count => :count(items.size)
    :any => :truth(not items.is_empty())
    :first => items.first() else :missing
    :last => items.last() else :missing
    :min => items.min_by(item => item.amount() else panic("these are quantities")) else :missing
    :max => items.max_by(item => item.amount() else panic("these are quantities")) else :missing
    :sum => {
      var total: Value = if kind is :count { :count(0) } else { :duration(0) }
      for at, item in items {
        invariant total.kind() == kind
          and amount_in(total) == items[..at].sum(each => amount_in(each))

        total = calculate(:add, total, item)
      }

      total
    }
  }
}

spec fn is_summary(value: Value, function: Function, items: [Value]) -> Bool {
  match function {
    :count => value is :count(number) and number == items.size
    :any => value == :truth(items.size > 0)
    :sum => amount_in(value) == items.sum(item => amount_in(item))
    :first | :last | :min | :max if items.size == 0 => value is :missing
    :first => value == items[0]
    :last => value == items[items.size - 1]
    :min => items.has(value) and every item in items { amount_in(value) <= amount_in(item) }
    :max => items.has(value) and every item in items { amount_in(value) >= amount_in(item) }
  }
}

spec fn amount_in(value: Value) -> Int {
  match value {
    :count(amount) | :duration(amount) => amount
    :date(day) => day
    else => 0
  }
}

// Joins one field's values from several records into a series. Missing values are left out. Records
// are put in order and appear once, though a treatment may have come from two lactations.
pub fn gather(kind: Kind, parts: [Value]) -> Value {
  proved require every part in parts { part.has_type(:one(kind)) or part.has_type(:many(kind)) }
  claim result.has_type(:many(kind))

  // No value is lost or made up.
  claim result is :series(_, items) and every value: Value {
    items.has(value) == any part in parts { gives(part, value) }
  }

  claim if kind.is_record() { result is :series(_, items) and are_in_order(items) }

  var items = List<Value>()
  for at, part in parts {
    invariant every value: Value {
      items.has(value) == any done in parts[..at] { gives(done, value) }
    }

    match part {
      :missing => {}
      :series(_, inner) => items.extend(inner)
      else => items.push(part)
    }
  }

  if kind.is_record() {
    items.sort_by(record => place_in_time(record))
    prove every item in items { item.kind() == kind }
    prove are_in_order(items)
    items.dedup()
  }

  :series(kind, items)
}

spec fn gives(part: Value, value: Value) -> Bool {
  if part is :series(_, items) { items.has(value) } else { part == value and part is not :missing }
}

spec fn are_in_order(records: [Value]) -> Bool {
  every later in 0..records.size {
    every earlier in 0..later { not is_before(records[later], records[earlier]) }
  }
}

spec fn is_before(first: Value, second: Value) -> Bool {
  match (first, second) {
    (:lactation(a), :lactation(b)) => a < b
    (:breeding(a), :breeding(b)) => not cows.are_breedings_in_order([b, a])
    (:treatment(a), :treatment(b)) => not treatments.are_treatments_in_order([b, a])
    else => false
  }
}

fn place_in_time(record: Value) -> (Int, Int) {
  proved require record.kind() is some(kind) and kind.is_record()

  match record {
    :lactation(number) => (number, 0)
    :breeding(breeding) => (breeding.date, breeding.line)
    :treatment(treatment) => (treatment.first_dose, treatment.line)
    else => ill_typed()
  }
}

// Each caller has to prove that it never gets here.
pub fn ill_typed() -> never {
  proved require false

  panic("the checker accepted a query that mixes up types")
}
