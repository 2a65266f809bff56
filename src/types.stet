// The query language's types, and what each operator and function does with them.

pub table Kind | noun: Str          | plural: Str {
  truth        | "a yes-or-no test" | "yes-or-no tests"
  count        | "a count"          | "counts"
  duration     | "a duration"       | "durations"
  date         | "a date"           | "dates"
  text         | "text"             | "texts"
  lactation    | "a lactation"      | "lactations"
  breeding     | "a breeding"       | "breedings"
  treatment    | "a treatment"      | "treatments"
}

pub fn Kind.is_quantity(self) -> Bool { self is :count | :duration | :date }
pub fn Kind.is_record(self) -> Bool { self is :lactation | :breeding | :treatment }

pub type Type = one(Kind) | many(Kind)

pub fn Type.kind(self) -> Kind {
  match self {
    :one(kind) | :many(kind) => kind
  }
}

pub fn Type.noun(self) -> Text {
  match self {
    :one(kind) => kind.noun
    :many(kind) => "a series of {kind.plural}"
  }
}

pub table Arithmetic | symbol: Str {
  add                | "+"
  subtract           | "-"
  multiply           | "*"
}

// Returns the kind of the result, or none if the operation makes no sense.
pub table arithmetic_kind(operator: Arithmetic, left: Kind, right: Kind) -> Kind? {
  _                 | :count    | :count    => :count
  :add or :subtract | :duration | :duration => :duration
  :add or :subtract | :date     | :duration => :date
  :add              | :duration | :date     => :date
  :subtract         | :date     | :date     => :duration
  :multiply         | :count    | :duration => :duration
  :multiply         | :duration | :count    => :duration
  _                 | _         | _         => none
}

// The power of "days" in a quantity's unit.
spec fn days_in_unit(kind: Kind) -> Int {
  if kind is :count { 0 } else { 1 }
}

// How far a quantity would move if the calendar had begun a day earlier.
spec fn drift(kind: Kind) -> Int {
  if kind is :date { 1 } else { 0 }
}

// The table allows just the operations whose units agree, and whose answer doesn't depend on when
// the calendar began.
pub proof fn arithmetic_makes_sense(operator: Arithmetic, left: Kind, right: Kind, kind: Kind) {
  spec are_quantities = left.is_quantity() and right.is_quantity() and kind.is_quantity()
  spec units_agree = if operator is :multiply {
    days_in_unit(kind) == days_in_unit(left) + days_in_unit(right)
  } else {
    days_in_unit(kind) == days_in_unit(left) and days_in_unit(kind) == days_in_unit(right)
  }

  spec ignores_origin = match operator {
    :add => drift(kind) == drift(left) + drift(right)
    :subtract => drift(kind) == drift(left) - drift(right)
    :multiply => drift(kind) == 0 and drift(left) == 0 and drift(right) == 0
  }

  claim (arithmetic_kind(operator, left, right) == kind)
    == (are_quantities and units_agree and ignores_origin)
}

pub table Comparison | symbol: Str {
  equal              | "="
  unequal            | "!="
  less               | "<"
  at_most            | "<="
  greater            | ">"
  at_least           | ">="
}

pub fn can_compare(operator: Comparison, left: Kind, right: Kind) -> Bool {
  claim if left != right { not result }
  claim if left == right and left.is_quantity() { result }

  left == right and (left.is_quantity() or (operator is :equal | :unequal and not left.is_record()))
}

// Each function takes one series.
pub table Function | needs: Str {
  count            | "a series"
  any              | "a series"
  first            | "a series"
  last             | "a series"
  min              | "a series of dates, durations or counts"
  max              | "a series of dates, durations or counts"
  sum              | "a series of durations or counts"
}

pub fn Function.result_kind(self, item: Kind) -> Kind? {
  // A sum is allowed just where adding two items gives another.
  claim if self is :sum { result == arithmetic_kind(:add, item, item) }
  claim if self is :min | :max { (result is not none) == can_compare(:less, item, item) }

  match self {
    :count => :count
    :any => :truth
    :first | :last => item
    :min | :max => if item.is_quantity() { item } else { none }
    :sum => if item is :count | :duration { item } else { none }
  }
}

expect arithmetic_kind(:subtract, :date, :date) == :duration
expect arithmetic_kind(:add, :date, each(Kind.date, Kind.count)) is none
expect not can_compare(:less, :text, :text)
expect Function.sum.result_kind(:date) is none
