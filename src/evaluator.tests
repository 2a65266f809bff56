import ./cows { Breeding, Cow, PregnancyCheck }
import ./fields { Field }
import ./samples { bred, calved_on, treated }
import ./types { Arithmetic, Comparison, Function }

const heifer = Cow { tag: "1", born: 600 }

// She's in her second lactation, and her dry cow tube still holds her milk.
fn milker() -> Cow {
  Cow {
    tag: "2",
    born: 0,
    calvings: calved_on([700, 1100]),
    breedings: [
      bred(420),
      bred(780),
      Breeding {
        ..bred(820),
        sire: "Atlas",
        pregnancy_check: PregnancyCheck { date: 855, finding: :pregnant },
      },
    ],
    treatments: [treated(710, 712, 4), treated(1060, 1060, 49)],
  }
}

fn answer(expression: Str, cow: Cow = milker(), definitions: Str = "") -> Value {
  program = checker.compile("{definitions} let x = {expression} list \"A\"")
  var evaluator = Evaluator.new(program, History.new(cow, 1105))
  evaluator.evaluate((program.definitions.get("x") else panic("x is defined")).value)
}

test "earlier lactations are only seen when they're asked for" {
  expect answer("count(breedings)") == :count(0)
  expect answer("count(previous.breedings)") == :count(2)
  expect answer("count(lactations.breedings)") == :count(3)
  expect answer("last(previous.breedings).sire") == :text("Atlas")
  expect answer("(lactations where count(breedings) = 1).length")
    == :series(:duration, [:duration(700)])
  expect answer("count(lactations where lactation < current.lactation)") == :count(2)
}

test "a definition is worked out in the lactation that it's asked of" {
  definitions = "let pregnant = any(breedings where found_pregnant)"
  expect answer("previous.pregnant and not pregnant", definitions: definitions) == :truth(true)
  expect answer("(lactations where pregnant).lactation", definitions: definitions)
    == :series(:count, [:count(1)])
}

test "withholding carries over, even in a query that works it out for itself" {
  expect answer("any(treatments where last_dose + withholding >= today)") == :truth(true)
  expect answer("count(treatments where first_dose >= started)") == :count(0)
  expect answer("count(lactations.treatments)") == :count(2)
}

test "what a heifer doesn't have is missing, false or empty" {
  expect answer("today - calved", heifer) == :missing
  expect answer("previous.previous.calved else born", heifer) == :date(600)
  expect answer("calved is missing and not calved < today", heifer) == :truth(true)
  expect answer("last(breedings).found_open", heifer) == :truth(false)
  expect answer("count(previous.breedings)", heifer) == :count(0)
  expect answer("sum(holds.withholding)", heifer) == :duration(0)
}

test "`and`, `or`, `not`, `=` and `!=`, for each pair of answers" {
  left = each(true, false)
  right = each(true, false)
  definitions = "let a = 1 = {if left { 1 } else { 0 }} let b = 1 = {if right { 1 } else { 0 }}"
  expect ["a and b", "a or b", "not a", "a = b", "a != b"].map(
    test_text => answer(test_text, definitions: definitions)
  )
    == [left and right, left or right, not left, left == right, left != right].map(
      is_true => Value.truth(is_true)
    )
}

test "`else` leaves a value that isn't missing" {
  expect answer("calved else born") == :date(1100)
  expect answer("ended else previous.calved else born") == :date(700)
}

test "texts that differ only in case aren't unequal" {
  expect answer(`last(previous.breedings).sire != "ATLAS"`) == :truth(false)
  expect answer(`last(previous.breedings).sire != "Bolt"`) == :truth(true)
}

// Each ~ is a name that has another value in the current lactation.
test "every operand is read from the lactation in focus" {
  pattern = each(
    "~length + ~length",
    "~lactation = 1",
    "1 = ~lactation",
    "~ended is missing",
    "~ended else born",
    "first(lactations).calved else ~calved",
    "not any(~breedings)",
    "any(~breedings) and any(~breedings)",
    "any(~breedings) or 1 = 2",
    "1 = 2 or any(~breedings)",
    "~previous.length",
    "~breedings.date",
    "~breedings where date > ~calved",
    "~treatments where first_dose > ~calved",
  )
  definitions = "let asked = {pattern.replace("~", "")}"
  expected = answer(pattern.replace("~", "previous."))
  expect answer("previous.asked", definitions: definitions) == expected
  expect answer("asked", definitions: definitions) != expected
}

test "a `where` or a dot inside another has its own record" {
  expect answer("(previous.breedings where date = max(previous.breedings.date)).date")
    == :series(:date, [:date(820)])
  expect answer(
    "count(previous.treatments where any(previous.treatments where withholding = 4 days))"
  ) == :count(2)
  expect answer(
    "(previous.breedings where any(previous.treatments where first_dose - date > 250 days)).date"
  ) == :series(:date, [:date(780)])
}

test "a date that's out of range is reported" {
  expect answer("today + 999999 weeks") fails Mistake {
    message: "for cow 2, this is out of range",
    ..,
  }
}

test "a definition is worked out once, however often it's used" {
  var definitions = "let a0 = 1"
  for n in 1..=60 { definitions.add(" let a{n} = a{n - 1} + a{n - 1}") }
  expect answer("a60", definitions: definitions) == :count(1 << 60)
}

test "an endless chain of definitions doesn't overflow the stack" {
  var definitions = "let a0 = 1"
  for n in 1..=3000 { definitions.add(" let a{n} = a{n - 1}") }
  expect answer("a3000", definitions: definitions) fails Mistake {
    message: "this goes through too many definitions",
    ..,
  }
}

// Returns each way to apply one operator to these operands, whether or not it makes sense.
fn combinations(operands: [Text], names: [Text]) -> List<Text> {
  var operators: List<Str> = ["else", "and", "or", "where"], all = List<Text>()
  operators += Arithmetic.all.map(each => each.symbol) + Comparison.all.map(each => each.symbol)
  for left in operands {
    all += ["not ({left})", "({left}) is missing"]
    all += Function.all.map(function => "{function.name}({left})")
    all += names.map(name => "({left}).{name}")
    for right in operands {
      all += operators.map(operator => "({left}) {operator} ({right})")
    }
  }

  all
}

// Each round combines one expression for each outcome that's been seen, so that the next meets
// missing values and empty series of every type.
test "an expression that's accepted has a value of the type that was found for it" {
  set_time_limit(120s)

  names: List<Text> = Field.all.map(field => copy field.name) + ["mine", "late"]
  definitions = "let mine = breedings let late = length > 300 days"
  var candidates = names + ["1", "2 days", "2027-01-06", "\"a\""]
  var by_outcome = Map<(Type, List<Bool>), Text>()
  for round in 0..4 {
    if round > 0 { candidates = combinations(by_outcome.values(), names) }
    for candidate in candidates {
      program = checker.compile("{definitions} let x = {candidate} list \"A\"") catch _ { continue }
      found = (try program.definitions.get("x")).type_of
      answers = [heifer, milker()].map(cow => answer(candidate, cow, definitions))
      expect answers.all(value => value.has_type(found))
      are_blank: List<Bool> = answers.map(value => value == values.blank(found))
      _ = by_outcome.get_or_insert((found, are_blank), candidate)
    }
  }

  // That's every type but a series of tests, which the language doesn't have.
  expect Set.of(by_outcome.keys().map(outcome => outcome.0)).size == 15
}
