import ./samples { mistake_in }

// Returns an expression's type, or its mistake.
fn verdict(expression: Str) -> Text {
  text = "let bred = any(breedings) let x = {expression} list \"A\""
  program = compile(text) catch _ { return mistake_in(compile, text) }
  (program.definitions.get("x") else panic("x is defined")).type_of.noun()
}

test "dates, durations and counts combine in the ways that make sense" {
  expect verdict("today - calved") == "a duration"
  expect verdict("calved + 2 * 3 weeks") == "a date"
  expect verdict("count(breedings) + lactation") == "a count"
  expect verdict("sum(lactations.length) >= age") == "a yes-or-no test"
  expect verdict("calved else born") == "a date"
}

test "a misuse of them is pointed out" {
  expect verdict("on_hold and calved + 60 < today") == "calved + 60: can't add a count to a date"
  expect verdict("calved + born") == "calved + born: can't add a date to a date"
  expect verdict("3 days - today") == "3 days - today: can't subtract a date from a duration"
  expect verdict("age * age") == "age * age: can't multiply a duration by a duration"
  expect verdict("(today - calved) > 60")
    == "(today - calved) > 60: can't compare a duration with a count"
  expect verdict("calved > 60 days") == "calved > 60 days: can't compare a date with a duration"
  expect verdict("age else 0")
    == "0: this has to be a duration, like the value before `else`, but it's a count"
  expect verdict("sum(breedings.date)")
    == "breedings.date: `sum` needs a series of durations or counts, but this is a series of dates"
}

test "a field is read from the right kind of record" {
  expect verdict("previous.previous.bred") == "a yes-or-no test"
  expect verdict("lactations.breedings.sire") == "a series of texts"
  expect verdict("breedings where any(treatments where first_dose > date)")
    == "a series of breedings"
  expect verdict("any(breedings where found_open) and found_open")
    == "found_open: `found_open` belongs to a breeding"
  expect verdict("last(breedings).drug") == "drug: a breeding has no `drug`"
  expect verdict("previous.on_hold") == "on_hold: a lactation has no `on_hold`"
  expect verdict("today.date") == "date: a date has no fields"
  expect verdict("any(lactations.bred)")
    == "bred: a test of each of several lactations needs `where`"
}

test "series, tests and single values aren't mixed up" {
  expect verdict("breedings > 2")
    == "breedings > 2: can't compare a series of breedings with a count"
  expect verdict("not holds")
    == "holds: this has to be a yes-or-no test, but it's a series of treatments"
  expect verdict("bred or age") == "age: this has to be a yes-or-no test, but it's a duration"
  expect verdict("holds where drug") == "drug: this has to be a yes-or-no test, but it's text"
  expect verdict("count(age)") == "age: `count` needs a series, but this is a duration"
  expect verdict("holds is missing")
    == "holds: this is a series of treatments, which is never missing"
  expect verdict("cow < \"5\"") == "cow < \"5\": texts can only be compared with = or !="
  expect verdict("current where bred").starts_with("current: `where` picks from")
}

test "a name is defined once, above its uses" {
  expect verdict("x") == "x: `x` isn't a known name"
  expect mistake_in(compile, "let age = 1") == "age: `age` is a built-in name"
  expect mistake_in(compile, "let a = 1 let a = 2") == "a: `a` is already defined"
  expect compile("list \"A\" where on_hlod") fails Mistake {
    hint: some("Did you mean `on_hold`?"),
    ..,
  }
}

test "the names for dry cows are built in, and each has its own record" {
  expect verdict("milking or dry") == "a yes-or-no test"
  expect verdict("previous.dried_off + last(holds).after_calving") == "a date"
  expect verdict("previous.dry") == "dry: a lactation has no `dry`"

  name = each("dry", "milking", "dried_off", "after_calving")
  expect mistake_in(compile, "let {name} = 1") == "{name}: `{name}` is a built-in name"
}

test "`lost` is a built-in date of a breeding" {
  expect verdict("last(breedings).lost") == "a date"
  expect verdict("lost") == "lost: `lost` belongs to a breeding"
  expect mistake_in(compile, "let lost = count(breedings where found_open)")
    == "lost: `lost` is a built-in name"
}

test "each part of a list is checked" {
  expect mistake_in(compile, "list \"A\" where age")
    == "age: this has to be a yes-or-no test, but it's a duration"
  expect mistake_in(compile, "list \"A\" show age, holds")
    == "holds: can't show a series of treatments"
  expect mistake_in(compile, "list \"A\" sort by holds.drug")
    == "holds.drug: can't sort by a series of texts"
  expect mistake_in(compile, "list \"A\" sort by previous") == "previous: can't sort by a lactation"
  expect mistake_in(compile, "list \"A\" list \"a\"") == "\"a\": an earlier list has this title"
  expect mistake_in(compile, "# nothing") == ": this file has no lists"
}

expect verdict("1" + " + 1".repeat(2000)).ends_with("this has too many parts")
