import ./samples { calved_on, treated }

const herd: List<Cow> = [
  Cow { tag: "B10", born: 0, calvings: calved_on([90]) },
  Cow { tag: "10", born: 0, calvings: calved_on([99]) },
  Cow { tag: "b9", born: 5 },
  Cow { tag: "009", born: 5, calvings: calved_on([90]) },
  Cow { tag: "gone", born: 0, left: 99 },
  Cow { tag: "unborn", born: 101 },
]

fn printed(text: Str, cows: [Cow] = herd) -> Text {
  program = checker.compile(text)
  lists(program, program.queries, cows, 100)
}

fn tags(clauses: Str) -> Text { printed("list \"A\" {clauses}").lines()[4..].join(" ") }

test "cows in the herd are listed by tag, unless another order is given" {
  expect tags("") == "009 10 b9 B10"
  expect tags("where lactation = 1") == "009 10 B10"
  expect tags("sort by cow descending") == "B10 b9 10 009"
  expect tags("sort by born, calved descending") == "10 B10 009 b9"
  expect tags("sort by calved is missing descending") == "b9 009 10 B10"
}

test "a missing value is sorted last in both directions" {
  expect tags("sort by calved") == "009 B10 10 b9"
  expect tags("sort by calved descending") == "10 009 B10 b9"
}

test "each kind of value is shown, and so is an empty list" {
  cows = [Cow { ..herd[1], treatments: [treated(98, 98, 4), treated(99, 99, 1)] }, herd[2]]
  text = `list "All" show calved, length, on_hold as "held", holds.withholding, lactation list "None" where 1 = 2`
  expect printed(text, cows) == """
    Lists for 1970-04-11, with 2 cows in the herd

    All: 2 cows
    cow  calved       length  held  holds.withholding  lactation
    10   1970-04-10    1 day  yes   4 days, 1 day              1
    b9   -           95 days  no    -                          0

    None: 0 cows

    """
}

test "minus one day is singular" {
  expect tags("where cow = \"10\" show calved - today").ends_with(" -1 day")
}

test "a negative duration is shown as its opposite with a minus sign, alone or in a series" {
  number = each(1..=21) * each(1, 1000)
  negative = "-{cell_text(:duration(number))}"
  expect cell_text(:duration(-number)) == negative
  expect cell_text(:series(:duration, [:duration(0), :duration(-number)])) == "0 days, {negative}"
}

test "a title or a record can't send codes to the terminal" {
  text = printed("list \"A\u{1b}[2J\" show cow", [Cow { tag: "7\u{1b}[2J", born: 0 }])
  expect text.contains("1 cow\n") and not text.contains("\u{1b}")
}
