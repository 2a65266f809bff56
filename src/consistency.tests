import ./farms { Farm, cows_in, problems_in, with_dry_offs, with_tubes }
import ./samples { day }

test "calvings that are too close are reported in order, among the other wrong rows" {
  farm = Farm {
    calvings: "7,2025-01-31\n7,\n7,2025-01-01\n7,2025-01-31\n7,2025-03-03\n7,2027-06-01\n7,2027-06-02",
    breedings: "7,,,,",
  }

  too_close = "cow 7 also calved on 2025-01-01, only 30 days earlier. "
    + "Calvings have to be 31 days or more apart, and twins go under one date"
  expect problems_in(farm) == """
    calvings:2: {too_close}
    calvings:3: `date` is blank
    calvings:5: {too_close}
    calvings:8: `date` is after cow 7 left, on 2027-06-01
    breedings:2: `date` is blank
    """
}

// Two of these may be 0, 1, 29, 30 or 31 days apart.
const offsets: List<Int> = [0, 1, 15, 30, 31, 60, 62, 400]
type Pick = Int where 0 <= it <= 7
type Tag = Int where 7 <= it <= 8

test "just the rows that are 1 to 30 days after a calving of that cow are reported, once each" (
  picks: List<(Tag, Pick)>,
) {
  rows = picks.map(((tag, pick)) => (tag, day("2025-01-01") + offsets[pick]))
  var expected = List<Text>()
  for at, (tag, calved) in rows {
    for gap in 1..=30 {
      if not rows.has((tag, calved - gap)) { continue }

      expected.push("calvings:{at + 2}: cow {tag} also calved on {days.format(calved - gap)}")
      break
    }
  }

  calvings = rows.map(((tag, calved)) => "{tag},{days.format(calved)}").join("\n")
  found = problems_in(Farm { cows: "7,2023-03-01,\n8,2023-03-01,", calvings })
  expect found.lines().map(line => line.cut(',').0).join("\n") == expected.join("\n")
}

test "a dry-off needs an earlier calving, and has to be its lactation's first" {
  rows = "7,2026-04-20\n7,2025-06-01\n7,2026-04-10\n7,2026-04-10\n7,2024-06-01\n7,2024-05-01"
  expect problems_in(with_dry_offs(rows)) == """
    dryoffs:2: cow 7 was already dried off in this lactation, on 2026-04-10
    dryoffs:5: cow 7 was already dried off in this lactation, on 2026-04-10
    dryoffs:6: cow 7 has no earlier calving, so she can't be dried off
    dryoffs:7: cow 7 has no earlier calving, so she can't be dried off
    """
}

test "those two checks wait for calvings.csv to be right, and for no other file" {
  rows = "7,2024-01-01\n7,2026-04-10\n7,2026-04-11\n7,"
  calvings = "7,2025-06-01\n" + each("8,2024-06-01", "7,2025-06-02", "7")
  found = problems_in(with_dry_offs(rows, calvings))
  expect found.starts_with("calvings:3: ") and found.lines()[1..] == ["dryoffs:5: `date` is blank"]
  expect problems_in(with_dry_offs(rows).with_file(:breedings, "")).count("dryoffs:") == 3
}

type Year = Int where 0 <= it <= 2
type Shift = Int where -1 <= it <= 1

test "just the dry-offs in lactation 0, or after their lactation's first, are reported" (
  years: List<(Tag, Year)>,
  picks: List<(Tag, Year, Shift)>,
) {
  calvings = years.map(((tag, year)) => (tag, day("2024-06-01") + 365 * year))
  rows = picks.map(((tag, year, shift)) => (tag, day("2024-06-01") + 365 * year + shift))
  var expected = List<Text>()
  for at, row in rows {
    number = calvings_before(calvings, row)
    fellows = rows.filter(other => other.0 == row.0 and calvings_before(calvings, other) == number)
    first = try fellows.min()
    start = "dryoffs:{at + 2}: cow {row.0}"
    if number == 0 {
      expected.push("{start} has no earlier calving, so she can't be dried off")
    } else if rows.find(first) != at {
      expected.push("{start} was already dried off in this lactation, on {days.format(first.1)}")
    }
  }

  farm = with_dry_offs(as_rows(rows), as_rows(calvings))
  expect problems_in(Farm { ..farm, cows: "{farm.cows}\n8,2023-03-01," }) == expected.join("\n")
}

fn calvings_before(calvings: [(Tag, Int)], event: (Tag, Int)) -> Int {
  calvings.count(((tag, calved)) => tag == event.0 and calved < event.1)
}

fn as_rows(events: [(Tag, Int)]) -> Text {
  events.map(((tag, on)) => "{tag},{days.format(on)}").join("\n")
}

test "a treatment waits for her first calving on or after its first dose" {
  (first_dose, calving) = each(
    ("2024-12-31", "2025-01-01"),
    ("2025-01-01", "2025-01-01"),
    ("2025-01-02", "2026-01-01"),
    ("2026-01-02", "none"),
  )
  herd = cows_in(with_tubes("7,tube,{first_dose},2026-06-01,49,0", "7,2026-01-01\n7,2025-01-01"))
  expect herd[0].treatments[0].after_calving
    == AfterCalving { days: 0, calving: days.parse(calving) }
}

test "days after calving have to leave a clear day, with or without their calving" {
  (calvings, start) = each(("7,2025-03-01", "2025-03-01"), ("", "2025-01-01"))
  most = last_day - day(start) - 1
  expect problems_in(with_tubes("7,tube,2025-01-01,2025-01-01,49,{most}", calvings)) == ""

  too_many = each(most + 1, Int.max_value())
  expect problems_in(with_tubes("7,tube,2025-01-01,2025-01-01,49,{too_many}", calvings))
    == "treatments:2: the days after calving run past the year 9999"
}
