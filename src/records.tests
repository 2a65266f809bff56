import ./farms { Farm, cows_in, needed_header, problems_in, with_dry_offs, with_tubes }
import ./samples { calved_on, day }

test "each file's rows go to their cow" {
  farm = Farm {
    cows: "7,2023-03-01,\nB2,2024-01-01,2026-01-01",
    calvings: "7,2025-04-01",
    breedings: "b2,2025-05-01,,,\n7,2025-06-01,Atlas,2025-07-05,Open",
    treatments: "7,\"Pen, G\",2025-04-02,2025-04-04,5",
  }

  [first, second] = cows_in(farm) else panic("there are two cows")
  expect first.calvings == calved_on([day("2025-04-01")])
  expect first.breedings == [
    Breeding {
      line: 3,
      date: day("2025-06-01"),
      sire: "Atlas",
      pregnancy_check: PregnancyCheck { date: day("2025-07-05"), finding: :open },
    },
  ]
  expect first.treatments == [
    Treatment {
      line: 2,
      drug: "Pen, G",
      first_dose: day("2025-04-02"),
      last_dose: day("2025-04-04"),
      withholding: 5,
    },
  ]
  expect second == Cow {
    tag: "B2",
    born: day("2024-01-01"),
    left: day("2026-01-01"),
    breedings: [Breeding { line: 2, date: day("2025-05-01") }],
  }
}

test "a wrong cow is refused" {
  expect problems_in(Farm {
    cows: "a,2023-01-01,\nA,2023-01-01,\n,2023-01-01,\nb,2023-01-02,2023-01-01\nc,1/2/23,",
  }) == """
    cows:3: cow A is listed twice
    cows:4: `cow` is blank
    cows:5: `left` is before `born`
    cows:6: `born` is "1/2/23", but has to be a date, as YYYY-MM-DD
    """
}

test "every wrong calving and breeding is reported" {
  farm = Farm {
    calvings: "8,2025-01-01\n7,2023-03-01\n7,2023-02-28\n7,2027-06-02",
    breedings: "7,2025-01-02,,2025-01-01,open\n7,2025-01-02,,,open\n7,2025-01-02,,2025-03-01,yes",
  }

  expect problems_in(farm) == """
    calvings:2: cow 8 isn't in cows.csv
    calvings:3: `date` is the day that cow 7 was born
    calvings:4: `date` is before cow 7 was born, on 2023-03-01
    calvings:5: `date` is after cow 7 left, on 2027-06-01
    breedings:2: `checked` is before the breeding
    breedings:3: `checked` is blank
    breedings:4: `result` is "yes", but has to be pregnant or open
    """
}

test "a tag is never reused, and leading zeros make another tag" {
  expect problems_in(Farm { cows: "7,2020-01-01,2021-01-01\n007,2020-01-01,\n7,2023-01-01," })
    == "cows:4: cow 7 is listed twice"
}

test "a wrong cow's records aren't reported too" {
  expect problems_in(Farm { cows: "7,,", calvings: "7,2025-01-01" }) == "cows:2: `born` is blank"
}

test "a breeding or a first dose has to be in her time in the herd" {
  farm = Farm {
    breedings: "7,2023-02-28,,,\n7,2027-06-01,,,\n7,2027-06-02,,,",
    treatments: "7,pen,2023-02-28,2023-03-01,4\n7,pen,2023-03-01,2027-06-02,4\n7,pen,2027-06-02,2027-06-02,4",
  }

  expect problems_in(farm) == """
    breedings:2: `date` is before cow 7 was born, on 2023-03-01
    breedings:4: `date` is after cow 7 left, on 2027-06-01
    treatments:2: `first_dose` is before cow 7 was born, on 2023-03-01
    treatments:4: `first_dose` is after cow 7 left, on 2027-06-01
    """
}

test "a pregnancy check without its result isn't dropped" {
  expect problems_in(Farm { breedings: "7,2025-01-02,,2025-02-10," })
    == "breedings:2: `result` is blank"
}

fn with_losses(rows: Str) -> Farm { Farm { breedings: rows, has_lost_column: true } }

test "a blank for a loss is like no column at all" {
  row = "7,2025-01-02,," + each(",", "2025-02-10,open", "2025-02-10,pregnant")
  expect cows_in(with_losses("{row},{each("", " ")}")) == cows_in(Farm { breedings: row })
}

test "a loss, from the day of the check to the day she left, changes only that check" {
  lost = each("2025-02-10", "2025-05-01", "2027-06-01")
  row = "7,2025-01-02,,2025-02-10,Pregnant"
  var expected = cows_in(with_losses("{row},\n{row},\n{row},"))
  expected[0].breedings[1].pregnancy_check = PregnancyCheck {
    date: day("2025-02-10"),
    finding: :pregnant,
    lost: day(lost),
  }

  expect cows_in(with_losses("{row},\n{row},{lost}\n{row},")) == expected
}

test "every wrong loss is reported" {
  rows = """
    7,2025-01-02,,2025-02-10,pregnant,yes
    7,2025-01-02,,2025-02-10,open,2025-03-01
    7,2025-01-02,,,,2025-03-01
    7,2025-01-02,,,pregnant,2025-03-01
    7,2025-01-02,,2025-02-10,pregnant,2025-02-09
    7,2025-01-02,,2025-02-10,pregnant,2027-06-02
    """
  expect problems_in(with_losses(rows)) == """
    breedings:2: `lost` is "yes", but has to be a date, as YYYY-MM-DD
    breedings:3: `lost` has a date, so `result` has to be pregnant
    breedings:4: `lost` has a date, so `result` has to be pregnant
    breedings:5: `checked` is blank
    breedings:6: `lost` is before `checked`
    breedings:7: `lost` is after cow 7 left, on 2027-06-01
    """
}

test "two identical treatments are told apart by their lines" {
  herd = cows_in(Farm { treatments: "7,pen,2025-01-01,2025-01-01,4\n".repeat(2) })
  expect herd[0].treatments.map(treatment => treatment.line) == [2, 3]
}

test "a treatment's withholding is never guessed" {
  treatments = """
    7,pen,2025-01-01,2025-01-01,
    7,pen,2025-01-01,2025-01-01,-1
    7,pen,2025-01-01,,4
    7,pen,2025-01-02,2025-01-01,4
    7,pen,2025-01-01,9999-12-30,1
    """
  expect problems_in(Farm { treatments }) == """
    treatments:2: `withholding_days` is blank
    treatments:3: `withholding_days` is "-1", but has to be a whole number of days, 0 or more
    treatments:4: `last_dose` is blank
    treatments:5: `last_dose` is before `first_dose`
    treatments:6: the withholding period runs past the year 9999
    """
}

test "a blank for days after calving is like no column at all" {
  row = "7,pen,2025-01-01,2025-01-01,4"
  expect cows_in(with_tubes("{row},{each("", " ")}")) == cows_in(Farm { treatments: row })
}

test "days after calving are never guessed" {
  written = each("-1", "1.5", "4 days", "99999999999999999999")
  expect problems_in(with_tubes("7,tube,2025-01-01,2025-01-01,49,{written}"))
    == "treatments:2: `after_calving_days` is \"{written}\", but has to be a whole number of days, 0 or more"

  treatments = "{needed_header(:treatments)},after_calving_days,After_Calving_Days"
  expect problems_in(Farm {}.with_file(:treatments, treatments))
    == "treatments:1: two columns are named `after_calving_days`"
}

test "a dry-off goes to its cow" {
  herd = cows_in(with_dry_offs("7,2026-04-01"))
  expect herd[0].dry_offs == [DryOff { line: 2, date: day("2026-04-01") }]
}

test "a dry-off's row is checked like any other" {
  rows = "8,2026-04-01\n7,\n7,2023-02-28\n7,2027-06-02\n7\n7,2027-06-01"
  expect problems_in(with_dry_offs(rows)) == """
    dryoffs:2: cow 8 isn't in cows.csv
    dryoffs:3: `date` is blank
    dryoffs:4: `date` is before cow 7 was born, on 2023-03-01
    dryoffs:5: `date` is after cow 7 left, on 2027-06-01
    dryoffs:6: this row has 1 cell, but the first row has 2
    """
  expect problems_in(with_tubes("").with_file(:dryoffs, ""))
    == "dryoffs:1: there's no `cow` column. The first row needs cow,date"
}
