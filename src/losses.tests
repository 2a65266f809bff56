// Runs the whole command over a farm where some cows have lost their calves.
import server/scenarios { CommandResult }
import ./farms { Farm }

const calved_cows = Farm {
  cows: """
    101,2022-09-14,
    102,2022-10-02,
    103,2023-01-20,
    104,2023-02-01,
    98,2021-02-11,2026-12-01
    99,2021-03-11,2026-12-01
    """,
  calvings: "101,2026-02-01\n102,2026-02-01\n103,2026-02-01\n104,2026-02-01\n",
  dry_offs: "",
  has_lost_column: true,
  has_after_calving_column: true,
}

test "a lost pregnancy is found open, and keeps the date of its check" with scenarios {
  breedings = """
    101,2026-09-01,Atlas,2026-10-05,pregnant,2026-11-20
    102,2026-09-01,Atlas,2026-10-05,pregnant,
    103,2026-09-01,Atlas,2026-10-05,open,
    104,2026-09-01,Atlas,2026-10-05,pregnant,2026-10-05
    """
  query = """
    let b = last(breedings)
    list "All" show b.checked as "checked", b.found_pregnant as "pregnant", b.found_open as "open",
      b.lost as "lost"
    """
  stdout = """
    Lists for 2027-01-06, with 4 cows in the herd

    All: 4 cows
    cow  checked     pregnant  open  lost
    101  2026-10-05  no        yes   2026-11-20
    102  2026-10-05  yes       no    -
    103  2026-10-05  no        yes   -
    104  2026-10-05  no        yes   2026-10-05

    """
  expect Farm { ..calved_cows, breedings }.run(query) == CommandResult { stdout }
}

test "after a loss she's ready to breed, and isn't due until she settles again" with scenarios {
  breedings = """
    101,2026-05-01,Atlas,2026-06-05,pregnant,2026-12-20
    102,2026-05-01,Atlas,2026-06-05,pregnant,2026-07-10
    102,2026-08-01,Bolt,2026-09-05,pregnant,
    103,2026-05-01,Atlas,2026-06-05,pregnant,
    104,2026-11-01,Bolt,2026-12-05,open,
    """
  query = """
    let service = last(breedings)
    let loss = last(breedings where lost is not missing)
    list "Due" where service.found_pregnant show service.date + 280 days as "due"
    list "Ready to breed" where service.found_open show count(breedings) as "tries"
    list "Losses" where loss is not missing
      show loss.lost as "on", loss.lost - loss.date as "carried" sort by loss.lost
    """
  stdout = """
    Lists for 2027-01-06, with 4 cows in the herd

    Due: 2 cows
    cow  due
    102  2027-05-08
    103  2027-02-05

    Ready to breed: 2 cows
    cow  tries
    101      1
    104      1

    Losses: 2 cows
    cow  on           carried
    102  2026-07-10   70 days
    101  2026-12-20  233 days

    """
  expect Farm { ..calved_cows, breedings }.run(query) == CommandResult { stdout }
}

test "a loss that's yet to come is left out, with a warning" with scenarios {
  farm = Farm { ..calved_cows, breedings: "101,2026-09-01,Atlas,2026-10-05,pregnant,2027-01-07" }
  query = `list "Pregnant" where last(breedings).found_pregnant show breedings.lost as "lost"`
  expect farm.run(query, "run q r --on 2027-01-06") == CommandResult {
    stdout: "Lists for 2027-01-06, with 4 cows in the herd\n\nPregnant: 1 cow\ncow  lost\n101  -\n",
    stderr: "herd: warning: breedings.csv has 1 event after 2027-01-06, which the lists leave out. "
      + "The latest is cow 101's, on 2027-01-07\n",
  }

  expect farm.run(query, "run q r --on 2027-01-07") == CommandResult {
    stdout: "Lists for 2027-01-07, with 4 cows in the herd\n\nPregnant: 0 cows\n",
  }
}

test "a tubed cow that loses her calf stays dry and held, unless it's entered as a calving too"
    with scenarios {
  farm = Farm {
    ..calved_cows,
    breedings: """
      101,2026-04-10,Atlas,2026-05-15,pregnant,2027-01-03
      102,2026-04-10,Atlas,2026-05-15,pregnant,2027-01-03
      """,
    calvings: "{calved_cows.calvings}102,2027-01-03",
    treatments: """
      101,dry cow tube,2026-11-10,2026-11-10,49,4
      102,dry cow tube,2026-11-10,2026-11-10,49,4
      """,
    dry_offs: "101,2026-11-10\n102,2026-11-10",
  }

  query = `list "Held" where on_hold show lactation, dry, milk_clear_on, lactations.breedings.lost as "lost"`
  stdout = """
    Lists for 2027-01-06, with 4 cows in the herd

    Held: 2 cows
    cow  lactation  dry  milk_clear_on  lost
    101          1  yes  -              2027-01-03
    102          2  no   2027-01-08     2027-01-03

    """
  expect farm.run(query) == CommandResult { stdout }
}

test "a wrong loss gives no lists, even for a day before it" with scenarios {
  breedings = """
    101,2026-09-01,Atlas,2026-10-05,pregnant,2026-11-20
    102,2026-09-01,Atlas,,,2026-11-20
    101,2026-09-01,Atlas,2026-10-05,pregnant,2026-10-04
    98,2026-09-01,Atlas,2026-10-05,pregnant,2026-12-01
    99,2026-09-01,Atlas,2026-10-05,pregnant,2026-12-02
    """
  stderr = """
    r/breedings.csv:3: `lost` has a date, so `result` has to be pregnant
    r/breedings.csv:4: `lost` is before `checked`
    r/breedings.csv:6: `lost` is after cow 99 left, on 2026-12-01

    """
  today = each("2027-01-06", "2026-06-01")
  expect Farm { ..calved_cows, breedings }.run(`list "All"`, "run q r --on {today}")
    == CommandResult { exit_code: 1, stderr }
}
