// Runs the whole command over a farm that dries its cows off, and gives them dry cow tubes.
import server/scenarios { CommandResult }
import ./farms { Farm }

const six_cows = Farm {
  cows: """
    101,2022-09-14,
    102,2022-10-02,
    103,2023-01-20,
    104,2023-11-08,
    105,2023-11-15,
    106,2023-02-01,
    """,
  has_after_calving_column: true,
}

test "a calving on the day of the first dose counts, and later calvings don't" with scenarios {
  farm = Farm {
    ..six_cows,
    calvings: "101,2027-01-02\n102,2026-01-10\n102,2027-01-05\n",
    treatments: "101,tube,2027-01-02,2027-01-02,1,4\n102,tube,2025-11-01,2025-11-01,49,4\n",
  }

  stdout = """
    Lists for 2027-01-06, with 6 cows in the herd

    Treated: 2 cows
    cow  on_hold  milk_clear_on
    101  yes      2027-01-07
    102  no       2026-01-15

    """
  expect farm.run(`list "Treated" where any(lactations.treatments) show on_hold, milk_clear_on`)
    == CommandResult { stdout }
}

test "a second dry-off gives no lists, even for a day before it" with scenarios {
  farm = Farm {
    ..six_cows,
    calvings: "101,2025-01-10\n101,2026-01-10\n",
    dry_offs: "101,2026-11-20\n101,2025-11-10\n101,2026-11-10\n",
  }

  expect farm.run(`list "All"`, "run q r --on 2025-06-01") == CommandResult {
    exit_code: 1,
    stderr: "r/dryoffs.csv:2: cow 101 was already dried off in this lactation, on 2026-11-10\n",
  }
}

test "a dry-off on the day of her first calving gives no lists" with scenarios {
  farm = Farm {
    ..six_cows,
    calvings: "101,2026-01-10\n102,2026-01-10\n",
    dry_offs: "101,2026-01-11\n102,2026-01-10\n",
  }

  expect farm.run(`list "All"`) == CommandResult {
    exit_code: 1,
    stderr: "r/dryoffs.csv:3: cow 102 has no earlier calving, so she can't be dried off\n",
  }
}

test "she's dry from the day after a dry-off through the day before she calves" with scenarios {
  farm = Farm {
    ..six_cows,
    calvings: "101,2026-01-10\n101,2027-01-06\n102,2026-02-19\n103,2026-03-01\n104,2026-03-10\n"
      + "106,2025-12-01\n106,2026-12-20\n",
    dry_offs: "101,2026-11-10\n102,2027-01-05\n103,2027-01-06\n104,2027-01-07\n106,2026-12-20\n",
  }

  stdout = """
    Lists for 2027-01-06, with 6 cows in the herd

    All: 6 cows
    cow  milking  dry  dried_off   last time
    101  yes      no   -           2026-11-10
    102  no       yes  2027-01-05  -
    103  yes      no   2027-01-06  -
    104  yes      no   -           -
    105  no       no   -           -
    106  yes      no   -           2026-12-20

    """
  stderr = "herd: warning: dryoffs.csv has 1 event after 2027-01-06, which the lists leave out. "
    + "The latest is cow 104's, on 2027-01-07\n"
  expect farm.run(`list "All" show milking, dry, dried_off, previous.dried_off as "last time"`)
    == CommandResult { stdout, stderr }
}

const tubed_farm = Farm {
  ..six_cows,
  calvings: """
    101,2026-01-10
    102,2026-01-10
    103,2026-01-10
    104,2026-01-10
    105,2026-01-10
    106,2026-01-10
    101,2027-01-02
    102,2027-01-01
    103,2026-12-28
    104,2027-01-08
    105,2027-01-02
    106,2027-01-06
    """,
  treatments: """
    101,tube,2026-11-01,2026-11-01,49,4
    102,tube,2026-11-01,2026-11-01,49,4
    103,tube,2026-11-25,2026-11-25,49,4
    104,tube,2026-11-01,2026-11-01,49,4
    104,penicillin,2026-12-01,2026-12-03,4,
    105,tube,2026-11-01,2026-11-01,49,
    106,tube,2026-11-01,2026-11-01,49,0
    """,
  dry_offs: """
    101,2026-11-01
    102,2026-11-01
    103,2026-11-25
    104,2026-11-01
    105,2026-11-01
    106,2026-11-01
    """,
}

test "a hold lasts through the later of its two periods, with or without dry-offs" with scenarios {
  query = `list "All" show on_hold, milk_clear_on, count(treatments) as "treated", holds.after_calving as "after"`
  stdout = """
    Lists for 2027-01-06, with 6 cows in the herd

    All: 6 cows
    cow  on_hold  milk_clear_on  treated  after
    101  yes      2027-01-07           1  4 days
    102  no       2027-01-06           1  -
    103  yes      2027-01-14           1  4 days
    104  yes      -                    2  4 days
    105  no       2026-12-21           0  -
    106  yes      2027-01-07           1  0 days

    """
  stderr = "herd: warning: calvings.csv has 1 event after 2027-01-06, which the lists leave out. "
    + "The latest is cow 104's, on 2027-01-08\n"
  expect tubed_farm.run(query) == CommandResult { stdout, stderr }
  expect Farm { ..tubed_farm, dry_offs: none }.run(query) == CommandResult { stdout, stderr }
}

test "a calving that's yet to come gives a held cow no clear day" with scenarios {
  query = """
    list "Dump milk" where on_hold and milking show milk_clear_on
    list "Held, not milked" where on_hold and not milking show last(holds).clear_on as "clear"
    """
  stdout = """
    Lists for 2027-01-01, with 6 cows in the herd

    Dump milk: 2 cows
    cow  milk_clear_on
    102  2027-01-06
    103  2027-01-14

    Held, not milked: 3 cows
    cow  clear
    101  -
    104  -
    106  -

    """
  stderr = "herd: warning: calvings.csv has 4 events after 2027-01-01, which the lists leave out. "
    + "The latest is cow 104's, on 2027-01-08\n"
  expect tubed_farm.run(query, "run q r --on 2027-01-01") == CommandResult { stdout, stderr }
}

test "dryoffs.csv is needed if any list or definition uses it, even one that isn't run"
    with scenarios {
  rest = each(
    `list "Resting" where dry`,
    `list "B" show not milking`,
    `list "B" sort by previous.dried_off`,
    "let unused = lactations where dried_off is missing",
  )
  query = "list \"Held\" where on_hold\n{rest}\n"
  command = "run q r --on 2027-01-06 --list Held"
  farm = Farm { ..six_cows, calvings: "101,2026-01-10\n" }
  expect farm.run(query, command)
    == CommandResult { exit_code: 2, stderr: "herd: r/dryoffs.csv: no such file or folder\n" }
  expect Farm { ..farm, dry_offs: "" }.run(query, command).exit_code == 0
}

test "a comment, a text, a longer name or `after_calving` doesn't need dryoffs.csv" with scenarios {
  query =
    `let dry_tubes = holds where drug = "dry" list "milking" show dry_tubes.after_calving # dry`
  expect six_cows.run(query).exit_code == 0
}
