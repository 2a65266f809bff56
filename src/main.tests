// These tests run the real main on a simulated machine, most of them with the example's files.
import server/scenarios { CommandResult, run_command, start_command, write_file }
import ./farms { Farm, one_milker }

const morning: [u8] = embed "../example/morning.herd"
const cows_file: [u8] = embed "../example/records/cows.csv"
const calvings_file: [u8] = embed "../example/records/calvings.csv"
const breedings_file: [u8] = embed "../example/records/breedings.csv"
const treatments_file: [u8] = embed "../example/records/treatments.csv"
const dryoffs_file: [u8] = embed "../example/records/dryoffs.csv"

fn with_example(scene: fn()) {
  files: List<(Str, [u8])> = [
    ("q", morning),
    ("farm/cows.csv", cows_file),
    ("farm/calvings.csv", calvings_file),
    ("farm/breedings.csv", breedings_file),
    ("farm/treatments.csv", treatments_file),
    ("farm/dryoffs.csv", dryoffs_file),
  ]
  scenarios.run(main, autostart: false, files: files, scene)
}

// Cow 101 was treated before she calved. Cow 103's unchecked breeding is from last lactation.
// Cow 105's hold ends today, but she's a heifer. Cow 106's 49 days are over, but she's yet to
// calve. Cow 108 lost her calf.
test "the example's morning lists" with scenarios {
  expected = """
    Lists for 2027-01-06, with 8 cows in the herd

    Dump milk: 2 cows
    cow  drugs          sell again on
    104  mastitis tube  2027-01-10
    101  dry cow tube   2027-01-14

    Held, not milking: 1 cow
    cow  drugs         dry  dried off   after calving
    106  dry cow tube  yes  2026-11-11  4 days

    Back in the tank today: 1 cow
    cow
    102

    Pregnancy check: 1 cow
    cow  bred        sire    since
    102  2026-11-29  Bolt  38 days

    Ready to breed: 2 cows
    cow  days_in_milk  tries  tries last time
    108      170 days      1                0
    103       70 days      0                2

    Dry off: 1 cow
    cow  due
    107  2027-03-04

    Due to calve within 3 weeks: 2 cows
    cow  due
    105  2027-01-17
    106  2027-01-10

    Losses in the last 30 days: 1 cow
    cow  lost on     bred        sire
    108  2026-12-22  2026-09-25  Cedar

    """
  with_example(() => {
    expect run_command("run q farm --on 2027-01-06") == CommandResult { stdout: expected }
    expect run_command("check q") == CommandResult { stdout: "8 lists, no mistakes\n" }
  })
}

test "the example lists a loss for 30 days, even if she came into milk" with scenarios {
  calving = each("", "108,2026-12-22\n")
  (today, is_listed) =
    each(("2026-12-21", false), ("2026-12-22", true), ("2027-01-21", true), ("2027-01-22", false))
  with_example(() => {
    write_file("farm/calvings.csv", concat([calvings_file, calving]))
    result = run_command("run q farm --on {today} --list 'Losses in the last 30 days'")
    expect result.exit_code == 0 and result.stdout.contains("108  2026-12-22") == is_listed
  })
}

test "one list can be chosen by its title" with scenarios {
  with_example(() => {
    expect run_command("run q farm --on 2027-01-14 --list 'dump milk'") == CommandResult {
      stdout: "Lists for 2027-01-14, with 8 cows in the herd\n\nDump milk: 0 cows\n",
    }

    unknown = run_command("run q farm --list dump")
    expect unknown.exit_code == 2 and unknown.stderr.starts_with("herd: no list is titled \"dump\"")
  })
}

test "a mistake in any list is pointed out before the records are read" with scenarios {
  stderr = """
    q:3:9: can't compare a duration with a count
      |   where today - calved > 60
      |         ^^^^^^^^^^^^^^^^^^^
      A duration has a unit, as in `30 days`, and a count has none.

    """
  with_example(() => {
    write_file("q", "list \"Good\"\nlist \"Bad\"\n  where today - calved > 60\n")
    expect run_command(each("check q", "run q nowhere --list Good"))
      == CommandResult { exit_code: 1, stderr }
  })
}

const penicillin = "1,penicillin,2027-01-05,2027-01-05,4,\n"

test "a `let` can't take a list's `where`" with scenarios {
  query = "list \"OK for the tank\"\n  let given = treatments\n  where milking and not on_hold\n"
  stderr = """
    q:3:3: this `where` would belong to `let given`, and not to the list above it
      |   where milking and not on_hold
      |   ^^^^^
      Move the `let` above the list, or put its value in parentheses.

    """
  farm = Farm { ..one_milker, treatments: penicillin }
  expect farm.run(query, each("check q", "run q r --on 2027-01-06"))
    == CommandResult { exit_code: 1, stderr }
}

test "nor can a later `let`, below a list that has other parts" with scenarios {
  queries = """
    list "OK" show age
    let wait = 3 days
    let given = treatments where milking
    list "Held" where on_hold
    """
  result = one_milker.run(queries, "check q")
  expect result.exit_code == 1 and result.stdout == "" and result.stderr.starts_with("q:3:24: ")
}

test "other definitions may have a `where`" with scenarios {
  queries = """
    let pen = treatments where drug = "penicillin"
    list "All" show count(pen) as "pen"
    let tubes = (treatments where drug = "tube")
    let long = count(treatments where withholding > 5 days)
    list "Tubed" where any(tubes) show long
    let recent = treatments where today - last_dose < 7 days
    list "Recent" where any(recent)
    """
  farm = Farm {
    ..one_milker,
    cows: "1,2022-01-01,\n2,2022-02-01,\n",
    calvings: "1,2026-01-01\n2,2026-02-01\n",
    treatments: "{penicillin}2,tube,2026-12-01,2026-12-01,7,\n",
  }

  stdout = """
    Lists for 2027-01-06, with 2 cows in the herd

    All: 2 cows
    cow  pen
    1      1
    2      0

    Tubed: 1 cow
    cow  long
    2       1

    Recent: 1 cow
    cow
    1

    """
  expect farm.run(queries) == CommandResult { stdout }
}

test "a comment can't swallow the line below it" with scenarios {
  with_example(() => {
    ending = each("\r", "\u{2028}")
    write_file("q", "list \"OK for the tank\" # not held{ending}  where not on_hold{ending}")
    result = run_command(each("check q", "run q farm --on 2027-01-06"))
    expect result.exit_code == 1 and result.stdout == ""
    expect result.stderr.starts_with("q:1:34: ")
  })
}

test "a line break that can't be seen is pointed out" with scenarios {
  stderr = """
    q:2:34: this line break is U+2028, but has to be LF or CR LF
      | list "OK for the tank" # not held\u{fffd}  where not on_hold
      |                                  ^
      Take it out, or save the file with Unix or Windows line endings.

    """
  with_example(() => {
    write_file("q", "# Morning\nlist \"OK for the tank\" # not held\u{2028}  where not on_hold\n")
    expect run_command("check q") == CommandResult { exit_code: 1, stderr }
  })
}

test "a byte-order mark doesn't shift a mistake's place" with scenarios {
  with_example(() => {
    write_file("q", "\u{feff}list \"Late\" where today - calved > 60\n")
    expect run_command("check q").stderr.starts_with("q:1:19: ")
  })
}

// There's a mistake for each stage to find, from the tokens to the run, and files with none.
test "a query file has the same result with a byte-order mark as without" with scenarios {
  command = each("check q", "run q farm --on 2027-01-06")
  first_line = each("", "# é\r\n")
  rest = each(
    "",
    "\r",
    "?",
    "list",
    "list \"é\" where age",
    "list \"A\" show born + 999999 weeks",
    "list \"A\" show age",
  )
  with_example(() => {
    write_file("q", "{first_line}{rest}")
    without = run_command(command)
    write_file("q", "\u{feff}{first_line}{rest}")
    expect run_command(command) == without
  })
}

test "a wrong row or a missing file gives no lists" with scenarios {
  with_example(() => {
    write_file("farm/treatments.csv", concat([
      treatments_file,
      "1O3,pen,2027-01-05,2027-01-05,4,\n",
    ]))
    expect run_command("run q farm/") == CommandResult {
      exit_code: 1,
      stderr: "farm/treatments.csv:8: cow 1O3 isn't in cows.csv\n",
    }

    write_file("part/cows.csv", cows_file)
    write_file("part/calvings.csv", calvings_file)
    write_file("part/breedings.csv", breedings_file)
    expect run_command("run q part") == CommandResult {
      exit_code: 2,
      stderr: "herd: part/treatments.csv: no such file or folder\n",
    }
  })
}

test "every wrong row is printed" with scenarios {
  with_example(() => {
    write_file("farm/calvings.csv", "cow,date\n101,\n102,\n")
    expect run_command("run q farm") == CommandResult {
      exit_code: 1,
      stderr: "farm/calvings.csv:2: `date` is blank\nfarm/calvings.csv:3: `date` is blank\n",
    }
  })
}

test "twins either side of midnight give no lists, even for a day before them" with scenarios {
  with_example(() => {
    write_file("farm/calvings.csv", concat([calvings_file, "103,2026-10-29\n"]))
    expect run_command("run q farm --on {each("2027-01-06", "2026-06-01")}") == CommandResult {
      exit_code: 1,
      stderr: "farm/calvings.csv:13: cow 103 also calved on 2026-10-28, only 1 day earlier. "
        + "Calvings have to be 31 days or more apart, and twins go under one date\n",
    }
  })
}

// Their folder is from before dry-offs.
const two_cows = Farm { cows: "101,2022-09-14,\n102,2022-10-02,\n" }

test "a comment ends at CR LF, and a file needn't end with a line break" with scenarios {
  query = "\u{feff}list \"OK for the tank\" # not held\r\n  where not on_hold"
  stdout = "Lists for 2027-01-06, with 2 cows in the herd\n\nOK for the tank: 1 cow\ncow\n102\n"
  expect Farm { ..two_cows, treatments: "101,dry cow tube,2026-11-25,2026-11-25,49" }.run(query)
    == CommandResult { stdout }
}

test "calvings 31 days apart are two, and rows of one day are one" with scenarios {
  query = "let late = 2026-10-31 - calved\nlist \"All\" show lactation, late, lactations.late as \"each\"\n"
  calvings = "101,2026-10-01\n101,2026-11-01\n102,2026-10-30\n102,2026-10-30\n"
  stdout = """
    Lists for 2027-01-06, with 2 cows in the herd

    All: 2 cows
    cow  lactation    late  each
    101          2  -1 day  30 days, -1 day
    102          1   1 day  1 day

    """
  expect Farm { ..two_cows, calvings }.run(query) == CommandResult { stdout }
}

test "a treatment with a mistyped year is warned of" with scenarios {
  with_example(() => {
    write_file("farm/treatments.csv", concat([
      treatments_file,
      "103,pen,2072-01-05,2072-01-05,4,\n",
    ]))
    result = run_command("run q farm --on 2027-01-06")
    expect result.exit_code == 0 and result.stdout.contains("Dump milk: 2 cows")
    expect result.stderr
      == "herd: warning: treatments.csv has 1 event after 2027-01-06, which the "
        + "lists leave out. The latest is cow 103's, on 2072-01-05\n"
  })
}

test "a value that's out of range gives no lists" with scenarios {
  with_example(() => {
    write_file("q", "list \"Good\" list \"Bad\" show born + 999999 weeks")
    result = run_command("run q farm --on 2027-01-06")
    expect result.exit_code == 1 and result.stdout == ""
    expect result.stderr.starts_with("q:1:29: for cow 101, this is out of range\n")
  })
}

test "a wrong date or time zone is refused" with scenarios {
  with_example(() => {
    result = run_command(each("run q farm --on 2027-02-30", "TZ=Nowhere/Else run q farm"))
    expect result.exit_code == 2 and result.stdout == ""
  })
}

test "a reader that goes away ends the tool with 141" with scenarios {
  with_example(() => {
    process = start_command("run q farm --on 2027-01-06")
    process.close_output()
    expect process.wait_for_exit(1m) == 141
  })
}

// Cow 1 was treated just before her second calving.
const fresh_cow = Farm {
  cows: "1,2022-01-01,\n2,2022-02-01,\n",
  calvings: "1,2025-12-01\n1,2026-12-30\n2,2026-09-01\n",
  treatments: "1,pen,2026-12-27,2026-12-29,8\n",
}

test "a breeding on the day of a calving stays behind, and a hold carries over" with scenarios {
  breedings = """
    1,2026-12-30,Bolt,,
    1,2026-03-20,Atlas,,
    2,2026-11-10,Cedar,,
    2,2026-11-10,Atlas,,
    2,2026-10-20,Bolt,,
    """
  query = """
    list "All" show breedings.sire as "now", previous.breedings.sire as "before", on_hold,
      milk_clear_on as "clear"
    """
  stdout = """
    Lists for 2027-01-06, with 2 cows in the herd

    All: 2 cows
    cow  now                 before       on_hold  clear
    1    -                   Atlas, Bolt  yes      2027-01-07
    2    Bolt, Cedar, Atlas  -            no       -

    """
  expect Farm { ..fresh_cow, breedings }.run(query) == CommandResult { stdout }
}

test "a treatment that carried over is one record, but is in each lactation's values"
    with scenarios {
  query = """
    let drugs = treatments.drug
    list "All" show lactations.drugs as "each", lactations.treatments.drug as "once",
      sum(holds.withholding) as "sum"
    """
  stdout = """
    Lists for 2027-01-06, with 2 cows in the herd

    All: 2 cows
    cow  each      once     sum
    1    pen, pen  pen   8 days
    2    -         -     0 days

    """
  expect fresh_cow.run(query) == CommandResult { stdout }
}

test "tags give the order and break ties, and a cow is listed on the day she leaves"
    with scenarios {
  farm = Farm {
    cows: """
      B10,2022-01-01,
      10,2022-01-01,2027-01-06
      b9,2022-01-01,
      9,2025-01-01,
      8,2022-01-01,2027-01-05
      """,
    calvings: "b9,2026-06-01\nb10,2026-12-01\n10,2026-06-01\n",
  }

  query = """
    list "By tag"
    list "Latest first" show calved sort by calved descending
    """
  stdout = """
    Lists for 2027-01-06, with 4 cows in the herd

    By tag: 4 cows
    cow
    9
    10
    b9
    B10

    Latest first: 4 cows
    cow  calved
    B10  2026-12-01
    10   2026-06-01
    b9   2026-06-01
    9    -

    """
  expect farm.run(query) == CommandResult { stdout }
}

test "files as a spreadsheet saves them give their lists" with scenarios {
  cows =
    "\u{feff}Born, Cow ,lot 1234-56-78,Left\r\n2022-01-01, 1 ,north,\r\n,,,\r\n2022-02-01,2,,\r\n"
  treatments = "After_Calving_Days,withholding_days,notes,cow,drug,last_dose,first_dose\r\n"
    + ",4,\"sore\nfoot\",1,\"Pen, G\",2027-01-02,2027-01-01\r\n,4,,2,pen,2027-01-01,2027-01-01"
  farm = fresh_cow.with_file(:cows, cows).with_file(:treatments, treatments)
  stdout = "Lists for 2027-01-06, with 2 cows in the herd\n\nHeld: 1 cow\ncow  drug\n1    Pen, G\n"
  expect farm.run(`list "Held" where on_hold show holds.drug as "drug"`) == CommandResult { stdout }
}

test "the last --list counts" with scenarios {
  query = "list \"Held\" where on_hold\nlist \"Clear\" where not on_hold\n"
  stdout = "Lists for 2027-01-06, with 2 cows in the herd\n\nClear: 1 cow\ncow\n2\n"
  expect fresh_cow.run(query, "run q r --on 2027-01-06 --list Held --list clear")
    == CommandResult { stdout }
}

test "a heading is warned of before an event that's yet to come" with scenarios {
  treatments = """
    cow,drug,first_dose,last_dose,withholding_days,notes
    1,pen,2026-12-27,2026-12-29,8,
    2,pen,2072-01-05,2072-01-05,4,
    """
  stdout = "Lists for 2027-01-06, with 2 cows in the herd\n\nHeld: 1 cow\ncow\n1\n"
  stderr = "herd: warning: treatments.csv has no `after_calving_days` column, and these headings "
    + "are ignored: \"notes\". Mend one that's misspelt, or add the column, even empty\n"
    + "herd: warning: treatments.csv has 1 event after 2027-01-06, which the lists leave out. "
    + "The latest is cow 2's, on 2072-01-05\n"
  expect fresh_cow.with_file(:treatments, treatments).run(`list "Held" where on_hold`)
    == CommandResult { stdout, stderr }
}

test "a wrong calving doesn't hide another file's wrong row" with scenarios {
  farm = Farm {
    ..fresh_cow,
    calvings: "3,2026-01-01\n",
    treatments: "{fresh_cow.treatments}2,pen,2027-01-05,2027-01-04,4\n",
  }

  stderr = """
    r/calvings.csv:2: cow 3 isn't in cows.csv
    r/treatments.csv:3: `last_dose` is before `first_dose`

    """
  expect farm.run(`list "All"`) == CommandResult { exit_code: 1, stderr }
}

test "a `where` after `show` belongs to the column" with scenarios {
  result = fresh_cow.run(`list "OK" show holds where not on_hold`)
  expect result.exit_code == 1 and result.stdout == ""
  expect result.stderr.starts_with("q:1:16: can't show a series of treatments\n")
}
