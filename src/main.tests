// These tests run the real main on a simulated machine, most of them with the example's files.
import server/scenarios { CommandResult, run_command, start_command, write_file }
import ./farms { Farm, one_milker }

const morning: [u8] = embed "../example/morning.herd"
const cows_file: [u8] = embed "../example/records/cows.csv"
const calvings_file: [u8] = embed "../example/records/calvings.csv"
const breedings_file: [u8] = embed "../example/records/breedings.csv"
const treatments_file: [u8] = embed "../example/records/treatments.csv"
const dryoffs_file: [u8] = embed "../example/records/dryoffs.csv"

fn with_example(scene: fn()) {
  files: List<(Str, [u8])> = [
    ("q", morning),
    ("farm/cows.csv", cows_file),
    ("farm/calvings.csv", calvings_file),
    ("farm/breedings.csv", breedings_file),
    ("farm/treatments.csv", treatments_file),
    ("farm/dryoffs.csv", dryoffs_file),
  ]
  scenarios.run(main, autostart: false, files: files, scene)
}

// Cow 101 was treated before she calved. Cow 103's unchecked breeding is from last lactation.
// Cow 105's hold ends today, but she's a heifer. Cow 106's 49 days are over, but she's yet to
// calve. Cow 108 lost her calf.
test "the example's morning lists" with scenarios {
  expected = """
    Lists for 2027-01-06, with 8 cows in the herd

    Dump milk: 2 cows
    cow  drugs          sell again on
    104  mastitis tube  2027-01-10
    101  dry cow tube   2027-01-14

    Held, not milking: 1 cow
    cow  drugs         dry  dried off   after calving
    106  dry cow tube  yes  2026-11-11  4 days

    Back in the tank today: 1 cow
    cow
    102

    Pregnancy check: 1 cow
    cow  bred        sire    since
    102  2026-11-29  Bolt  38 days

    Ready to breed: 2 cows
    cow  days_in_milk  tries  tries last time
    108      170 days      1                0
    103       70 days      0                2

    Dry off: 1 cow
    cow  due
    107  2027-03-04

    Due to calve within 3 weeks: 2 cows
    cow  due
    105  2027-01-17
    106  2027-01-10

    Losses in the last 30 days: 1 cow
    cow  lost on     bred        sire
    108  2026-12-22  2026-09-25  Cedar

    """
  with_example(() => {
    expect run_command("run q farm --on 2027-01-06") == CommandResult { stdout: expected }
    expect run_command("check q") == CommandResult { stdout: "8 lists, no mistakes\n" }
  })
}

test "the example lists a loss for 30 days, even if she came into milk" with scenarios {
  calving = each("", "108,2026-12-22\n")
  (today, is_listed) =
    each(("2026-12-21", false), ("2026-12-22", true), ("2027-01-21", true), ("2027-01-22", false))
  with_example(() => {
    write_file("farm/calvings.csv", concat([calvings_file, calving]))
    result = run_command("run q farm --on {today} --list 'Losses in the last 30 days'")
    expect result.exit_code == 0 and result.stdout.contains("108  2026-12-22") == is_listed
  })
}

test "one list can be chosen by its title" with scenarios {
  with_example(() => {
    expect run_command("run q farm --on 2027-01-14 --list 'dump milk'") == CommandResult {
      stdout: "Lists for 2027-01-14, with 8 cows in the herd\n\nDump milk: 0 cows\n",
    }

    unknown = run_command("run q farm --list dump")
    expect unknown.exit_code == 2 and unknown.stderr.starts_with("herd: no list is titled \"dump\"")
  })
}

test "a mistake in any list is pointed out before the records are read" with scenarios {
  stderr = """
    q:3:9: can't compare a duration with a count
      |   where today - calved > 60
      |         ^^^^^^^^^^^^^^^^^^^
      A duration has a unit, as in `30 days`, and a count has none.

    """
  with_example(() => {
    write_file("q", "list \"Good\"\nlist \"Bad\"\n  where today - calved > 60\n")
    expect run_command(each("check q", "run q nowhere --list Good"))
      == CommandResult { exit_code: 1, stderr }
  })
}

const penicillin = "1,penicillin,2027-01-05,2027-01-05,4,\n"

test "a `let` can't take a list's `where`" with scenarios {
  query = "list \"OK for the tank\"\n  let given = treatments\n  where milking and not on_hold\n"
  stderr = """
    q:3:3: this `where` would belong to `let given`, and not to the list above it
      |   where milking and not on_hold
      |   ^^^^^
      Move the `let` above the list, or put its value in parentheses.

    """
  farm = Farm { ..one_milker, treatments: penicillin }
  expect farm.run(query, each("check q", "run q r --on 2027-01-06"))
    == CommandResult { exit_code: 1, stderr }
}

test "nor can a later `let`, below a list that has other parts" with scenarios {
  queries = """
    list "OK" show age
    let wait = 3 days
    let given = treatments where milking
    list "Held" where on_hold
    """
  result = one_milker.run(queries, "check q")
  expect result.exit_code == 1 and result.stdout == "" and result.stderr.starts_with("q:3:24: ")
}

test "other definitions may have a `where`" with scenarios {
  queries = """
    let pen = treatments where drug = "penicillin"
    list "All" show count(pen) as "pen"
    let tubes = (treatments where drug = "tube")
    let long = count(treatments where withholding > 5 days)
    list "Tubed" where any(tubes) show long
    let recent = treatments where today - last_dose < 7 days
    list "Recent" where any(recent)
    """
  farm = Farm {
    ..one_milker,
    cows: "1,2022-01-01,\n2,2022-02-01,\n",
    calvings: "1,2026-01-01\n2,2026-02-01\n",
    treatments: "{penicillin}2,tube,2026-12-01,2026-12-01,7,\n",
  }

  stdout = """
    Lists for 2027-01-06, with 2 cows in the herd

    All: 2 cows
    cow  pen
    1      1
    2      0

    Tubed: 1 cow
    cow  long
    2       1

    Recent: 1 cow
    cow
    1

    """
  expect farm.run(queries) == CommandResult { stdout }
}

test "a comment can't swallow the line below it" with scenarios {
  with_example(() => {
    ending = each("\r", "\u{2028}")
    write_file("q", "list \"OK for the tank\" # not held{ending}  where not on_hold{ending}")
    result = run_command(each("check q", "run q farm --on 2027-01-06"))
    expect result.exit_code == 1 and result.stdout == ""
    expect result.stderr.starts_with("q:1:34: ")
  })
}

test "a line break that can't be seen is pointed out" with scenarios {
  stderr = """
    q:2:34: this line break is U+2028, but has to be LF or CR LF
      | list "OK for the tank" # not held\u{fffd}  where not on_hold
      |                                  ^
      Take it out, or save the file with Unix or Windows line endings.

    """
  with_example(() => {
    write_file("q", "# Morning\nlist \"OK for the tank\" # not held\u{2028}  where not on_hold\n")
    expect run_command("check q") == CommandResult { exit_code: 1, stderr }
  })
}

test "a byte-order mark doesn't shift a mistake's place" with scenarios {
  with_example(() => {
    write_file("q", "\u{feff}list \"Late\" where today - calved > 60\n")
    expect run_command("check q").stderr.starts_with("q:1:19: ")
  })
}

// There's a mistake for each stage to find, from the tokens to the run, and files with none.
test "a query file has the same result with a byte-order mark as without" with scenarios {
  command = each("check q", "run q farm --on 2027-01-06")
  first_line = each("", "# é\r\n")
  rest = each(
    "",
    "\r",
    "?",
    "list",
    "list \"é\" where age",
    "list \"A\" show born + 999999 weeks",
    "list \"A\" show age",
  )
  with_example(() => {
    write_file("q", "{first_line}{rest}")
    without = run_command(command)
    write_file("q", "\u{feff}{first_line}{rest}")
    expect run_command(command) == without
  })
}

test "a wrong row or a missing file gives no lists" with scenarios {
  with_example(() => {
    write_file("farm/treatments.csv", concat([
      treatments_file,
      "1O3,pen,2027-01-05,2027-01-05,4,\n",
    ]))
    expect run_command("run q farm/") == CommandResult {
      exit_code: 1,
      stderr: "farm/treatments.csv:8: cow 1O3 isn't in cows.csv\n",
    }

    write_file("part/cows.csv", cows_file)
    write_file("part/calvings.csv", calvings_file)
    write_file("part/breedings.csv", breedings_file)
    expect run_command("run q part") == CommandResult {
      exit_code: 2,
      stderr: "herd: part/treatments.csv: no such file or folder\n",
    }
  })
}

test "every wrong row is printed" with scenarios {
  with_example(() => {
    write_file("farm/calvings.csv", "cow,date\n101,\n102,\n")
    expect run_command("run q farm") == CommandResult {
      exit_code: 1,
      stderr: "farm/calvings.csv:2: `date` is blank\nfarm/calvings.csv:3: `date` is blank\n",
    }
  })
}

test "twins either side of midnight give no lists, even for a day before them" with scenarios {
  with_example(() => {
    write_file("farm/calvings.csv", concat([calvings_file, "103,2026-10-29\n"]))
    expect run_command("run q farm --on {each("2027-01-06", "2026-06-01")}") == CommandResult {
      exit_code: 1,
      stderr: "farm/calvings.csv:13: cow 103 also calved on 2026-10-28, only 1 day earlier. "
        + "Calvings have to be 31 days or more apart, and twins go under one date\n",
    }
  })
}

// Their folder is from before dry-offs.
const two_cows = Farm { cows: "101,2022-09-14,\n102,2022-10-02,\n" }

test "a comment ends at CR LF, and a file needn't end with a line break" with scenarios {
  query = "\u{feff}list \"OK for the tank\" # not held\r\n  where not on_hold"
  stdout = "Lists for 2027-01-06, with 2 cows in the herd\n\nOK for the tank: 1 cow\ncow\n102\n"
  expect Farm { ..two_cows, treatments: "101,dry cow tube,2026-11-25,2026-11-25,49" }.run(query)
    == CommandResult { stdout }
}

test "calvings 31 days apart are two, and rows of one day are one" with scenarios {
  query = "let late = 2026-10-31 - calved\nlist \"All\" show lactation, late, lactations.late as \"each\"\n"
  calvings = "101,2026-10-01\n101,2026-11-01\n102,2026-10-30\n102,2026-10-30\n"
  stdout = """
    Lists for 2027-01-06, with 2 cows in the herd

    All: 2 cows
    cow  lactation    late  each
    101          2  -1 day  30 days, -1 day
    102          1   1 day  1 day

    """
  expect Farm { ..two_cows, calvings }.run(query) == CommandResult { stdout }
}

test "a treatment with a mistyped year is warned of" with scenarios {
  with_example(() => {
    write_file("farm/treatments.csv", concat([
      treatments_file,
      "103,pen,2072-01-05,2072-01-05,4,\n",
    ]))
    result = run_command("run q farm --on 2027-01-06")
    expect result.exit_code == 0 and result.stdout.contains("Dump milk: 2 cows")
    expect result.stderr
      == "herd: warning: treatments.csv has 1 event after 2027-01-06, which the "
        + "lists leave out. The latest is cow 103's, on 2072-01-05\n"
  })
}

test "a value that's out of range gives no lists" with scenarios {
  with_example(() => {
    write_file("q", "list \"Good\" list \"Bad\" show born + 999999 weeks")
    result = run_command("run q farm --on 2027-01-06")
    expect result.exit_code == 1 and result.stdout == ""
    expect result.stderr.starts_with("q:1:29: for cow 101, this is out of range\n")
  })
}

test "a wrong date or time zone is refused" with scenarios {
  with_example(() => {
    result = run_command(each("run q farm --on 2027-02-30", "TZ=Nowhere/Else run q farm"))
    expect result.exit_code == 2 and result.stdout == ""
  })
}

test "a reader that goes away ends the tool with 141" with scenarios {
  with_example(() => {
    process = start_command("run q farm --on 2027-01-06")
    process.close_output()
    expect process.wait_for_exit(1m) == 141
  })
}
