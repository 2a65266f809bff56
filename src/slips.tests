// Runs the whole command over files with slips that are easy to make, and could hide held milk.
import server/scenarios { CommandResult, run_command, write_file }
import ./main

const treatments_header = "cow,drug,first_dose,last_dose,withholding_days,after_calving_days"
const penicillin = "1,penicillin,2027-01-05,2027-01-05,4,"

// The whole of each file.
data Farm {
  queries: Text = "list \"Dump milk\" where on_hold and milking\n",
  cows: Text = "cow,born,left\n1,2022-01-01,\n",
  calvings: Text = "cow,date\n1,2026-01-01\n",
  breedings: Text = "cow,date,sire,checked,result,lost\n",
  treatments: Text = "{treatments_header}\n",
  dryoffs: Text? = "cow,date\n",
}

fn Farm.run(self, command: Str = "run q r --on 2027-01-06") -> CommandResult {
  files: List<(Str, [u8])> = [
    ("q", @queries),
    ("r/cows.csv", @cows),
    ("r/calvings.csv", @calvings),
    ("r/breedings.csv", @breedings),
    ("r/treatments.csv", @treatments),
  ]
  var result = CommandResult {}
  scenarios.run(main.main, autostart: false, files: files, () => {
    if @dryoffs is some(text) { write_file("r/dryoffs.csv", text) }
    result = run_command(command)
  })

  result
}

fn refusal(line: Str) -> CommandResult { CommandResult { exit_code: 1, stderr: "{line}\n" } }

test "a row that's joined to its header gives no lists" with scenarios {
  joined = "has a date in it, so a row may have been joined to the header"
  expect Farm { treatments: "{treatments_header},notes{penicillin},\n" }.run()
    == refusal("r/treatments.csv:1: the heading \"2027-01-05\" {joined}")

  breedings = "cow,date,sire,checked,result,lost1,2026-04-10,Bolt,2026-05-20,pregnant,\n"
  expect Farm { breedings }.run()
    == refusal("r/breedings.csv:1: the heading \"2026-04-10\" {joined}")
}

test "a `let` can't take a list's `where`" with scenarios {
  farm = Farm {
    queries: "list \"OK for the tank\"\n  let given = treatments\n  where milking and not on_hold\n",
    treatments: "{treatments_header}\n{penicillin}\n",
  }

  stderr = """
    q:3:3: this `where` would belong to `let given`, and not to the list above it
      |   where milking and not on_hold
      |   ^^^^^
      Move the `let` above the list, or put its value in parentheses.

    """
  expect farm.run(each("check q", "run q r --on 2027-01-06"))
    == CommandResult { exit_code: 1, stderr }
}

test "nor can a later `let`, below a list that has other parts" with scenarios {
  queries = """
    list "OK" show age
    let wait = 3 days
    let given = treatments where milking
    list "Held" where on_hold
    """
  result = Farm { queries }.run("check q")
  expect result.exit_code == 1 and result.stdout == "" and result.stderr.starts_with("q:3:24: ")
}

test "other definitions may have a `where`, and a heading may have a year" with scenarios {
  farm = Farm {
    queries: """
      let pen = treatments where drug = "penicillin"
      list "All" show count(pen) as "pen"
      let tubes = (treatments where drug = "tube")
      let long = count(treatments where withholding > 5 days)
      list "Tubed" where any(tubes) show long
      let recent = treatments where today - last_dose < 7 days
      list "Recent" where any(recent)
      """,
    cows: "cow,born,left,weight 2026\n1,2022-01-01,,610\n2,2022-02-01,,640\n",
    calvings: "cow,date\n1,2026-01-01\n2,2026-02-01\n",
    breedings: "cow,date,sire,checked,result,lost",
    treatments: "{treatments_header}\n{penicillin}\n2,tube,2026-12-01,2026-12-01,7,\n",
  }

  stdout = """
    Lists for 2027-01-06, with 2 cows in the herd

    All: 2 cows
    cow  pen
    1      1
    2      0

    Tubed: 1 cow
    cow  long
    2       1

    Recent: 1 cow
    cow
    1

    """
  expect farm.run() == CommandResult { stdout }
}

fn absence_warning(file: Str, column: Str, ignored: Str) -> Text {
  "herd: warning: {file} has no `{column}` column, and these headings are ignored: {ignored}. "
    + "Mend one that's misspelt, or add the column, even empty\n"
}

test "a misspelt optional heading is warned of, even with --list" with scenarios {
  farm = Farm {
    queries: """
      list "Pregnant" where last(breedings).found_pregnant
      list "Held" where on_hold show milk_clear_on as "clear"
      """,
    breedings: """
      cow,date,sire,checked,result,loss
      1,2026-04-10,Bolt,2026-05-20,pregnant,2026-12-28
      """,
    treatments: "cow,drug,first_dose,last_dose,withholding_days,after calving days\n{penicillin}\n",
    dryoffs: none,
  }

  stdout = """
    Lists for 2027-01-06, with 1 cow in the herd

    Held: 1 cow
    cow  clear
    1    2027-01-10

    """
  stderr = absence_warning("breedings.csv", "lost", `"loss"`)
    + absence_warning("treatments.csv", "after_calving_days", `"after calving days"`)
  expect farm.run("run q r --on 2027-01-06 --list Held") == CommandResult { stdout, stderr }
}

// A heading that's added to each file, and how it's named if it's ignored.
table Extra     | cell: Str             | named: Str {
  empty         | ""                    | ""
  spaces        | " \u{a0}"             | ""
  notes         | "Notes"               | `"Notes"`
  padded        | " loss "              | `"loss"`
  quoted        | `"after, calving"`    | `"after, calving"`
  escape        | "lo\u{1b}st"          | "\"lo\u{fffd}st\""
  lost          | " Lost"               | `"Lost"`
  after_calving | "After_Calving_Days " | `"After_Calving_Days"`
}

type Extras = List<Extra> where it.size <= 4

test "where an optional column is absent, each heading that could be meant for it is named" (
  first: Extras,
  last: Extras,
) with scenarios {
  // An optional column can't be there twice.
  var extras = List<Extra>(), before = "", after = ""
  for at, extra in first + last {
    if extra is :lost | :after_calving and extras.has(extra) { continue }

    extras.push(extra)
    if at < first.size { before.add("{extra.cell},") } else { after.add(",{extra.cell}") }
  }

  farm = Farm {
    queries: `list "All"`,
    cows: "{before}cow,born,left{after}",
    calvings: "{before}cow,date{after}",
    breedings: "{before}Cow, date,sire,checked,result{after}",
    treatments: "\n{before}cow,drug,first_dose,last_dose,withholding_days{after}\n",
    dryoffs: none,
  }

  ignored = extras.map(extra => extra.named).filter(name => name != "").join(", ")
  var stderr = ""
  if ignored != "" and not extras.has(:lost) {
    stderr.add(absence_warning("breedings.csv", "lost", ignored))
  }

  if ignored != "" and not extras.has(:after_calving) {
    stderr.add(absence_warning("treatments.csv", "after_calving_days", ignored))
  }

  stdout = "Lists for 2027-01-06, with 0 cows in the herd\n\nAll: 0 cows\n"
  expect farm.run() == CommandResult { stdout, stderr }
}

test "a header that's refused gets no warning as well" with scenarios {
  result = Farm { treatments: "cow,drug,first_dose,last_dose,withholding_days,notes\n" }.run()
  expect result == refusal(
    "r/treatments.csv:1: there's no `after_calving_days` column. "
      + "The first row needs {treatments_header}"
  )
}

test "a ditto mark is reported at its own row, and not at the next quoted note" with scenarios {
  treatments = """
    {treatments_header},notes
    1,penicillin,2026-03-01,2026-03-01,4,,"
    1,penicillin,2026-06-01,2026-06-01,4,,
    1,tube,2027-01-05,2027-01-05,4,,"left, rear"

    """
  expect Farm { treatments }.run() == refusal(
    "r/treatments.csv:2: quotes make this row run on to line 4, "
      + "where there's text after a cell's closing quote"
  )
}

test "a wrong header below blank lines is reported at its own line" with scenarios {
  expect Farm { dryoffs: "\n\ncow,day\n" }.run()
    == refusal("r/dryoffs.csv:3: there's no `date` column. The first row needs cow,date")

  expect Farm { calvings: "\ndate,cow,notes2026-01-01,1,\n" }.run() == refusal(
    "r/calvings.csv:2: the heading \"notes2026-01-01\" has a date in it, "
      + "so a row may have been joined to the header"
  )
}
