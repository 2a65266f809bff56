import server/scenarios { CommandResult }
import ./farms { Farm, cows_in, one_milker, with_dry_offs }
import ./samples { day }

test "each kind of event is warned of until its day comes" {
  herd = cows_in(Farm {
    calvings: "7,2025-01-01",
    breedings: "7,2025-03-01,,2025-04-10,open",
    treatments: "7,pen,2025-02-01,2025-12-01,4",
  })

  counts = ["2023-02-28", "2023-03-01", "2025-01-01", "2025-02-01", "2025-04-09", "2025-04-10"].map(
    today => future_warnings(herd, day(today)).size
  )
  expect counts == [4, 3, 2, 1, 1, 0]
}

test "a warning counts every cow's events, and names the latest" {
  herd = cows_in(Farm {
    cows: "7,2023-03-01,\n8,2023-03-01,",
    calvings: "7,2026-01-01\n8,2062-01-01\n8,2026-01-02",
  })

  expect future_warnings(herd, day("2025-12-31")) == [
    "calvings.csv has 3 events after 2025-12-31, which the lists leave out. The latest is cow 8's, on 2062-01-01",
  ]
}

test "a cow that has left is warned of too" {
  herd = cows_in(Farm { breedings: "7,2027-05-01,,2072-06-01,open" })
  expect future_warnings(herd, day("2027-07-01")).size == 1
}

test "a dry-off is warned of until its day comes" {
  herd = cows_in(with_dry_offs("7,2026-04-01"))
  expect future_warnings(herd, day("2026-04-01")).is_empty()
  expect future_warnings(herd, day("2026-03-31")) == [
    "dryoffs.csv has 1 event after 2026-03-31, which the lists leave out. The latest is cow 7's, on 2026-04-01",
  ]
}

fn absence_warning(file: Str, column: Str, ignored: Str) -> Text {
  "herd: warning: {file} has no `{column}` column, and these headings are ignored: {ignored}. "
    + "Mend one that's misspelt, or add the column, even empty\n"
}

test "a misspelt optional heading is warned of, even with --list" with scenarios {
  queries = """
    list "Pregnant" where last(breedings).found_pregnant
    list "Held" where on_hold show milk_clear_on as "clear"
    """
  breedings = """
    cow,date,sire,checked,result,loss
    1,2026-04-10,Bolt,2026-05-20,pregnant,2026-12-28
    """
  treatments = """
    cow,drug,first_dose,last_dose,withholding_days,after calving days
    1,penicillin,2027-01-05,2027-01-05,4,

    """
  farm = Farm { ..one_milker, dry_offs: none }
    .with_file(:breedings, breedings)
    .with_file(:treatments, treatments)

  stdout = """
    Lists for 2027-01-06, with 1 cow in the herd

    Held: 1 cow
    cow  clear
    1    2027-01-10

    """
  stderr = absence_warning("breedings.csv", "lost", `"loss"`)
    + absence_warning("treatments.csv", "after_calving_days", `"after calving days"`)
  expect farm.run(queries, "run q r --on 2027-01-06 --list Held")
    == CommandResult { stdout, stderr }
}

// A heading that's added to each file, and how it's named if it's ignored.
table Extra     | cell: Str             | named: Str {
  empty         | ""                    | ""
  spaces        | " \u{a0}"             | ""
  notes         | "Notes"               | `"Notes"`
  padded        | " loss "              | `"loss"`
  quoted        | `"after, calving"`    | `"after, calving"`
  escape        | "lo\u{1b}st"          | "\"lo\u{fffd}st\""
  lost          | " Lost"               | `"Lost"`
  after_calving | "After_Calving_Days " | `"After_Calving_Days"`
}

type Extras = List<Extra> where it.size <= 4

test "where an optional column is absent, each heading that could be meant for it is named" (
  first: Extras,
  last: Extras,
) with scenarios {
  // An optional column can't be there twice.
  var extras = List<Extra>(), before = "", after = ""
  for at, extra in first + last {
    if extra is :lost | :after_calving and extras.has(extra) { continue }

    extras.push(extra)
    if at < first.size { before.add("{extra.cell},") } else { after.add(",{extra.cell}") }
  }

  farm = Farm {}
    .with_file(:cows, "{before}cow,born,left{after}")
    .with_file(:calvings, "{before}cow,date{after}")
    .with_file(:breedings, "{before}Cow, date,sire,checked,result{after}")
    .with_file(:treatments, "\n{before}cow,drug,first_dose,last_dose,withholding_days{after}\n")

  ignored = extras.map(extra => extra.named).filter(name => name != "").join(", ")
  var stderr = ""
  if ignored != "" and not extras.has(:lost) {
    stderr.add(absence_warning("breedings.csv", "lost", ignored))
  }

  if ignored != "" and not extras.has(:after_calving) {
    stderr.add(absence_warning("treatments.csv", "after_calving_days", ignored))
  }

  stdout = "Lists for 2027-01-06, with 0 cows in the herd\n\nAll: 0 cows\n"
  expect farm.run(`list "All"`) == CommandResult { stdout, stderr }
}

test "a header that's refused gets no warning as well" with scenarios {
  treatments = "cow,drug,first_dose,last_dose,withholding_days,notes\n"
  query = "list \"Dump milk\" where on_hold and milking\n"
  expect one_milker.with_file(:treatments, treatments).run(query) == CommandResult {
    exit_code: 1,
    stderr: "r/treatments.csv:1: there's no `after_calving_days` column. The first row needs "
      + "cow,drug,first_dose,last_dose,withholding_days,after_calving_days\n",
  }
}
