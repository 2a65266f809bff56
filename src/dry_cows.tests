// Runs the whole command over a farm that dries its cows off, and gives them dry cow tubes.
import server/scenarios { CommandResult, run_command, write_file }
import ./main

const cows = """
  cow,born,left
  101,2022-09-14,
  102,2022-10-02,
  103,2023-01-20,
  104,2023-11-08,
  105,2023-11-15,
  106,2023-02-01,
  """

// The rows below each header.
data Farm { calvings: Text, treatments: Text = "", dry_offs: Text? = none }

fn Farm.run(self, query: Str, options: Str = "--on 2027-01-06") -> CommandResult {
  calvings = "cow,date\n{@calvings}"
  treatments = "cow,drug,first_dose,last_dose,withholding_days,after_calving_days\n{@treatments}"
  files: List<(Str, [u8])> = [
    ("q", query),
    ("r/cows.csv", cows),
    ("r/calvings.csv", calvings),
    ("r/breedings.csv", "cow,date,sire,checked,result\n"),
    ("r/treatments.csv", treatments),
  ]
  var result = CommandResult {}
  scenarios.run(main.main, autostart: false, files: files, () => {
    if @dry_offs is some(rows) { write_file("r/dryoffs.csv", "cow,date\n{rows}") }
    result = run_command("run q r {options}")
  })

  result
}

test "a calving on the day of the first dose counts, and later calvings don't" with scenarios {
  farm = Farm {
    calvings: "101,2027-01-02\n102,2026-01-10\n102,2027-01-05\n",
    treatments: "101,tube,2027-01-02,2027-01-02,1,4\n102,tube,2025-11-01,2025-11-01,49,4\n",
  }

  stdout = """
    Lists for 2027-01-06, with 6 cows in the herd

    Treated: 2 cows
    cow  on_hold  milk_clear_on
    101  yes      2027-01-07
    102  no       2026-01-15

    """
  expect farm.run(`list "Treated" where any(lactations.treatments) show on_hold, milk_clear_on`)
    == CommandResult { stdout }
}

test "a second dry-off gives no lists, even for a day before it" with scenarios {
  farm = Farm {
    calvings: "101,2025-01-10\n101,2026-01-10\n",
    dry_offs: "101,2026-11-20\n101,2025-11-10\n101,2026-11-10\n",
  }

  expect farm.run(`list "All"`, "--on 2025-06-01") == CommandResult {
    exit_code: 1,
    stderr: "r/dryoffs.csv:2: cow 101 was already dried off in this lactation, on 2026-11-10\n",
  }
}

test "a dry-off on the day of her first calving gives no lists" with scenarios {
  farm = Farm {
    calvings: "101,2026-01-10\n102,2026-01-10\n",
    dry_offs: "101,2026-01-11\n102,2026-01-10\n",
  }

  expect farm.run(`list "All"`) == CommandResult {
    exit_code: 1,
    stderr: "r/dryoffs.csv:3: cow 102 has no earlier calving, so she can't be dried off\n",
  }
}
