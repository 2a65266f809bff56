// Runs the whole command over files with slips that are easy to make, and could hide held milk.
import server/scenarios { CommandResult, run_command, write_file }
import ./main

const treatments_header = "cow,drug,first_dose,last_dose,withholding_days,after_calving_days"
const penicillin = "1,penicillin,2027-01-05,2027-01-05,4,"

// The whole of each file.
data Farm {
  queries: Text = "list \"Dump milk\" where on_hold and milking\n",
  cows: Text = "cow,born,left\n1,2022-01-01,\n",
  calvings: Text = "cow,date\n1,2026-01-01\n",
  breedings: Text = "cow,date,sire,checked,result,lost\n",
  treatments: Text = "{treatments_header}\n",
  dryoffs: Text? = "cow,date\n",
}

fn Farm.run(self, command: Str = "run q r --on 2027-01-06") -> CommandResult {
  files: List<(Str, [u8])> = [
    ("q", @queries),
    ("r/cows.csv", @cows),
    ("r/calvings.csv", @calvings),
    ("r/breedings.csv", @breedings),
    ("r/treatments.csv", @treatments),
  ]
  var result = CommandResult {}
  scenarios.run(main.main, autostart: false, files: files, () => {
    if @dryoffs is some(text) { write_file("r/dryoffs.csv", text) }
    result = run_command(command)
  })

  result
}

fn refusal(line: Str) -> CommandResult { CommandResult { exit_code: 1, stderr: "{line}\n" } }

test "a row that's joined to its header gives no lists" with scenarios {
  joined = "has a date in it, so a row may have been joined to the header"
  expect Farm { treatments: "{treatments_header},notes{penicillin},\n" }.run()
    == refusal("r/treatments.csv:1: the heading \"2027-01-05\" {joined}")

  breedings = "cow,date,sire,checked,result,lost1,2026-04-10,Bolt,2026-05-20,pregnant,\n"
  expect Farm { breedings }.run()
    == refusal("r/breedings.csv:1: the heading \"2026-04-10\" {joined}")
}
