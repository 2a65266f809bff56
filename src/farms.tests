// Sets up a farm's files for tests, and reads them or runs the whole command over them.
import server/scenarios { CommandResult, run_command, write_file }
import ./cows { Cow }
import ./folders { File, Files }
import ./main
import ./records

// Each file is given by the rows below its header. The headers are written out here, so that a slip
// in the program's own table of columns would show.
pub data Farm {
  cows: Text = "7,2023-03-01,2027-06-01",
  calvings: Text = "",
  breedings: Text = "",
  treatments: Text = "",
  dry_offs: Text? = none,  // With none, there's no dryoffs.csv.
  has_lost_column: Bool = false,
  has_after_calving_column: Bool = false,
  whole_files: Map<File, Text> = Map(),  // See `with_file`.
}

// Cow 1 is in milk, and her folder has every file and every column.
pub const one_milker = Farm {
  cows: "1,2022-01-01,\n",
  calvings: "1,2026-01-01\n",
  dry_offs: "",
  has_lost_column: true,
  has_after_calving_column: true,
}

pub fn with_tubes(rows: Str, calvings: Str = "") -> Farm {
  Farm { calvings, treatments: rows, has_after_calving_column: true }
}

pub fn with_dry_offs(rows: Str, calvings: Str = "7,2024-06-01\n7,2025-06-01") -> Farm {
  Farm { calvings, dry_offs: rows, has_after_calving_column: true }
}

// Puts this text in place of the file's header and rows, for a test of how a file is laid out.
pub fn Farm.with_file(take self, file: File, text: Str) -> Farm {
  var farm = self
  farm.whole_files[file] = text
  farm
}

fn Farm.files(self) -> Files {
  lost = if @has_lost_column { ",lost" } else { "" }
  after_calving = if @has_after_calving_column { ",after_calving_days" } else { "" }
  var files = Files {
    cows: "cow,born,left\n{@cows}",
    calvings: "cow,date\n{@calvings}",
    breedings: "cow,date,sire,checked,result{lost}\n{@breedings}",
    treatments: "cow,drug,first_dose,last_dose,withholding_days{after_calving}\n{@treatments}",
    dryoffs: @dry_offs.map(rows => "cow,date\n{rows}"),
  }

  for file, text in @whole_files {
    match file {
      :cows => files.cows = text
      :calvings => files.calvings = text
      :breedings => files.breedings = text
      :treatments => files.treatments = text
      :dryoffs => files.dryoffs = text
    }
  }

  files
}

// Runs the real main on a simulated machine, with the query in the file q and the records in r/.
pub fn Farm.run(self, query: Str, command: Str = "run q r --on 2027-01-06") -> CommandResult {
  texts = @files()
  files: List<(Str, [u8])> = [
    ("q", query),
    ("r/cows.csv", texts.cows),
    ("r/calvings.csv", texts.calvings),
    ("r/breedings.csv", texts.breedings),
    ("r/treatments.csv", texts.treatments),
  ]
  var result = CommandResult {}
  scenarios.run(main.main, autostart: false, files: files, () => {
    if texts.dryoffs is some(text) { write_file("r/dryoffs.csv", text) }
    result = run_command(command)
  })

  result
}

pub fn needed_header(file: File) -> Text { file.needed.join(",") }

pub fn cows_in(farm: Farm) -> List<Cow> { records.parse(farm.files()).cows }

pub fn problems_in(farm: Farm) -> Text {
  _ = records.parse(farm.files()) catch e {
    return e.problems.map(each => "{each.file.name}:{each.line}: {each.message}").join("\n")
  }

  ""
}
