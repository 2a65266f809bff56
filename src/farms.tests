// Sets up a farm's files for tests.
import ./cows { Cow }
import ./folders { File, Files }
import ./records

pub fn with_rows(
  cows: Str = "7,2023-03-01,2027-06-01",
  calvings: Str = "",
  breedings: Str = "",
  treatments: Str = "",
) -> Files {
  Files {
    cows: "cow,born,left\n{cows}",
    calvings: "cow,date\n{calvings}",
    breedings: "cow,date,sire,checked,result\n{breedings}",
    treatments: "cow,drug,first_dose,last_dose,withholding_days\n{treatments}",
  }
}

pub fn with_losses(rows: Str) -> Files {
  Files { ..with_rows(), breedings: "cow,date,sire,checked,result,lost\n{rows}" }
}

pub fn with_tubes(rows: Str, calvings: Str = "") -> Files {
  treatments = "cow,drug,first_dose,last_dose,withholding_days,after_calving_days\n{rows}"
  Files { ..with_rows(calvings: calvings), treatments }
}

pub fn with_dry_offs(rows: Str, calvings: Str = "7,2024-06-01\n7,2025-06-01") -> Files {
  Files { ..with_tubes("", calvings), dryoffs: "cow,date\n{rows}" }
}

pub fn needed_header(file: File) -> Text { file.needed.join(",") }

pub fn cows_in(files: Files) -> List<Cow> { records.parse(files).cows }

pub fn problems_in(files: Files) -> Text {
  _ = records.parse(files) catch e {
    return e.problems.map(each => "{each.file.name}:{each.line}: {each.message}").join("\n")
  }

  ""
}
