// The files in a folder of records, and the columns that each one has.

pub table File | columns: Str {
  cows         | "cow,born,left"
  calvings     | "cow,date"
  breedings    | "cow,date,sire,checked,result"
  treatments   | "cow,drug,first_dose,last_dose,withholding_days"
  dryoffs      | "cow,date"
}

pub fn File.file_name(self) -> Text { "{@name}.csv" }

// One more column of treatments.csv, which older folders don't have.
pub const after_calving_column = "after_calving_days"

// One more column of breedings.csv, which may be left out.
pub const lost_column = "lost"

// The text of each file. Older folders have no dryoffs.csv.
pub data Files {
  cows: Text,
  calvings: Text,
  breedings: Text,
  treatments: Text,
  dryoffs: Text? = none,
}

pub fn Files.text_of(self, file: File) -> Str? {
  match file {
    :cows => @cows
    :calvings => @calvings
    :breedings => @breedings
    :treatments => @treatments
    :dryoffs => try @dryoffs
  }
}

pub data Columns { needed: List<Str>, optional: List<Str> = [] }

pub fn Columns.has(self, name: Str) -> Bool { @needed.has(name) or @optional.has(name) }

// A folder with dry-offs has to have the column of days after calving. Otherwise it would be
// ignored if it were misspelt, and holds would end early.
pub fn Files.own_columns(self, file: File) -> Columns {
  needed = file.columns.split(',').list()
  if file is :breedings { return Columns { needed, optional: [lost_column] } }
  if file is not :treatments { return Columns { needed } }
  if @dryoffs is none { return Columns { needed, optional: [after_calving_column] } }

  Columns { needed: needed + [after_calving_column] }
}

// Something that's wrong in a file. A row or a header is blamed at the line where it begins.
pub data Problem { file: File, line: Int, message: Text }
