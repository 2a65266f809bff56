// The files in a folder of records, and the columns that each one has.

pub table File | optional: [Str]        | needed: [Str] {
  cows         | []                     | ["cow", "born", "left"]
  calvings     | []                     | ["cow", "date"]
  breedings    | ["lost"]               | ["cow", "date", "sire", "checked", "result"]
  treatments   | ["after_calving_days"] | ["cow", "drug", "first_dose", "last_dose", "withholding_days"]
  dryoffs      | []                     | ["cow", "date"]
}

pub fn File.file_name(self) -> Text { "{@name}.csv" }

// The text of each file. Older folders have no dryoffs.csv.
pub data Files {
  cows: Text,
  calvings: Text,
  breedings: Text,
  treatments: Text,
  dryoffs: Text? = none,
}

pub fn Files.text_of(self, file: File) -> Str? {
  match file {
    :cows => @cows
    :calvings => @calvings
    :breedings => @breedings
    :treatments => @treatments
    :dryoffs => try @dryoffs
  }
}

pub data Columns { needed: List<Str>, optional: List<Str> = [] }

pub fn Columns.has(self, name: Str) -> Bool { @needed.has(name) or @optional.has(name) }

// A folder with dry-offs has to have the column of days after calving. Otherwise it would be
// ignored if it were misspelt, and holds would end early.
pub fn Files.own_columns(self, file: File) -> Columns {
  if file is :treatments and @dryoffs is not none {
    Columns { needed: file.needed + file.optional }
  } else {
    Columns { needed: file.needed, optional: file.optional }
  }
}

// Something that's wrong in a file. A row or a header is blamed at the line where it begins.
pub data Problem { file: File, line: Int, message: Text }
