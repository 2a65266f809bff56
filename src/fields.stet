// The names that a query can use without defining them. README.md says what each one means.
import ./types { Kind, Type }

// No two records share a field's name, so a name alone says which record it's read from. A field
// with no owner is about the cow as she is today.
pub table Field  | owner: Kind? | type_of: Type {
  today          | none         | :one(:date)
  cow            | none         | :one(:text)
  born           | none         | :one(:date)
  age            | none         | :one(:duration)
  milking        | none         | :one(:truth)
  dry            | none         | :one(:truth)
  on_hold        | none         | :one(:truth)
  holds          | none         | :many(:treatment)
  milk_clear_on  | none         | :one(:date)
  lactations     | none         | :many(:lactation)
  current        | none         | :one(:lactation)
  lactation      | :lactation   | :one(:count)
  started        | :lactation   | :one(:date)
  calved         | :lactation   | :one(:date)
  dried_off      | :lactation   | :one(:date)
  ended          | :lactation   | :one(:date)
  length         | :lactation   | :one(:duration)
  breedings      | :lactation   | :many(:breeding)
  treatments     | :lactation   | :many(:treatment)
  previous       | :lactation   | :one(:lactation)
  date           | :breeding    | :one(:date)
  sire           | :breeding    | :one(:text)
  checked        | :breeding    | :one(:date)
  found_pregnant | :breeding    | :one(:truth)
  found_open     | :breeding    | :one(:truth)
  lost           | :breeding    | :one(:date)
  drug           | :treatment   | :one(:text)
  first_dose     | :treatment   | :one(:date)
  last_dose      | :treatment   | :one(:date)
  withholding    | :treatment   | :one(:duration)
  after_calving  | :treatment   | :one(:duration)
  clear_on       | :treatment   | :one(:date)
}

// Without dryoffs.csv, these would say that no cow is ever dry.
pub fn Field.needs_dry_offs(self) -> Bool { self is :milking | :dry | :dried_off }

expect Field.all.all(field => field.owner?.is_record() else true)
