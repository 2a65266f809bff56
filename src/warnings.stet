// Warns of records that are valid, but may not say what was meant.
import csv
import unicode
import ./cows { Cow }
import ./days { Day }
import ./folders { File, Files }

// Returns a warning for each file that lacks an optional column and has headings that are ignored,
// since one of those may be that column, misspelt. It's for files that `parse` has accepted.
pub fn heading_warnings(files: Files) -> List<Text> {
  var warnings = List<Text>()
  for file in File.all {
    var reader = csv.reader(files.text_of(file) else continue, ',')
    _ = reader.next() catch _ { panic("an accepted file has a header") }

    own = files.own_columns(file)
    names = reader.row.map(heading => unicode.name_key(heading))
    absent = own.optional.first_where(column => not names.has(column)) else continue
    ignored = reader.row
      .map(heading => unicode.trim(heading))
      .filter(heading => not heading.is_empty() and not own.has(unicode.name_key(heading)))
    if ignored.is_empty() { continue }

    warnings.push(
      "{file.file_name()} has no `{absent}` column, and these headings are ignored: "
        + ignored.map(heading => "\"{heading}\"").join(", ")
        + ". Mend one that's misspelt, or add the column, even empty"
    )
  }

  warnings
}

// Returns a warning for each file with events that are yet to come, which no list counts. That's
// normal when looking back, but a mistyped year would otherwise hide a treatment without a word.
pub fn future_warnings(herd: [Cow], today: Day) -> List<Text> {
  var warnings = List<Text>()
  for file in File.all {
    future = herd.flat_map(cow => {
      event_days(cow, file).filter(day => day > today).map(day => (day, cow.tag[..]))
    })

    (day, tag) = future.max_by(event => event.0) else continue
    events = future.size.with_noun("event", "events")
    warnings.push(
      "{file.file_name()} has {events} after {days.format(today)}, which the lists leave out. "
        + "The latest is cow {tag}'s, on {days.format(day)}"
    )
  }

  warnings
}

fn event_days(cow: Cow, file: File) -> List<Day> {
  match file {
    :cows => [cow.born]
    :calvings => cow.calvings.map(calving => calving.date)
    :breedings => cow.breedings.map(breeding => breeding.date)
      + cow.breedings.filter_map(breeding => breeding.pregnancy_check?.date)
      + cow.breedings.filter_map(breeding => breeding.pregnancy_check?.lost)
    :treatments => cow.treatments.map(treatment => treatment.first_dose)
    :dryoffs => cow.dry_offs.map(dry_off => dry_off.date)
  }
}
