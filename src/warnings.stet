// Warns of records that are valid, but may not say what was meant.
import ./cows { Cow }
import ./days { Day }
import ./folders { File }
import ./records { Records }
import ./rows { Header }

pub fn about(accepted: Records, today: Day) -> List<Text> {
  accepted.headers.filter_map(header => heading_warning(header))
    + future_warnings(accepted.cows, today)
}

// If a file lacks an optional column, a heading that's ignored may be that column, misspelt.
fn heading_warning(header: Header) -> Text? {
  absent = try header.absent.first()
  if header.ignored.is_empty() { return none }

  "{header.file.file_name()} has no `{absent}` column, and these headings are ignored: "
    + header.ignored.map(heading => "\"{heading}\"").join(", ")
    + ". Mend one that's misspelt, or add the column, even empty"
}

// Returns a warning for each file with events that are yet to come, which no list counts. That's
// normal when looking back, but a mistyped year would otherwise hide a treatment without a word.
fn future_warnings(herd: [Cow], today: Day) -> List<Text> {
  var warnings = List<Text>()
  for file in File.all {
    future = herd.flat_map(cow => {
      event_days(cow, file).filter(day => day > today).map(day => (day, cow.tag[..]))
    })

    (day, tag) = future.max_by(event => event.0) else continue
    events = future.size.with_noun("event", "events")
    warnings.push(
      "{file.file_name()} has {events} after {days.format(today)}, which the lists leave out. "
        + "The latest is cow {tag}'s, on {days.format(day)}"
    )
  }

  warnings
}

fn event_days(cow: Cow, file: File) -> List<Day> {
  match file {
    :cows => [cow.born]
    :calvings => cow.calvings.map(calving => calving.date)
    :breedings => cow.breedings.map(breeding => breeding.date)
      + cow.breedings.filter_map(breeding => breeding.pregnancy_check?.date)
      + cow.breedings.filter_map(breeding => breeding.pregnancy_check?.lost)
    :treatments => cow.treatments.map(treatment => treatment.first_dose)
    :dryoffs => cow.dry_offs.map(dry_off => dry_off.date)
  }
}
