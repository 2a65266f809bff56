// Guesses which name was meant by one that isn't known.

// Returns the closest name, if at most one letter in three is wrong.
pub fn likely_meant(typed: Str, names: [Text]) -> Text? {
  lower = typed.lower_ascii()
  closest = try names.min_by(name => distance(lower, name.lower_ascii()))
  if distance(lower, closest.lower_ascii()) <= typed.size.ceil_div(3) { closest } else { none }
}

// Counts the bytes that have to be added, removed or replaced to turn one text into the other.
fn distance(typed: [u8], name: [u8]) -> Int {
  var above = List.filled_by(name.size + 1, at => Int(at))
  for typed_byte in typed {
    var row: List<Int> = [above[0] + 1]
    for at, name_byte in name {
      replaced = above[at] + if typed_byte == name_byte { 0 } else { 1 }
      row.push(min(replaced, min(above[at + 1], row[at]) + 1))
    }

    above = row
  }

  above[name.size]
}

expect distance("kitten", "sitting") == 3
expect likely_meant(each("Calved", "calevd", "calve"), ["cow", "calved"]) == "calved"
expect likely_meant("penicillin", ["cow", "calved"]) is none
