// Compares the whole command with a herder who keeps a chalkboard for each cow, and updates it day
// by day. The model uses none of the program's code.
import time
import server/scenarios
import ./farms { Farm }

type Tag = Int where 1 <= it <= 3

// Day 1 is January 1, 2027.
type Event =
  | calving
  | dry_off
  | breeding(Check?)
  | treatment(more_doses: Int, withholding: Int, after_calving: Int?)

data Check {
  days_later: Int,
  is_pregnant: Bool,
  days_to_loss: Int? = none,  // They're counted from the check.
}

data Entry { tag: Tag, day: Int, event: Event }

// Cows 1 and 2 are there from January 1 on. Cow 3 is born later, and may leave.
data Stay { born: Int, left: Int? }

fn stay_of(tag: Tag, visit: Stay) -> Stay {
  if tag < 3 { Stay { born: 1, left: none } } else { visit }
}

fn Stay.includes(self, day: Int) -> Bool { @born <= day and day <= (@left else day) }

// A sire or a drug is named after its entry's position in the diary, so that order shows.
data Service {
  entry: Int,
  day: Int,
  checked: Int? = none,
  is_pregnant: Bool = false,
  lost: Int? = none,
}

data Hold {
  entry: Int,
  first_dose: Int,
  days_to_dump: Int,      // That includes today.
  once_she_calves: Int?,  // The days to dump after her calving. They're rubbed out when it comes.
}

type Pen = heifers | milking | dry

data Chalkboard {
  calvings: Int = 0,
  pen: Pen = :heifers,
  dried_off: Int? = none,
  dried_off_last_time: Int? = none,
  services: List<Service> = [],
  services_last_time: List<Service> = [],
  holds: List<Hold> = [],
  treatments: List<Hold> = [],
  treatments_last_time: List<Hold> = [],
}

fn chalkboard(diary: [Entry], tag: Tag, today: Int) -> Chalkboard {
  var board = Chalkboard {}
  for day in 1..=today {
    for edit hold in board.holds { hold.days_to_dump -= 1 }
    board.holds.retain(hold => hold.days_to_dump > 0 or hold.once_she_calves is not none)
    if board.dried_off == day - 1 { board.pen = :dry }

    todays = List
      .filled_by(diary.size, entry => Int(entry))
      .filter(entry => diary[entry].tag == tag and diary[entry].day == day)
    for entry in todays {
      if diary[entry].event is :breeding(_) { board.services.push(Service { entry, day }) }
      if diary[entry].event is :dry_off { board.dried_off = day }
    }

    calves = todays.any(entry => diary[entry].event is :calving)
    if calves { board.calve() }

    for entry in todays {
      if diary[entry].event is :treatment(more_doses, withholding, once_she_calves) {
        days_to_dump = 1 + more_doses + withholding
        hold = Hold { entry, first_dose: day, days_to_dump, once_she_calves }
        board.holds.push(hold)
        board.treatments.push(hold)
      }
    }

    if calves {
      for edit hold in board.holds { hold.note_calving() }
    }

    for edit service in board.services { service.note_news(diary, day) }
    for edit service in board.services_last_time { service.note_news(diary, day) }
  }

  board
}

fn Chalkboard.calve(edit self) {
  @calvings += 1
  @pen = :milking
  @dried_off_last_time = @dried_off.take()
  @services_last_time = replace(edit @services, [])
  @treatments_last_time = replace(edit @treatments, @holds)
}

fn Hold.note_calving(edit self) {
  if @once_she_calves.take() is some(days) { @days_to_dump = max(@days_to_dump, 1 + days) }
}

fn Service.note_news(edit self, diary: [Entry], day: Int) {
  :breeding(some(made)) = diary[@entry].event else return
  if @day + made.days_later == day {
    @checked = day
    @is_pregnant = made.is_pregnant
  }

  if @checked is some(checked) and made.days_to_loss == day - checked {
    @lost = day
    @is_pregnant = false
  }
}

const queries = """
  let service = last(breedings)
  list "Hold" where on_hold show count(holds), milk_clear_on, holds.drug
  list "Hold by hand" where any(treatments where clear_on > today) show max(treatments.clear_on)
  list "Waiting" where any(treatments where clear_on is missing) show (holds where clear_on is missing).after_calving
  list "Milking" where milking show dried_off, previous.dried_off
  list "Dry" where dry show dried_off, previous.dried_off
  list "Counts" show lactation, count(breedings), count(previous.breedings), count(treatments), age
  list "Sires" show breedings.sire, "|", previous.breedings.sire
  list "Drugs" show treatments.first_dose, "|", previous.treatments.drug
  list "Due" where today - service.date >= 2 days and service.checked is missing show service.sire
  list "Checked" where service.checked is not missing
    show service.checked, service.found_pregnant, service.found_open
  list "Losses" show breedings.lost, "|", previous.breedings.lost
  list "Carrying" show (breedings where found_pregnant).sire
  """

// Returns what follows her tag on each list, or none for a list that she isn't on.
fn cells(board: Chalkboard, born: Int, today: Int) -> List<(Text, Text?)> {
  waiting =
    board.holds.filter_map(hold => hold.once_she_calves).map(days => days.with_noun("day", "days"))
  running = board.holds.filter(hold => hold.once_she_calves is none)
  known_end = running.map(hold => today + hold.days_to_dump).max()
  clear_on = date_or_dash(if waiting.is_empty() { known_end } else { none })
  dry_offs = "{date_or_dash(board.dried_off)} {date_or_dash(board.dried_off_last_time)}"
  counts =
    "{board.calvings} {board.services.size} {board.services_last_time.size} {board.treatments.size}"
  first_doses = series(board.treatments.map(hold => date(hold.first_dose)))
  var due: Text? = none, checked: Text? = none
  if board.services.last() is some(service) {
    if service.checked is some(day) {
      checked = "{date(day)} {if service.is_pregnant { "yes no" } else { "no yes" }}"
    } else if today - service.day >= 2 {
      due = "sire{service.entry}"
    }
  }

  [
    (
      "Hold",
      row_if(not board.holds.is_empty(), "{board.holds.size} {clear_on} {drugs(board.holds)}"),
    ),
    ("Hold by hand", known_end.map(day => date(day))),
    ("Waiting", row_if(not waiting.is_empty(), series(waiting))),
    ("Milking", row_if(board.pen is :milking, dry_offs)),
    ("Dry", row_if(board.pen is :dry, dry_offs)),
    ("Counts", "{counts} {(today - born).with_noun("day", "days")}"),
    ("Sires", "{sires(board.services)} | {sires(board.services_last_time)}"),
    ("Drugs", "{first_doses} | {drugs(board.treatments_last_time)}"),
    ("Due", due),
    ("Checked", checked),
    ("Losses", "{losses(board.services)} | {losses(board.services_last_time)}"),
    ("Carrying", sires(board.services.filter(service => service.is_pregnant))),
  ]
}

fn row_if(is_listed: Bool, row: Str) -> Text? {
  if is_listed { row } else { none }
}

fn date_or_dash(day: Int?) -> Text { day.map(known => date(known)) else "-" }
fn sires(services: [Service]) -> Text { series(services.map(service => "sire{service.entry}")) }
fn drugs(holds: [Hold]) -> Text { series(holds.map(hold => "drug{hold.entry}")) }

fn losses(services: [Service]) -> Text {
  series(services.filter_map(service => service.lost).map(day => date(day)))
}

fn series(items: [Text]) -> Text {
  if items.is_empty() { "-" } else { items.join(", ") }
}

const day_zero = 20_818  // 2026-12-31

fn date(day: Int) -> Text { time.Date.from_day_number(day_zero + day).text() }

// Returns the lines of the lists, without their headings or their alignment.
fn expected_lines(diary: [Entry], visit: Stay, today: Int) -> List<Text> {
  var rows = Map<Text, List<Text>>(), herd_size = 0
  for tag in 1..=3 {
    stay = stay_of(tag, visit)
    if not stay.includes(today) { continue }

    herd_size += 1
    for (title, row) in cells(chalkboard(diary, tag, today), stay.born, today) {
      edit list = rows.get_or_insert(title, [])
      if row is some(text) { list.push("{tag} {text}") }
    }
  }

  var lines: List<Text> = ["Lists for {date(today)}, with {herd_size} cows in the herd"]
  for title, list in rows {
    lines += ["{title}: {list.size.with_noun("cow", "cows")}"] + list
  }

  lines
}

fn printed_lines(diary: [Entry], visit: Stay, today: Int) -> List<Text> {
  var cows = "", calvings = "", breedings = "", treatments = "", dry_offs = ""
  for tag in reverse 1..=3 {
    stay = stay_of(tag, visit)
    cows.add("{tag},{date(stay.born)},{stay.left.map(day => date(day)) else ""}\n")
  }

  for at, entry in diary {
    Entry { tag, day, event } = entry
    match event {
      :calving => calvings.add("{tag},{date(day)}\n")
      :dry_off => dry_offs.add("{tag},{date(day)}\n")
      :breeding(none) => breedings.add("{tag},{date(day)},sire{at},,,\n")
      :breeding(some(made)) => {
        finding = if made.is_pregnant { "pregnant" } else { "open" }
        checked = day + made.days_later
        lost = made.days_to_loss.map(days => date(checked + days)) else ""
        breedings.add("{tag},{date(day)},sire{at},{date(checked)},{finding},{lost}\n")
      }
      :treatment(more_doses, withholding, after_calving) => {
        periods = "{withholding},{after_calving.map(days => "{days}") else ""}"
        treatments.add("{tag},drug{at},{date(day)},{date(day + more_doses)},{periods}\n")
      }
    }
  }

  farm = Farm {
    cows,
    calvings,
    breedings,
    treatments,
    dry_offs,
    has_lost_column: true,
    has_after_calving_column: true,
  }

  result = farm.run(queries, "run q r --on {date(today)}")
  expect result.exit_code == 0
  result.stdout.lines()
    .filter(line => not line.is_empty() and not line.starts_with("cow"))
    .map(line => line.words().list().join(" "))
}

// Drawn days come in bunches, 31 days apart. So a cow can calve several times, and yet events often
// coincide, and a hold or a check often ends within a day of a later calving.
type Few = Int where 0 <= it <= 2
data Gap { months: Few, days: Few }

fn Gap.length(self) -> Int { 31 * @months + @days }
fn Gap.day(self) -> Int { 2 + @length() }

type Drawn =
  | calving
  | dry_off
  | breeding((Gap, Bool)?)
  | lost_pregnancy(Few, Gap)
  | treatment(Few, Gap, Gap?)

fn Drawn.event(self) -> Event {
  match self {
    :calving => :calving
    :dry_off => :dry_off
    :breeding(none) => :breeding(none)
    :breeding(some((wait, is_pregnant))) =>
      :breeding(Check { days_later: wait.length(), is_pregnant })
    :lost_pregnancy(days_later, carried) =>
      :breeding(Check { days_later, is_pregnant: true, days_to_loss: carried.length() })
    :treatment(more_doses, withholding, after_calving) =>
      :treatment(more_doses, withholding.length(), after_calving.map(gap => gap.length()))
  }
}

// The program refuses a cow's calvings that are 1 to 30 days apart, so hers are all moved to one
// day of their bunches. It also refuses a record or a loss from outside her stay, and a calving on
// the day of her birth, so those are left out.
fn diary_of(entries: [(Tag, Gap, Drawn)], visit: Stay) -> List<Entry> {
  var diary = List<Entry>(), calving_days = Map<Tag, Few>()
  for (tag, gap, drawn) in entries {
    days: Few = if drawn is :calving { calving_days.get_or_insert(tag, gap.days) } else { gap.days }
    day = Gap { ..gap, days }.day()
    stay = stay_of(tag, visit)
    if drawn is :lost_pregnancy(wait, carried)
        and not stay.includes(day + wait + carried.length()) {
      continue
    }

    if stay.includes(day) and not (drawn is :calving and day == stay.born) {
      diary.push(Entry { tag, day, event: drawn.event() })
    }
  }

  without_wrong_dry_offs(diary)
}

// The program refuses a heifer's dry-off, and two in one lactation.
fn without_wrong_dry_offs(diary: [Entry]) -> List<Entry> {
  var kept = List<Entry>(), dried = Set<(Tag, Int)>()
  for entry in diary {
    if entry.event is :dry_off {
      calvings: Int = diary.count(
        each => each.event is :calving and each.tag == entry.tag and each.day < entry.day
      )
      if calvings == 0 or dried.has((entry.tag, calvings)) { continue }

      dried.add((entry.tag, calvings))
    }

    kept.push(entry)
  }

  kept
}

test "the lists match the chalkboards" (
  entries: List<(Tag, Gap, Drawn)>,
  born: Gap,
  stays: Gap?,
  days: Few,
) with scenarios {
  set_time_limit(120s)

  visit = Stay { born: born.day(), left: stays.map(gap => born.day() + gap.length()) }
  diary = diary_of(entries, visit)
  for months in 0..=2 {
    today = Gap { months, days }.day()
    expect printed_lines(diary, visit, today) == expected_lines(diary, visit, today)
  }
}

// Generated diaries needn't have any one case, so this has those that matter most.
test "the lists match on each day of a busy fortnight" with scenarios {
  visit = Stay { born: 3, left: 8 }
  diary = [
    Entry { tag: 1, day: 3, event: :breeding(none) },
    Entry { tag: 1, day: 3, event: :breeding(Check { days_later: 4, is_pregnant: true }) },
    Entry { tag: 1, day: 8, event: :treatment(2, 1, none) },
    Entry { tag: 1, day: 7, event: :treatment(0, 4, none) },
    Entry { tag: 1, day: 9, event: :calving },
    Entry { tag: 1, day: 9, event: :breeding(none) },
    Entry { tag: 2, day: 4, event: :breeding(Check { days_later: 3, is_pregnant: false }) },
    Entry { tag: 3, day: 7, event: :treatment(0, 4, none) },
  ]
  for today in 2..=12 {
    expect printed_lines(diary, visit, today) == expected_lines(diary, visit, today)
  }
}

test "the lists match around each calving of a cow whose hold outlasts three" with scenarios {
  set_time_limit(120s)

  visit = Stay { born: 3, left: none }
  calvings = [65, 3, 34, 34, 96]
  var diary: List<Entry> = [Entry { tag: 1, day: 2, event: :treatment(1, 62, none) }]
  for day in calvings {
    diary += [
      Entry { tag: 1, day, event: :calving },
      Entry { tag: 1, day, event: :breeding(none) },
      Entry { tag: 1, day, event: :treatment(0, 30, none) },
      Entry { tag: 1, day: day + 1, event: :breeding(Check { days_later: 29, is_pregnant: true }) },
    ]
  }

  today = each(3, 34, 65, 96) + each(-1, 0, 1)
  expect printed_lines(diary, visit, today) == expected_lines(diary, visit, today)
}

// Cow 1 is tubed as she's dried off. Cow 2 is dried off and tubed on a day that she calves, and cow
// 3 is tubed as a heifer.
test "the lists match around each dry-off, and each calving that a tube waits for" with scenarios {
  set_time_limit(120s)

  visit = Stay { born: 3, left: none }
  diary = [
    Entry { tag: 1, day: 3, event: :calving },
    Entry { tag: 1, day: 20, event: :dry_off },
    Entry { tag: 1, day: 20, event: :treatment(0, 5, 1) },
    Entry { tag: 1, day: 21, event: :treatment(0, 12, none) },
    Entry { tag: 1, day: 34, event: :calving },
    Entry { tag: 1, day: 64, event: :dry_off },
    Entry { tag: 1, day: 64, event: :treatment(0, 2, 0) },
    Entry { tag: 1, day: 65, event: :calving },
    Entry { tag: 2, day: 3, event: :calving },
    Entry { tag: 2, day: 34, event: :calving },
    Entry { tag: 2, day: 34, event: :dry_off },
    Entry { tag: 2, day: 34, event: :treatment(1, 0, 31) },
    Entry { tag: 2, day: 65, event: :calving },
    Entry { tag: 3, day: 20, event: :treatment(0, 0, 0) },
    Entry { tag: 3, day: 65, event: :calving },
  ]
  today = each(20, 34, 65) + each(-1..=2)
  expect printed_lines(diary, visit, today) == expected_lines(diary, visit, today)
}

// Cow 1 loses her calf while she's dry and tubed, and so does cow 2, who comes into milk that day.
// Cow 3 has two breedings that were found pregnant, and the loss is on one of them.
test "the lists match around each loss" with scenarios {
  set_time_limit(120s)

  visit = Stay { born: 3, left: none }
  kept = Check { days_later: 10, is_pregnant: true }
  lost = Check { ..kept, days_to_loss: 20 }
  var diary: List<Entry> = [
    Entry { tag: 2, day: 40, event: :calving },
    Entry { tag: 3, day: 10, event: :breeding(kept) },
    Entry { tag: 3, day: 10, event: :breeding(Check { ..kept, days_to_loss: 0 }) },
  ]
  for tag in 1..=2 {
    diary += [
      Entry { tag, day: 3, event: :calving },
      Entry { tag, day: 10, event: :breeding(lost) },
      Entry { tag, day: 30, event: :dry_off },
      Entry { tag, day: 30, event: :treatment(0, 5, 0) },
    ]
  }

  today = each(20, 40) + each(-1..=1)
  expect printed_lines(diary, visit, today) == expected_lines(diary, visit, today)
}
