// Compares the whole command with a herder who keeps a chalkboard for each cow, and updates it day
// by day. The model uses none of the program's code.
import server/scenarios { run_command }
import ./main

// With few cows and few days, events often coincide.
type Tag = Int where 1 <= it <= 2
type January = Int where 2 <= it <= 12
type Few = Int where 0 <= it <= 4

type Event = calving | breeding | treatment(more_doses: Few, withholding: Few)
data Entry { tag: Tag, day: January, event: Event }

data Chalkboard {
  calvings: Int = 0,
  breedings: Int = 0,
  breedings_last_time: Int = 0,
  treatments: Int = 0,
  days_to_dump: List<Int> = [],  // For each hold, including today.
}

fn chalkboard(diary: [Entry], tag: Tag, today: January) -> Chalkboard {
  var board = Chalkboard {}
  for day in 1..=today {
    events = diary.filter(entry => entry.tag == tag and entry.day == day).map(entry => entry.event)
    board.days_to_dump = board.days_to_dump.map(left => left - 1).filter(left => left > 0)
    board.breedings += events.count(event => event is :breeding)
    if events.has(:calving) {
      board.calvings += 1
      board.breedings_last_time = board.breedings
      board.breedings = 0
      board.treatments = board.days_to_dump.size
    }

    for event in events {
      if event is :treatment(more_doses, withholding) {
        board.treatments += 1
        board.days_to_dump.push(1 + more_doses + withholding)
      }
    }
  }

  board
}

fn date(day: Int) -> Text { "2027-01-{day.zero_pad(2)}" }

const queries = """
  list "Hold" where on_hold show count(holds), milk_clear_on
  list "All" show lactation, count(breedings), count(previous.breedings), count(treatments)
  """

test "the lists match the chalkboards" (diary: List<Entry>, today: January) with scenarios {
  var calvings = "cow,date\n", breedings = "cow,date,sire,checked,result\n"
  var treatments = "cow,drug,first_dose,last_dose,withholding_days\n"
  for entry in diary {
    Entry { tag, day, event } = entry
    match event {
      :calving => calvings.add("{tag},{date(day)}\n")
      :breeding => breedings.add("{tag},{date(day)},,,\n")
      :treatment(more_doses, withholding) =>
        treatments.add("{tag},pen,{date(day)},{date(day + more_doses)},{withholding}\n")
    }
  }

  var held = List<Text>(), all = List<Text>()
  for tag in 1..=2 {
    board = chalkboard(diary, tag, today)
    all.push(
      "{tag} {board.calvings} {board.breedings} {board.breedings_last_time} {board.treatments}"
    )
    if board.days_to_dump.max() is some(longest) {
      held.push("{tag} {board.days_to_dump.size} {date(today + longest)}")
    }
  }

  files: List<(Str, [u8])> = [
    ("q", queries),
    ("farm/cows.csv", "cow,born,left\n2,2027-01-01,\n1,2027-01-01,\n"),
    ("farm/calvings.csv", calvings),
    ("farm/breedings.csv", breedings),
    ("farm/treatments.csv", treatments),
  ]
  scenarios.run(main.main, autostart: false, files: files, () => {
    result = run_command("run q farm --on {date(today)}")
    rows = result.stdout.lines().filter(line => line.get(0) is some('1' | '2'))
    expect result.exit_code == 0
    expect rows.map(row => row.words().list().join(" ")) == held + all
  })
}
