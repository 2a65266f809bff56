// The `herd` command. This is the only module that reads files or the clock, or prints.
import cli
import io
import printf
import system
import time
import zone
import ./checker { Program }
import ./days { Day }
import ./folders { File, Files }
import ./records { Records }
import ./report
import ./source { Mistake }
import ./syntax { Query }
import ./warnings

// Makes lists of the cows that need attention, from queries over a herd's records.
type Command =
  // print the lists, given a folder of records
  | run(queries: cli.File, records: cli.File, RunOptions)
  | check(queries: cli.File)  // look for mistakes in a query file

data RunOptions {
  on: time.Date?,  // make the lists for this day, and not for today
  list: Text?,     // print only the list with this title
}

Command is cli.Cli
RunOptions is cli.Cli { on as "--on DATE", list as "--list TITLE" }

// Why a command gave up, and what to tell the user.
data Stop { cause: Cause, message: Text }

table Cause    | exit_code: u8 {
  wrong_input  | 1
  cannot_start | 2
  lost_output  | 3
}

fn main() -> u8 {
  command = cli.read<Command>("herd") catch e { return cli.report(e) }
  perform(command) catch stop {
    io.print_error(stop.message)
    return stop.cause.exit_code
  }

  0
}

fn perform(command: Command) {
  // No record is read until the whole query file has been accepted.
  claim before read_records(_, _) { checker.compile returned _ }

  // Nothing goes to standard output after a mistake in a query, a wrong row or an unreadable file.
  claim before io.with_stdout(_) {
    checker.compile never failed
      and records.parse never failed
      and io.exists never failed
      and io.read_text never failed
      and report.lists never failed
  }

  // And there's no other way to print.
  claim never uses Console except [io.with_stdout]

  (:run(file, _, _) | :check(file)) = command
  contents = read_text(file.path())
  text = contents.trim_prefix("\u{feff}")  // A byte-order mark is no part of the first line.
  output = match command {
    :check(_) => "{checker.compile(text).queries.size.with_noun("list", "lists")}, no mistakes\n"
    :run(_, folder, options) => run(text, folder, options)
  } catch Mistake(mistake) {
    fail Stop { cause: :wrong_input, message: mistake.explain(file.text(), text) }
  }

  io.with_stdout(add => add(output)) catch e {
    fail Stop { cause: :lost_output, message: "herd: the output is incomplete: {e}" }
  }
}

fn run(text: Str, folder: cli.File, options: RunOptions) -> Text {
  program = checker.compile(text)
  queries = chosen_queries(program, options.list)
  today = if options.on is some(date) { date.day_number() } else { local_today() }
  herd = read_herd(folder, program.needs_dry_offs)
  for warning in warnings.about(herd, today) {
    io.print_error("herd: warning: {printf.replace_control_chars(warning)}")
  }

  report.lists(program, queries, herd.cows, today)
}

fn chosen_queries(program: Program, title: Text?) -> List<Query> {
  wanted = title else return program.queries
  if program.query_titled(wanted) is some(query) { return [query] }

  titles = program.queries.map(query => "\"{query.title}\"").join(", ")
  fail Stop {
    cause: :cannot_start,
    message: "herd: no list is titled \"{wanted}\". There's {titles}",
  }
}

// The date in UTC could be a day ahead of the farm's, and end a hold early.
fn local_today() -> Day {
  here = zone.local(system.time_zone()) catch e {
    fail Stop { cause: :cannot_start, message: "herd: {e}. Give the date with --on" }
  }

  here.to_local(Clock.now()).date.day_number()
}

fn read_herd(folder: cli.File, needs_dry_offs: Bool) -> Records {
  claim if succeeds {
    every cow in result.cows { cow.is_consistent() }
  }

  files = Files {
    cows: read_records(folder, :cows),
    calvings: read_records(folder, :calvings),
    breedings: read_records(folder, :breedings),
    treatments: read_records(folder, :treatments),
    dryoffs: if needs_dry_offs or has_records(folder, :dryoffs) {
      read_records(folder, :dryoffs)
    } else {
      none
    },
  }

  records.parse(files) catch invalid {
    lines = invalid.problems.map(problem => {
      place = "{folder.text().trim_suffix("/")}/{problem.file.file_name()}:{problem.line}"
      printf.replace_control_chars("{place}: {problem.message}")
    })

    fail Stop { cause: :wrong_input, message: lines.join("\n") }
  }
}

// A link that leads nowhere counts, so that it's reported when it can't be read.
fn has_records(folder: cli.File, file: File) -> Bool {
  io.exists("{folder.path()}/{file.file_name()}") catch e { fail unreadable(e) }
}

fn read_records(folder: cli.File, file: File) -> Text {
  read_text("{folder.path()}/{file.file_name()}")
}

fn read_text(path: Path) -> Text {
  io.read_text(path) catch e { fail unreadable(e) }
}

fn unreadable(error: io.Error) -> Stop {
  Stop { cause: :cannot_start, message: "herd: {error.unquoted()}" }
}
