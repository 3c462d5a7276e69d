// mct lookup TABLE ORDER DATE ARRIVAL DEPARTURE
// mct journeys TABLE ORDER
// mct compare TABLE ORDER TIMETABLE
// mct season TABLE ORDER SCHEDULE
import cli
import io
import system
import time
import ./input { Mistake }
import ./journey { Journey, Leg }
import ./minimum_times { MinimumTimes }
import ./report
import ./schedule
import ./table_file
import ./timetable

// Sets an airport's old first-match lookup of minimum connection times beside declared precedence.
data Options { command: Command }

type Command =
  // show the old and new times for one journey, such as 2027-03-01 BA-1400@5 BA-117@5
  | lookup(table: cli.File, order: cli.File, date: time.Date, arrival: Leg, departure: Leg)
  // build an example journey for each exception that the old order concealed
  | journeys(table: cli.File, order: cli.File)
  // list the timetable's connections that become possible or too tight
  | compare(table: cli.File, order: cli.File, timetable: cli.File)
  // list a schedule's connections that become possible or too tight, gathered into periods
  | season(table: cli.File, order: cli.File, schedule: cli.File)

Options is cli.Cli { command as "COMMAND" }

type BadFile { message: Text }

fn read_file<T: Owned>(file: cli.File, parse: fn(Str) -> T fails Mistake) -> T {
  text = io.read_text(file.path()) catch e { fail BadFile { message: "{e.unquoted()}" } }
  parse(text) catch mistake {
    place = if mistake.line is some(line) { "{file.text()}:{line}" } else { "{file.text()}" }
    fail BadFile { message: "{place}: {mistake.message}" }
  }
}

fn read_times(table: cli.File, order: cli.File) -> MinimumTimes {
  precedence = read_file(order, text => table_file.parse_order(text))
  read_file(table, text => table_file.parse_table(text, precedence))
}

fn run(command: Command) -> Text {
  match command {
    :lookup(table, order, date, arrival, departure) => {
      journey = Journey { day: date.day_number(), arrival, departure }
      report.lookup(read_times(table, order), journey)
    }
    :journeys(table, order) => report.journeys(read_times(table, order))
    :compare(table, order, flights) =>
      report.comparison(read_times(table, order), read_file(flights, text => timetable.parse(text)))
    :season(table, order, lines) => report.season_comparison(
      read_times(table, order),
      read_file(lines, text => schedule.parse(text)),
    )
  }
}

fn main() -> u8 {
  options = cli.read<Options>("mct") catch e { return cli.report(e) }
  output = run(options.command) catch e {
    return io.report(2, "mct: {system.unquoted_line(e.message)}")
  }

  io.with_stdout(add => add(output)) catch e {
    return io.report(3, "mct: the output is incomplete: {e}")
  }

  0
}
