// Reads a season's schedule, in which a line stands for a flight on each date of a period.
import time { DayNumber }
import zone
import ./input { Cells }
import ./journey { Leg, parse_day }
import ./period { Period, parse_weekdays }
import ./timetable { Flight, Instant, Timetable }

const columns: [Str] = [
  "direction", "airline", "flight", "terminal", "first_date", "last_date", "days", "time",
]

// Returns the schedule written out.
pub fn parse(text: Str) -> Timetable {
  var arrivals = List<Flight>(), departures = List<Flight>()
  input.read_csv(text, columns, allows_other_columns: true, cells => {
    direction = timetable.read_direction(cells)
    leg = timetable.read_leg(cells)
    days = read_period(cells).written_out()
    if days.is_empty() { fail cells.mistake("the period has none of its days") }
    for day in days {
      flight = read_flight(cells, leg, day)
      match direction {
        :arrival => arrivals.push(flight)
        :departure => departures.push(flight)
      }
    }
  })

  Timetable(arrivals, departures)
}

fn read_period(cells: Cells) -> Period {
  first = cells.required("first_date", "a date like 2027-03-28", parse_day)
  last = cells.required("last_date", "a date like 2027-03-28", parse_day)
  if first > last { fail cells.mistake("first_date is after last_date") }
  weekdays = cells.required(
    "days",
    "digits from 1 (Monday) to 7 (Sunday), none twice, like 1.3.5..",
    parse_weekdays,
  )
  Period { first, last, weekdays }
}

fn read_flight(cells: Cells, leg: Leg, day: DayNumber) -> Flight {
  (local, at) = cells.required(
    "time",
    "a whole minute of local time with its offset (not Z), like 08:30+01:00",
    cell => parse_time_on(day, cell),
  )
  Flight { leg, local, at }
}

fn parse_time_on(day: DayNumber, text: Str) -> (zone.LocalTime, Instant)? {
  date = "{time.Date.from_day_number(day)}"

  // ISO 8601 only allows a time with no colons, such as 0830+0100, after a date with no hyphens.
  timetable.parse_time("{date}T{text}") else timetable.parse_time("{date.replace("-", "")}T{text}")
}
