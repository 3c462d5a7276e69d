// Reads a season's schedule, in which a line stands for a flight on each date of a period.
import time { DayNumber, TimeOfDay }
import zone
import ./input { Cells }
import ./journey { Code, FlightNumber, Leg }
import ./period { Period, parse_weekdays }
import ./row { Span }
import ./timetable { Direction, Flight, Timetable }

const columns: [Str] = [
  "direction", "airline", "flight", "terminal", "first_date", "last_date", "days", "time",
]

const max_days = 731

// What no two lines may share on any date. It has no terminal and no offset, since a line that
// changes one of those has to replace the old line.
data Slot { direction: Direction, airline: Code, number: FlightNumber, time: TimeOfDay }

// Returns the schedule written out.
pub fn parse(text: Str) -> Timetable {
  var arrivals = List<Flight>(), departures = List<Flight>()
  var season: Span? = none, lines_by_slot = Map<Slot, Map<time.Date, Int>>()
  input.read_csv(text, columns, allows_other_columns: true, cells => {
    direction = timetable.read_direction(cells)
    leg = timetable.read_leg(cells)
    period = read_period(cells)

    // This comes first, so that a mistyped year isn't written out.
    season = widened(season, period)
      else fail cells.mistake("the schedule spans more than {max_days} days")

    days = period.written_out()
    if days.is_empty() { fail cells.mistake("the period has none of its days") }
    first = read_flight(cells, leg, days[0])
    slot = Slot { direction, airline: leg.airline, number: leg.number, time: first.local.time }
    edit line_of = lines_by_slot.get_or_insert_by(slot, () => Map())
    for day in days {
      // Reading the time for every day would be slow, but the last may be beyond the year 9999.
      flight = if day == days.last() {
        read_flight(cells, leg, day)
      } else {
        later(first, day - days[0])
      }

      if line_of.put(flight.local.date, cells.line) is some(earlier) {
        what = "{direction.name} {leg.airline}-{leg.number} at {timetable.clock(flight.local.time)}"
        fail cells.mistake(
          "lines {earlier} and {cells.line} both give the {what} on {flight.local.date}"
        )
      }

      match direction {
        :arrival => arrivals.push(flight)
        :departure => departures.push(flight)
      }
    }
  })

  Timetable(arrivals, departures)
}

// Returns the season with this period in it, or none if that's too long.
fn widened(season: Span?, period: Period) -> Span? {
  first = min(period.first, season?.first else period.first)
  last = max(period.last, season?.last else period.last)
  if last - first < max_days { Span { first, last } } else { none }
}

fn read_period(cells: Cells) -> Period {
  Span { first, last } = cells.date_range(if_empty: none)
  weekdays = cells.required(
    "days",
    "digits from 1 (Monday) to 7 (Sunday), none twice, like 1.3.5..",
    parse_weekdays,
  )
  Period { first, last, weekdays }
}

fn read_flight(cells: Cells, leg: Leg, day: DayNumber) -> Flight {
  (date, clock) = ("{time.Date.from_day_number(day)}", cells.get("time"))

  // ISO 8601 only allows a time with no colons, such as 0830+0100, after a date with no hyphens.
  timetable.parse_flight(leg, "{date}T{clock}")
    else timetable.parse_flight(leg, "{date.replace("-", "")}T{clock}")
    else fail timetable.bad_time(cells, example: "08:30+01:00")
}

// Returns the same flight this many days later.
fn later(flight: Flight, days: Int) -> Flight {
  date = flight.local.date.plus_days(days) else panic("it's no later than the line's last date")
  Flight {
    leg: flight.leg,
    local: zone.LocalTime { date, time: flight.local.time },
    at: flight.at + days * 24 * 60,
  }
}
