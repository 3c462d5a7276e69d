// Reads a season's schedule, in which a line stands for a flight on each date of a period.
import time { DayNumber, TimeOfDay }
import ./input { Cells }
import ./journey { Code, FlightNumber, Leg }
import ./period { Period, parse_weekdays }
import ./row { Span }
import ./timetable { Direction, Flight, Timetable }

const columns: [Str] = [
  "direction", "airline", "flight", "terminal", "first_date", "last_date", "days", "time",
]

const max_days = 731
const example_time = "08:30+01:00"

// What no two lines may share on any date. It has no terminal and no offset, since a line that
// changes one of those has to replace the old line.
data Slot { direction: Direction, airline: Code, number: FlightNumber, time: TimeOfDay }

// What the lines so far have given. `lines_by_slot` has the line that gave each flight, by its
// date.
type Schedule {
  arrivals: List<Flight> = [],
  departures: List<Flight> = [],
  season: Span? = none,
  lines_by_slot: Map<Slot, Map<time.Date, Int>> = Map(),
}

// Returns the schedule written out.
pub fn parse(text: Str) -> Timetable {
  var schedule = Schedule {}
  input.read_csv(text, columns, allows_other_columns: true, cells => schedule.add_line(cells))
  Timetable(take schedule.arrivals, take schedule.departures)
}

fn Schedule.add_line(edit self, cells: Cells) {
  direction = timetable.read_direction(cells)
  leg = timetable.read_leg(cells)
  period = read_period(cells)

  // This comes first, so that a mistyped year isn't written out.
  @widen_season(cells, period)

  days = period.written_out()
  if days.is_empty() { fail cells.mistake("the period has none of its days") }
  flights = flights_on(days, read_first_flight(cells, leg, days[0]))
  @refuse_repeats(cells, direction, flights)

  // A flight that's after the year 9999 is the line's last, so a repeat is reported ahead of it.
  if flights.size < days.size { fail timetable.bad_time(cells, example_time) }
  match direction {
    :arrival => @arrivals.append(flights)
    :departure => @departures.append(flights)
  }
}

fn read_period(cells: Cells) -> Period {
  Span { first, last } = cells.date_range(if_empty: none)
  weekdays = cells.required(
    "days",
    "digits from 1 (Monday) to 7 (Sunday), none twice, like 1.3.5..",
    parse_weekdays,
  )
  Period { first, last, weekdays }
}

fn Schedule.widen_season(edit self, cells: Cells, period: Period) {
  first = min(period.first, @season?.first else period.first)
  last = max(period.last, @season?.last else period.last)
  if last - first >= max_days {
    fail cells.mistake("the schedule spans more than {max_days} days")
  }

  @season = Span { first, last }
}

fn read_first_flight(cells: Cells, leg: Leg, day: DayNumber) -> Flight {
  (date, clock) = ("{time.Date.from_day_number(day)}", cells.get("time"))

  // ISO 8601 only allows a time with no colons, such as 0830+0100, after a date with no hyphens.
  timetable.parse_flight(leg, "{date}T{clock}")
    else timetable.parse_flight(leg, "{date.replace("-", "")}T{clock}")
    else fail timetable.bad_time(cells, example_time)
}

// Repeats the first day's flight on each of the days, since reading its time for each would be
// slow. Leaves out a flight that would be after the year 9999.
fn flights_on(days: [DayNumber], first: Flight) -> List<Flight> {
  days.filter_map(day => first.days_later(day - days[0]))
}

// Notes that this line gives its flights, and fails on the earliest that another line has given.
fn Schedule.refuse_repeats(edit self, cells: Cells, direction: Direction, flights: [Flight]) {
  Flight { leg, local, .. } = flights[0]
  slot = Slot { direction, airline: leg.airline, number: leg.number, time: local.time }
  edit line_of = @lines_by_slot.get_or_insert_by(slot, () => Map())
  for flight in flights {
    earlier = line_of.put(flight.local.date, cells.line) else continue
    what = "{direction.name} {leg.airline}-{leg.number} at {timetable.clock(local.time)}"
    fail cells.mistake(
      "lines {earlier} and {cells.line} both give the {what} on {flight.local.date}"
    )
  }
}
