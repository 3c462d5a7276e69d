// The flights that arrive at the airport and leave it.
import time { TimeOfDay }
import zone
import ./input { Cells, Mistake }
import ./journey { Leg, parse_code, parse_flight_number }
import ./row { all_days }

// Minutes since 1970 in UTC, so that a gap is right even on a night when the clocks change.
pub type Instant = Int where -(1 << 34) <= it <= 1 << 34

pub data Flight { leg: Leg, local: zone.LocalTime, at: Instant }

pub type InTimeOrder = List<Flight> where every i in 1..it.size { it[i - 1].at <= it[i].at }

pub data Timetable { arrivals: InTimeOrder, departures: InTimeOrder }

pub type Direction = arrival | departure

const minutes_in_a_day = 24 * 60
const columns: [Str] = ["direction", "airline", "flight", "terminal", "time"]

pub fn clock(local: TimeOfDay) -> Text { "{local.hour.zero_pad(2)}:{local.minute.zero_pad(2)}" }

// Returns the same flight this many days later, or none if that's outside the years 0 to 9999,
// either locally or in UTC. `parse_flight` refuses the same flights.
pub fn Flight.days_later(self, days: Int) -> Flight? {
  date = try @local.date.plus_days(days)
  at = @at + days * minutes_in_a_day
  if not all_days.has(at.floor_div(minutes_in_a_day)) { return none }
  Flight { leg: @leg, local: zone.LocalTime { date, time: @local.time }, at }
}

// Flights in the same minute keep their order.
pub fn Timetable.new(take arrivals: List<Flight>, take departures: List<Flight>) -> Timetable {
  arrivals.sort_by_int(flight => flight.at)
  departures.sort_by_int(flight => flight.at)
  Timetable { arrivals, departures }
}

pub fn parse(text: Str) -> Timetable {
  var arrivals = List<Flight>(), departures = List<Flight>()
  input.read_csv(text, columns, allows_other_columns: true, cells => match read_direction(cells) {
    :arrival => arrivals.push(read_flight(cells))
    :departure => departures.push(read_flight(cells))
  })

  Timetable(arrivals, departures)
}

pub fn read_direction(cells: Cells) -> Direction {
  cells.required(
    "direction",
    "arrival or departure",
    cell => Direction.from_name(cell.lower_ascii()),
  )
}

pub fn read_leg(cells: Cells) -> Leg {
  Leg {
    airline: cells.required("airline", "letters and digits", parse_code),
    number: cells.required("flight", "a number from 1 to 9999", parse_flight_number),
    terminal: cells.required("terminal", "letters and digits", parse_code),
  }
}

fn read_flight(cells: Cells) -> Flight {
  parse_flight(read_leg(cells), cells.get("time"))
    else fail bad_time(cells, example: "2027-06-01T08:30+01:00")
}

pub fn bad_time(cells: Cells, example: Str) -> Mistake {
  cells.mistake("time must be a whole minute of local time with its offset (not Z), like {example}")
}

const after_date = ascii_set("Tt ")

// Returns the leg's flight at the date and time that `text` gives.
pub fn parse_flight(take leg: Leg, text: Str) -> Flight? {
  parsed = try zone.parse_iso8601(text)
  (stamp, _tags) = text.cut('[')

  // Z and -00:00 give the instant, but don't say what the airport's clock showed (RFC 9557).
  if parsed.offset == 0 and not stamp.has('+') { return none }

  // ISO 8601 lets the minutes be left out, which would make 08-15 mean 08:00 at an offset of -15.
  time_of_day = try stamp.split_in(after_date).get(1)
  if time_of_day.get(2) is not some(':' | '0'..='9') { return none }

  micros = (try parsed.moment()).micros()
  if micros % 1m.micros() != 0 or parsed.extra_nanos != 0 { return none }

  // 24:00 on the last day of 9999 has no date, and comes back as the millisecond before it.
  local = parsed.local_time()
  if local.time.ms != 0 { return none }
  Flight { leg, local, at: micros / 1m.micros() }
}
