// A row of the airport's table: the journeys that it covers, and the time that they need.
import time { DayNumber }
import ./journey { Code, Journey, Leg }

pub type Minutes = Int where it >= 0

// A range of flight numbers or of days, which includes both ends.
pub data Span { first: Int, last: Int } where first <= last

Span is Ordered

pub const all_flights = Span { first: 1, last: 9999 }

// From 0000-01-01 to 9999-12-31, which is every day that a journey can have.
pub const all_days = Span { first: -719_528, last: 2_932_896 }

pub type Flights = Span where it.is_within(all_flights)
pub type Days = Span where it.is_within(all_days)

// What a row asks of one of the two flights. A code that's none covers anything. A range
// isn't optional, so that an empty cell and a range that leaves nothing out are the same value.
pub data Side { terminal: Code? = none, airline: Code? = none, flights: Flights = all_flights }

pub data Row {
  name: Text,
  arrival: Side = Side {},
  departure: Side = Side {},
  days: Days = all_days,
  minutes: Minutes,
}

pub fn Span.has(self, value: Int) -> Bool { @first <= value <= @last }

pub fn Span.overlaps(self, other: Span) -> Bool { @first <= other.last and other.first <= @last }

pub fn Span.is_within(self, other: Span) -> Bool { other.first <= @first and @last <= other.last }

// Returns the values that both spans have.
pub fn Span.common(self, other: Span) -> Span {
  require @overlaps(other)

  Span { first: max(@first, other.first), last: min(@last, other.last) }
}

pub fn Side.covers(self, leg: Leg) -> Bool {
  if not @flights.has(leg.number) { return false }
  if @airline is some(airline) and airline != leg.airline { return false }
  if @terminal is some(terminal) and terminal != leg.terminal { return false }
  true
}

pub fn Row.covers_arrival(self, day: DayNumber, arrival: Leg) -> Bool {
  @days.has(day) and @arrival.covers(arrival)
}

spec fn code_fits(cell: Code?, code: Code) -> Bool { cell is none or cell == code }

pub spec fn number_fits(cell: Span, number: Int) -> Bool { cell.first <= number <= cell.last }

pub fn Row.covers(self, journey: Journey) -> Bool {
  // The other modules' claims rest on this function, so its own uses none of its helpers.
  claim result
    == (code_fits(@arrival.terminal, journey.arrival.terminal)
      and code_fits(@arrival.airline, journey.arrival.airline)
      and number_fits(@arrival.flights, journey.arrival.number)
      and code_fits(@departure.terminal, journey.departure.terminal)
      and code_fits(@departure.airline, journey.departure.airline)
      and number_fits(@departure.flights, journey.departure.number)
      and number_fits(@days, journey.day))

  @covers_arrival(journey.day, journey.arrival) and @departure.covers(journey.departure)
}

// A standard row has no conditions, so it gives the time where no exception does.
pub fn Row.is_standard(self) -> Bool {
  @arrival == Side {} and @departure == Side {} and @days == all_days
}

// The row at this position covers the journey, and no earlier one does.
pub spec fn is_first_match(rows: [Row], at: Int, journey: Journey) -> Bool {
  0 <= at < rows.size
    and rows[at].covers(journey)
    and every earlier in 0..at { not rows[earlier].covers(journey) }
}

// The tables have the same rows in the same places, but for their names.
pub spec fn is_renamed(a: [Row], b: [Row]) -> Bool {
  a.size == b.size and every at in 0..a.size { b[at] == Row { ..a[at], name: b[at].name } }
}

pub proof fn renaming_keeps_the_first_match(a: [Row], b: [Row], at: Int, journey: Journey) {
  require is_renamed(a, b) and is_first_match(a, at, journey)

  claim is_first_match(b, at, journey) and b[at].minutes == a[at].minutes
}
