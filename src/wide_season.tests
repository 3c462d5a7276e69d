// Schedules made from a wide world's flights, each of which recurs for a few weeks.
import random { Rng }
import time
import ./minimum_times { MinimumTimes }
import ./row { all_days }
import ./small_world
import ./wide_world { WideFlight, WideWorld, date_text }

const day = 24 * 60

// `flight` gives the leg, the clock time and the offset. `weekdays` are from 1 to 7.
data Line { direction: Text, flight: WideFlight, first: Int, last: Int, weekdays: List<Int> }

pub type WideSeason { times: MinimumTimes, lines: List<Line> }

fn weekday(number: Int) -> Int { time.Date.from_day_number(number).weekday() }

fn Line.flights(self) -> List<WideFlight> {
  var flights = List<WideFlight>()
  for date in @first..=@last {
    if @weekdays.has(weekday(date)) {
      flights.push(WideFlight { ..@flight, local: date * day + @flight.local.floor_mod(day) })
    }
  }

  flights
}

fn Line.repeats(self, other: Line) -> Bool {
  @direction == other.direction
    and @flight.leg.airline == other.flight.leg.airline
    and @flight.leg.number == other.flight.leg.number
    and @flights().any(mine => other.flights().any(theirs => mine.local == theirs.local))
}

// Adds the line, unless that would make the schedule a bad one.
fn WideSeason.offer(edit self, line: Line) {
  if not all_days.has(line.first) or not all_days.has(line.last) { return }
  flights = line.flights()
  if flights.is_empty() or not flights.all(flight => flight.is_in_range()) { return }
  if @lines.any(other => other.repeats(line)) { return }
  if @lines.any(other => max(other.last, line.last) - min(other.first, line.first) >= 731) {
    return
  }

  @lines.push(line)
}

// The same flight, or one that differs in just one way.
fn altered(flight: WideFlight, edit rng: Rng) -> WideFlight {
  var next = flight
  match rng.below(6) {
    0 => next.leg.terminal = "T2"
    1 => next.offset -= 60
    2 => next.local += 1
    3 => next = WideFlight { ..flight, local: flight.local - 60, offset: flight.offset - 60 }
    else => {}
  }

  next
}

// Each flight has a line around its own date, and another that follows on from that one.
fn WideSeason.add_flight(edit self, direction: Str, flight: WideFlight, edit rng: Rng) {
  weekdays = [1, 2, 3, 4, 5, 6, 7].filter(_ => rng.below(4) > 0)
  (first, last) = (flight.day() - rng.below(12), flight.day() + rng.below(4))
  line = Line { direction, flight, first, last, weekdays }
  @offer(line)
  @offer(Line {
    ..line,
    flight: altered(flight, edit rng),
    first: last + 1 + rng.below(2),
    last: last + 10,
  })
}

pub fn WideSeason.new(seed: u16) -> WideSeason {
  world = WideWorld(seed)
  var rng = random.new(seed), season = WideSeason { times: world.times, lines: [] }
  for flight in world.arrivals.first_items(6) { season.add_flight("arrival", flight, edit rng) }
  for flight in world.departures.first_items(6) { season.add_flight("departure", flight, edit rng) }
  season
}

// Splits each line in two by its dates and again by its days, and shuffles the pieces.
pub fn WideSeason.rearranged(self, seed: u16) -> WideSeason {
  var rng = random.new(seed), lines = List<Line>()
  for line in @lines {
    middle = line.first + rng.below(line.last - line.first + 1)
    some_days = line.weekdays.filter(_ => rng.below(2) == 0)
    for weekdays in [some_days, line.weekdays.filter(each => not some_days.has(each))] {
      lines.push(Line { ..line, last: middle, weekdays })
      lines.push(Line { ..line, first: middle + 1, weekdays })
    }
  }

  lines.retain(line => not line.flights().is_empty())
  rng.shuffle(edit lines)
  WideSeason { times: @times, lines }
}

pub fn WideSeason.with_shared_names(self, seed: u16) -> WideSeason {
  WideSeason { times: small_world.with_shared_names(@times, seed), lines: @lines }
}

fn WideSeason.flights(self, direction: Str) -> List<WideFlight> {
  @lines.filter(line => line.direction == direction).flat_map(line => line.flights())
}

pub fn WideSeason.written_out(self) -> WideWorld {
  WideWorld { times: @times, arrivals: @flights("arrival"), departures: @flights("departure") }
}

pub fn WideSeason.schedule_file(self) -> Text {
  var text = "direction,airline,flight,terminal,first_date,last_date,days,time\n"
  for line in @lines {
    leg = line.flight.leg
    period = "{date_text(line.first)},{date_text(line.last)},{line.weekdays.map(each => "{each}").join("")}"
    text.add(
      "{line.direction},{leg.airline},{leg.number},{leg.terminal},{period},{line.flight.time()}\n"
    )
  }

  text
}
