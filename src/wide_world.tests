// Tables and timetables whose values come from the whole of each range, and the files that hold
// them. Each world uses just a few values, so that its rows and flights still meet.
import random { Rng }
import time
import ./journey { Code, FlightNumber, Leg }
import ./minimum_times { MinimumTimes }
import ./precedence { Field, Precedence }
import ./row { Minutes, Row, Side, Span, all_days, all_flights }

// `local` is the minutes since 1970 on the airport's clock, which is `offset` minutes ahead of UTC.
pub data WideFlight { leg: Leg, local: Int, offset: Int }

pub data WideWorld { times: MinimumTimes, arrivals: List<WideFlight>, departures: List<WideFlight> }

const day = 24 * 60
const odd_codes: List<Code> = ["5", "05", "T5", "B", "BA", "BAW", "OTHER", "TERMINAL1", "TERMINAL2"]

data Palette { codes: List<Code>, numbers: List<Int>, days: List<Int>, minutes: List<Minutes> }

fn pick<T: Copy>(edit rng: Rng, choices: [T]) -> T { choices[rng.below(choices.size)] }

fn new_palette(edit rng: Rng) -> Palette {
  Palette {
    codes: List.filled_by(2, _ => pick(edit rng, odd_codes)),
    numbers: List.filled_by(3, _ => pick(edit rng, [1, 256, 9999, 1 + rng.below(9999)])),
    days: List.filled_by(2, _ => pick(edit rng, [
      all_days.first,
      -1,
      20_819 + rng.below(999),
      all_days.last,
    ])),
    minutes: List.filled_by(4, _ => pick(edit rng, [
      0,
      rng.below(200),
      rng.below(3 * day),
      1 << 32,
    ])),
  }
}

fn span_of(edit rng: Rng, values: [Int]) -> Span {
  (a, b) = (pick(edit rng, values), pick(edit rng, values))
  Span { first: min(a, b), last: max(a, b) }
}

fn Palette.side(self, edit rng: Rng) -> Side {
  Side {
    terminal: pick(edit rng, @codes),
    airline: pick(edit rng, @codes),
    flights: span_of(edit rng, @numbers),
  }
}

// Makes a row that names just these fields.
fn Palette.row(self, edit rng: Rng, name: Str, fields: [Field]) -> Row {
  (arrival, departure) = (@side(edit rng), @side(edit rng))
  var made = Row { name, minutes: pick(edit rng, @minutes) }
  for field in fields {
    match field {
      :arrival_terminal => made.arrival.terminal = arrival.terminal
      :arrival_airline => made.arrival.airline = arrival.airline
      :arrival_flights => made.arrival.flights = arrival.flights
      :departure_terminal => made.departure.terminal = departure.terminal
      :departure_airline => made.departure.airline = departure.airline
      :departure_flights => made.departure.flights = departure.flights
      :dates => made.days = span_of(edit rng, @days)
    }
  }

  made
}

// A flight that's on one of the palette's numbers or beside it, at this minute in UTC.
fn Palette.flight(self, edit rng: Rng, at: Int) -> WideFlight {
  number: FlightNumber = (pick(edit rng, @numbers) + rng.below(3) - 1).clamp(1, 9999)
  offset = pick(edit rng, [-600, 0, 60, 345])
  leg = Leg { airline: pick(edit rng, @codes), number, terminal: pick(edit rng, @codes) }
  WideFlight { leg, local: at + offset, offset }
}

pub fn WideFlight.at(self) -> Int { @local - @offset }

pub fn WideFlight.day(self) -> Int { @local.floor_div(day) }

pub fn WideFlight.is_in_range(self) -> Bool {
  all_days.has(@day()) and all_days.has(@at().floor_div(day))
}

pub fn WideWorld.new(seed: u16) -> WideWorld {
  var rng = random.new(seed), fields = Field.all
  palette = new_palette(edit rng)

  // With only four sets of fields, rows often tie.
  shapes = List.filled_by(4, _ => fields.filter(_ => rng.below(3) == 0))
  var rows: List<Row> = [palette.row(edit rng, "standard", [])]
  for number in 0..rng.below(14) {
    shape = pick(edit rng, shapes)
    rows.push(palette.row(edit rng, "{["a", "B", "é, "][number % 3]}{number}", shape))
  }

  // Arrivals are near midnight, and a gap is one of the table's times or a minute beside it.
  var arrivals = List<WideFlight>(), departures = List<WideFlight>()
  for _ in 0..12 {
    at = (pick(edit rng, palette.days) + rng.below(2)) * day + pick(edit rng, [-61, -1, 0, 720])
    gap = pick(edit rng, palette.minutes) + rng.below(3) - 1
    arrivals.push(palette.flight(edit rng, at))
    departures.push(palette.flight(edit rng, at + gap))
  }

  rng.shuffle(edit rows)
  rng.shuffle(edit fields)
  WideWorld {
    times: MinimumTimes { rows, order: Precedence { fields } },
    arrivals: arrivals.filter(flight => flight.is_in_range()),
    departures: departures.filter(flight => flight.is_in_range()),
  }
}

// Keeps up to three flights each way and respells some of their codes, so that each file has codes
// that the other lacks, or has only on the other side or as the other kind.
pub fn WideWorld.mismatched(self, seed: u16) -> WideWorld {
  var rng = random.new(seed)
  WideWorld {
    ..self,
    arrivals: @arrivals.first_items(rng.below(4)).map(flight => flight.respelled(edit rng)),
    departures: @departures.first_items(rng.below(4)).map(flight => flight.respelled(edit rng)),
  }
}

fn WideFlight.respelled(self, edit rng: Rng) -> WideFlight {
  var leg = @leg
  if rng.below(2) == 0 { leg.airline = pick(edit rng, odd_codes) }
  if rng.below(2) == 0 { leg.terminal = pick(edit rng, odd_codes) }
  WideFlight { ..self, leg }
}

fn hours_and_minutes(minutes: Int) -> Text {
  "{(minutes / 60).zero_pad(2)}:{(minutes % 60).zero_pad(2)}"
}

pub fn WideFlight.clock(self) -> Text { hours_and_minutes(@local.floor_mod(day)) }

pub fn date_text(number: Int) -> Text { "{time.Date.from_day_number(number)}" }

pub fn WideFlight.time(self) -> Text {
  "{@clock()}{if @offset < 0 { "-" } else { "+" }}{hours_and_minutes(@offset.abs())}"
}

fn WideFlight.line(self, direction: Str) -> Text {
  "{direction},{@leg.airline},{@leg.number},{@leg.terminal},{date_text(@day())}T{@time()}\n"
}

fn side_cells(side: Side) -> Text {
  flights = if side.flights == all_flights {
    ""
  } else {
    "{side.flights.first}-{side.flights.last}"
  }

  "{side.terminal else ""},{side.airline else ""},{flights}"
}

pub fn WideWorld.timetable_file(self) -> Text {
  var flights = "direction,airline,flight,terminal,time\n"
  for flight in @arrivals { flights.add(flight.line("arrival")) }
  for flight in @departures { flights.add(flight.line("departure")) }
  flights
}

pub fn WideWorld.table_file(self) -> Text {
  var rows = "name,arrival_terminal,arrival_airline,arrival_flights,"
    + "departure_terminal,departure_airline,departure_flights,first_date,last_date,minutes\n"
  for each in @times.rows {
    dates = if each.days == all_days {
      ","
    } else {
      "{date_text(each.days.first)},{date_text(each.days.last)}"
    }

    rows.add(
      "\"{each.name}\",{side_cells(each.arrival)},{side_cells(each.departure)},{dates},{each.minutes}\n"
    )
  }

  rows
}

pub fn WideWorld.order_file(self) -> Text {
  @times.order.fields.map(field => "{field.name}").join("\n")
}

// Fills some of a table's empty cells with a range, or an end of one, that leaves nothing out.
pub fn with_full_ranges(text: Str, seed: u16) -> Text {
  var rng = random.new(seed)
  text.lines()
    .map(line => {
      var cells = line.split(',').map(cell => "{cell}")

      // They're counted from the end, since a name may have a comma.
      for (back, full) in [(7, "1-9999"), (4, "1-9999"), (3, "0000-01-01"), (2, "9999-12-31")] {
        edit cell = cells[cells.size - back]
        if cell.is_empty() and rng.below(2) == 0 { cell = full }
      }

      cells.join(",")
    })
    .join("\n")
}
