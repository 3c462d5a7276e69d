// Tables drawn from so few values that their rows often overlap, and a plain model of them.
import random
import ./journey { Code, Journey, Leg }
import ./minimum_times { MinimumTimes }
import ./precedence { Field, Precedence }
import ./row { Row, Side, Span, all_days, all_flights }

pub table SmallCode | code: Code {
  a                 | "A"
  b                 | "B"
}

pub type SmallNumber = Int where 1 <= it <= 3
pub type SmallMinutes = Int where 0 <= it <= 3

pub data SmallSpan { one_end: SmallNumber, other_end: SmallNumber }
pub data SmallSide { terminal: SmallCode?, airline: SmallCode?, flights: SmallSpan? }

pub data SmallRow {
  arrival: SmallSide,
  departure: SmallSide,
  days: SmallSpan?,
  minutes: SmallMinutes,
}

fn SmallSpan.span(self) -> Span {
  Span { first: min(@one_end, @other_end), last: max(@one_end, @other_end) }
}

fn SmallSide.side(self) -> Side {
  Side {
    terminal: @terminal?.code,
    airline: @airline?.code,
    flights: @flights?.span() else all_flights,
  }
}

pub fn rows_of(drawn: [SmallRow]) -> List<Row> {
  var rows = List<Row>()
  for at, small in drawn {
    rows.push(Row {
      name: "row{at}",
      arrival: small.arrival.side(),
      departure: small.departure.side(),
      days: small.days?.span() else all_days,
      minutes: small.minutes,
    })
  }

  rows
}

pub data SmallTable { exceptions: List<SmallRow>, standard_minutes: SmallMinutes, seed: u16 }

// The seed shuffles the rows and the order of the fields.
pub fn SmallTable.times(self) -> MinimumTimes {
  var rng = random.new(@seed), rows = rows_of(@exceptions), fields = Field.all
  rows.push(Row { name: "standard", minutes: @standard_minutes })
  rng.shuffle(edit rows)
  rng.shuffle(edit fields)
  MinimumTimes { rows, order: Precedence { fields } }
}

// Two drawn rows seldom name the same fields. Here they all name the arrival's flights and the
// departure's, and nothing else, so they tie wherever they overlap.
pub fn SmallTable.full_of_ties(self) -> MinimumTimes {
  exceptions = @exceptions.map(row => {
    SmallRow {
      ..row,
      arrival: row.arrival.only_flights(),
      departure: row.departure.only_flights(),
      days: none,
    }
  })

  SmallTable { ..self, exceptions }.times()
}

// Gives each row one of three names, two of which differ only by a capital.
pub fn with_shared_names(times: MinimumTimes, seed: u16) -> MinimumTimes {
  var rng = random.new(seed)
  rows = times.rows.map(row => Row { ..row, name: ["a", "A", "b"][rng.below(3)] })
  MinimumTimes { rows, order: times.order }
}

fn SmallSide.only_flights(self) -> SmallSide {
  SmallSide {
    terminal: none,
    airline: none,
    flights: @flights else SmallSpan { one_end: 1, other_end: 3 },
  }
}

// Every journey that such a table can tell apart. No row names the code C, or the number 4.
pub fn all_journeys() -> List<Journey> {
  codes: List<Code> = ["A", "B", "C"]
  var legs = List<Leg>(), journeys = List<Journey>()
  for airline in codes {
    for terminal in codes {
      for number in 1..=4 { legs.push(Leg { airline, number, terminal }) }
    }
  }

  for day in 1..=4 {
    for arrival in legs {
      for departure in legs { journeys.push(Journey { day, arrival, departure }) }
    }
  }

  journeys
}

fn model_code_fits(wanted: Code?, code: Code) -> Bool { wanted is none or wanted == code }

fn model_number_fits(span: Span, number: Int) -> Bool {
  number >= span.first and number <= span.last
}

pub fn model_covers(row: Row, journey: Journey) -> Bool {
  model_code_fits(row.arrival.terminal, journey.arrival.terminal)
    and model_code_fits(row.departure.terminal, journey.departure.terminal)
    and model_code_fits(row.arrival.airline, journey.arrival.airline)
    and model_code_fits(row.departure.airline, journey.departure.airline)
    and model_number_fits(row.arrival.flights, journey.arrival.number)
    and model_number_fits(row.departure.flights, journey.departure.number)
    and model_number_fits(row.days, journey.day)
}

pub fn model_names(row: Row, field: Field) -> Bool {
  var blanked = row
  match field {
    :arrival_terminal => blanked.arrival.terminal = none
    :arrival_airline => blanked.arrival.airline = none
    :arrival_flights => blanked.arrival.flights = all_flights
    :departure_terminal => blanked.departure.terminal = none
    :departure_airline => blanked.departure.airline = none
    :departure_flights => blanked.departure.flights = all_flights
    :dates => blanked.days = all_days
  }

  blanked != row
}

// The covering rows that are left once each field, in order, has removed those that don't name it.
pub fn model_finalists(times: MinimumTimes, journey: Journey) -> List<Row> {
  var left = times.rows.filter(row => model_covers(row, journey))
  for field in times.order.fields {
    if left.any(row => model_names(row, field)) { left.retain(row => model_names(row, field)) }
  }

  left
}

pub fn model_new_row(times: MinimumTimes, journey: Journey) -> Row {
  model_finalists(times, journey).sorted_by(row => (-row.minutes, row.name[..]))[0]
}
