// Tables drawn from so few values that their rows often overlap, and a plain model of them.
import ./journey { Code, Journey, Leg }
import ./row { Row, Side, Span }

pub table SmallCode | code: Code {
  a                 | "A"
  b                 | "B"
}

pub type SmallNumber = Int where 1 <= it <= 3
pub type SmallMinutes = Int where 0 <= it <= 3

pub data SmallSpan { one_end: SmallNumber, other_end: SmallNumber }
pub data SmallSide { terminal: SmallCode?, airline: SmallCode?, flights: SmallSpan? }

pub data SmallRow {
  arrival: SmallSide,
  departure: SmallSide,
  days: SmallSpan?,
  minutes: SmallMinutes,
}

fn SmallSpan.span(self) -> Span {
  Span { first: min(@one_end, @other_end), last: max(@one_end, @other_end) }
}

fn SmallSide.side(self) -> Side {
  Side { terminal: @terminal?.code, airline: @airline?.code, flights: @flights?.span() }
}

pub fn rows_of(drawn: [SmallRow]) -> List<Row> {
  var rows = List<Row>()
  for at, small in drawn {
    rows.push(Row {
      name: "row{at}",
      arrival: small.arrival.side(),
      departure: small.departure.side(),
      days: small.days?.span(),
      minutes: small.minutes,
    })
  }

  rows
}

// Every journey that such a table can tell apart. No row names the code C, or the number 4.
pub fn all_journeys() -> List<Journey> {
  codes: List<Code> = ["A", "B", "C"]
  var legs = List<Leg>(), journeys = List<Journey>()
  for airline in codes {
    for terminal in codes {
      for number in 1..=4 { legs.push(Leg { airline, number, terminal }) }
    }
  }

  for day in 1..=4 {
    for arrival in legs {
      for departure in legs { journeys.push(Journey { day, arrival, departure }) }
    }
  }

  journeys
}

fn model_code_fits(wanted: Code?, code: Code) -> Bool { wanted is none or wanted == code }

fn model_number_fits(wanted: Span?, number: Int) -> Bool {
  span = wanted else return true
  number >= span.first and number <= span.last
}

pub fn model_covers(row: Row, journey: Journey) -> Bool {
  model_code_fits(row.arrival.terminal, journey.arrival.terminal)
    and model_code_fits(row.departure.terminal, journey.departure.terminal)
    and model_code_fits(row.arrival.airline, journey.arrival.airline)
    and model_code_fits(row.departure.airline, journey.departure.airline)
    and model_number_fits(row.arrival.flights, journey.arrival.number)
    and model_number_fits(row.departure.flights, journey.departure.number)
    and model_number_fits(row.days, journey.day)
}
