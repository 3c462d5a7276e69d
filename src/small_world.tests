// Tables drawn from so few values that their rows often overlap.
import random
import ./journey { Code, Journey, Leg }
import ./minimum_times { MinimumTimes }
import ./precedence { Field, Precedence }
import ./row { Row, Side, Span, all_days, all_flights }

pub table SmallCode | code: Code {
  a                 | "A"
  b                 | "B"
}

pub type SmallNumber = Int where 1 <= it <= 3
pub type SmallMinutes = Int where 0 <= it <= 3

pub data SmallSpan { one_end: SmallNumber, other_end: SmallNumber }

pub data SmallSide {
  terminal: SmallCode? = none,
  airline: SmallCode? = none,
  flights: SmallSpan? = none,
}

pub data SmallRow {
  arrival: SmallSide,
  departure: SmallSide,
  days: SmallSpan?,
  minutes: SmallMinutes,
}

fn SmallSpan.span(self) -> Span {
  Span { first: min(@one_end, @other_end), last: max(@one_end, @other_end) }
}

fn SmallSide.side(self) -> Side {
  Side {
    terminal: @terminal?.code,
    airline: @airline?.code,
    flights: @flights?.span() else all_flights,
  }
}

pub fn rows_of(drawn: [SmallRow]) -> List<Row> {
  var rows = List<Row>()
  for at, small in drawn {
    rows.push(Row {
      name: "row{at}",
      arrival: small.arrival.side(),
      departure: small.departure.side(),
      days: small.days?.span() else all_days,
      minutes: small.minutes,
    })
  }

  rows
}

pub data SmallTable { exceptions: List<SmallRow>, standard_minutes: SmallMinutes, seed: u16 }

// The seed shuffles the rows and the order of the fields.
pub fn SmallTable.times(self) -> MinimumTimes {
  var rng = random.new(@seed), rows = rows_of(@exceptions), fields = Field.all
  rows.push(Row { name: "standard", minutes: @standard_minutes })
  rng.shuffle(edit rows)
  rng.shuffle(edit fields)
  MinimumTimes { rows, order: Precedence { fields } }
}

// Two drawn rows seldom name the same fields. Leaving them fewer to name makes them tie more often.
pub type Crowding =
  | as_drawn
  | arrival_only  // They may still name different fields, so a third row can settle a tie.
  | both_flights  // They all name just these two fields, so they tie wherever they overlap.

pub fn SmallTable.crowded(self, crowding: Crowding) -> MinimumTimes {
  exceptions = @exceptions.map(row => match crowding {
    :as_drawn => row
    :arrival_only => SmallRow { ..row, departure: SmallSide {}, days: none }
    :both_flights => SmallRow {
      ..row,
      arrival: row.arrival.only_flights(),
      departure: row.departure.only_flights(),
      days: none,
    }
  })

  SmallTable { ..self, exceptions }.times()
}

fn SmallSide.only_flights(self) -> SmallSide {
  SmallSide { flights: @flights else SmallSpan { one_end: 1, other_end: 3 } }
}

// Gives each row one of three names, two of which differ only by a capital.
pub fn with_shared_names(times: MinimumTimes, seed: u16) -> MinimumTimes {
  var rng = random.new(seed)
  rows = times.rows.map(row => Row { ..row, name: ["a", "A", "b"][rng.below(3)] })
  MinimumTimes { rows, order: times.order }
}

// Every journey that such a table can tell apart. No row names the code C, or the number 4.
pub fn all_journeys() -> List<Journey> {
  codes: List<Code> = ["A", "B", "C"]
  var legs = List<Leg>(), journeys = List<Journey>()
  for airline in codes {
    for terminal in codes {
      for number in 1..=4 { legs.push(Leg { airline, number, terminal }) }
    }
  }

  for day in 1..=4 {
    for arrival in legs {
      for departure in legs { journeys.push(Journey { day, arrival, departure }) }
    }
  }

  journeys
}
