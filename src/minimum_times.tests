import random
import ./journey { Leg }
import ./model_lookups { model_new_row }
import ./precedence { Field }
import ./row { Side, Span }
import ./small_world { SmallTable, all_journeys }

fn applied(exceptions: [Row], fields: [Field; 7]) -> Text {
  standard: List<Row> = [Row { name: "standard", minutes: 90 }]
  times = MinimumTimes { rows: standard + exceptions, order: Precedence { fields } }
  leg = Leg { airline: "BA", number: 117, terminal: "5" }
  times.rows[times.find(Journey { day: 0, arrival: leg, departure: leg })].name
}

test "the declared order chooses between two exceptions" {
  rows = [
    Row { name: "terminal", arrival: Side { terminal: "5" }, minutes: 60 },
    Row {
      name: "airline",
      arrival: Side { airline: "BA" },
      departure: Side { airline: "BA" },
      minutes: 45,
    },
  ]
  var fields = Field.all
  expect applied(rows, fields) == "terminal"
  fields.reverse()
  expect applied(rows, fields) == "airline"
}

test "the longer of two equally specific times applies" {
  short = Row { name: "a", arrival: Side { airline: "BA" }, minutes: 45 }
  long = Row { ..short, name: "b", minutes: 46 }
  expect applied([short, long], Field.all) == "b" and applied([long, short], Field.all) == "b"
}

test "a narrower range isn't more specific than one that leaves out just one flight" {
  (first, last) = each((2, 9999), (1, 9998))
  wide = Row { name: "wide", arrival: Side { flights: Span { first, last } }, minutes: 50 }
  narrow = Row {
    name: "narrow",
    arrival: Side { flights: Span { first: 117, last: 117 } },
    minutes: 40,
  }

  expect applied([narrow, wide], Field.all) == "wide"
}

test "it agrees with the model, however the table is shuffled" (drawn: SmallTable, seed: u16) {
  times = drawn.times()
  var shuffled = copy times.rows, rng = random.new(seed)
  rng.shuffle(edit shuffled)
  other = MinimumTimes { rows: shuffled, order: times.order }
  journeys = all_journeys()
  for at in Int(seed) % 23..journeys.size by 23 {
    expected = model_new_row(times, journeys[at])
    expect times.rows[times.find(journeys[at])] == expected
    expect other.rows[other.find(journeys[at])] == expected
  }
}
