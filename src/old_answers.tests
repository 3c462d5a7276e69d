import random
import ./journey { Leg }
import ./row { Side, Span }
import ./small_world { SmallTable, all_journeys, model_covers }

test "each answer is the first matching row, whatever was asked before" (
  drawn: SmallTable,
  seed: u16,
) {
  rows = drawn.times().rows
  var journeys = all_journeys(), rng = random.new(seed)

  // These still differ in every field, and each pair of flights comes up on every day.
  journeys.retain(each => {
    [each.arrival, each.departure].all(
      leg => leg.airline < "C" and leg.terminal < "C" and leg.number < 3
    )
  })

  rng.shuffle(edit journeys)
  old_table = OldTable.load(rows)
  with OldLookup = OldAnswers(rows) {
    for journey in journeys {
      expect old_table.find(journey) == rows.find_where(row => model_covers(row, journey))
    }
  }
}

// Passes its calls on to the C code.
type Counter { calls: Int = 0 }

Counter is OldLookup {
  forward load

  fn first_match(edit self, table: OldTable, journey: Journey) -> Size? {
    @calls += 1
    table.first_match(journey)
  }
}

// So a season's calls don't grow with its days or its flights, or with how often the rows change.
test "the C code is asked just once for each answer" (drawn: SmallTable) {
  rows = drawn.times().rows
  journeys = all_journeys().filter(each => each.arrival.number < 3 and each.departure.number < 3)
  old_table = OldTable.load(rows)
  var counter = Counter {}, answers = Set<Size>()
  with OldLookup = edit counter, OldLookup = OldAnswers(rows) {
    for journey in journeys { answers.add(old_table.find(journey)) }
  }

  expect counter.calls == answers.size
}

test "the C code isn't asked again when the same row takes over again" {
  rows: List<Row> = [
    Row {
      name: "other-airline",
      departure: Side { airline: "AA" },
      days: Span { first: 30, last: 40 },
      minutes: 1,
    },
    Row { name: "works", days: Span { first: 10, last: 20 }, minutes: 2 },
    Row { name: "standard", minutes: 3 },
    Row { name: "buried", days: Span { first: 50, last: 60 }, minutes: 4 },
  ]
  leg = Leg { airline: "BA", number: 1, terminal: "5" }
  old_table = OldTable.load(rows)
  var counter = Counter {}
  with OldLookup = edit counter, OldLookup = OldAnswers(rows) {
    for day in 0..210 {
      expect old_table.find(Journey { day, arrival: leg, departure: leg })
        == if 10 <= day <= 20 { 1 } else { 2 }
    }
  }

  expect counter.calls == 2
}
