import random
import ./journey { Leg }
import ./model_lookups { model_first_match }
import ./old_lookup { OldLookup }
import ./row { Side, Span }
import ./small_world { SmallTable, all_journeys }

test "each answer is the first matching row, whatever was asked before" (
  drawn: SmallTable,
  seed: u16,
) {
  rows = drawn.times().rows
  var journeys = all_journeys(), rng = random.new(seed)

  // These still differ in every field, and each pair of flights comes up on every day.
  journeys.retain(each => {
    [each.arrival, each.departure].all(
      leg => leg.airline < "C" and leg.terminal < "C" and leg.number < 3
    )
  })

  rng.shuffle(edit journeys)
  var confirmer = Confirmer(rows, :once_for_each_row)
  for journey in journeys {
    first = try model_first_match(rows, journey)
    expect confirmer.confirm(first, journey) == first
  }
}

// So a season's calls don't grow with its days or its flights, or with how often the rows change.
test "the C code is asked just once for each answer" (drawn: SmallTable) {
  rows = drawn.times().rows
  journeys = all_journeys().filter(each => each.arrival.number < 3 and each.departure.number < 3)
  var confirmer = Confirmer(rows, :once_for_each_row), answers = Set<Size>()
  for journey in journeys {
    answers.add(confirmer.confirm(try model_first_match(rows, journey), journey))
  }

  expect OldLookup.first_match.calls.size == answers.size
}

fn journey_on(day: Int) -> Journey {
  leg = Leg { airline: "BA", number: 1, terminal: "5" }
  Journey { day, arrival: leg, departure: leg }
}

test "the C code isn't asked again when the same row takes over again, unless it always is" {
  (asking, calls) = each((Asking.once_for_each_row, 2), (Asking.for_each_connection, 210))
  rows: List<Row> = [
    Row {
      name: "other-airline",
      departure: Side { airline: "AA" },
      days: Span { first: 30, last: 40 },
      minutes: 1,
    },
    Row { name: "works", days: Span { first: 10, last: 20 }, minutes: 2 },
    Row { name: "standard", minutes: 3 },
    Row { name: "buried", days: Span { first: 50, last: 60 }, minutes: 4 },
  ]
  var confirmer = Confirmer(rows, asking)
  for day in 0..210 {
    first = if 10 <= day <= 20 { 1 } else { 2 }
    expect confirmer.confirm(first, journey_on(day)) == first
  }

  expect OldLookup.first_match.calls.size == calls
}

test "where the prediction is wrong, the C code decides every time" {
  rows = [Row { name: "first", minutes: 60 }, Row { name: "second", minutes: 45 }]
  var confirmer = Confirmer(rows, each(Asking.all))
  for day in 0..2 { expect confirmer.confirm(1, journey_on(day)) == 0 }
}
