import ./model_lookups { model_covers, model_names, model_new_row }
import ./precedence { Field }
import ./small_world { SmallRow, SmallSide, SmallTable, all_journeys }

// Two drawn rows seldom name the same fields, so this makes the arrival's fields the only ones.
fn with_many_ties(drawn: SmallTable) -> MinimumTimes {
  anything = SmallSide { terminal: none, airline: none, flights: none }
  SmallTable {
    ..drawn,
    exceptions: drawn.exceptions.map(row => SmallRow { ..row, departure: anything, days: none }),
  }.times()
}

test "it finds the same ties as trying every journey" (drawn: SmallTable, is_crowded: Bool) {
  times = if is_crowded { with_many_ties(drawn) } else { drawn.times() }
  journeys = all_journeys()
  var expected = List<(Size, Size, Bool)>()
  for longer_at, longer in times.rows {
    for shorter_at, shorter in times.rows {
      if longer.minutes <= shorter.minutes { continue }
      if Field.all.any(field => model_names(longer, field) != model_names(shorter, field)) {
        continue
      }

      shared =
        journeys.filter(journey => model_covers(longer, journey) and model_covers(shorter, journey))
      if shared.is_empty() { continue }
      expected.push(
        (longer_at, shorter_at, shared.any(journey => model_new_row(times, journey) == longer))
      )
    }
  }

  ties = find_all(times)
  expect ties.map(tie => (tie.longer_at, tie.shorter_at, tie.example is not none)) == expected
  for tie in ties {
    journey = tie.example else continue
    expect model_covers(times.rows[tie.shorter_at], journey)
    expect model_new_row(times, journey) == times.rows[tie.longer_at]
  }
}
