import ./model_lookups { model_covers, model_names, model_new_row }
import ./precedence { Field }
import ./small_world { Crowding, SmallTable, all_journeys }

test "it finds the same ties as trying every journey" (drawn: SmallTable) {
  times = drawn.crowded(each(Crowding.all))
  journeys = all_journeys()
  winners = journeys.map(journey => model_new_row(times, journey))
  var expected = List<(Size, Size, Bool)>()
  for longer_at, longer in times.rows {
    covered =
      List.filled_by(journeys.size, at => at).filter(at => model_covers(longer, journeys[at]))
    for shorter_at, shorter in times.rows {
      if longer.minutes <= shorter.minutes { continue }
      if Field.all.any(field => model_names(longer, field) != model_names(shorter, field)) {
        continue
      }

      shared = covered.filter(at => model_covers(shorter, journeys[at]))
      if shared.is_empty() { continue }
      expected.push((longer_at, shorter_at, shared.any(at => winners[at] == longer)))
    }
  }

  ties = find_all(times)
  expect ties.map(tie => (tie.longer_at, tie.shorter_at, tie.example is not none)) == expected
  for tie in ties {
    journey = tie.example else continue
    expect model_covers(times.rows[tie.shorter_at], journey)
    expect model_new_row(times, journey) == times.rows[tie.longer_at]
  }
}
