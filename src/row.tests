import ./model_lookups { model_covers }
import ./small_world { SmallRow, all_journeys, rows_of }

test "a row covers the journeys that fit all of its fields" (drawn: SmallRow) {
  row = rows_of([drawn])[0]
  for journey in all_journeys() { expect row.covers(journey) == model_covers(row, journey) }
}
