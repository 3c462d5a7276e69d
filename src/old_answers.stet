// Remembers the old lookup's answers. Calls to the C code take most of a comparison's time, and a
// season asks about the same two flights day after day.
import ./journey { Journey, Leg }
import ./old_lookup { OldLookup, OldTable }
import ./row { Row, Span, all_days }

// The position of the row that the C code found, and the days that it's the answer for.
data Answer { at: Size, days: Span }

// `rows` are those that the C code is given.
pub type OldAnswers { rows: List<Row>, latest: Map<(Leg, Leg), Answer> }

pub fn OldAnswers.new(rows: [Row]) -> OldAnswers { OldAnswers { rows, latest: Map() } }

// Returns the days around the journey's on which the same ones of these rows cover its flights.
fn steady_days(rows: [Row], journey: Journey) -> Span {
  var days = all_days
  for row in rows {
    if days.is_within(row.days) or not days.overlaps(row.days) { continue }
    if not (row.arrival.covers(journey.arrival) and row.departure.covers(journey.departure)) {
      continue
    }

    if journey.day < row.days.first {
      days.last = row.days.first - 1
    } else if journey.day > row.days.last {
      days.first = row.days.last + 1
    } else {
      days = days.common(row.days)
    }
  }

  days
}

pub OldAnswers is OldLookup {
  forward load

  fn first_match(edit self, table: OldTable, journey: Journey) -> Size? {
    flights = (journey.arrival, journey.departure)
    if @latest.get(flights) is some(answer) and answer.days.has(journey.day) { return answer.at }
    at = try table.first_match(journey)
    @latest[flights] = Answer { at, days: steady_days(@rows[..at + 1], journey) }
    at
  }
}
