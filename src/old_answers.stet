// Remembers the old lookup's answers. Calls to the C code take most of a comparison's time, and a
// season asks about the same two flights day after day.
import time { DayNumber }
import ./journey { Journey, Leg }
import ./old_lookup { OldLookup, OldTable, gave_first_matches, is_first_match }
import ./row { Row, Span, all_days }

// The position of the row that the C code found, and the days that it's the answer for.
data Answer { at: Size, days: Span }

// `rows` are those that the C code is given.
pub type OldAnswers { rows: List<Row>, latest: Map<(Leg, Leg), Answer> }

spec fn OldAnswers.are_right(self) -> Bool {
  every flights, answer in @latest {
    every day: DayNumber {
      if answer.days.has(day) {
        is_first_match(@rows, answer.at, Journey { day, arrival: flights.0, departure: flights.1 })
      }
    }
  }
}

pub fn OldAnswers.new(rows: [Row]) -> OldAnswers {
  claim result.rows == rows and result.are_right()

  OldAnswers { rows, latest: Map() }
}

// Returns the days around the journey's on which the same ones of these rows cover its flights.
fn steady_days(rows: [Row], journey: Journey) -> Span {
  claim result.has(journey.day)
  claim every day: DayNumber {
    if result.has(day) {
      every row in rows {
        row.covers(Journey { ..journey, day }) == row.covers(journey)
      }
    }
  }

  var days = all_days
  for row in rows {
    if days.is_within(row.days) or not days.overlaps(row.days) { continue }
    if not (row.arrival.covers(journey.arrival) and row.departure.covers(journey.departure)) {
      continue
    }

    if journey.day < row.days.first {
      days.last = row.days.first - 1
    } else if journey.day > row.days.last {
      days.first = row.days.last + 1
    } else {
      days = days.common(row.days)
    }
  }

  days
}

pub OldAnswers is OldLookup {
  forward load

  fn first_match(edit self, table: OldTable, journey: Journey) -> Size? {
    claim @rows == old @rows
    claim if (old self).are_right() and gave_first_matches(@rows) {
      @are_right() and if result is some(at) { is_first_match(@rows, at, journey) }
    }

    flights = (journey.arrival, journey.departure)
    if @latest.get(flights) is some(answer) and answer.days.has(journey.day) { return answer.at }
    at = try table.first_match(journey)
    @latest[flights] = Answer { at, days: steady_days(@rows[..at + 1], journey) }
    at
  }
}
