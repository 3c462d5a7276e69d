// Remembers the old lookup's answers. Calls to the C code take much of a comparison's time, and a
// season gets the same few rows from it over and over.
import ./journey { Journey }
import ./old_lookup { OldLookup, OldTable, gave_first_matches }
import ./row { Row, is_first_match }

// `rows` are those that the C code is given, and `given` has the positions that it has returned.
pub type OldAnswers { rows: List<Row>, given: Set<Size> }

pub fn OldAnswers.new(rows: [Row]) -> OldAnswers {
  claim result.rows == rows

  OldAnswers { rows, given: Set() }
}

pub OldAnswers is OldLookup {
  forward load

  // An answer is reused for any journey, on any date, of which it's the first matching row too.
  fn first_match(edit self, table: OldTable, journey: Journey) -> Size? {
    claim @rows == old @rows
    claim if gave_first_matches(@rows) and result is some(at) { is_first_match(@rows, at, journey) }

    if @rows.find_where(row => row.covers(journey)) is some(at) and @given.has(at) { return at }
    at = try table.first_match(journey)
    @given.add(at)
    at
  }
}
