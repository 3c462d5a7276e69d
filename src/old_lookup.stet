// The airport's older lookup, which is in legacy/. old_lookup.c answers the port.
import ./journey { Journey }
import ./row { Row }

// The C code's own copy of the table.
pub foreign type OldTable

pub port OldLookup {
  OldTable.load(rows: [Row]) -> OldTable

  // Returns the position of the first row that matches, or none if no row does.
  OldTable.first_match(self, journey: Journey) readonly -> Size?
}

// For a table that has a standard row.
pub fn OldTable.find(self, journey: Journey) -> Size {
  @first_match(journey) else panic("the standard row matches every journey")
}
