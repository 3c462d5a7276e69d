// These tests call the real C code.
import ./journey { Leg }
import ./model_lookups { model_first_match }
import ./row { Side }
import ./small_world { SmallRow, all_journeys, rows_of }

fn shuttle() -> Journey {
  Journey {
    day: 0,
    arrival: Leg { airline: "BA", number: 1400, terminal: "5" },
    departure: Leg { airline: "BA", number: 117, terminal: "5" },
  }
}

test "a general row buries a later exception" {
  standard = Row { name: "standard", minutes: 90 }
  exception = Row { name: "ba", arrival: Side { airline: "BA" }, minutes: 45 }
  expect OldTable.load([standard, exception]).first_match(shuttle()) == 0
}

test "a code has to match in full" {
  rows = [
    Row { name: "shorter", arrival: Side { airline: "B" }, minutes: 45 },
    Row { name: "longer", arrival: Side { airline: "BAW" }, minutes: 45 },
  ]
  expect OldTable.load(rows).first_match(shuttle()) is none
}

test "the C lookup finds the first row that covers a journey" (drawn: List<SmallRow>, pick: u16) {
  rows = rows_of(drawn)
  old_table = OldTable.load(rows)
  journeys = all_journeys()
  for at in Int(pick) % 97..journeys.size by 97 {
    journey = journeys[at]
    expect old_table.first_match(journey) == model_first_match(rows, journey)
  }
}
