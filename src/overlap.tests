import ./journey { parse_day }
import ./model_lookups { model_covers }
import ./row { Span }
import ./small_world { SmallRow, all_journeys, rows_of }

fn from_terminal(terminal: Code) -> Row {
  Row { name: "x", arrival: Side { terminal }, minutes: 0 }
}

test "the spare code is one that no row uses" {
  expect spare_code([from_terminal("5")]) == "OTHER"
  expect spare_code([from_terminal("OTHER2"), from_terminal("OTHER")]) == "OTHER3"
}

test "an example steps around its rivals" {
  a = from_terminal("5")
  b = Row {
    name: "b",
    departure: Side { airline: "BA", flights: Span { first: 100, last: 199 } },
    minutes: 0,
  }

  rival = Row {
    name: "rival",
    departure: Side { flights: Span { first: 1, last: 198 } },
    minutes: 0,
  }

  journey = journey_in_both(a, b, [rival], "OTHER") else panic("flight 199 is free")
  expect "{journey}" == "2027-01-01 OTHER-1@5 BA-199@OTHER"
}

test "an example falls on the free day that's nearest to 2027-01-01" {
  (first, last, nearest) = each(
    ("2020-01-01", "2026-12-31", "2026-12-31"),
    ("2020-01-01", "2030-01-01", "2027-01-01"),
    ("2027-01-02", "2030-01-01", "2027-01-02"),
  )
  days = Span {
    first: parse_day(first) else panic("it's a date"),
    last: parse_day(last) else panic("it's a date"),
  }

  found = journey_in_both(from_terminal("5"), Row { name: "b", days, minutes: 0 }, [], "OTHER")
  expect found?.day == parse_day(nearest)
}

test "a journey is found just when trying them all finds one" (
  a: SmallRow,
  b: SmallRow,
  drawn: List<SmallRow>,
) {
  (pair, rivals) = (rows_of([a, b]), rows_of(drawn))
  in_both = all_journeys().filter(journey => pair.all(row => model_covers(row, journey)))
  expect rows_overlap(pair[0], pair[1]) == not in_both.is_empty()
  if in_both.is_empty() { return }
  found = journey_in_both(pair[0], pair[1], rivals, spare_code(rivals))
  expect (found is not none)
    == in_both.any(journey => not rivals.any(row => model_covers(row, journey)))
  if found is some(journey) {
    expect pair.all(row => model_covers(row, journey))
    expect not rivals.any(row => model_covers(row, journey))
  }
}
