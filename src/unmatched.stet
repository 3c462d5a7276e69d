// Finds the terminals and airlines that only one of the table and the timetable has, even on just
// one side. If the files spell a code differently, its rows cover no flight, and a comparison would
// look all clear.
import ./journey { Code, Leg }
import ./row { Row, Side }
import ./timetable { Direction, Flight, Timetable }

pub type Kind = terminal | airline

pub type Mismatch =
  | only_in_table
  | only_in_timetable
  // The table names the code for this direction, but only flights in the other direction have it.
  | only_in_table_for(Direction)

pub data Unmatched { code: Code, mismatch: Mismatch }

spec fn table_has_on(rows: [Row], direction: Direction, kind: Kind, code: Code) -> Bool {
  any row in rows {
    match (direction, kind) {
      (:arrival, :terminal) => row.arrival.terminal == code
      (:arrival, :airline) => row.arrival.airline == code
      (:departure, :terminal) => row.departure.terminal == code
      (:departure, :airline) => row.departure.airline == code
    }
  }
}

spec fn table_has(rows: [Row], kind: Kind, code: Code) -> Bool {
  table_has_on(rows, :arrival, kind, code) or table_has_on(rows, :departure, kind, code)
}

spec fn any_flight_has(flights: [Flight], kind: Kind, code: Code) -> Bool {
  any flight in flights {
    match kind {
      :terminal => flight.leg.terminal == code
      :airline => flight.leg.airline == code
    }
  }
}

spec fn timetable_has(timetable: Timetable, kind: Kind, code: Code) -> Bool {
  any_flight_has(timetable.arrivals, kind, code) or any_flight_has(timetable.departures, kind, code)
}

spec fn names_a_terminal(rows: [Row]) -> Bool {
  any row in rows {
    row.arrival.terminal is not none or row.departure.terminal is not none
  }
}

spec fn is_flown_or_listed(side: Side, flights: [Flight], kind: Kind, listed: [Unmatched]) -> Bool {
  code = (if kind == :terminal { side.terminal } else { side.airline }) else return true
  any_flight_has(flights, kind, code)
    or any each in listed { each.code == code and each.mismatch != :only_in_timetable }
}

fn codes_in_table(rows: [Row], direction: Direction, kind: Kind) -> Set<Code> {
  claim every code: Code {
    result.has(code) == table_has_on(rows, direction, kind, code)
  }

  var codes = Set<Code>()
  for row in rows {
    cell = match direction {
      :arrival => cell_of(row.arrival, kind)
      :departure => cell_of(row.departure, kind)
    }

    if cell is some(code) { codes.add(code) }
  }

  codes
}

fn codes_of_flights(flights: [Flight], kind: Kind) -> Set<Code> {
  claim every code: Code { result.has(code) == any_flight_has(flights, kind, code) }

  var codes = Set<Code>()
  for flight in flights { codes.add(code_of(flight.leg, kind)) }
  codes
}

fn cell_of(side: Side, kind: Kind) -> Code? {
  match kind {
    :terminal => side.terminal
    :airline => side.airline
  }
}

fn code_of(leg: Leg, kind: Kind) -> Code {
  match kind {
    :terminal => leg.terminal
    :airline => leg.airline
  }
}

// The codes of one kind that a file has in each direction.
data Codes { arrival: Set<Code>, departure: Set<Code> }

fn Codes.has(self, code: Code) -> Bool { @arrival.has(code) or @departure.has(code) }

fn Codes.all(self) -> Set<Code> { @arrival.union(@departure) }

// Says what's amiss with a code that the table names, or that's flown, or both.
fn mismatch_of(code: Code, named: Codes, flown: Codes) -> Mismatch? {
  // If a file doesn't have the code at all, there's no direction to point out.
  if not named.has(code) { return :only_in_timetable }
  if not flown.has(code) { return :only_in_table }

  // Flights have it in at least one direction, so at most one of these holds.
  if named.arrival.has(code) and not flown.arrival.has(code) { return :only_in_table_for(:arrival) }
  if named.departure.has(code) and not flown.departure.has(code) {
    return :only_in_table_for(:departure)
  }

  none
}

// Returns those of the codes that have something amiss, in ASCII order.
fn unmatched_among(to_check: Set<Code>, named: Codes, flown: Codes) -> List<Unmatched> {
  claim every each: Unmatched {
    result.has(each)
      == (to_check.has(each.code) and mismatch_of(each.code, named, flown) == each.mismatch)
  }

  claim every at in 1..result.size { result[at - 1].code < result[at].code }

  codes = to_check.keys().sorted()
  prove every code: Code { codes.has(code) == to_check.has(code) }
  var found = List<Unmatched>()
  for done, code in codes {
    invariant every each: Unmatched {
      found.has(each)
        == (codes[..done].has(each.code) and mismatch_of(each.code, named, flown) == each.mismatch)
    }

    invariant every each in found { done == codes.size or each.code < codes[done] }

    if mismatch_of(code, named, flown) is some(mismatch) {
      found.push(Unmatched { code, mismatch })
    }
  }

  found
}

// Returns the codes of this kind to warn about, in ASCII order.
pub fn find_all(rows: [Row], timetable: Timetable, kind: Kind) -> List<Unmatched> {
  claim every code: Code {
    result.has(Unmatched { code, mismatch: :only_in_table })
      == (table_has(rows, kind, code) and not timetable_has(timetable, kind, code))
  }

  claim every code: Code {
    result.has(Unmatched { code, mismatch: :only_in_timetable })
      == (kind == :terminal
        and names_a_terminal(rows)
        and timetable_has(timetable, kind, code)
        and not table_has(rows, kind, code))
  }

  claim every code: Code {
    result.has(Unmatched { code, mismatch: :only_in_table_for(:arrival) })
      == (table_has_on(rows, :arrival, kind, code)
        and not any_flight_has(timetable.arrivals, kind, code)
        and any_flight_has(timetable.departures, kind, code))
  }

  claim every code: Code {
    result.has(Unmatched { code, mismatch: :only_in_table_for(:departure) })
      == (table_has_on(rows, :departure, kind, code)
        and not any_flight_has(timetable.departures, kind, code)
        and any_flight_has(timetable.arrivals, kind, code))
  }

  // If a row's code leaves it with no flight to cover, that's never kept quiet.
  claim every row in rows {
    is_flown_or_listed(row.arrival, timetable.arrivals, kind, result)
      and is_flown_or_listed(row.departure, timetable.departures, kind, result)
  }

  claim every at in 1..result.size { result[at - 1].code < result[at].code }

  named = Codes {
    arrival: codes_in_table(rows, :arrival, kind),
    departure: codes_in_table(rows, :departure, kind),
  }

  flown = Codes {
    arrival: codes_of_flights(timetable.arrivals, kind),
    departure: codes_of_flights(timetable.departures, kind),
  }

  // Most airlines have no exceptions, and a table needn't go by terminals at all. So the flights'
  // codes are only checked if they're terminals, and the table names some terminal.
  goes_by_terminals =
    rows.any(row => row.arrival.terminal is not none or row.departure.terminal is not none)
  to_check = if kind == :terminal and goes_by_terminals {
    named.all().union(flown.all())
  } else {
    named.all()
  }

  unmatched_among(to_check, named, flown)
}
