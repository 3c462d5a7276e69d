// Finds the terminals and airlines that only one of the table and the timetable has, even on just
// one side. If the files spell a code differently, its rows cover no flight, and a comparison would
// look all clear.
import ./journey { Code, Leg }
import ./row { Row, Side }
import ./timetable { Direction, Flight, Timetable }

pub type Kind = terminal | airline
pub type File = table | timetable

// `side` is where the table names the code, if flights have it only on the other side.
pub data Unmatched { code: Code, only_in: File, side: Direction? = none }

spec fn table_has_on(rows: [Row], side: Direction, kind: Kind, code: Code) -> Bool {
  any row in rows {
    match (side, kind) {
      (:arrival, :terminal) => row.arrival.terminal == code
      (:arrival, :airline) => row.arrival.airline == code
      (:departure, :terminal) => row.departure.terminal == code
      (:departure, :airline) => row.departure.airline == code
    }
  }
}

spec fn table_has(rows: [Row], kind: Kind, code: Code) -> Bool {
  table_has_on(rows, :arrival, kind, code) or table_has_on(rows, :departure, kind, code)
}

spec fn any_flight_has(flights: [Flight], kind: Kind, code: Code) -> Bool {
  any flight in flights {
    match kind {
      :terminal => flight.leg.terminal == code
      :airline => flight.leg.airline == code
    }
  }
}

spec fn timetable_has(timetable: Timetable, kind: Kind, code: Code) -> Bool {
  any_flight_has(timetable.arrivals, kind, code) or any_flight_has(timetable.departures, kind, code)
}

spec fn names_a_terminal(rows: [Row]) -> Bool {
  any row in rows {
    row.arrival.terminal is not none or row.departure.terminal is not none
  }
}

spec fn is_flown_or_listed(side: Side, flights: [Flight], kind: Kind, listed: [Unmatched]) -> Bool {
  code = (if kind == :terminal { side.terminal } else { side.airline }) else return true
  any_flight_has(flights, kind, code)
    or any each in listed { each.code == code and each.only_in == :table }
}

fn codes_in_table(rows: [Row], side: Direction, kind: Kind) -> Set<Code> {
  claim every code: Code { result.has(code) == table_has_on(rows, side, kind, code) }

  var codes = Set<Code>()
  for row in rows {
    cell = match side {
      :arrival => cell_of(row.arrival, kind)
      :departure => cell_of(row.departure, kind)
    }

    if cell is some(code) { codes.add(code) }
  }

  codes
}

fn codes_of_flights(flights: [Flight], kind: Kind) -> Set<Code> {
  claim every code: Code { result.has(code) == any_flight_has(flights, kind, code) }

  var codes = Set<Code>()
  for flight in flights { codes.add(code_of(flight.leg, kind)) }
  codes
}

fn cell_of(side: Side, kind: Kind) -> Code? {
  match kind {
    :terminal => side.terminal
    :airline => side.airline
  }
}

fn code_of(leg: Leg, kind: Kind) -> Code {
  match kind {
    :terminal => leg.terminal
    :airline => leg.airline
  }
}

// The codes of one kind that a file has on each side.
data Codes { arrival: Set<Code>, departure: Set<Code> }

fn Codes.has(self, code: Code) -> Bool { @arrival.has(code) or @departure.has(code) }

fn Codes.all(self) -> Set<Code> { @arrival.union(@departure) }

fn warning(code: Code, named: Codes, flown: Codes, lists_unnamed: Bool) -> Unmatched? {
  if not named.has(code) {
    if lists_unnamed and flown.has(code) { Unmatched { code, only_in: :timetable } } else { none }
  } else if not flown.has(code) {
    Unmatched { code, only_in: :table }
  } else if named.arrival.has(code) and not flown.arrival.has(code) {
    Unmatched { code, only_in: :table, side: :arrival }
  } else if named.departure.has(code) and not flown.departure.has(code) {
    Unmatched { code, only_in: :table, side: :departure }
  } else {
    none
  }
}

fn warnings(named: Codes, flown: Codes, lists_unnamed: Bool) -> List<Unmatched> {
  claim every each: Unmatched {
    result.has(each) == (warning(each.code, named, flown, lists_unnamed) == each)
  }

  claim every at in 1..result.size { result[at - 1].code < result[at].code }

  codes = named.all().union(flown.all()).keys().sorted()
  prove every code: Code { codes.has(code) == (named.has(code) or flown.has(code)) }
  var found = List<Unmatched>()
  for done, code in codes {
    invariant every each: Unmatched {
      found.has(each)
        == (codes[..done].has(each.code)
          and warning(each.code, named, flown, lists_unnamed) == each)
    }

    invariant every each in found { done == codes.size or each.code < codes[done] }

    if warning(code, named, flown, lists_unnamed) is some(each) { found.push(each) }
  }

  found
}

// Returns the codes of this kind to warn about, in ASCII order.
pub fn find_all(rows: [Row], timetable: Timetable, kind: Kind) -> List<Unmatched> {
  claim every code: Code {
    result.has(Unmatched { code, only_in: :table })
      == (table_has(rows, kind, code) and not timetable_has(timetable, kind, code))
  }

  claim every code: Code {
    result.has(Unmatched { code, only_in: :timetable })
      == (kind == :terminal
        and names_a_terminal(rows)
        and timetable_has(timetable, kind, code)
        and not table_has(rows, kind, code))
  }

  claim every code: Code {
    result.has(Unmatched { code, only_in: :table, side: :arrival })
      == (table_has_on(rows, :arrival, kind, code)
        and not any_flight_has(timetable.arrivals, kind, code)
        and any_flight_has(timetable.departures, kind, code))
  }

  claim every code: Code {
    result.has(Unmatched { code, only_in: :table, side: :departure })
      == (table_has_on(rows, :departure, kind, code)
        and not any_flight_has(timetable.departures, kind, code)
        and any_flight_has(timetable.arrivals, kind, code))
  }

  claim every each in result { each.only_in == :table or each.side is none }

  // If a row's code leaves it with no flight to cover, that's never kept quiet.
  claim every row in rows {
    is_flown_or_listed(row.arrival, timetable.arrivals, kind, result)
      and is_flown_or_listed(row.departure, timetable.departures, kind, result)
  }

  claim every at in 1..result.size { result[at - 1].code < result[at].code }

  named = Codes {
    arrival: codes_in_table(rows, :arrival, kind),
    departure: codes_in_table(rows, :departure, kind),
  }

  flown = Codes {
    arrival: codes_of_flights(timetable.arrivals, kind),
    departure: codes_of_flights(timetable.departures, kind),
  }

  // Most airlines have no exceptions, and a table needn't go by terminals at all.
  lists_unnamed = kind == :terminal
    and rows.any(row => row.arrival.terminal is not none or row.departure.terminal is not none)
  warnings(named, flown, lists_unnamed)
}
