// Finds the terminals and airlines that only one of the table and the timetable has. If the files
// spell a code differently, its rows cover no flight, and a comparison would look all clear.
import ./journey { Code, Leg }
import ./row { Row, Side }
import ./timetable { Flight, Timetable }

pub type Kind = terminal | airline
pub type File = table | timetable

pub data Unmatched { code: Code, only_in: File }

spec fn table_has(rows: [Row], kind: Kind, code: Code) -> Bool {
  any row in rows {
    match kind {
      :terminal => row.arrival.terminal == code or row.departure.terminal == code
      :airline => row.arrival.airline == code or row.departure.airline == code
    }
  }
}

spec fn any_flight_has(flights: [Flight], kind: Kind, code: Code) -> Bool {
  any flight in flights {
    match kind {
      :terminal => flight.leg.terminal == code
      :airline => flight.leg.airline == code
    }
  }
}

spec fn timetable_has(timetable: Timetable, kind: Kind, code: Code) -> Bool {
  any_flight_has(timetable.arrivals, kind, code) or any_flight_has(timetable.departures, kind, code)
}

spec fn names_a_terminal(rows: [Row]) -> Bool {
  any row in rows {
    row.arrival.terminal is not none or row.departure.terminal is not none
  }
}

spec fn is_flown_or_listed(side: Side, flights: [Flight], kind: Kind, listed: [Unmatched]) -> Bool {
  code = (if kind == :terminal { side.terminal } else { side.airline }) else return true
  any_flight_has(flights, kind, code)
    or any each in listed { each.code == code and each.only_in == :table }
}

fn codes_in_table(rows: [Row], kind: Kind) -> Set<Code> {
  claim every code: Code { result.has(code) == table_has(rows, kind, code) }

  var codes = Set<Code>()
  for row in rows {
    if cell_of(row.arrival, kind) is some(code) { codes.add(code) }
    if cell_of(row.departure, kind) is some(code) { codes.add(code) }
  }

  codes
}

fn codes_in_timetable(timetable: Timetable, kind: Kind) -> Set<Code> {
  claim every code: Code { result.has(code) == timetable_has(timetable, kind, code) }

  var codes = Set<Code>()
  for flight in timetable.arrivals { codes.add(code_of(flight.leg, kind)) }
  for flight in timetable.departures { codes.add(code_of(flight.leg, kind)) }
  codes
}

fn cell_of(side: Side, kind: Kind) -> Code? {
  match kind {
    :terminal => side.terminal
    :airline => side.airline
  }
}

fn code_of(leg: Leg, kind: Kind) -> Code {
  match kind {
    :terminal => leg.terminal
    :airline => leg.airline
  }
}

// Returns the codes of this kind to warn about, in ASCII order.
pub fn find_all(rows: [Row], timetable: Timetable, kind: Kind) -> List<Unmatched> {
  claim every code: Code {
    result.has(Unmatched { code, only_in: :table })
      == (table_has(rows, kind, code) and not timetable_has(timetable, kind, code))
  }

  claim every code: Code {
    result.has(Unmatched { code, only_in: :timetable })
      == (kind == :terminal
        and names_a_terminal(rows)
        and timetable_has(timetable, kind, code)
        and not table_has(rows, kind, code))
  }

  // If a row's code leaves it with no flight to cover, that's never kept quiet.
  claim every row in rows {
    is_flown_or_listed(row.arrival, timetable.arrivals, kind, result)
      and is_flown_or_listed(row.departure, timetable.departures, kind, result)
  }

  claim every at in 1..result.size { result[at - 1].code < result[at].code }

  (named, flown) = (codes_in_table(rows, kind), codes_in_timetable(timetable, kind))
  var found = named.difference(flown).map(code => Unmatched { code, only_in: :table })

  // Most airlines have no exceptions, and a table needn't go by terminals at all.
  if kind == :terminal and not named.is_empty() {
    found += flown.difference(named).map(code => Unmatched { code, only_in: :timetable })
  }

  found.sorted_by(each => each.code[..])
}
