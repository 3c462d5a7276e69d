// Finds where two rows overlap, and builds a journey there.
import ./block { Block, Point }
import ./journey { Code, Journey, Leg }
import ./row { Row, Side }

// An example falls on the day nearest to this one, 2027-01-01, so that it's the same on every run.
const preferred_day = 20_819

fn codes_overlap(a: Code?, b: Code?) -> Bool { a is none or b is none or a == b }

fn sides_overlap(a: Side, b: Side) -> Bool {
  codes_overlap(a.airline, b.airline) and codes_overlap(a.terminal, b.terminal)
}

fn block_of(row: Row) -> Block {
  Block { arrivals: row.arrival.flights, departures: row.departure.flights, days: row.days }
}

pub spec fn share_a_journey(a: Row, b: Row) -> Bool {
  any journey: Journey { a.covers(journey) and b.covers(journey) }
}

// A journey that both rows cover, if there's any.
spec fn first_shared(a: Row, b: Row) -> Journey {
  (left, right) = (block_of(a), block_of(b))
  Journey {
    day: max(left.days.first, right.days.first),
    arrival: Leg {
      ..leg_for(a.arrival, b.arrival, "OTHER"),
      number: max(left.arrivals.first, right.arrivals.first),
    },
    departure: Leg {
      ..leg_for(a.departure, b.departure, "OTHER"),
      number: max(left.departures.first, right.departures.first),
    },
  }
}

pub fn rows_overlap(a: Row, b: Row) -> Bool {
  claim result == share_a_journey(a, b)

  spec witness = first_shared(a, b)
  prove if sides_overlap(a.arrival, b.arrival)
      and sides_overlap(a.departure, b.departure)
      and block_of(a).overlaps(block_of(b)) {
    a.covers(witness) and b.covers(witness)
  }

  sides_overlap(a.arrival, b.arrival)
    and sides_overlap(a.departure, b.departure)
    and block_of(a).overlaps(block_of(b))
}

// Returns the positions of the rows that overlap `row`, in order.
pub fn neighbors(rows: [Row], row: Row) -> List<Size> {
  claim every at in result { at < rows.size and rows_overlap(rows[at], row) }
  claim every later in 0..result.size {
    every at in 0..later { result[at] < result[later] }
  }

  claim every at in 0..rows.size {
    if rows_overlap(rows[at], row) { result.has(at) }
  }

  var found = List<Size>()
  for at, other in rows {
    if rows_overlap(other, row) { found.push(at) }
  }

  found
}

pub fn mentions(row: Row, code: Code) -> Bool {
  row.arrival.airline == code
    or row.arrival.terminal == code
    or row.departure.airline == code
    or row.departure.terminal == code
}

// Returns a code that stands for any airline or terminal that the table doesn't mention.
pub fn spare_code(rows: [Row]) -> Code {
  claim every row in rows { not mentions(row, result) }

  var code: Code = "OTHER", number = 1
  while rows.any(row => mentions(row, code)) {
    number += 1
    code = "OTHER{number}"
  }

  code
}

// Where neither side asks for a code, the spare one is the best choice, as the fewest rows cover
// it.
fn leg_for(a: Side, b: Side, spare: Code) -> Leg {
  Leg {
    airline: a.airline else b.airline else spare,
    number: 1,
    terminal: a.terminal else b.terminal else spare,
  }
}

fn takes_codes(side: Side, leg: Leg) -> Bool {
  codes_overlap(side.airline, leg.airline) and codes_overlap(side.terminal, leg.terminal)
}

// Returns a journey that `a` and `b` cover and none of `rivals` does, if there's any such journey.
pub fn journey_in_both(a: Row, b: Row, rivals: [Row], spare: Code) -> Journey? {
  require rows_overlap(a, b)
  proved require every rival in rivals { not mentions(rival, spare) }

  claim if result is some(journey) {
    a.covers(journey) and b.covers(journey) and every rival in rivals { not rival.covers(journey) }
  }

  claim if result is none {
    every journey: Journey {
      if a.covers(journey) and b.covers(journey) {
        any rival in rivals { rival.covers(journey) }
      }
    }
  }

  arrival = leg_for(a.arrival, b.arrival, spare)
  departure = leg_for(a.departure, b.departure, spare)
  in_the_way = rivals.filter(
    rival => takes_codes(rival.arrival, arrival) and takes_codes(rival.departure, departure)
  )
  covers = in_the_way.map(rival => block_of(rival))
  shared = block_of(a).common(block_of(b))
  gap = shared.find_gap(covers) else {
    prove every journey: Journey {
      if a.covers(journey) and b.covers(journey) {
        any rival in in_the_way { rival.covers(journey) }
      }
    } by {
      prove if a.covers(journey) and b.covers(journey) { shared.has(point_of(journey)) }
    }

    return none
  }

  Journey {
    day: preferred_day.clamp(gap.days.first, gap.days.last),
    arrival: Leg { ..arrival, number: gap.arrivals.first },
    departure: Leg { ..departure, number: gap.departures.first },
  }
}

spec fn point_of(journey: Journey) -> Point {
  Point { arrival: journey.arrival.number, departure: journey.departure.number, day: journey.day }
}
