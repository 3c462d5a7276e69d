// Finds the departures that a row covers, without going through all the others each time.
import ./row { Side }
import ./timetable { Flight }

// Rows that ask the same of a departure share a list, which is made when it's first needed.
pub type DepartureIndex { pub readonly flights: [Flight], by_side: Map<Side, List<Size>> }
  claim every side, positions in @by_side { are_those_covered(positions, @flights, side) }

pub spec fn is_rising(positions: [Size]) -> Bool {
  every later in 0..positions.size {
    every step in 0..later { positions[step] < positions[later] }
  }
}

spec fn are_those_covered(positions: [Size], flights: [Flight], side: Side) -> Bool {
  is_rising(positions) and every at: Size {
    positions.has(at) == (at < flights.size and side.covers(flights[at].leg))
  }
}

pub fn DepartureIndex.new(flights: [Flight]) -> DepartureIndex {
  DepartureIndex { flights, by_side: Map() }
}

fn all_covered(flights: [Flight], side: Side) -> List<Size> {
  claim are_those_covered(result, flights, side)

  var positions = List<Size>()
  for at, flight in flights {
    if side.covers(flight.leg) { positions.push(at) }
  }

  positions
}

// Adds the positions in `start..end` of the flights that `side` covers.
pub fn DepartureIndex.add_covered(
  edit self,
  side: Side,
  start: Size,
  end: Size,
  edit found: Set<Size>,
) {
  claim every at: Size {
    found.has(at)
      == ((old found).has(at)
        or (start <= at < min(end, @flights.size) and side.covers(@flights[at].leg)))
  }

  positions = @by_side.get_or_insert_by(side, () => all_covered(@flights, side))
  for step in positions.partition_point(at => at < start)..positions.size {
    invariant every at: Size {
      found.has(at) == ((old found).has(at) or (start <= at < end and positions[..step].has(at)))
    }

    if positions[step] >= end { return }
    found.add(positions[step])
  }
}
