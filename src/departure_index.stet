// Sorts the departures into groups that the table can't tell apart. After any one arrival, a whole
// group has the same old time and the same new time, however many days its flights are spread over.
import ./journey { Leg }
import ./row { Minutes, Row, Side }
import ./timetable { Flight, InTimeOrder, Instant }

// Departures that are covered by just the same sides. The positions are in the index's `flights`
// and `sides`. The flights' times are repeated here, where they're much quicker to search.
pub data DepartureGroup {
  flight_positions: List<Size>,
  times: List<Instant>,
  side_positions: List<Size>,
}

// `sides` has what the rows ask of a departure, without repeats. `group_of` has the position in
// `groups` of each flight's group.
pub type DepartureIndex {
  pub readonly flights: [Flight],
  pub readonly sides: List<Side>,
  pub readonly groups: List<DepartureGroup>,
  pub readonly group_of: List<Size>,
}
  claim @group_of.size == @flights.size and are_grouped(@flights, @sides, @groups, @group_of)

pub spec fn are_covering(positions: [Size], sides: [Side], leg: Leg) -> Bool {
  every at: Size {
    positions.has(at) == (at < sides.size and sides[at].covers(leg))
  }
}

// Each flight that `group_of` has so far is in its own group, and in no other.
spec fn are_grouped(
  flights: [Flight],
  sides: [Side],
  groups: [DepartureGroup],
  group_of: [Size],
) -> Bool {
  group_of.size <= flights.size
    and (every at, group_at in group_of {
      group_at < groups.size
        and groups[group_at].flight_positions.has(at)
        and are_covering(groups[group_at].side_positions, sides, flights[at].leg)
    })
    and every group_at, group in groups {
      group.times.size == group.flight_positions.size
        and group.times.is_sorted()
        and every step, at in group.flight_positions {
          at < group_of.size and group_of[at] == group_at and group.times[step] == flights[at].at
        }
    }
}

// Returns the positions of the sides that cover the leg.
fn covering(sides: [Side], leg: Leg) -> List<Size> {
  claim are_covering(result, sides, leg)

  var positions = List<Size>()
  for at, side in sides {
    if side.covers(leg) { positions.push(at) }
  }

  positions
}

pub fn DepartureIndex.new(rows: [Row], flights: InTimeOrder) -> DepartureIndex {
  claim result.flights == flights

  sides = Set.of(rows.map(row => row.departure)).keys()
  var groups = List<DepartureGroup>(), group_of = List<Size>(), known = Map<List<Size>, Size>()
  for at, flight in flights {
    invariant group_of.size == at and are_grouped(flights, sides, groups, group_of)
    invariant every side_positions, group_at in known {
      group_at < groups.size and groups[group_at].side_positions == side_positions
    }

    side_positions = covering(sides, flight.leg)
    group_at = known.get_or_insert(side_positions, groups.size)
    if group_at == groups.size {
      groups.push(DepartureGroup { flight_positions: [], times: [], side_positions })
    }

    groups[group_at].flight_positions.push(at)
    groups[group_at].times.push(flight.at)
    group_of.push(group_at)
  }

  DepartureIndex { flights, sides, groups, group_of }
}

// Returns the positions of groups that between them have all the flights in `start..end`. That's
// either each flight's group, which repeats a group for each of its flights, or every group once,
// whichever list is shorter. A repeat or a needless group only costs time, since `add_between`
// goes by the flights' own times, and adds to a set.
pub fn DepartureIndex.groups_to_search(self, start: Size, end: Size) -> List<Size> {
  claim result.size <= @groups.size
  claim every at, group_at in @group_of {
    if start <= at < end { result.has(group_at) }
  }

  if end - start < @groups.size { return @group_of[start..end] }
  List.filled_by(@groups.size, group_at => group_at)
}

// Adds the positions of the group's flights that leave at least `shorter` minutes after `since`,
// but less than `longer`.
pub fn DepartureIndex.add_between(
  self,
  group_at: Size,
  since: Instant,
  shorter: Minutes,
  longer: Minutes,
  edit found: Set<Size>,
) {
  claim every at: Size {
    found.has(at)
      == ((old found).has(at)
        or (@group_of.get(at) == group_at and shorter <= @flights[at].at - since < longer))
  }

  DepartureGroup { flight_positions, times, .. } = @groups[group_at]
  start = times.partition_point(leaves => leaves - since < shorter)
  for step in start..times.size {
    invariant every at: Size {
      found.has(at)
        == ((old found).has(at)
          or (flight_positions[..step].has(at) and shorter <= @flights[at].at - since < longer))
    }

    if times[step] - since >= longer { return }
    found.add(flight_positions[step])
  }
}
