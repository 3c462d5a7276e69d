// Sorts the departures into groups that the table can't tell apart. After any one arrival, a whole
// group has the same old time and the same new time, however many days its flights are spread over.
import ./journey { Leg }
import ./row { Minutes, Row, Side }
import ./timetable { Flight, InTimeOrder, Instant }

// The positions of some flights, and of the sides that cover them. The flights' times are repeated
// here, where they're much quicker to search.
pub data Alike { flights: List<Size>, times: List<Instant>, sides: List<Size> }

// `sides` has what the rows ask of a departure, without repeats.
pub type DepartureIndex {
  pub readonly flights: [Flight],
  pub readonly sides: List<Side>,
  pub readonly groups: List<Alike>,
  pub readonly group_of: List<Size>,
}
  claim @group_of.size == @flights.size and are_grouped(@flights, @sides, @groups, @group_of)

pub spec fn are_covering(positions: [Size], sides: [Side], leg: Leg) -> Bool {
  every at: Size {
    positions.has(at) == (at < sides.size and sides[at].covers(leg))
  }
}

// Each flight that `group_of` has so far is in its own group, and in no other.
spec fn are_grouped(flights: [Flight], sides: [Side], groups: [Alike], group_of: [Size]) -> Bool {
  group_of.size <= flights.size
    and (every at, group in group_of {
      group < groups.size
        and groups[group].flights.has(at)
        and are_covering(groups[group].sides, sides, flights[at].leg)
    })
    and every number, group in groups {
      group.times.size == group.flights.size
        and group.times.is_sorted()
        and every step, at in group.flights {
          at < group_of.size and group_of[at] == number and group.times[step] == flights[at].at
        }
    }
}

// Returns the positions of the sides that cover the leg.
fn covering(sides: [Side], leg: Leg) -> List<Size> {
  claim are_covering(result, sides, leg)

  var positions = List<Size>()
  for at, side in sides {
    if side.covers(leg) { positions.push(at) }
  }

  positions
}

pub fn DepartureIndex.new(rows: [Row], flights: InTimeOrder) -> DepartureIndex {
  claim result.flights == flights

  sides = Set.of(rows.map(row => row.departure)).keys()
  var groups = List<Alike>(), group_of = List<Size>(), known = Map<List<Size>, Size>()
  for at, flight in flights {
    invariant group_of.size == at and are_grouped(flights, sides, groups, group_of)
    invariant every its_sides, group in known {
      group < groups.size and groups[group].sides == its_sides
    }

    its_sides = covering(sides, flight.leg)
    group = known.get_or_insert(its_sides, groups.size)
    if group == groups.size {
      groups.push(Alike { flights: [], times: [], sides: its_sides })
    }

    groups[group].flights.push(at)
    groups[group].times.push(flight.at)
    group_of.push(group)
  }

  DepartureIndex { flights, sides, groups, group_of }
}

// Returns the groups of the flights in `start..end`, or all of the groups if that's a shorter list.
pub fn DepartureIndex.groups_for(self, start: Size, end: Size) -> List<Size> {
  claim result.size <= @groups.size
  claim every at, group in @group_of {
    if start <= at < end { result.has(group) }
  }

  if end - start < @groups.size { return @group_of[start..end] }
  List.filled_by(@groups.size, group => group)
}

// Adds the positions of the group's flights that leave at least `shorter` minutes after `since`,
// but less than `longer`.
pub fn DepartureIndex.add_between(
  self,
  group: Size,
  since: Instant,
  shorter: Minutes,
  longer: Minutes,
  edit found: Set<Size>,
) {
  claim every at: Size {
    found.has(at)
      == ((old found).has(at)
        or (@group_of.get(at) == group and shorter <= @flights[at].at - since < longer))
  }

  Alike { flights, times, .. } = @groups[group]
  start = times.partition_point(leaves => leaves - since < shorter)
  for step in start..times.size {
    invariant every at: Size {
      found.has(at)
        == ((old found).has(at)
          or (flights[..step].has(at) and shorter <= @flights[at].at - since < longer))
    }

    if times[step] - since >= longer { return }
    found.add(flights[step])
  }
}
