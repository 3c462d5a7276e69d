// Finds the connections in a timetable that one lookup allows and the other doesn't.
//
// Looking up every pair of flights would be far too slow, so the search has three parts:
// 1. departure_index.stet sorts the departures into groups that the table can't tell apart.
// 2. matcher.stet narrows the table down to the candidates for one arrival, and finds the first of
//    them to match a group. There's one matcher for the old lookup and one for the new.
// 3. This file takes each arrival in turn. Where a group's old and new times differ, the
//    connections that change are those whose gap lies between the two.
//
// The old row of each change that's found is then confirmed by the C code, in confirmer.stet.
import ./confirmer { Asking, Confirmer }
import ./departure_index { DepartureIndex }
import ./journey { Journey }
import ./matcher { Candidates, Matcher }
import ./minimum_times { MinimumTimes }
import ./old_lookup { OldTable, gave_first_matches }
import ./row { Minutes, Row, is_first_match }
import ./timetable { Flight, InTimeOrder, Timetable }

pub type Effect = now_possible | now_too_tight

// A connection that one lookup allows and the other doesn't. Its flights are positions in the
// timetable, and `gap` is the minutes from one to the other.
pub data Change {
  effect: Effect,
  arrival_at: Size,
  departure_at: Size,
  gap: Int,
  old_row: read Row,
  new_row: read Row,
}

pub fn is_allowed(gap: Int, required: Minutes) -> Bool { gap >= required }

pub fn effect_of(gap: Int, old_minutes: Minutes, new_minutes: Minutes) -> Effect? {
  claim (result == :now_possible) == (new_minutes <= gap < old_minutes)
  claim (result == :now_too_tight) == (old_minutes <= gap < new_minutes)

  match (is_allowed(gap, old_minutes), is_allowed(gap, new_minutes)) {
    (false, true) => :now_possible
    (true, false) => :now_too_tight
    (true, true) | (false, false) => none
  }
}

pub fn journey_of(arrival: Flight, departure: Flight) -> Journey {
  Journey { day: arrival.local.date.day_number(), arrival: arrival.leg, departure: departure.leg }
}

// Returns the position of the first departure that leaves these minutes or more after the arrival.
fn first_allowed(departures: InTimeOrder, arrival: Flight, minutes: Minutes) -> Size {
  claim every at, departure in departures {
    (at >= result) == (departure.at - arrival.at >= minutes)
  }

  departures.partition_point(departure => not is_allowed(departure.at - arrival.at, minutes))
}

spec fn is_rising(positions: [Size]) -> Bool {
  every later in 0..positions.size {
    every step in 0..later { positions[step] < positions[later] }
  }
}

// The gap is between the old time and the new, so it's enough for just one of them.
spec fn is_between(
  old_candidates: Candidates,
  new_candidates: Candidates,
  arrival: Flight,
  departure: Flight,
) -> Bool {
  gap = departure.at - arrival.at
  any old_at, old_row in old_candidates.matcher.rows {
    any new_at, new_row in new_candidates.matcher.rows {
      old_candidates.is_first(old_at, departure.leg)
        and new_candidates.is_first(new_at, departure.leg)
        and (gap >= old_row.minutes) != (gap >= new_row.minutes)
    }
  }
}

// Returns the positions of the departures whose connection changes, in order. It goes a group at a
// time, so a long time doesn't bring in days of flights that don't get it.
fn affected_departures(
  index: DepartureIndex,
  departures: InTimeOrder,
  arrival: Flight,
  old_candidates: Candidates,
  new_candidates: Candidates,
) -> List<Size> {
  proved require index.flights == departures
  proved require old_candidates.matcher.sides == index.sides
    and new_candidates.matcher.sides == index.sides

  claim every at: Size {
    result.has(at)
      == (at < departures.size
        and is_between(old_candidates, new_candidates, arrival, departures[at]))
  }

  claim is_rising(result)

  // Neither lookup allows a departure before `start`, and both allow those from `end` on.
  start = first_allowed(departures, arrival, 0)
  end = first_allowed(departures, arrival, max(old_candidates.longest(), new_candidates.longest()))
  group_positions = index.groups_to_search(start, end)
  var found = Set<Size>()
  for done, group_at in group_positions {
    invariant every at: Size {
      found.has(at)
        == (at < departures.size
          and group_positions[..done].has(index.group_of[at])
          and is_between(old_candidates, new_candidates, arrival, departures[at]))
    }

    old_minutes = old_candidates.minutes_to(index.groups[group_at])
    new_minutes = new_candidates.minutes_to(index.groups[group_at])
    if old_minutes != new_minutes {
      (shorter, longer) = (min(old_minutes, new_minutes), max(old_minutes, new_minutes))
      index.add_between(group_at, arrival.at, shorter, longer, edit found)
    }
  }

  found.keys().sorted()
}

// The claims' own copy of `journey_of`, so that a slip in that one can't change them too.
spec fn connection(arrival: Flight, departure: Flight) -> Journey {
  Journey { day: arrival.local.date.day_number(), arrival: arrival.leg, departure: departure.leg }
}

// One lookup allows the connection and the other doesn't, going by the whole table.
spec fn only_one_allows(times: MinimumTimes, arrival: Flight, departure: Flight) -> Bool {
  (journey, gap) = (connection(arrival, departure), departure.at - arrival.at)
  any old_at in 0..times.rows.size {
    is_first_match(times.rows, old_at, journey)
      and (gap >= times.rows[old_at].minutes) != (gap >= times.rows[times.find(journey)].minutes)
  }
}

proof fn one_allows_just_the_gaps_between(
  times: MinimumTimes,
  old_candidates: Candidates,
  new_candidates: Candidates,
  arrival: Flight,
  departure: Flight,
) {
  require old_candidates.matcher.rows == times.rows
    and new_candidates.matcher.rows == times.best_first()
  require old_candidates.day == new_candidates.day == arrival.local.date.day_number()
  require old_candidates.arrival == new_candidates.arrival == arrival.leg

  claim only_one_allows(times, arrival, departure)
    == is_between(old_candidates, new_candidates, arrival, departure)

  (ranked, journey) = (new_candidates.matcher.rows, connection(arrival, departure))
  if ranked.find_where(row => row.covers(journey)) is some(at) {
    minimum_times.the_first_of_the_best_applies(times, ranked, at, journey)
  }
}

spec fn is_real(times: MinimumTimes, timetable: Timetable, change: Change) -> Bool {
  arrival = timetable.arrivals.get(change.arrival_at) else return false
  departure = timetable.departures.get(change.departure_at) else return false
  journey = connection(arrival, departure)
  new_row = times.rows[times.find(journey)]
  change.gap == departure.at - arrival.at
    and (any at, row in times.rows {
      is_first_match(times.rows, at, journey) and change.old_row == row
    })
    and change.new_row.name == new_row.name
    and change.new_row.minutes == new_row.minutes
    and match change.effect {
      :now_possible => new_row.minutes <= change.gap < change.old_row.minutes
      :now_too_tight => change.old_row.minutes <= change.gap < new_row.minutes
    }
}

// Of the connections from this arrival to the departures before `end`, each one that changes has
// been passed on.
spec fn none_missed(times: MinimumTimes, timetable: Timetable, arrival_at: Int, end: Int) -> Bool {
  arrival = timetable.arrivals.get(arrival_at)
  every departure_at, departure in timetable.departures {
    if departure_at < end
        and arrival is some(flight)
        and only_one_allows(times, flight, departure) {
      not gave_first_matches(times.rows) or any pass_on(change, _) returned _ {
        change.arrival_at == arrival_at and change.departure_at == departure_at
      }
    }
  }
}

spec fn all_came_before(arrival_at: Int, departure_at: Int) -> Bool {
  every pass_on(change, _) returned _ {
    change.arrival_at < arrival_at
      or (change.arrival_at == arrival_at and change.departure_at < departure_at)
  }
}

// A claim can't name a closure's calls, so `each_change` makes all of them through this.
fn pass_on(change: Change, handle: fn(Change)) { handle(change) }

// Passes each change to `handle`, in the timetable's order of arrivals and then of departures.
pub fn each_change(times: MinimumTimes, timetable: Timetable, asking: Asking, handle: fn(Change)) {
  // With any other rows, `gave_first_matches` could be false, and the claims below would be empty.
  claim before OldTable.load(rows) { rows == times.rows }

  claim before pass_on(change, _) {
    if gave_first_matches(times.rows) { is_real(times, timetable, change) }
  }

  // They come in order, so none comes twice.
  claim before pass_on(change, _) { all_came_before(change.arrival_at, change.departure_at) }

  claim every at in 0..timetable.arrivals.size {
    none_missed(times, timetable, at, timetable.departures.size)
  }

  var confirmer = Confirmer(times.rows, asking)
  index = DepartureIndex(times.rows, timetable.departures)
  ranked = times.best_first()
  (old_matcher, new_matcher) = (Matcher(times.rows, index.sides), Matcher(ranked, index.sides))
  for arrival_at, arrival in timetable.arrivals {
    invariant all_came_before(arrival_at, 0)
    invariant every done in 0..arrival_at {
      none_missed(times, timetable, done, timetable.departures.size)
    }

    day = arrival.local.date.day_number()
    old_candidates = old_matcher.after(day, arrival.leg)
    new_candidates = new_matcher.after(day, arrival.leg)
    positions =
      affected_departures(index, timetable.departures, arrival, old_candidates, new_candidates)
    prove every at, departure in timetable.departures {
      if only_one_allows(times, arrival, departure) { positions.has(at) }
    } by {
      one_allows_just_the_gaps_between(times, old_candidates, new_candidates, arrival, departure)
    }

    for step, departure_at in positions {
      invariant all_came_before(arrival_at, positions.get(step) else timetable.departures.size)
      invariant none_missed(
        times,
        timetable,
        arrival_at,
        positions.get(step) else timetable.departures.size,
      )
      invariant every done in 0..arrival_at {
        none_missed(times, timetable, done, timetable.departures.size)
      }

      departure = timetable.departures[departure_at]
      journey = journey_of(arrival, departure)
      group = index.groups[index.group_of[departure_at]]
      old_row = times.rows[confirmer.confirm(old_candidates.first_match(group), journey)]
      new_at = new_candidates.first_match(group)
      proof minimum_times.the_first_of_the_best_applies(times, ranked, new_at, journey)
      new_row = ranked[new_at]
      gap = departure.at - arrival.at
      if effect_of(gap, old_row.minutes, new_row.minutes) is some(effect) {
        pass_on(Change { effect, arrival_at, departure_at, gap, old_row, new_row }, handle)
      }
    }
  }
}
