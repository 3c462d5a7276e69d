// Finds the connections in a timetable that one lookup allows and the other doesn't.
import ./journey { Journey }
import ./minimum_times { MinimumTimes }
import ./old_lookup { OldTable, gave_first_matches, is_first_match }
import ./row { Minutes, Row }
import ./timetable { Flight, InTimeOrder, Timetable }

pub type Effect = now_possible | now_too_tight

// The flights are positions in the timetable, and `gap` is the minutes from one to the other.
pub data Change {
  effect: Effect,
  arrival_at: Size,
  departure_at: Size,
  gap: Int,
  old_row: read Row,
  new_row: read Row,
}

pub fn is_allowed(gap: Int, required: Minutes) -> Bool { gap >= required }

pub fn effect_of(gap: Int, old_minutes: Minutes, new_minutes: Minutes) -> Effect? {
  claim (result == :now_possible) == (new_minutes <= gap < old_minutes)
  claim (result == :now_too_tight) == (old_minutes <= gap < new_minutes)

  match (is_allowed(gap, old_minutes), is_allowed(gap, new_minutes)) {
    (false, true) => :now_possible
    (true, false) => :now_too_tight
    (true, true) | (false, false) => none
  }
}

pub fn journey_of(arrival: Flight, departure: Flight) -> Journey {
  Journey { day: arrival.local.date.day_number(), arrival: arrival.leg, departure: departure.leg }
}

// Returns the start and end of the departures that are worth looking up. Those before them leave
// too soon for any of the rows, and those after them leave enough time for all.
fn in_doubt(rows: [Row], arrival: Flight, departures: InTimeOrder) -> (Size, Size) {
  require not rows.is_empty()

  claim every at, departure in departures {
    every row in rows {
      if at < result.0 {
        departure.at - arrival.at < row.minutes
      } else if at >= result.1 {
        departure.at - arrival.at >= row.minutes
      }
    }
  }

  minutes = rows.map(row => row.minutes)
  shortest = minutes.min() else panic("there's a row")
  longest = minutes.max() else panic("there's a row")
  (
    departures.partition_point(departure => not is_allowed(departure.at - arrival.at, shortest)),
    departures.partition_point(departure => not is_allowed(departure.at - arrival.at, longest)),
  )
}

spec fn connection(arrival: Flight, departure: Flight) -> Journey {
  Journey { day: arrival.local.date.day_number(), arrival: arrival.leg, departure: departure.leg }
}

// One lookup allows the connection and the other doesn't, going by the whole table.
spec fn changes(times: MinimumTimes, arrival: Flight, departure: Flight) -> Bool {
  (journey, gap) = (connection(arrival, departure), departure.at - arrival.at)
  any old_at in 0..times.rows.size {
    is_first_match(times.rows, old_at, journey)
      and (gap >= times.rows[old_at].minutes) != (gap >= times.rows[times.find(journey)].minutes)
  }
}

spec fn is_real(times: MinimumTimes, timetable: Timetable, change: Change) -> Bool {
  arrival = timetable.arrivals.get(change.arrival_at) else return false
  departure = timetable.departures.get(change.departure_at) else return false
  journey = connection(arrival, departure)
  new_row = times.rows[times.find(journey)]
  change.gap == departure.at - arrival.at
    and (any at, row in times.rows {
      is_first_match(times.rows, at, journey) and change.old_row == row
    })
    and change.new_row.name == new_row.name
    and change.new_row.minutes == new_row.minutes
    and match change.effect {
      :now_possible => new_row.minutes <= change.gap < change.old_row.minutes
      :now_too_tight => change.old_row.minutes <= change.gap < new_row.minutes
    }
}

// Of the connections from this arrival to the departures before `end`, each one that changes has
// been passed on.
spec fn none_missed(times: MinimumTimes, timetable: Timetable, arrival_at: Int, end: Int) -> Bool {
  arrival = timetable.arrivals.get(arrival_at)
  every departure_at, departure in timetable.departures {
    if departure_at < end and arrival is some(flight) and changes(times, flight, departure) {
      not gave_first_matches(times.rows) or any pass_on(change, _) returned _ {
        change.arrival_at == arrival_at and change.departure_at == departure_at
      }
    }
  }
}

spec fn all_came_before(arrival_at: Int, departure_at: Int) -> Bool {
  every pass_on(change, _) returned _ {
    change.arrival_at < arrival_at
      or (change.arrival_at == arrival_at and change.departure_at < departure_at)
  }
}

// A claim can't name a closure's calls, so `each_change` makes all of them through this.
fn pass_on(change: Change, handle: fn(Change)) { handle(change) }

// Passes each change to `handle`, in the timetable's order of arrivals and then of departures.
pub fn each_change(times: MinimumTimes, timetable: Timetable, handle: fn(Change)) {
  // With any other rows, `gave_first_matches` could be false, and the claims below would be empty.
  claim before OldTable.load(rows) { rows == times.rows }

  claim before pass_on(change, _) {
    if gave_first_matches(times.rows) { is_real(times, timetable, change) }
  }

  // They come in order, so none comes twice.
  claim before pass_on(change, _) { all_came_before(change.arrival_at, change.departure_at) }

  claim every at in 0..timetable.arrivals.size {
    none_missed(times, timetable, at, timetable.departures.size)
  }

  old_table = OldTable.load(times.rows)
  for arrival_at, arrival in timetable.arrivals {
    invariant all_came_before(arrival_at, 0)
    invariant every done in 0..arrival_at {
      none_missed(times, timetable, done, timetable.departures.size)
    }

    relevant = times.for_arrival(arrival.local.date.day_number(), arrival.leg)
    (start, end) = in_doubt(relevant.rows, arrival, timetable.departures)
    for departure_at in start..end {
      invariant all_came_before(arrival_at, departure_at)
      invariant none_missed(times, timetable, arrival_at, departure_at)
      invariant every done in 0..arrival_at {
        none_missed(times, timetable, done, timetable.departures.size)
      }

      departure = timetable.departures[departure_at]
      journey = journey_of(arrival, departure)
      old_row = times.rows[old_table.find(journey)]
      new_row = relevant.rows[relevant.find(journey)]
      gap = departure.at - arrival.at
      if effect_of(gap, old_row.minutes, new_row.minutes) is some(effect) {
        pass_on(Change { effect, arrival_at, departure_at, gap, old_row, new_row }, handle)
      }
    }
  }
}
