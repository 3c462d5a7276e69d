// Finds the connections in a timetable that one lookup allows and the other doesn't.
import ./journey { Journey }
import ./minimum_times { MinimumTimes }
import ./old_lookup { OldTable }
import ./row { Minutes, Row }
import ./timetable { Flight, InTimeOrder, Timetable }

pub type Effect = now_possible | now_too_tight

// `gap` is the minutes from the arrival to the departure.
pub data Change {
  effect: Effect,
  arrival: read Flight,
  departure: read Flight,
  gap: Int,
  old_row: read Row,
  new_row: read Row,
}

pub fn is_allowed(gap: Int, required: Minutes) -> Bool { gap >= required }

pub fn effect_of(gap: Int, old_minutes: Minutes, new_minutes: Minutes) -> Effect? {
  claim (result == :now_possible) == (new_minutes <= gap < old_minutes)
  claim (result == :now_too_tight) == (old_minutes <= gap < new_minutes)

  match (is_allowed(gap, old_minutes), is_allowed(gap, new_minutes)) {
    (false, true) => :now_possible
    (true, false) => :now_too_tight
    (true, true) | (false, false) => none
  }
}

pub fn journey_of(arrival: Flight, departure: Flight) -> Journey {
  Journey { day: arrival.local.date.day_number(), arrival: arrival.leg, departure: departure.leg }
}

// Returns the start and end of the departures that are worth looking up. Those before them leave
// too soon for any of the rows, and those after them leave enough time for all.
fn in_doubt(rows: [Row], arrival: Flight, departures: InTimeOrder) -> (Size, Size) {
  require not rows.is_empty()

  claim every at, departure in departures {
    every row in rows {
      if at < result.0 {
        departure.at - arrival.at < row.minutes
      } else if at >= result.1 {
        departure.at - arrival.at >= row.minutes
      }
    }
  }

  minutes = rows.map(row => row.minutes)
  shortest = minutes.min() else panic("there's a row")
  longest = minutes.max() else panic("there's a row")
  (
    departures.partition_point(departure => not is_allowed(departure.at - arrival.at, shortest)),
    departures.partition_point(departure => not is_allowed(departure.at - arrival.at, longest)),
  )
}

// Passes each change to `handle`, in order of arrival and then of departure.
pub fn each_change(times: MinimumTimes, timetable: Timetable, handle: fn(Change)) {
  old_table = OldTable.load(times.rows)
  for arrival in timetable.arrivals {
    relevant = times.for_arrival(arrival.local.date.day_number(), arrival.leg)
    (start, end) = in_doubt(relevant.rows, arrival, timetable.departures)
    for departure in timetable.departures[start..end] {
      journey = journey_of(arrival, departure)
      old_row = times.rows[old_table.find(journey)]
      new_row = relevant.rows[relevant.find(journey)]
      gap = departure.at - arrival.at
      if effect_of(gap, old_row.minutes, new_row.minutes) is some(effect) {
        handle(Change { effect, arrival, departure, gap, old_row, new_row })
      }
    }
  }
}
