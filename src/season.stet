// Gathers a season's changes by the rows behind them, and then by the flights that recur.
import time { DayNumber, TimeOfDay }
import ./compare { Change, Effect }
import ./journey { Leg }
import ./minimum_times { MinimumTimes }
import ./old_answers { OldAnswers }
import ./old_lookup { OldLookup }
import ./row { Row }
import ./timetable { Timetable }

// A connection without its date. The gap can differ between the same clock times, as when the
// clocks change.
pub data Recurring {
  arrival: Leg,
  departure: Leg,
  arrives: TimeOfDay,
  departs: TimeOfDay,
  gap: Int,
}

// The connections that go from one row to another, which all change in the same way.
pub data Group {
  effect: Effect,
  old_row: Row,
  new_row: Row,
  dates: Map<Recurring, List<DayNumber>>,
}

// Counts the connections over all dates.
pub fn Group.count(self) -> Int { @dates.map((_, days) => days.size).sum() }

// The key is the old row's name and the new row's, since no two rows have the same one.
type Groups = Map<(Text, Text), Group>

spec fn dates_of(groups: Groups, names: (Text, Text), recurring: Recurring) -> [DayNumber] {
  group = groups.get(names) else return []
  group.dates.get(recurring) else []
}

spec fn is_one_of(
  change: Change,
  timetable: Timetable,
  names: (Text, Text),
  recurring: Recurring,
) -> Bool {
  arrival = timetable.arrivals.get(change.arrival_at) else return false
  departure = timetable.departures.get(change.departure_at) else return false
  names.0 == change.old_row.name
    and names.1 == change.new_row.name
    and recurring.arrival == arrival.leg
    and recurring.departure == departure.leg
    and recurring.arrives == arrival.local.time
    and recurring.departs == departure.local.time
    and recurring.gap == change.gap
}

fn add(edit groups: Groups, change: Change, timetable: Timetable) {
  // The change's own recurring connection gets the date of its arrival, and no other gets any.
  claim every names: (Text, Text), each: Recurring {
    dates_of(groups, names, each)
      == dates_of(old groups, names, each)
        + if is_one_of(change, timetable, names, each) {
          [timetable.arrivals[change.arrival_at].local.date.day_number()]
        } else {
          []
        }
  }

  arrival = timetable.arrivals[change.arrival_at]
  departure = timetable.departures[change.departure_at]
  recurring = Recurring {
    arrival: arrival.leg,
    departure: departure.leg,
    arrives: arrival.local.time,
    departs: departure.local.time,
    gap: change.gap,
  }

  edit group = groups.get_or_insert_by((change.old_row.name, change.new_row.name), () => {
    Group { effect: change.effect, old_row: change.old_row, new_row: change.new_row, dates: Map() }
  })

  group.dates.get_or_insert(recurring, []).push(arrival.local.date.day_number())
}

pub fn gather(times: MinimumTimes, timetable: Timetable) -> List<Group> {
  var groups: Groups = Map()
  with OldLookup = OldAnswers(times.rows) {
    compare.each_change(times, timetable, change => add(edit groups, change, timetable))
  }

  groups.values()
}
