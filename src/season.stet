// Gathers a season's changes by their rows' names and times, and then by the flights that recur.
import time { DayNumber, TimeOfDay }
import ./compare { Change, Effect }
import ./journey { Leg }
import ./minimum_times { MinimumTimes }
import ./row { Minutes }
import ./timetable { Timetable }

// A connection without its date. The gap can differ between the same clock times, as when the
// clocks change.
pub data Recurring {
  arrival: Leg,
  departure: Leg,
  arrives: TimeOfDay,
  departs: TimeOfDay,
  gap: Int,
}

// What's said of every connection in a group. The names aren't enough, since rows that share one
// may give different times.
pub data Heading {
  effect: Effect,
  old_name: Text,
  new_name: Text,
  old_minutes: Minutes,
  new_minutes: Minutes,
}

pub data Group { heading: Heading, dates: Map<Recurring, List<DayNumber>> }

// Counts the connections over all dates.
pub fn Group.count(self) -> Int { @dates.map((_, days) => days.size).sum() }

type Groups = Map<Heading, Map<Recurring, List<DayNumber>>>

spec fn dates_of(groups: Groups, heading: Heading, recurring: Recurring) -> [DayNumber] {
  dates = groups.get(heading) else return []
  dates.get(recurring) else []
}

spec fn is_one_of(
  change: Change,
  timetable: Timetable,
  heading: Heading,
  recurring: Recurring,
) -> Bool {
  arrival = timetable.arrivals.get(change.arrival_at) else return false
  departure = timetable.departures.get(change.departure_at) else return false
  heading.effect == change.effect
    and heading.old_name == change.old_row.name
    and heading.new_name == change.new_row.name
    and heading.old_minutes == change.old_row.minutes
    and heading.new_minutes == change.new_row.minutes
    and recurring.arrival == arrival.leg
    and recurring.departure == departure.leg
    and recurring.arrives == arrival.local.time
    and recurring.departs == departure.local.time
    and recurring.gap == change.gap
}

fn add(edit groups: Groups, change: Change, timetable: Timetable) {
  // The change's own recurring connection gets the date of its arrival, and no other gets any.
  claim every heading: Heading, each: Recurring {
    dates_of(groups, heading, each)
      == dates_of(old groups, heading, each)
        + if is_one_of(change, timetable, heading, each) {
          [timetable.arrivals[change.arrival_at].local.date.day_number()]
        } else {
          []
        }
  }

  arrival = timetable.arrivals[change.arrival_at]
  departure = timetable.departures[change.departure_at]
  recurring = Recurring {
    arrival: arrival.leg,
    departure: departure.leg,
    arrives: arrival.local.time,
    departs: departure.local.time,
    gap: change.gap,
  }

  heading = Heading {
    effect: change.effect,
    old_name: change.old_row.name,
    new_name: change.new_row.name,
    old_minutes: change.old_row.minutes,
    new_minutes: change.new_row.minutes,
  }

  edit dates = groups.get_or_insert_by(heading, () => Map())
  dates.get_or_insert(recurring, []).push(arrival.local.date.day_number())
}

pub fn gather(times: MinimumTimes, timetable: Timetable) -> List<Group> {
  var groups: Groups = Map()
  compare.each_change(times, timetable, :once_for_each_row, change => {
    add(edit groups, change, timetable)
  })

  var gathered = List<Group>()
  for (heading, dates) in take groups.into_list() { gathered.push(Group { heading, dates }) }
  gathered
}
