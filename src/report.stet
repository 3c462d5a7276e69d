// Words the answer to each command.
import time { TimeOfDay }
import ./compare { Change, Effect }
import ./concealed
import ./journey { Journey, Leg }
import ./minimum_times { MinimumTimes }
import ./old_lookup { OldTable }
import ./period
import ./row { Minutes, Row, Side, Span }
import ./season { Group, Heading, Recurring }
import ./ties
import ./timetable { Instant, Timetable, clock }
import ./unmatched { Kind, Unmatched }

fn named_time(minutes: Minutes, name: Str) -> Text { "{minutes} min ({name})" }

fn time_of(row: Row) -> Text { named_time(row.minutes, row.name) }

pub fn lookup(times: MinimumTimes, journey: Journey) -> Text {
  old_row = times.rows[OldTable.load(times.rows).find(journey)]
  new_row = times.rows[times.find(journey)]
  var text = "old: {time_of(old_row)}\nnew: {time_of(new_row)}\n"
  for row in ties.find_on(times, journey) {
    text.add("tie: {time_of(row)} is equally specific, but the longer time applies\n")
  }

  text
}

fn section(title: Str, lines: [Text]) -> Text {
  var text = "{title}: {lines.size}\n"
  for line in lines { text.add("  {line}\n") }
  text
}

fn side_order(side: Side) -> (Str, Str, Span) {
  (side.terminal else "", side.airline else "", side.flights)
}

fn tie_section(times: MinimumTimes) -> Text {
  // Sorting the rows by all their cells gives the same examples however the table is shuffled.
  rows = times.rows.sorted_by(row => {
    (row.name[..], side_order(row.arrival), side_order(row.departure), row.days, row.minutes)
  })

  var found = ties.find_all(MinimumTimes { rows, order: times.order }).map(tie => {
    pair = "{time_of(rows[tie.longer_at])} over {time_of(rows[tie.shorter_at])}"
    line = if tie.example is some(journey) {
      "{pair}, as on {journey}"
    } else {
      "{pair}, but other rows apply wherever they overlap"
    }

    (rows[tie.longer_at].name[..], rows[tie.shorter_at].name[..], line)
  })

  found.sort()
  section("Equally specific rows that disagree", found.map(((_, _, line)) => line))
}

// Each example is put through the C code, so the old time that's printed is really its answer.
pub fn journeys(times: MinimumTimes) -> Text {
  old_table = OldTable.load(times.rows)
  examples = concealed.find_all(times).map(example => {
    old_row = times.rows[old_table.find(example.journey)]
    "{example.journey}: old {time_of(old_row)}, new {time_of(times.rows[example.new_at])}"
  })

  section("Concealed by the old order", examples) + tie_section(times)
}

fn describe_stay(arrives: TimeOfDay, departs: TimeOfDay, gap: Int) -> Text {
  "{clock(arrives)} to {clock(departs)} ({gap} min)"
}

// A connection's line, and the times of its arrival and its departure.
data Listed { when: (Instant, Instant), line: Text }

fn describe(change: Change, timetable: Timetable) -> Listed {
  arrival = timetable.arrivals[change.arrival_at]
  departure = timetable.departures[change.departure_at]
  journey = compare.journey_of(arrival, departure)
  stay = describe_stay(arrival.local.time, departure.local.time, change.gap)
  line = "{journey}, {stay}: old {time_of(change.old_row)}, new {time_of(change.new_row)}"
  Listed { when: (arrival.at, departure.at), line }
}

// `each_change` finishes with one arrival before the next, even if both land in the same minute.
fn in_time_order(take listed: List<Listed>) -> List<Text> {
  listed.sort_by(each => each.when)
  var lines = List<Text>()
  for each in take listed { lines.push(take each.line) }
  lines
}

fn describe_unmatched(kind: Kind, found: Unmatched) -> Text {
  code = "{kind.name} {found.code}"
  match found.mismatch {
    :only_in_table => "{code} is only in the table"
    :only_in_timetable => "{code} is only in the timetable"
    :only_in_table_for(direction) => "{direction.name} {code} is only in the table"
  }
}

fn code_section(times: MinimumTimes, timetable: Timetable) -> Text {
  var lines = List<Text>()
  for kind in Kind.all {
    for found in unmatched.find_all(times.rows, timetable, kind) {
      lines.push(describe_unmatched(kind, found))
    }
  }

  if lines.is_empty() { "" } else { section("Codes that only one file has", lines) }
}

pub fn comparison(times: MinimumTimes, timetable: Timetable) -> Text {
  var possible = List<Listed>(), too_tight = List<Listed>()
  compare.each_change(times, timetable, :for_each_connection, change => match change.effect {
    :now_possible => possible.push(describe(change, timetable))
    :now_too_tight => too_tight.push(describe(change, timetable))
  })

  code_section(times, timetable)
    + section("Now possible", in_time_order(possible))
    + section("Now too tight", in_time_order(too_tight))
    + tie_section(times)
}

fn leg_order(leg: Leg) -> (Str, Int, Str) { (leg.airline, leg.number, leg.terminal) }

fn recurring_order(
  each: Recurring,
) -> ((Str, Int, Str), (Str, Int, Str), TimeOfDay, TimeOfDay, Int) {
  (leg_order(each.arrival), leg_order(each.departure), each.arrives, each.departs, each.gap)
}

fn describe_group(group: Group) -> Text {
  old_time = named_time(group.heading.old_minutes, group.heading.old_name)
  new_time = named_time(group.heading.new_minutes, group.heading.new_name)
  var text = "  old {old_time}, new {new_time}: {group.count()}\n"

  // Sorting positions saves copying the connections, of which there may be millions.
  var positions = List.filled_by(group.dates.size, at => at)
  positions.sort_by(at => recurring_order(group.dates.key_at(at)))
  for at in positions {
    each = group.dates.key_at(at)
    stay = describe_stay(each.arrives, each.departs, each.gap)

    // Dates are all as wide, so these sort by value.
    for dates in period.from_dates(group.dates.value_at(at)).map(found => "{found}").sorted() {
      text.add("    {each.arrival} {each.departure}, {stay}: {dates}\n")
    }
  }

  text
}

fn gathered_section(title: Str, groups: [Group], effect: Effect) -> Text {
  var count = 0, text = ""
  for group in groups {
    if group.heading.effect != effect { continue }
    count += group.count()
    text.add(describe_group(group))
  }

  "{title}: {count}\n{text}"
}

fn heading_order(heading: Heading) -> (Str, Str, Int, Int) {
  (heading.old_name, heading.new_name, heading.old_minutes, heading.new_minutes)
}

pub fn season_comparison(times: MinimumTimes, timetable: Timetable) -> Text {
  var groups = season.gather(times, timetable)
  groups.sort_by(group => (-group.count(), heading_order(group.heading)))
  code_section(times, timetable)
    + gathered_section("Now possible", groups, :now_possible)
    + gathered_section("Now too tight", groups, :now_too_tight)
    + tie_section(times)
}
