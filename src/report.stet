// Words the answer to each command.
import ./journey { Journey }
import ./minimum_times { MinimumTimes }
import ./old_lookup { OldTable }
import ./row { Row }

fn time_of(row: Row) -> Text { "{row.minutes} min ({row.name})" }

pub fn lookup(times: MinimumTimes, journey: Journey) -> Text {
  old_row = times.rows[OldTable.load(times.rows).find(journey)]
  new_row = times.rows[times.find(journey)]
  var text = "old: {time_of(old_row)}\nnew: {time_of(new_row)}\n"
  tied = times.rows.filter(row => row.covers(journey) and times.disagree(row, new_row))
  for row in tied.sorted_by(row => row.name[..]) {
    text.add("tie: {time_of(row)} is equally specific, but the longer time applies\n")
  }

  text
}
