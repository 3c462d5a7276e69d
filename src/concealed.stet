// Finds the exceptions that the old order concealed, with a journey that shows each.
import ./journey { Code, Journey }
import ./minimum_times { MinimumTimes }
import ./overlap { mentions, rows_overlap }

// On `journey`, the old lookup stops at one row, though another applies and gives a different time.
pub data Concealed { old_at: Size, new_at: Size, journey: Journey }

spec fn conceals(times: MinimumTimes, old_at: Int, new_at: Int, journey: Journey) -> Bool {
  0 <= old_at < times.rows.size
    and times.rows[old_at].covers(journey)
    and every earlier in 0..old_at { not times.rows[earlier].covers(journey) }
    and times.applies(new_at, journey)
    and times.rows[old_at].minutes != times.rows[new_at].minutes
}

spec fn all_real(times: MinimumTimes, examples: [Concealed]) -> Bool {
  every example in examples {
    conceals(times, example.old_at, example.new_at, example.journey)
  }
}

spec fn lists(examples: [Concealed], old_at: Int, new_at: Int) -> Bool {
  any example in examples { example.old_at == old_at and example.new_at == new_at }
}

// They're in the table's order, so no pair of rows comes twice.
spec fn in_order(examples: [Concealed]) -> Bool {
  every at in 1..examples.size {
    (examples[at - 1].new_at, examples[at - 1].old_at) < (examples[at].new_at, examples[at].old_at)
  }
}

// Returns one example for each exception and each row that concealed it.
pub fn find_all(times: MinimumTimes) -> List<Concealed> {
  claim all_real(times, result) and in_order(result)
  claim every old_at: Int, new_at: Int, journey: Journey {
    if conceals(times, old_at, new_at, journey) { lists(result, old_at, new_at) }
  }

  spare = overlap.spare_code(times.rows)
  var examples = List<Concealed>()
  for new_at in 0..times.rows.size {
    invariant every example in examples { example.new_at < new_at }
    invariant every old_at: Int, done: Int, journey: Journey {
      if done < new_at and conceals(times, old_at, done, journey) { lists(examples, old_at, done) }
    }

    examples.append(find_for(times, new_at, spare))
  }

  examples
}

fn find_for(times: MinimumTimes, new_at: Size, spare: Code) -> List<Concealed> {
  proved require new_at < times.rows.size and every row in times.rows { not mentions(row, spare) }

  claim all_real(times, result) and in_order(result)
  claim every example in result { example.new_at == new_at }
  claim every old_at: Int, journey: Journey {
    if conceals(times, old_at, new_at, journey) { lists(result, old_at, new_at) }
  }

  nearby = overlap.neighbors(times.rows, times.rows[new_at])
  var examples = List<Concealed>()
  for done, old_at in nearby {
    // The rows that are left all come later, so adding an example keeps the order.
    invariant every example in examples {
      every step in done..nearby.size { example.old_at < nearby[step] }
    }

    invariant every step in 0..done {
      every journey: Journey {
        if conceals(times, nearby[step], new_at, journey) { lists(examples, nearby[step], new_at) }
      }
    }

    if find_example(times, old_at, new_at, nearby, spare) is some(journey) {
      examples.push(Concealed { old_at, new_at, journey })
    }
  }

  examples
}

// `nearby` has the rows that overlap the one at `new_at`, since no others can get in the way.
fn find_example(
  times: MinimumTimes,
  old_at: Size,
  new_at: Size,
  nearby: [Size],
  spare: Code,
) -> Journey? {
  proved require new_at < times.rows.size and nearby.has(old_at)
  proved require every at in nearby {
    at < times.rows.size and rows_overlap(times.rows[at], times.rows[new_at])
  }

  proved require every at in 0..times.rows.size {
    if rows_overlap(times.rows[at], times.rows[new_at]) { nearby.has(at) }
  }

  proved require every row in times.rows { not mentions(row, spare) }

  claim if result is some(journey) { conceals(times, old_at, new_at, journey) }
  claim if result is none {
    every journey: Journey { not conceals(times, old_at, new_at, journey) }
  }

  (general, exception) = (times.rows[old_at], times.rows[new_at])
  if old_at >= new_at or general.minutes == exception.minutes or times.beats(general, exception) {
    return none
  }

  rivals = nearby.filter(at => {
    rows_overlap(times.rows[at], general)
      and (at < old_at or times.beats(times.rows[at], exception))
  })

  overlap.journey_in_both(general, exception, rivals.map(at => times.rows[at]), spare)
}
