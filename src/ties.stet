// Finds the equally specific rows that disagree about some journey.
import ./journey { Code, Journey }
import ./minimum_times { MinimumTimes }
import ./overlap { mentions, share_a_journey }
import ./precedence { equally_specific }
import ./row { Row }

// `example` is a journey that both rows cover, and that gets the longer time. There's none if
// other rows apply to all such journeys.
pub data Tie { longer_at: Size, shorter_at: Size, example: Journey? }

spec fn are_tied(rows: [Row], longer_at: Int, shorter_at: Int) -> Bool {
  0 <= longer_at < rows.size
    and 0 <= shorter_at < rows.size
    and equally_specific(rows[longer_at], rows[shorter_at])
    and rows[longer_at].minutes > rows[shorter_at].minutes
    and share_a_journey(rows[longer_at], rows[shorter_at])
}

// Both rows cover the journey, and the longer one applies to it.
spec fn shows(times: MinimumTimes, longer_at: Int, shorter_at: Int, journey: Journey) -> Bool {
  0 <= shorter_at < times.rows.size
    and times.rows[shorter_at].covers(journey)
    and times.applies(longer_at, journey)
}

spec fn is_real(times: MinimumTimes, tie: Tie) -> Bool {
  are_tied(times.rows, tie.longer_at, tie.shorter_at)
    and if tie.example is some(journey) {
      shows(times, tie.longer_at, tie.shorter_at, journey)
    } else {
      every journey: Journey { not shows(times, tie.longer_at, tie.shorter_at, journey) }
    }
}

spec fn lists(ties: [Tie], longer_at: Int, shorter_at: Int) -> Bool {
  any tie in ties { tie.longer_at == longer_at and tie.shorter_at == shorter_at }
}

// They're in the table's order, so no pair of rows comes twice.
spec fn in_order(ties: [Tie]) -> Bool {
  every at in 1..ties.size {
    (ties[at - 1].longer_at, ties[at - 1].shorter_at) < (ties[at].longer_at, ties[at].shorter_at)
  }
}

spec fn ties_on(row: Row, applied: Row, journey: Journey) -> Bool {
  row.covers(journey) and equally_specific(row, applied) and row.minutes != applied.minutes
}

// Returns the rows that tie with the one that applies to this journey, in order of name. Of those
// that share a name, it keeps just one, which has their longest time.
pub fn find_on(times: MinimumTimes, journey: Journey) -> List<Row> {
  spec applied = times.rows[times.find(journey)]
  claim every row in result { times.rows.has(row) and ties_on(row, applied, journey) }
  claim every row in times.rows {
    if ties_on(row, applied, journey) {
      any kept in result { kept.name == row.name and kept.minutes >= row.minutes }
    }
  }

  claim every at in 1..result.size { result[at - 1].name < result[at].name }

  // Nobody is told that the longer time applies when it doesn't.
  claim every row in result { row.minutes < applied.minutes }

  new_row = times.rows[times.find(journey)]
  var tied = times.rows.filter(row => row.covers(journey) and times.disagree(row, new_row))
  tied.sort_by(row => (row.name[..], -row.minutes))
  tied.dedup_by(row => row.name[..])
  tied
}

pub fn find_all(times: MinimumTimes) -> List<Tie> {
  claim every tie in result { is_real(times, tie) }
  claim in_order(result)
  claim every longer_at: Int, shorter_at: Int {
    if are_tied(times.rows, longer_at, shorter_at) { lists(result, longer_at, shorter_at) }
  }

  spare = overlap.spare_code(times.rows)
  var ties = List<Tie>()
  for longer_at in 0..times.rows.size {
    invariant every tie in ties { tie.longer_at < longer_at }
    invariant every done: Int, shorter_at: Int {
      if done < longer_at and are_tied(times.rows, done, shorter_at) {
        lists(ties, done, shorter_at)
      }
    }

    ties.append(find_for(times, longer_at, spare))
  }

  ties
}

fn find_for(times: MinimumTimes, longer_at: Size, spare: Code) -> List<Tie> {
  proved require longer_at < times.rows.size
    and every row in times.rows { not mentions(row, spare) }

  claim every tie in result { is_real(times, tie) }
  claim in_order(result) and every tie in result { tie.longer_at == longer_at }
  claim every shorter_at: Int {
    if are_tied(times.rows, longer_at, shorter_at) { lists(result, longer_at, shorter_at) }
  }

  longer = times.rows[longer_at]
  nearby = overlap.neighbors(times.rows, longer)
  rivals = nearby.map(at => times.rows[at]).filter(row => times.beats(row, longer))
  var ties = List<Tie>()
  for done, shorter_at in nearby {
    invariant every tie in ties {
      every step in done..nearby.size { tie.shorter_at < nearby[step] }
    }

    // No tie with the rows so far has been missed.
    invariant every at in nearby[..done] {
      if are_tied(times.rows, longer_at, at) { lists(ties, longer_at, at) }
    }

    shorter = times.rows[shorter_at]
    if longer.minutes > shorter.minutes and times.disagree(longer, shorter) {
      example = overlap.journey_in_both(longer, shorter, rivals, spare)

      // The longer row applies just where no rival covers the journey.
      prove every journey: Journey {
        if longer.covers(journey) {
          times.applies(longer_at, journey) == every rival in rivals { not rival.covers(journey) }
        }
      }

      ties.push(Tie { longer_at, shorter_at, example })
    }
  }

  ties
}
