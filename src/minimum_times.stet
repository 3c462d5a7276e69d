// The new lookup, in which a row's place in the table doesn't matter.
import time { DayNumber }
import ./journey { Journey, Leg }
import ./precedence { Precedence, equally_specific, refines }
import ./row { Row, is_renamed }

// The rows are in the order of the airport's file, which only the old lookup cares about.
pub data MinimumTimes { rows: List<Row>, order: Precedence }
  where rows.any(row => row.is_standard())

// Whether `a` applies in place of `b` where both cover a journey. Names only choose between rows
// that give the same time, so that even the row that's shown doesn't depend on the table's order.
pub fn MinimumTimes.beats(self, a: Row, b: Row) -> Bool {
  (rank_a, rank_b) = (@order.rank(a), @order.rank(b))
  if rank_a != rank_b { return rank_a > rank_b }
  if a.minutes != b.minutes { return a.minutes > b.minutes }
  a.name < b.name
}

// The row at this position covers the journey, and no row that covers it is better.
pub spec fn MinimumTimes.applies(self, at: Int, journey: Journey) -> Bool {
  0 <= at < @rows.size and @rows[at].covers(journey) and every row in @rows {
    if row.covers(journey) { not @beats(row, @rows[at]) }
  }
}

// Returns the position of the row that applies to the journey.
pub fn MinimumTimes.find(self, journey: Journey) -> Size {
  claim @applies(result, journey)

  // No journey is left without a time.
  claim never panics

  var best =
    @rows.find_where(row => row.covers(journey)) else panic("the standard row covers every journey")

  for at in best + 1..@rows.size {
    if @rows[at].covers(journey) and @beats(@rows[at], @rows[best]) { best = at }
  }

  best
}

// Keeps just the rows that can apply after this arrival, so that its connections are quick to look
// up.
pub fn MinimumTimes.for_arrival(self, day: DayNumber, arrival: Leg) -> MinimumTimes {
  claim result.order == @order and every row in result.rows { @rows.has(row) }
  claim every row in @rows {
    if row.covers_arrival(day, arrival) { result.rows.has(row) }
  }

  MinimumTimes { rows: @rows.filter(row => row.covers_arrival(day, arrival)), order: @order }
}

// Whether the rows are equally specific and give different times.
pub fn MinimumTimes.disagree(self, a: Row, b: Row) -> Bool {
  claim result == (equally_specific(a, b) and a.minutes != b.minutes)

  proof precedence.rank_follows_the_order(@order, a, b)
  a.minutes != b.minutes and @order.rank(a) == @order.rank(b)
}

pub proof fn the_most_specific_row_applies(times: MinimumTimes, journey: Journey, other: Row) {
  require times.rows.has(other) and other.covers(journey)

  claim not times.order.prefers(other, times.rows[times.find(journey)])

  // Whatever order is declared, an exception is never buried under a more general row.
  claim not refines(other, times.rows[times.find(journey)])

  // Nobody is given less time than an equally specific row asks for.
  claim if equally_specific(other, times.rows[times.find(journey)]) {
    times.rows[times.find(journey)].minutes >= other.minutes
  }

  precedence.rank_follows_the_order(times.order, other, times.rows[times.find(journey)])
}

pub proof fn shuffling_changes_nothing(a: MinimumTimes, b: MinimumTimes, journey: Journey) {
  require is_permutation(a.rows, b.rows) and a.order == b.order

  claim a.rows[a.find(journey)].minutes == b.rows[b.find(journey)].minutes
  claim a.rows[a.find(journey)].name == b.rows[b.find(journey)].name
}

pub proof fn renaming_changes_no_minutes(a: MinimumTimes, b: MinimumTimes, journey: Journey) {
  require is_renamed(a.rows, b.rows) and a.order == b.order

  claim a.rows[a.find(journey)].minutes == b.rows[b.find(journey)].minutes
}

pub proof fn for_arrival_changes_nothing(times: MinimumTimes, few: MinimumTimes, journey: Journey) {
  require few == times.for_arrival(journey.day, journey.arrival)

  claim few.rows[few.find(journey)].minutes == times.rows[times.find(journey)].minutes
  claim few.rows[few.find(journey)].name == times.rows[times.find(journey)].name
}
