// The new lookup, in which a row's place in the table doesn't matter.
import ./journey { Journey, Leg }
import ./precedence { Precedence, equally_specific, refines }
import ./row { Row, is_first_match, is_renamed }

// The rows are in the order of the airport's file, which only the old lookup cares about.
pub data MinimumTimes { rows: List<Row>, order: Precedence }
  where rows.any(row => row.is_standard())

// Whether `a` applies in place of `b` where both cover a journey. Names only choose between rows
// that give the same time, so that even the row that's shown doesn't depend on the table's order.
pub fn MinimumTimes.beats(self, a: Row, b: Row) -> Bool {
  (rank_a, rank_b) = (@order.rank(a), @order.rank(b))
  if rank_a != rank_b { return rank_a > rank_b }
  if a.minutes != b.minutes { return a.minutes > b.minutes }
  a.name < b.name
}

// The row at this position covers the journey, and no row that covers it is better.
pub spec fn MinimumTimes.applies(self, at: Int, journey: Journey) -> Bool {
  0 <= at < @rows.size and @rows[at].covers(journey) and every row in @rows {
    if row.covers(journey) { not @beats(row, @rows[at]) }
  }
}

// Returns the position of the row that applies to the journey.
pub fn MinimumTimes.find(self, journey: Journey) -> Size {
  claim @applies(result, journey)

  // No journey is left without a time.
  claim never panics

  var best =
    @rows.find_where(row => row.covers(journey)) else panic("the standard row covers every journey")

  for at in best + 1..@rows.size {
    if @rows[at].covers(journey) and @beats(@rows[at], @rows[best]) { best = at }
  }

  best
}

// Returns the rows in an order in which the first to cover a journey is the one that applies.
pub fn MinimumTimes.best_first(self) -> List<Row> {
  claim every row: Row { result.has(row) == @rows.has(row) }
  claim every later in 0..result.size {
    every at in 0..later { not @beats(result[later], result[at]) }
  }

  @rows.sorted_by(row => (-@order.rank(row), -row.minutes, row.name[..]))
}

// Whether the rows are equally specific and give different times.
pub fn MinimumTimes.disagree(self, a: Row, b: Row) -> Bool {
  claim result == (equally_specific(a, b) and a.minutes != b.minutes)

  proof precedence.rank_follows_the_order(@order, a, b)
  a.minutes != b.minutes and @order.rank(a) == @order.rank(b)
}

pub proof fn the_most_specific_row_applies(times: MinimumTimes, journey: Journey, other: Row) {
  require times.rows.has(other) and other.covers(journey)

  claim not times.order.prefers(other, times.rows[times.find(journey)])

  // Whatever order is declared, an exception is never buried under a more general row.
  claim not refines(other, times.rows[times.find(journey)])

  // Nobody is given less time than an equally specific row asks for.
  claim if equally_specific(other, times.rows[times.find(journey)]) {
    times.rows[times.find(journey)].minutes >= other.minutes
  }

  precedence.rank_follows_the_order(times.order, other, times.rows[times.find(journey)])
}

pub proof fn shuffling_changes_nothing(a: MinimumTimes, b: MinimumTimes, journey: Journey) {
  require is_permutation(a.rows, b.rows) and a.order == b.order

  claim a.rows[a.find(journey)].minutes == b.rows[b.find(journey)].minutes
  claim a.rows[a.find(journey)].name == b.rows[b.find(journey)].name
}

pub proof fn renaming_changes_no_minutes(a: MinimumTimes, b: MinimumTimes, journey: Journey) {
  require is_renamed(a.rows, b.rows) and a.order == b.order

  claim a.rows[a.find(journey)].minutes == b.rows[b.find(journey)].minutes
}

pub proof fn the_first_of_the_best_applies(
  times: MinimumTimes,
  ranked: [Row],
  at: Int,
  journey: Journey,
) {
  require ranked == times.best_first() and is_first_match(ranked, at, journey)

  claim ranked[at].minutes == times.rows[times.find(journey)].minutes
  claim ranked[at].name == times.rows[times.find(journey)].name
}
