// Finds the first row that covers a connection, for a whole group of departures at once. On the
// table as it's written that's the old lookup's row, and on `best_first` it's the new lookup's.
import time { DayNumber }
import ./departure_index { DepartureGroup, are_covering }
import ./journey { Journey, Leg }
import ./row { Minutes, Row, Side, is_first_match }

// `side_of` has the position in `sides` of what each row asks of a departure.
pub type Matcher {
  pub readonly rows: [Row],
  pub readonly sides: [Side],
  side_of: List<Size>,
  standard_at: Size,
}
  claim @standard_at < @rows.size and @rows[@standard_at].is_standard()
  claim @side_of.size == @rows.size and every at, side_at in @side_of {
    side_at < @sides.size and @sides[side_at] == @rows[at].departure
  }

// The rows that can still be the first match, once the arrival is known. For each of the matcher's
// sides, `first_by_side` has the position of the first row that asks it of a departure and covers
// the arrival, or that of the standard row if it comes sooner.
pub type Candidates {
  pub readonly matcher: read Matcher,
  pub readonly day: DayNumber,
  pub readonly arrival: Leg,
  first_by_side: List<Size>,
}
  claim @matcher.are_first(@first_by_side, @day, @arrival)

spec fn Matcher.are_first(self, first_by_side: [Size], day: DayNumber, arrival: Leg) -> Bool {
  first_by_side.size == @sides.size
    and (every side_at, at in first_by_side {
      at == @standard_at
        or (at < @standard_at
          and @side_of[at] == side_at
          and @rows[at].covers_arrival(day, arrival))
    })
    and every at in 0..@standard_at {
      if @rows[at].covers_arrival(day, arrival) { first_by_side[@side_of[at]] <= at }
    }
}

// One of the rows has to be a standard row, and `sides` needs what each row asks of a departure.
pub fn Matcher.new(rows: [Row], sides: [Side]) -> Matcher {
  claim result.rows == rows and result.sides == sides

  var positions = Map<Side, Size>(), side_of = List<Size>()
  for at, side in sides {
    invariant every known, position in positions { sides.get(position) == known }

    positions[side] = at
  }

  for row in rows { side_of.push(positions[row.departure]) }
  standard_at = rows.find_where(row => row.is_standard()) else panic("there's a standard row")
  Matcher { rows, sides, side_of, standard_at }
}

pub fn Matcher.after(self, day: DayNumber, arrival: Leg) -> Candidates {
  claim result.matcher == self and result.day == day and result.arrival == arrival

  var first_by_side = List.filled(@sides.size, @standard_at)
  for at in reverse 0..@standard_at {
    if @rows[at].covers_arrival(day, arrival) { first_by_side[@side_of[at]] = at }
  }

  Candidates { matcher: self, day, arrival, first_by_side }
}

pub spec fn Candidates.is_first(self, at: Int, departure: Leg) -> Bool {
  is_first_match(@matcher.rows, at, Journey { day: @day, arrival: @arrival, departure })
}

// Returns the position of the first row that covers the connections to this group.
pub fn Candidates.first_match(self, group: DepartureGroup) -> Size {
  claim every departure: Leg {
    if are_covering(group.side_positions, @matcher.sides, departure) {
      @is_first(result, departure)
    }
  }

  var first = @matcher.standard_at
  for done, side_at in group.side_positions {
    invariant every earlier in group.side_positions[..done] {
      earlier < @first_by_side.size and first <= @first_by_side[earlier]
    }

    invariant first == @matcher.standard_at
      or any earlier in group.side_positions[..done] { first == @first_by_side[earlier] }

    first = min(first, @first_by_side[side_at])
  }

  first
}

// Returns the time that the first matching row gives the connections to this group.
pub fn Candidates.minutes_to(self, group: DepartureGroup) -> Minutes {
  @matcher.rows[@first_match(group)].minutes
}

// Returns a time that no departure's first row exceeds.
pub fn Candidates.longest(self) -> Minutes {
  claim every departure: Leg, at: Int {
    if @is_first(at, departure) { @matcher.rows[at].minutes <= result }
  }

  var longest = @matcher.rows[@matcher.standard_at].minutes
  for at in @first_by_side { longest = max(longest, @matcher.rows[at].minutes) }
  longest
}
