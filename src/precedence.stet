// The declared order of which fields matter most, and how specific it makes each row.
import time { DayNumber }
import ./journey { FlightNumber }
import ./row { Row, all_days, all_flights, number_fits }

pub type Field =
  | arrival_terminal
  | arrival_airline
  | arrival_flights
  | departure_terminal
  | departure_airline
  | departure_flights
  | dates

pub const field_count = 7

// Every field once, starting with the one that matters most.
pub data Precedence { fields: [Field; field_count] }
  where every field in Field.all { fields.has(field) }

spec fn emptied(row: Row, field: Field) -> Row {
  var rest = row
  match field {
    :arrival_terminal => rest.arrival.terminal = none
    :arrival_airline => rest.arrival.airline = none
    :arrival_flights => rest.arrival.flights = all_flights
    :departure_terminal => rest.departure.terminal = none
    :departure_airline => rest.departure.airline = none
    :departure_flights => rest.departure.flights = all_flights
    :dates => rest.days = all_days
  }

  rest
}

// Whether the row asks anything of this field.
pub fn names(row: Row, field: Field) -> Bool {
  claim result == (row != emptied(row, field))

  match field {
    :arrival_terminal => row.arrival.terminal is not none
    :arrival_airline => row.arrival.airline is not none
    :arrival_flights => row.arrival.flights != all_flights
    :departure_terminal => row.departure.terminal is not none
    :departure_airline => row.departure.airline is not none
    :departure_flights => row.departure.flights != all_flights
    :dates => row.days != all_days
  }
}

// A range makes a row more specific just when it leaves out a flight or a day that a journey can
// have, however it's written.
pub proof fn a_range_counts_if_it_leaves_something_out(row: Row) {
  claim names(row, :arrival_flights)
    == any number: FlightNumber { not number_fits(row.arrival.flights, number) }
  claim names(row, :departure_flights)
    == any number: FlightNumber { not number_fits(row.departure.flights, number) }
  claim names(row, :dates) == any day: DayNumber { not number_fits(row.days, day) }
}

// A number that's higher for a more specific row. It has a bit for each field that the row names,
// so one field outweighs all of those after it.
pub fn Precedence.rank(self, row: Row) -> Int {
  claim result == @rank_by_first(field_count, row)

  var rank = 0
  for field in @fields {
    rank = 2 * rank + if names(row, field) { 1 } else { 0 }
  }

  rank
}

spec fn Precedence.rank_by_first(self, count: Int, row: Row) -> Int {
  if not (0 < count <= field_count) { return 0 }
  2 * @rank_by_first(count - 1, row) + if names(row, @fields[count - 1]) { 1 } else { 0 }
}

spec fn Precedence.agree_on_first(self, count: Int, a: Row, b: Row) -> Bool {
  every at in 0..min(count, field_count) { names(a, @fields[at]) == names(b, @fields[at]) }
}

spec fn Precedence.prefers_by_first(self, count: Int, a: Row, b: Row) -> Bool {
  any at in 0..min(count, field_count) {
    names(a, @fields[at]) and not names(b, @fields[at]) and @agree_on_first(at, a, b)
  }
}

// Of the fields that only one of the two rows names, `a` has the one that matters most.
pub spec fn Precedence.prefers(self, a: Row, b: Row) -> Bool {
  @prefers_by_first(field_count, a, b)
}

pub spec fn equally_specific(a: Row, b: Row) -> Bool {
  every field in Field.all { names(a, field) == names(b, field) }
}

// `exception` names all that `general` does, and more.
pub spec fn refines(exception: Row, general: Row) -> Bool {
  not equally_specific(exception, general)
    and every field in Field.all { names(exception, field) or not names(general, field) }
}

pub proof fn rank_follows_the_order(order: Precedence, a: Row, b: Row) {
  claim (order.rank(a) > order.rank(b)) == order.prefers(a, b)
  claim (order.rank(a) == order.rank(b)) == equally_specific(a, b)
  claim if refines(a, b) { order.rank(a) > order.rank(b) }

  compare_ranks(order, field_count, a, b)
}

proof fn compare_ranks(order: Precedence, count: Int, a: Row, b: Row) {
  require 0 <= count <= field_count

  claim (order.rank_by_first(count, a) == order.rank_by_first(count, b))
    == order.agree_on_first(count, a, b)
  claim (order.rank_by_first(count, a) > order.rank_by_first(count, b))
    == order.prefers_by_first(count, a, b)
  claim (order.rank_by_first(count, a) < order.rank_by_first(count, b))
    == order.prefers_by_first(count, b, a)

  if count > 0 { compare_ranks(order, count - 1, a, b) }
}
