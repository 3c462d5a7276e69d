import ./old_lookup { OldLookup }
import ./precedence { Field, Precedence }
import ./row { Row, Side, Span }
import ./schedule

test "a connection that recurs under the same rows costs one call of the C code" {
  rows: List<Row> = [
    Row { name: "standard", minutes: 60 },
    Row { name: "ba", departure: Side { airline: "BA" }, minutes: 45 },
  ]
  flights = schedule.parse("""
    direction,airline,flight,terminal,first_date,last_date,days,time
    arrival,BA,1,5,2027-03-28,2027-10-23,1234567,08:00+01:00
    departure,BA,2,5,2027-03-28,2027-10-23,1234567,08:45+01:00
    """)
  groups = gather(MinimumTimes { rows, order: Precedence { fields: Field.all } }, flights)
  expect groups.map(group => group.count()) == [210]
  expect OldLookup.first_match.calls.size == 1
}

test "rows with the same name are in one group, unless they give different times" {
  rows: List<Row> = [
    Row { name: "standard", minutes: 60 },
    Row { name: "works", days: Span { first: 0, last: 1 }, minutes: 90 },
    Row { name: "works", days: Span { first: 2, last: 2 }, minutes: 120 },
    Row { name: "works", days: Span { first: 3, last: 5 }, minutes: 90 },
  ]
  flights = schedule.parse("""
    direction,airline,flight,terminal,first_date,last_date,days,time
    arrival,BA,1,5,1970-01-01,1970-01-31,1234567,08:00+01:00
    departure,BA,2,5,1970-01-01,1970-01-31,1234567,09:00+01:00
    """)
  groups = gather(MinimumTimes { rows, order: Precedence { fields: Field.all } }, flights)
  expect groups.map(group => (group.heading.new_minutes, group.count())) == [(90, 5), (120, 1)]
}
