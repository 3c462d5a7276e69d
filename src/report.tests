import random
import ./journey { Leg }
import ./model_report { model_lookup, model_ties }
import ./old_lookup { OldLookup }
import ./precedence { Field, Precedence }
import ./row { Side, Span }
import ./schedule
import ./small_world { Crowding, SmallTable, all_journeys, with_shared_names }

test "shuffling the table doesn't change how its ties are reported" (drawn: SmallTable, seed: u16) {
  times = drawn.times()
  var rows = copy times.rows, rng = random.new(seed)
  rng.shuffle(edit rows)
  expect tie_section(MinimumTimes { rows, order: times.order }) == tie_section(times)
}

test "ties between shared names are the model's, however the table is shuffled" (
  drawn: SmallTable,
  seed: u16,
) {
  times = with_shared_names(drawn.crowded(:both_flights), seed)
  var rows = copy times.rows, rng = random.new(seed)
  rng.shuffle(edit rows)
  expect tie_section(times) == model_ties(times)
  expect tie_section(MinimumTimes { rows, order: times.order }) == tie_section(times)
}

fn between(name: Str, arrivals: (Int, Int), departures: (Int, Int), minutes: Size) -> Row {
  Row {
    name,
    arrival: Side { flights: Span { first: arrivals.0, last: arrivals.1 } },
    departure: Side { flights: Span { first: departures.0, last: departures.1 } },
    minutes,
  }
}

fn tie_lines(rows: [Row]) -> List<Text> {
  standard: List<Row> = [Row { name: "standard", minutes: 60 }]
  times = MinimumTimes { rows: standard + rows, order: Precedence { fields: Field.all } }
  tie_section(times).lines()[1..].map(line => "{line.trim()}")
}

test "ties with the same two names go in the ASCII order of their lines" {
  expect tie_lines([
    between("works", (1, 1), (1, 1), 90),
    between("works", (9, 9), (1, 1), 120),
    between("works", (10, 10), (1, 1), 120),
    between("lift", (1, 10), (1, 1), 50),
    between("zulu", (1, 1), (1, 1), 100),
  ])
    == [
      "120 min (works) over 50 min (lift), as on 2027-01-01 OTHER-10@OTHER OTHER-1@OTHER",
      "120 min (works) over 50 min (lift), as on 2027-01-01 OTHER-9@OTHER OTHER-1@OTHER",
      "90 min (works) over 50 min (lift), but other rows apply wherever they overlap",
      "100 min (zulu) over 50 min (lift), as on 2027-01-01 OTHER-1@OTHER OTHER-1@OTHER",
      "100 min (zulu) over 90 min (works), as on 2027-01-01 OTHER-1@OTHER OTHER-1@OTHER",
    ]
}

test "a tie's example doesn't depend on the order of the rows in its way, if they share a name" {
  // The two "across" rows take equal parts of the overlap, so the search could start with either.
  var rows: List<Row> = [
    between("long", (1, 2), (1, 3), 50),
    between("short", (1, 2), (1, 3), 40),
    between("across", (1, 1), (1, 2), 70),
    between("across", (1, 2), (2, 2), 70),
  ]
  before = tie_lines(rows)
  rows.swap(2, 3)
  expect tie_lines(rows) == before
}

fn onto(airline: Str, name: Str, minutes: Size) -> Row {
  Row { name, departure: Side { airline }, minutes }
}

test "lookup has a line for each row that ties, in order of name" {
  var rows: List<Row> = [
    onto("BA", "c", 40),
    onto("BA", "a", 30),
    onto("BA", "longest", 50),
    onto("BA", "same-time", 50),
    onto("AA", "other-departure", 20),
    onto("BA", "b", 40),
  ]
  if each(false, true) { rows.reverse() }
  rows.insert(0, Row { name: "standard", minutes: 60 })
  leg = Leg { airline: "BA", number: 1, terminal: "5" }
  times = MinimumTimes { rows, order: Precedence { fields: Field.all } }
  expect lookup(times, Journey { day: 0, arrival: leg, departure: leg }).lines() == [
    "old: 60 min (standard)",
    "new: 50 min (longest)",
    "tie: 30 min (a) is equally specific, but the longer time applies",
    "tie: 40 min (b) is equally specific, but the longer time applies",
    "tie: 40 min (c) is equally specific, but the longer time applies",
  ]
}

test "lookup has one tie line for a shared name, with its longest tied time" {
  var rows: List<Row> = [
    onto("BA", "works", 50),
    onto("BA", "lift", 9),
    onto("BA", "works", 30),
    onto("BA", "Lift", 20),
    onto("BA", "lift", 40),
    onto("BA", "lift", 40),
  ]
  if each(false, true) { rows.reverse() }
  rows.insert(0, Row { name: "standard", minutes: 60 })
  leg = Leg { airline: "BA", number: 1, terminal: "5" }
  times = MinimumTimes { rows, order: Precedence { fields: Field.all } }
  expect lookup(times, Journey { day: 0, arrival: leg, departure: leg }).lines() == [
    "old: 60 min (standard)",
    "new: 50 min (works)",
    "tie: 20 min (Lift) is equally specific, but the longer time applies",
    "tie: 40 min (lift) is equally specific, but the longer time applies",
    "tie: 30 min (works) is equally specific, but the longer time applies",
  ]
}

test "lookup prints what the model does" (drawn: SmallTable, pick: u16) {
  var times = drawn.crowded(each(Crowding.all))
  if each(false, true) { times = with_shared_names(times, pick) }
  journeys = all_journeys()
  for at in Int(pick) % 211..journeys.size by 211 {
    expect lookup(times, journeys[at]) == model_lookup(times, journeys[at])
  }
}

test "compare asks the C code about each connection, and season once for each old row" {
  rows: List<Row> = [
    onto("AA", "to-aa", 70),
    Row { name: "standard", minutes: 60 },
    Row { name: "from-ba", arrival: Side { airline: "BA" }, minutes: 45 },
  ]
  times = MinimumTimes { rows, order: Precedence { fields: Field.all } }
  flights = schedule.parse("""
    direction,airline,flight,terminal,first_date,last_date,days,time
    arrival,BA,1,5,2027-08-02,2027-08-08,1234567,08:00+01:00
    departure,AA,2,5,2027-08-02,2027-08-08,1234567,08:45+01:00
    departure,BA,3,5,2027-08-02,2027-08-08,1234567,08:45+01:00
    """)
  is_season = each(false, true)
  text = if is_season { season_comparison(times, flights) } else { comparison(times, flights) }
  expect text.starts_with("Now possible: 14\n")
  expect OldLookup.first_match.calls.size == if is_season { 2 } else { 14 }
}
