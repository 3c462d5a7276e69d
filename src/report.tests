import random
import ./journey { Leg }
import ./model_report { model_lookup }
import ./precedence { Field, Precedence }
import ./row { Side }
import ./small_world { SmallTable, all_journeys, with_shared_names }

test "shuffling the table doesn't change how its ties are reported" (drawn: SmallTable, seed: u16) {
  times = drawn.times()
  var rows = copy times.rows, rng = random.new(seed)
  rng.shuffle(edit rows)
  expect tie_section(MinimumTimes { rows, order: times.order }) == tie_section(times)
}

fn onto(airline: Str, name: Str, minutes: Size) -> Row {
  Row { name, departure: Side { airline }, minutes }
}

test "lookup has a line for each row that ties, in order of name" {
  var rows: List<Row> = [
    onto("BA", "c", 40),
    onto("BA", "a", 30),
    onto("BA", "longest", 50),
    onto("BA", "same-time", 50),
    onto("AA", "other-departure", 20),
    onto("BA", "b", 40),
  ]
  if each(false, true) { rows.reverse() }
  rows.insert(0, Row { name: "standard", minutes: 60 })
  leg = Leg { airline: "BA", number: 1, terminal: "5" }
  times = MinimumTimes { rows, order: Precedence { fields: Field.all } }
  expect lookup(times, Journey { day: 0, arrival: leg, departure: leg }).lines() == [
    "old: 60 min (standard)",
    "new: 50 min (longest)",
    "tie: 30 min (a) is equally specific, but the longer time applies",
    "tie: 40 min (b) is equally specific, but the longer time applies",
    "tie: 40 min (c) is equally specific, but the longer time applies",
  ]
}

test "lookup has one tie line for a shared name, with its longest tied time" {
  var rows: List<Row> = [
    onto("BA", "works", 50),
    onto("BA", "lift", 9),
    onto("BA", "works", 30),
    onto("BA", "Lift", 20),
    onto("BA", "lift", 40),
    onto("BA", "lift", 40),
  ]
  if each(false, true) { rows.reverse() }
  rows.insert(0, Row { name: "standard", minutes: 60 })
  leg = Leg { airline: "BA", number: 1, terminal: "5" }
  times = MinimumTimes { rows, order: Precedence { fields: Field.all } }
  expect lookup(times, Journey { day: 0, arrival: leg, departure: leg }).lines() == [
    "old: 60 min (standard)",
    "new: 50 min (works)",
    "tie: 20 min (Lift) is equally specific, but the longer time applies",
    "tie: 40 min (lift) is equally specific, but the longer time applies",
    "tie: 30 min (works) is equally specific, but the longer time applies",
  ]
}

test "lookup prints what the model does" (drawn: SmallTable, is_crowded: Bool, pick: u16) {
  var times = if is_crowded { drawn.full_of_ties() } else { drawn.times() }
  if each(false, true) { times = with_shared_names(times, pick) }
  journeys = all_journeys()
  for at in Int(pick) % 211..journeys.size by 211 {
    expect lookup(times, journeys[at]) == model_lookup(times, journeys[at])
  }
}
