import ./model_lookups { model_new_row, model_old_row }
import ./precedence { Field, Precedence }
import ./row { Row, Side, Span }
import ./small_world { SmallTable, all_journeys }

fn arriving(name: Str, first: Int, last: Int, minutes: Size) -> Row {
  Row { name, arrival: Side { flights: Span { first, last } }, minutes }
}

fn found_in(rows: [Row]) -> List<Text> {
  times = MinimumTimes { rows, order: Precedence { fields: Field.all } }
  find_all(times)
    .map(it => "{rows[it.old_at].name} hid {rows[it.new_at].name} on {it.journey.arrival.number}")
}

fn standard() -> Row { Row { name: "standard", minutes: 60 } }

test "an exception is concealed only if it comes later and changes the time" {
  expect found_in([standard(), arriving("x", 10, 20, 45)]) == ["standard hid x on 10"]
  expect found_in([arriving("x", 10, 20, 45), standard()]).is_empty()
  expect found_in([standard(), arriving("x", 10, 20, 60)]).is_empty()
}

test "an example avoids the flights where a third row decides" {
  rows = [
    arriving("early", 10, 14, 45),
    standard(),
    arriving("x", 10, 20, 45),
    arriving("long", 15, 19, 60),
  ]
  expect found_in(rows) == ["standard hid x on 20"]
}

test "it finds the same pairs of rows as trying every journey" (drawn: SmallTable) {
  times = drawn.times()
  var expected = Set<(Text, Text)>()
  for journey in all_journeys() {
    if model_change(times, journey) is some(pair) { expected.add(pair) }
  }

  found = find_all(times).map(example => {
    pair = (times.rows[example.old_at].name, times.rows[example.new_at].name)
    expect model_change(times, example.journey) == pair
    pair
  })

  expect found.sorted() == expected.keys().sorted()
}

// The names of the old row and the new one, if their times differ.
fn model_change(times: MinimumTimes, journey: Journey) -> (Text, Text)? {
  old_row = model_old_row(times, journey)
  new_row = model_new_row(times, journey)
  if old_row.minutes == new_row.minutes { none } else { (old_row.name, new_row.name) }
}
