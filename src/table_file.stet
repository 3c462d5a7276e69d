// Reads the airport's table, and the file that declares the order of its fields.
import ./input { Cells, Mistake }
import ./journey { parse_code, parse_flight_number }
import ./minimum_times { MinimumTimes }
import ./precedence { Field, Precedence }
import ./row { Flights, Minutes, Row, Side, Span }

const columns: [Str] = [
  "name", "arrival_terminal", "arrival_airline", "arrival_flights", "departure_terminal",
  "departure_airline", "departure_flights", "first_date", "last_date", "minutes",
]

// Reads a field's name from each line. Blank lines and anything after a # are skipped.
pub fn parse_order(text: Str) -> Precedence {
  var listed = List<Field>()
  for at, line in text.trim_prefix("\u{feff}").lines() {
    name = line.cut('#').0.trim()
    if name.is_empty() { continue }
    field = Field.from_name(name) else {
      known = Field.all.map(each => "{each.name}").join(", ")
      fail Mistake { line: at + 1, message: "expected one of {known}" }
    }

    if listed.has(field) {
      fail Mistake { line: at + 1, message: "{name} is listed twice" }
    }

    listed.push(field)
  }

  for field in Field.all {
    if not listed.has(field) { fail Mistake { message: "{field.name} isn't listed" } }
  }

  var fields = Field.all
  for at, field in listed { fields[at] = field }
  Precedence { fields }
}

pub fn parse_table(text: Str, order: Precedence) -> MinimumTimes {
  var rows = List<Row>()

  // A column that's ignored could be a condition, without which its row would cover too much.
  input.read_csv(text, columns, allows_other_columns: false, cells => rows.push(read_row(cells)))

  if not rows.any(row => row.is_standard()) {
    fail Mistake { message: "there's no standard row, which has only a name and minutes" }
  }

  MinimumTimes { rows, order }
}

fn read_row(cells: Cells) -> Row {
  Row {
    name: cells.required("name", "one line of text", parse_name),
    arrival: read_side(cells, "arrival"),
    departure: read_side(cells, "departure"),
    days: cells.date_range(if_empty: row.all_days),
    minutes: read_minutes(cells),
  }
}

fn read_side(cells: Cells, side: Str) -> Side {
  Side {
    terminal: cells.optional("{side}_terminal", "letters and digits", parse_code),
    airline: cells.optional("{side}_airline", "letters and digits", parse_code),
    flights: cells.optional(
      "{side}_flights",
      "a number from 1 to 9999, or a range like 100-199",
      parse_flights,
    ) else row.all_flights,
  }
}

fn read_minutes(cells: Cells) -> Minutes {
  minutes = cells.required("minutes", "a whole number, 0 or more", parse_minutes)

  // Connection times are often written as hours and minutes, which only a leading 0 gives away.
  written = cells.get("minutes")
  if written.size > 1 and written.starts_with("0") {
    fail cells.mistake("minutes can't begin with 0, so write plain minutes, such as 90 for 0130")
  }

  minutes
}

fn parse_name(text: Str) -> Text? {
  if text.is_empty() or text.chars.any(char => char.is_unsafe_to_print()) { none } else { text }
}

fn parse_minutes(text: Str) -> Minutes? { Minutes.of(try text.parse_digits(10)) }

fn parse_flights(text: Str) -> Flights? {
  (start, end) = text.cut('-')
  first = try parse_flight_number(start.trim())
  last = try parse_flight_number((end else start).trim())
  if first <= last { Span { first, last } } else { none }
}
