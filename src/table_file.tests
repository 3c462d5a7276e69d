import ./row { all_days }

fn header() -> Text { columns.join(",") }

fn rows_in(text: Str) -> List<Row> { parse_table(text, Precedence { fields: Field.all }).rows }

// Reads a row that's on line 3, after the header and a standard row.
fn exception(line: Str) -> Row { rows_in("{header()}\nstandard,,,,,,,,,90\n{line}\n")[1] }

fn refusal(line: Str) -> Text {
  _ = exception(line) catch mistake {
    expect mistake.line == 3
    return mistake.message
  }

  "accepted"
}

test "each column goes to its own field" {
  expect exception("all, 5 ,ba,100 - 199,2e,U2,0007,1970-01-02,1970-02-01,45") == Row {
    name: "all",
    arrival: Side { terminal: "5", airline: "BA", flights: Span { first: 100, last: 199 } },
    departure: Side { terminal: "2E", airline: "U2", flights: Span { first: 7, last: 7 } },
    days: Span { first: 1, last: 31 },
    minutes: 45,
  }
}

test "either date can be left open" {
  expect exception("x,,,,,,,1970-01-01,,0").days == Span { first: 0, last: all_days.last }
  expect exception("x,,,,,,,,1970-01-01,0").days == Span { first: all_days.first, last: 0 }
  expect exception("x,,,,,,,0000-01-01,9999-12-31,0").days == all_days
}

test "a row may have another's name, whatever its minutes" {
  minutes = each(90, 5)
  expect exception("standard,,,,,,,,,{minutes}") == Row { name: "standard", minutes }
}

test "a spreadsheet's export is read" {
  text =
    "\u{feff}{columns.reversed().join(",").upper_ascii()}\r\n90,,,,,,,,,\"a, b\"\r\n,,,,,,,,,\r\n"
  expect rows_in(text) == [Row { name: "a, b", minutes: 90 }]
}

test "spaces around a cell are ignored, even if it's quoted" {
  (left, right) = (each("", " ", "\t"), each("", " ", "\t"))
  lines = [header(), "standard,,,,,,,,,90", ",,", "x,5,BA,1-9,,,,2027-01-01,,45"]
  padded = lines.map(line => line.split(',').map(cell => "{left}\"{cell}\"{right}").join(","))
  expect rows_in("{each("", "\u{feff}")}{padded.join("\r\n")}") == rows_in(lines.join("\n"))
}

test "a stray quote is refused" {
  expect refusal("x,5 \"A\",,,,,,,,5") == "an unquoted cell contains a quote"
  expect refusal("x,\"5\" A,,,,,,,,5") == "there's text after a cell's closing quote"
  expect refusal("x, \"5,,,,,,,,5") != "accepted"
}

test "a row of empty cells is ignored, whatever its length and wherever it is" {
  empty = each("", "  ", ",,", " , ", ",,,,,,,,,", ",,,,,,,,,,,,")
  expect rows_in("{empty}\n{header()}\n{empty}\nx,,,,,,,,,90\n{empty}\n")
    == [Row { name: "x", minutes: 90 }]
  expect rows_in("{empty}\n{header()}\n{empty}\nx,,,,,,,,,\n") fails Mistake { line: 4, .. }
}

test "a cell that could be a lost condition is refused" {
  expect refusal("x,,,,,,,,,5,BA") == "a row has a different number of cells than the header"
  expect refusal("x,,,,,,,,5") == "a row has a different number of cells than the header"
  again = each("arrival_airline", " Arrival_Airline")
  expect rows_in("{header()},{again}\nx,,,,,,,,,5,BA\n") fails Mistake {
    line: 1,
    message: "two columns have the same name",
  }

  expect rows_in("{header()},\nx,,,,,,,,,5,BA\n") fails Mistake {
    message: "the column \"\" isn't known",
    ..,
  }
}

test "a bad cell is refused, with its line and column" {
  minutes = each("", "-1", "1.5", "9223372036854775808")
  expect refusal("x,,,,,,,,,{minutes}") == "minutes must be a whole number, 0 or more"
  expect refusal("x,*,,,,,,,,5") == "arrival_terminal must be empty or letters and digits"
  expect refusal("x,,,,,B\0A,,,,5") == "departure_airline must be empty or letters and digits"
  expect refusal("x,,,,,,,2027-02-29,,5") == "first_date must be empty or a date like 2027-03-28"
  expect refusal("x,,,,,,,2027-03-02,2027-03-01,5") == "first_date is after last_date"
  expect refusal(",,,,,,,,,5") == "name must be one line of text"
  expect refusal("a\u{2028}b,,,,,,,,,5") == "name must be one line of text"
  expect refusal("\"a\nb\",,,,,,,,,5") == "a quoted cell has a line break, or a quote isn't closed"
  expect refusal("x,5") != "accepted"
}

fn minutes_in(written: Str) -> Minutes? {
  exception("x,,,,,,,,,{written}").minutes catch _ { none }
}

// Any other spelling may have been meant as hours and minutes.
test "a time is read just when it's written as a report would show it" (minutes: u16) {
  expect minutes_in("{minutes}") == Int(minutes)
  for width in 1..=6 {
    for mark in ["", ":", ".", "h", " ", "_", "+"] {
      written = "{(minutes / 60).zero_pad(width)}{mark}{(minutes % 60).zero_pad(2)}"
      if minutes_in(written) is some(found) { expect "{found}" == written }
    }

    padded = minutes.zero_pad(width)
    expect (minutes_in(padded) is not none) == (padded == "{minutes}")
  }
}

test "a bad range of flights is refused" {
  flights = each("0", "10000", "200-100", "100-", "-100", "1-2-3", "BA1")
  expect refusal("x,,,{flights},,,,,,5").starts_with("arrival_flights must be")
}

test "a table needs the right columns and a standard row" {
  expect rows_in("") fails Mistake { message: "there's no column named name", .. }
  expect rows_in("{header()},origin\n") fails Mistake {
    message: "the column \"origin\" isn't known",
    ..,
  }

  expect rows_in("{header()}\nx,5,,,,,,,,60\n") fails Mistake { line: none, .. }
}

test "an order lists each field once" {
  listed = Field.all.map(field => "{field.name}").reversed().join("\n")
  expect parse_order("# Ours\n\n{listed} # least\n").fields[..] == Field.all.reversed()
  expect parse_order("{listed}\ndates") fails Mistake { line: 8, message: "dates is listed twice" }
  expect parse_order("{listed}\ngate") fails Mistake { line: 8, .. }
  expect parse_order(listed.trim_prefix("dates")) fails Mistake {
    message: "dates isn't listed",
    ..,
  }
}

test "an order that was saved on Windows, or indented, is read" {
  listed = Field.all.map(field => "{field.name}").join("\r\n  ")
  expect parse_order("\u{feff}{listed}\r\n").fields == Field.all
}
