// What the readers of the three input files share.
import csv
import ./journey { parse_day }
import ./row { Days, Span }

// A mistake in a file. It has no line if it's about the file as a whole.
pub data Mistake { line: Int? = none, message: Text }

// One row of a CSV file.
pub type Cells { names: [Text], row: [Text], pub readonly line: Int }

// Returns the cell without the spaces around it.
pub fn Cells.get(self, column: Str) -> Str {
  at = @names.find_where(name => name == column) else panic("`read_csv` has checked the header")
  @row[at].trim()
}

pub fn Cells.mistake(self, take message: Text) -> Mistake { Mistake { line: @line, message } }

// Reads a cell with `parse`. `expected` describes a valid cell, for the message.
pub fn Cells.required<T: Owned>(self, column: Str, expected: Str, parse: fn(Str) -> T?) -> T {
  parse(@get(column)) else fail @mistake("{column} must be {expected}")
}

// Like `required`, but an empty cell is none.
pub fn Cells.optional<T: Owned>(self, column: Str, expected: Str, parse: fn(Str) -> T?) -> T? {
  if @get(column).is_empty() { return none }
  @required(column, "empty or {expected}", parse)
}

// Reads first_date and last_date. An empty one is that end of `if_empty`, or refused if that's
// none.
pub fn Cells.date_range(self, if_empty: Days?) -> Days {
  first = @day("first_date", if_empty?.first)
  last = @day("last_date", if_empty?.last)
  if first > last { fail @mistake("first_date is after last_date") }
  Span { first, last }
}

fn Cells.day(self, column: Str, if_empty: Int?) -> Int {
  expected = "a date like 2027-03-28"
  fallback = if_empty else return @required(column, expected, parse_day)
  @optional(column, expected, parse_day) else fallback
}

// Passes each row to `handle`. The header has to have all of `columns`, in any order.
pub fn read_csv(
  text: Str,
  columns: [Str],
  allows_other_columns: Bool,
  handle: fn(Cells) fails Mistake,
) {
  trimmed = csv.repair(text, ',', csv.Leniency { trim_around_quotes: true })
  lines = trimmed.lines()
  var reader = csv.line_reader(','), line: Size = 0
  reader.max_row_bytes = trimmed.size + 1
  names = if next_row(edit reader, lines, edit line) {
    reader.row.map(name => name.trim().lower_ascii())
  } else {
    []
  }

  for column in columns {
    count = names.count(name => name == column)
    if count == 0 { fail Mistake { message: "there's no column named {column}" } }
    if count > 1 { fail bad_csv(line, :duplicate_column) }
  }

  for name in names {
    if not allows_other_columns and not columns.has(name) {
      fail Mistake { message: "the column \"{name}\" isn't known" }
    }
  }

  while next_row(edit reader, lines, edit line) {
    if reader.row.size != names.size { fail bad_csv(line, :wrong_cell_count) }
    handle(Cells { names, row: reader.row, line })
  }
}

fn bad_csv(line: Int, kind: csv.ErrorKind) -> Mistake {
  Mistake { line, message: "{kind.message()}" }
}

// Reads the next row after `line`, and moves `line` on to it. Skips rows of empty cells, which
// spreadsheets often save, however many cells they have.
fn next_row(edit reader: csv.LineReader, lines: [Str], edit line: Size) -> Bool {
  while lines.get(line) is some(text) {
    line += 1
    step = reader.add_line(text)
    if step is :invalid(kind) { fail bad_csv(line, kind) }

    // Two stray quotes would make one cell of all that's between them, so a row has just one line.
    // A CR that the reader has let through is between quotes.
    if reader.is_mid_row() or text.has('\r') {
      fail Mistake { line, message: "a quoted cell has a line break, or a quote isn't closed" }
    }

    if step is :row and not reader.row.all(cell => cell.is_blank()) { return true }
  }

  false
}
