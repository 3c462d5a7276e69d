// What the readers of the three input files share.
import csv

// A mistake in a file. It has no line if it's about the file as a whole.
pub data Mistake { line: Int? = none, message: Text }

// One row of a CSV file.
pub type Cells { reader: read csv.Reader }

// Returns the cell without the spaces around it.
pub fn Cells.get(self, column: Str) -> Str {
  (@reader.get(column) else panic("`read_csv` has checked the header")).trim()
}

pub fn Cells.mistake(self, take message: Text) -> Mistake {
  Mistake { line: @reader.line, message }
}

// Reads a cell with `parse`. `expected` describes a valid cell, for the message.
pub fn Cells.required<T: Owned>(self, column: Str, expected: Str, parse: fn(Str) -> T?) -> T {
  parse(@get(column)) else fail @mistake("{column} must be {expected}")
}

// Like `required`, but an empty cell is none.
pub fn Cells.optional<T: Owned>(self, column: Str, expected: Str, parse: fn(Str) -> T?) -> T? {
  if @get(column).is_empty() { return none }
  @required(column, "empty or {expected}", parse)
}

// Passes each row to `handle`. The header has to have all of `columns`, in any order.
pub fn read_csv(
  text: Str,
  columns: [Str],
  allows_other_columns: Bool,
  handle: fn(Cells) fails Mistake,
) {
  {
    var reader = csv.named_reader(text, ',')
    reader.rename_columns(name => name.trim().lower_ascii())
    for column in columns {
      if not reader.names.any(name => name == column) {
        fail Mistake { message: "there's no column named {column}" }
      }
    }

    for name in reader.names {
      if not allows_other_columns and not columns.has(name) {
        fail Mistake { message: "the column \"{name}\" isn't known" }
      }
    }

    while reader.next() {
      // Spreadsheets often save a few rows of empty cells.
      if not reader.row.all(cell => cell.is_blank()) { handle(Cells { reader }) }
    }
  } catch csv.ParseError(e) {
    fail Mistake { line: e.line, message: "{e.kind.message()}" }
  }
}
