// What a cell might hold, in a column that's ignored.
pub table Note | written: Str                | is_sound: Bool | opens_a_quote: Bool {
  empty        | ""                          | true           | false
  plain        | "daily"                     | true           | false
  quoted       | "\"Mon, Tue, \"\"Wed\"\"\"" | true           | false
  only_ends    | "daily\""                   | false          | false
  ditto        | "\""                        | false          | true
  spaced       | " \" "                      | false          | true
  only_opens   | "\"daily"                   | false          | true
  two_lines    | "\"daily,\nin summer\""     | false          | true
  windows      | "\"daily\r\nin summer\""    | false          | true
  old_mac      | "\"daily\rin summer\""      | false          | true
  just_breaks  | "\"\n\""                    | false          | true
}

fn written(notes: [Note]) -> Text { notes.map(note => "{note.written}").join(",") }

fn ids_in(text: Str) -> List<Text> {
  var ids = List<Text>()
  read_csv(text, ["id"], allows_other_columns: true, cells => ids.push(cells.get("id")))
  ids
}

fn mistake_in(text: Str) -> Mistake? {
  _ = ids_in(text) catch mistake { return mistake }
  none
}

// Rows of one note and of two, so that either row may be a cell short.
test "whatever quotes a file has, every row is read or the file is refused" {
  ending = each("\n", "\r\n", "\r")
  var rows = Note.all.map(note => List.filled(1, note))
  for first in Note.all {
    for second in Note.all { rows.push([first, second]) }
  }

  for upper in rows {
    for lower in rows {
      text = "id,first,second\n1,{written(upper)}{ending}2,{written(lower)}\n"
      if mistake_in(text) is none {
        expect ids_in(text) == ["1", "2"]
      } else {
        expect ending == "\r" or (upper + lower).count(note => note.is_sound) < 4
      }
    }
  }
}

test "a quoted cell with a line break is refused where its row starts, whatever follows it" {
  (note, later) = (each(Note.all.filter(kind => kind.opens_a_quote)), each(Note.all))
  (before, line) = each(("id,", 1), ("id,note\n1,", 2), ("id,note\n\n1,\"a\"\r\n,", 4))
  expect mistake_in("{before}{note.written}\n2,{later.written}\n3,\n")
    == Mistake { line, message: "a quoted cell has a line break, or a quote isn't closed" }
}

test "a row may be of any length" {
  long = "x".repeat(3_000_000)
  expect ids_in("id\n{long}{each("", "\n", "\r\n")}") == ["{long}"]
}
