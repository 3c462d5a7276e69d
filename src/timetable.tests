import ./input { Mistake, Note }
import ./wide_world { date_text }

fn read_lines(lines: Str) -> Timetable { parse("direction,airline,flight,terminal,time\n{lines}") }

test "flights are split by direction and put in time order" {
  timetable = read_lines("""
    departure,BA,3,5,2027-06-01T09:00+01:00
    Arrival,aa,100,3,2027-06-01 07:00:00+01:00
    departure,BA,2,5,2027-06-01T08:30+01:00
    """)
  expect timetable.arrivals.map(flight => "{flight.leg}") == ["AA-100@3"]
  expect timetable.departures.map(flight => "{flight.leg}") == ["BA-2@5", "BA-3@5"]
}

test "a flight keeps its local date, and its instant allows for the offset" {
  flight = read_lines("arrival,BA,1,5,1970-01-01T00:30+01:00").arrivals[0]
  expect "{flight.local.date}" == "1970-01-01" and flight.at == -30
}

test "a time has to be in the years 0 to 9999, in UTC" {
  timetable =
    read_lines("arrival,BA,1,5,0000-01-01T00:00+00:00\ndeparture,BA,1,5,9999-12-31T23:59+00:00")
  expect timetable.arrivals[0].at < 0 < timetable.departures[0].at
  beyond = each("0000-01-01T00:00+14:00", "9999-12-31T23:59-12:00")
  expect read_lines("arrival,BA,1,5,{beyond}") fails Mistake { line: 2, .. }
}

test "the midnight that ends a day has the next day's date, if there is one" {
  midnight = each("24:00", "23:59:60")
  flight = read_lines("arrival,BA,1,5,2027-08-20T{midnight}+01:00").arrivals[0]
  expect "{flight.local.date}" == "2027-08-21"
  expect read_lines("arrival,BA,1,5,9999-12-31T{midnight}+01:00") fails Mistake { line: 2, .. }
}

test "other columns are ignored" {
  expect parse(
    "gate,time,terminal,flight,airline,direction\nA1,2027-06-01T09:00+00:00,5,1,BA,arrival"
  ).arrivals.size == 1
}

test "ditto marks in a column that's ignored don't swallow a flight" {
  expect parse("""
    direction,airline,flight,terminal,time,note
    arrival,AA,100,3,2027-08-20T07:30+01:00,"
    departure,BA,175,5,2027-08-20T09:00+01:00,"
    """) fails Mistake { line: 2, .. }
}

test "only a column that's ignored may be repeated" {
  flight = "arrival,BA,1,5,2027-06-01T09:00+00:00,A1,A2"
  expect parse("{columns.join(",")},gate,gate\n{flight}").arrivals.size == 1
  expect parse("{columns.join(",")},gate,terminal\n{flight}") fails Mistake { line: 1, .. }
}

test "a time needs an offset and a whole minute" {
  written = each(
    "2027-06-01T08:30",
    "2027-06-01",
    "2027-06-01T08:30:30+00:00",
    "2027-06-01T08:30:00.0000001+00:00",
    "08:30",
  )
  expect read_lines("arrival,BA,1,5,{written}") fails Mistake { line: 2, .. }
}

test "the minutes of a mistyped time aren't taken for its offset" {
  expect read_lines("arrival,BA,1,5,2027-06-01 08-15") fails Mistake { line: 2, .. }
}

test "ISO 8601's other forms of a time with its minutes are read" {
  written =
    each("20270601T0815+0100", "2027-06-01t08:15+01", "2027-152 08:15 +01", "2027-W22-2T08:15+01")
  expect read_lines("arrival,BA,1,5,{written}")
    == read_lines("arrival,BA,1,5,2027-06-01T08:15+01:00")
}

test "a flight needs all of its cells" {
  start = each("transit,BA,1,5", "arrival,,1,5", "arrival,BA,0,5", "arrival,BA,1,")
  expect read_lines("{start},2027-06-01T08:30+00:00") fails Mistake { line: 2, .. }
}

type MinuteOfDay = Int where 0 <= it < 24 * 60
type HoursAhead = Int where -12 <= it <= 14

// Writes a count of minutes since 1970 as a date and a time.
fn clock_text(minutes: Int) -> Text {
  (day, minute) = (minutes.floor_div(24 * 60), minutes.floor_mod(24 * 60))
  "{date_text(day)}T{(minute / 60).zero_pad(2)}:{(minute % 60).zero_pad(2)}"
}

// Returns the minutes since 1970 on the airport's clock and in UTC, or none if it's refused.
fn read_time(written: Str) -> (Int, Int)? {
  timetable = read_lines("arrival,BA,1,5,{written}") catch _ { return none }
  Flight { local, at, .. } = timetable.arrivals[0]
  ((local.date.day_number() * 24 + local.time.hour) * 60 + local.time.minute, at)
}

test "however a time is written, it's read as the airport's own or refused" (
  day: u16,
  minute: MinuteOfDay,
  hours: HoursAhead,
) {
  local = Int(day) * 24 * 60 + minute
  utc = local - hours * 60
  offset = "{if hours < 0 { "-" } else { "+" }}{hours.abs().zero_pad(2)}"
  for tag in ["", "[Airport/Zone]", "[GMT{offset}:00]"] {
    for ending in ["{offset}:00", " {offset}:00", "{offset}00", "{offset}", ":00.000{offset}:00"] {
      expect read_time("{clock_text(local)}{ending}{tag}") == (local, utc)
    }

    // These give the instant, but not what the airport's clock showed.
    for ending in ["Z", "z", " Z", ":00Z", "-00:00", "-0000", "-00", " UTC"] {
      expect read_time("{clock_text(utc)}{ending}{tag}") is none
    }
  }
}

test "a time with no offset is refused, however it's punctuated" (day: u16, minute: MinuteOfDay) {
  marks: [Str] = ["", ":", ".", "-", "+", " ", " -", "T", "t"]
  (hh, mm) = ((minute / 60).zero_pad(2), (minute % 60).zero_pad(2))
  for date in [date_text(day), date_text(day).replace("-", "")] {
    for lead in marks {
      for between in marks {
        expect read_time("{date}{lead}{hh}{between}{mm}") is none
        expect read_time("{date}{lead}{hh}{between}{mm}{between}00") is none
      }
    }
  }
}

test "whatever the notes hold, every flight is read or the file is refused" {
  rows = [columns.join(",")] + [1, 2, 3].map(number => "arrival,BA,{number},5,2027-06-01T09:00+01")
  note_at = each(0..=columns.size)
  for first in Note.all {
    for second in Note.all {
      for third in Note.all {
        for fourth in Note.all {
          expect_no_flight_lost(rows, [first, second, third, fourth], note_at)
        }
      }
    }
  }
}

fn expect_no_flight_lost(rows: [Text], notes: [Note], note_at: Size) {
  var text = ""
  for at, row in rows {
    var cells = row.split(',').list()
    cells.insert(note_at, notes[at].written)
    text.add("{cells.join(",")}\n")
  }

  timetable = parse(text) catch _ {
    expect notes.any(note => not note.is_sound)
    return
  }

  expect timetable.arrivals.map(flight => "{flight.leg}") == ["BA-1@5", "BA-2@5", "BA-3@5"]
}
