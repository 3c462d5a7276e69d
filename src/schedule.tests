import ./input { Mistake }
import ./wide_world { date_text }

fn read_lines(lines: Str) -> Timetable { parse("{columns.join(",")}\n{lines}") }

fn read_timetable(lines: Str) -> Timetable {
  timetable.parse("direction,airline,flight,terminal,time\n{lines}")
}

test "a line stands for a timetable row on each of its days" {
  expect read_lines("""
    Arrival,ba,1403,5,2027-08-02,2027-08-09,1.3....,08:00+01:00
    departure,BA,117,5,2027-08-04,2027-08-04,1234567,08:45+01:00
    arrival,AA,100,t3,2027-08-01,2027-08-07,2,07:30-04:00
    """)
    == read_timetable("""
      arrival,BA,1403,5,2027-08-02T08:00+01:00
      arrival,BA,1403,5,2027-08-04T08:00+01:00
      arrival,BA,1403,5,2027-08-09T08:00+01:00
      departure,BA,117,5,2027-08-04T08:45+01:00
      arrival,AA,100,T3,2027-08-03T07:30-04:00
      """)
}

test "a schedule may have no lines" { expect read_lines("") == read_timetable("") }

test "columns come in any order, and others are ignored" {
  expect parse("""
    time,days,gate,last_date,first_date,terminal,flight,airline,Direction
    08:00+01:00, 1 ,A1,2027-08-02,2027-08-02,5,1,BA,arrival
    """)
    == read_timetable("arrival,BA,1,5,2027-08-02T08:00+01:00")
}

test "a timetable isn't taken for a schedule" {
  expect parse("direction,airline,flight,terminal,time") fails Mistake {
    message: "there's no column named first_date",
    ..,
  }
}

test "a time is anything that can follow the T in a timetable" {
  written = each("08:15+01", "08:15 +0100", "08:15:00.000+01:00[Europe/London]", "0815+0100")
  expect read_lines("arrival,BA,1,5,2027-08-02,2027-08-02,1,{written}")
    == read_timetable("arrival,BA,1,5,2027-08-02T08:15+01:00")
}

test "a time that a timetable would refuse is refused, and so is one with a date" {
  written = each(
    "",
    "08:15",
    "0815",
    "08-15",
    "08+01:00",
    "08:15Z",
    "0815Z",
    "08:15-00:00",
    "08:15:30+01:00",
    "T08:15+01:00",
    "2027-08-02T08:15+01:00",
  )
  expect read_lines("arrival,BA,1,5,2027-08-02,2027-08-02,1,{written}") fails Mistake {
    line: 2,
    ..,
  }
}

test "24:00 is on the day after the line's, even if that's after its last date" {
  expect read_lines("arrival,BA,1,5,2027-08-02,2027-08-03,2,24:00+01:00")
    == read_timetable("arrival,BA,1,5,2027-08-04T00:00+01:00")
}

test "each flight has to be in the years 0 to 9999, but only on the line's own days" {
  // The last day of 9999 is a Friday.
  expect read_lines("arrival,BA,1,5,9999-12-20,9999-12-31,4,24:00+00:00").arrivals.size == 2
  expect read_lines("arrival,BA,1,5,9999-12-20,9999-12-31,5,24:00+00:00") fails Mistake {
    line: 2,
    ..,
  }

  expect read_lines("arrival,BA,1,5,0000-01-01,0000-01-09,1234567,00:30+01:00") fails Mistake {
    line: 2,
    ..,
  }
}

test "a line's last flight is refused just when a timetable would refuse it" {
  clock = each("22:59", "22:59:60", "23:00", "23:01", "23:59", "23:59:60", "24:00")
  offset = each("+01:00", "+00:00", "-00:01", "-01:00", "-23:59")
  rows = "arrival,BA,1,5,9999-12-30T{clock}{offset}\narrival,BA,1,5,9999-12-31T{clock}{offset}"
  line = "arrival,BA,1,5,9999-12-30,9999-12-31,45,{clock}{offset}"
  expected = read_timetable(rows) catch _ {
    expect read_lines(line) fails Mistake { line: 2, .. }
    return
  }

  expect read_lines(line) == expected
}

test "of a repeated flight and one after the year 9999, the earlier is reported" {
  expect refusal("""
    arrival,BA,1,5,9999-12-30,9999-12-30,4,24:00+00:00
    arrival,BA,1,5,9999-12-29,9999-12-31,345,24:00+00:00
    """)
    == Mistake {
      line: 3,
      message: "lines 2 and 3 both give the arrival BA-1 at 00:00 on 9999-12-31",
    }

  expect refusal("""
    arrival,BA,1,5,9999-12-31,9999-12-31,5,23:00+00:00
    arrival,BA,1,5,9999-12-29,9999-12-31,345,23:00-01:00
    """)?.message
      .starts_with("time must be")
    == true
}

test "a line needs both dates, in order, and one of its days between them" {
  (period, message) = each(
    (",2027-08-06,1", "first_date must be a date like 2027-03-28"),
    ("2027-08-02,,1", "last_date must be a date like 2027-03-28"),
    ("2027-08-03,2027-08-02,1234567", "first_date is after last_date"),
    ("2027-08-02,2027-08-06,67", "the period has none of its days"),
    (
      "2027-08-02,2027-08-06,",
      "days must be digits from 1 (Monday) to 7 (Sunday), none twice, like 1.3.5..",
    ),
  )
  expect refusal("arrival,BA,1,5,{period},08:00+01:00") == Mistake { line: 2, message }
}

fn refusal(lines: Str) -> Mistake? {
  _ = read_lines(lines) catch mistake { return mistake }
  none
}

test "two lines can't give the same flight, whatever their terminals and offsets" {
  repeat = each(
    "arrival,BA,1403,5,2027-10-31,2027-11-30,1234567,08:00+01:00",
    "arrival,ba,01403,3,2027-10-31,2027-11-30,1234567,08:00:00+00:00",
    "arrival,BA,1403,5,2027-10-25,2027-11-30,7,0800+0000",
  )
  expect refusal("""
    arrival,BA,1403,5,2027-10-01,2027-10-31,1234567,08:00+01:00

    departure,BA,117,5,2027-10-01,2027-10-30,1234567,08:45+01:00
    {repeat}
    """)
    == Mistake {
      line: 5,
      message: "lines 2 and 5 both give the arrival BA-1403 at 08:00 on 2027-10-31",
    }
}

test "24:00 is the same as the next day's 00:00, and not as that day's" {
  midnight = "departure,BA,1,5,2027-08-02,2027-08-02,1,24:00+01:00"
  expect refusal("{midnight}\ndeparture,BA,1,5,2027-08-03,2027-08-03,2,00:00+01:00") == Mistake {
    line: 3,
    message: "lines 2 and 3 both give the departure BA-1 at 00:00 on 2027-08-03",
  }

  expect refusal("{midnight}\ndeparture,BA,1,5,2027-08-02,2027-08-02,1,00:00+01:00") is none
}

test "lines may overlap if their direction, airline, number, days or clock time differ" {
  other = each(
    "departure,BA,1,5,2027-08-01,2027-08-31,135,08:00+01:00",
    "arrival,AA,1,5,2027-08-01,2027-08-31,135,08:00+01:00",
    "arrival,BA,2,5,2027-08-01,2027-08-31,135,08:00+01:00",
    "arrival,BA,1,5,2027-08-01,2027-08-31,2467,08:00+01:00",
    "arrival,BA,1,5,2027-08-31,2027-09-30,135,08:00+01:00",
    "arrival,BA,1,5,2027-08-01,2027-08-31,135,07:00+00:00",
  )
  expect refusal("arrival,BA,1,5,2027-08-01,2027-08-31,135,08:00+01:00\n{other}") is none
}

const too_long: Text = "the schedule spans more than 731 days"

test "a schedule may span 731 days and no more, even if no flight is on the last" {
  expect refusal("arrival,BA,1,5,2027-01-01,2028-12-31,3,24:00+00:00") is none
  period = each("2027-01-01,2029-01-01", "0000-01-01,9999-12-31")
  expect refusal("arrival,BA,1,5,{period},3,08:00+00:00") == Mistake { line: 2, message: too_long }
}

type DayOfSeason = Int where 0 <= it <= 3

// Each line is near one end of the limit or the other.
test "the span is from the earliest first date to the latest last date" (
  ends: [(Bool, DayOfSeason); 3],
) {
  days = ends.map(((is_late, day)) => if is_late { 729 + day } else { day })
  var lines = ""
  for at, day in days {
    lines.add("arrival,BA,{at + 1},5,{date_text(day)},{date_text(day)},1234567,08:00+00:00\n")
  }

  is_too_long = days.any(first => days.any(last => last - first + 1 > 731))
  expect refusal(lines)?.message == if is_too_long { too_long } else { none }
}
