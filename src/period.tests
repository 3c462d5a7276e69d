import ./journey { parse_day }
import ./wide_world { date_text }

fn day_of(date: Str) -> DayNumber { parse_day(date) else panic("it's a date") }

fn dates_in(first: Str, last: Str, days: Str) -> List<Text> {
  weekdays = parse_weekdays(days) else panic("they're days")
  Period { first: day_of(first), last: day_of(last), weekdays }.written_out().map(date_text)
}

test "days come in any order, and dots, zeros and spaces are ignored" {
  written = each("135", "1.3.5..", "1030500", "5 3 1", "..........531")
  expect parse_weekdays(written) == [true, false, true, false, true, false, false]
}

test "days need a digit from 1 to 7, none twice, and nothing else" {
  expect parse_weekdays(each("", ".......", "0", "11", "1.2.1", "8", "19", "1-5", "1,2", "Mo"))
    is none
}

test "a period has its days from the first date to the last, both included" {
  expect dates_in("2027-08-02", "2027-08-15", "17")
    == ["2027-08-02", "2027-08-08", "2027-08-09", "2027-08-15"]
  expect dates_in("2027-08-03", "2027-08-14", "17") == ["2027-08-08", "2027-08-09"]
  expect dates_in("2027-08-02", "2027-08-06", "67").is_empty()
}

test "the days of the week are the calendar's, in any year" (day: DayNumber) {
  date = time.Date.from_day_number(day)
  for weekday in 1..=7 {
    expect dates_in("{date}", "{date}", "{weekday}").size == Int(weekday == date.weekday())
  }
}
