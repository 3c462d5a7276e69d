import random
import ./journey { parse_day }
import ./model_period { model_periods }
import ./wide_world { date_text }

fn day_of(date: Str) -> DayNumber { parse_day(date) else panic("it's a date") }

fn dates_in(first: Str, last: Str, days: Str) -> List<Text> {
  weekdays = parse_weekdays(days) else panic("they're days")
  Period { first: day_of(first), last: day_of(last), weekdays }.written_out().map(date_text)
}

test "days come in any order, and dots, zeros and spaces are ignored" {
  written = each("135", "1.3.5..", "1030500", "5 3 1", "..........531")
  expect parse_weekdays(written) == [true, false, true, false, true, false, false]
}

test "days need a digit from 1 to 7, none twice, and nothing else" {
  expect parse_weekdays(each("", ".......", "0", "11", "1.2.1", "8", "19", "1-5", "1,2", "Mo"))
    is none
}

test "a period has its days from the first date to the last, both included" {
  expect dates_in("2027-08-02", "2027-08-15", "17")
    == ["2027-08-02", "2027-08-08", "2027-08-09", "2027-08-15"]
  expect dates_in("2027-08-03", "2027-08-14", "17") == ["2027-08-08", "2027-08-09"]
  expect dates_in("2027-08-02", "2027-08-06", "67").is_empty()
}

test "the days of the week are the calendar's, in any year" (day: DayNumber) {
  date = time.Date.from_day_number(day)
  for weekday in 1..=7 {
    expect dates_in("{date}", "{date}", "{weekday}").size == Int(weekday == date.weekday())
  }
}

fn texts(days: [DayNumber]) -> List<Text> { from_dates(days).map(period => "{period}") }

// August 2027 begins on a Sunday.
fn in_august(days: [Int]) -> List<Text> { texts(days.map(day => day_of("2027-07-31") + day)) }

test "a period ends before a hole" {
  expect in_august([2, 3, 9, 10, 16, 23, 24])
    == ["2027-08-02 to 2027-08-16, days 12.....", "2027-08-23 to 2027-08-24, days 12....."]
  expect in_august([2, 9, 10, 16, 17])
    == ["2027-08-02 to 2027-08-09, days 1......", "2027-08-10 to 2027-08-17, days 12....."]
}

test "a period takes any dates of its first week, and a period of one date is just that date" {
  expect in_august([8, 2]) == ["2027-08-02 to 2027-08-08, days 1.....7"]
  expect in_august([2, 10, 24]) == ["2027-08-02", "2027-08-10", "2027-08-24"]
  expect in_august([]).is_empty()
}

test "a date that's given twice is in two periods" {
  expect in_august([2, 9, 16, 9, 16])
    == ["2027-08-02 to 2027-08-16, days 1......", "2027-08-09 to 2027-08-16, days 1......"]
}

// Six weeks of some weekdays, with a few dates added or left out.
fn nearly_weekly(weekdays: Weekdays, changed: [u8], start: DayNumber) -> List<DayNumber> {
  var days = List<DayNumber>()
  for at in 0..42 {
    is_changed = changed.first_items(4).any(each => each % 42 == at)
    if weekdays[at % 7] != is_changed and DayNumber.of(start + at) is some(day) { days.push(day) }
  }

  days
}

test "the periods are the model's, whatever order the dates come in" (
  weekdays: Weekdays,
  changed: List<u8>,
  start: DayNumber,
  seed: u16,
) {
  var days = nearly_weekly(weekdays, changed, start), rng = random.new(seed)
  rng.shuffle(edit days)
  expect texts(days) == model_periods(days.map(day => Int(day)))
}

test "writing out the periods gives each date as often as it was given" (days: List<DayNumber>) {
  expect from_dates(days).flat_map(period => period.written_out()).sorted() == days.sorted()
}
