// Dates that recur by the week, as in "2027-08-02 to 2027-08-31, days 12345..".
import time { DayNumber }

// Whether each day of the week is included, starting with Monday.
pub type Weekdays = [Bool; 7]

// Both ends are included.
pub data Period { first: DayNumber, last: DayNumber, weekdays: Weekdays } where first <= last

// Returns the day's position in Weekdays. Day 0 was a Thursday.
fn weekday_at(day: Int) -> Int { (day + 3).floor_mod(7) }

// Returns the period's dates, in order.
pub fn Period.written_out(self) -> List<DayNumber> {
  var days = List<DayNumber>()
  for day in @first..@last + 1 {
    if @weekdays[weekday_at(day)] { days.push(day) }
  }

  days
}

// Reads digits from 1 for Monday to 7 for Sunday, and skips what schedules use to fill the gaps.
pub fn parse_weekdays(text: Str) -> Weekdays? {
  var weekdays = [false; 7]
  for byte in text.bytes {
    if byte is '.' | '0' | ' ' { continue }
    if byte is not '1'..='7' or weekdays[byte - '1'] { return none }
    weekdays[byte - '1'] = true
  }

  if weekdays.has(true) { weekdays } else { none }
}
