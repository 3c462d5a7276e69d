// Dates that recur by the week, as in "2027-08-02 to 2027-08-31, days 12345..".
import time { DayNumber }

// Whether each day of the week is included, starting with Monday.
pub type Weekdays = [Bool; 7]

// Both ends are included.
pub data Period { first: DayNumber, last: DayNumber, weekdays: Weekdays } where first <= last

// Returns the day's position in Weekdays. Day 0 was a Thursday.
fn weekday_at(day: Int) -> Int { (day + 3).floor_mod(7) }

// Returns the period's dates, in order.
pub fn Period.written_out(self) -> List<DayNumber> {
  var days = List<DayNumber>()
  for day in @first..@last + 1 {
    if @weekdays[weekday_at(day)] { days.push(day) }
  }

  days
}

// Reads digits from 1 for Monday to 7 for Sunday, and skips what schedules use to fill the gaps.
pub fn parse_weekdays(text: Str) -> Weekdays? {
  var weekdays = [false; 7]
  for byte in text.bytes {
    if byte is '.' | '0' | ' ' { continue }
    if byte is not '1'..='7' or weekdays[byte - '1'] { return none }
    weekdays[byte - '1'] = true
  }

  if weekdays.has(true) { weekdays } else { none }
}

pub Period is Shown {
  fn text(self) -> Text {
    (first, last) = (time.Date.from_day_number(@first), time.Date.from_day_number(@last))
    if first == last { return "{first}" }
    var days = ""
    for at, is_included in @weekdays {
      days.add(if is_included { "{at + 1}" } else { "." })
    }

    "{first} to {last}, days {days}"
  }
}

// Whether the period can go on to this later day without a hole. A hole never closes again, so it
// then can't go on to any day after that either.
fn Period.can_reach(self, day: DayNumber) -> Bool {
  // After the first week, a new weekday would leave a hole a week before it.
  if day - @first >= 7 and not @weekdays[weekday_at(day)] { return false }
  for skipped in @last + 1..day {
    if @weekdays[weekday_at(skipped)] { return false }
  }

  true
}

// Splits rising dates into periods, each as long as it can be.
fn split(days: [DayNumber]) -> List<Period> {
  var periods = List<Period>(), start = 0
  while start < days.size {
    var period = Period { first: days[start], last: days[start], weekdays: [false; 7] }
    while start < days.size and period.can_reach(days[start]) {
      period.last = days[start]
      period.weekdays[weekday_at(days[start])] = true
      start += 1
    }

    periods.push(period)
  }

  periods
}

// Returns periods that have just these dates, which may be in any order. A date that's given twice
// is in two periods.
pub fn from_dates(days: [DayNumber]) -> List<Period> {
  var periods = List<Period>(), left = days.sorted()
  while not left.is_empty() {
    var distinct = List<DayNumber>(), repeats = List<DayNumber>()
    for day in left {
      if distinct.last() == day { repeats.push(day) } else { distinct.push(day) }
    }

    periods += split(distinct)
    left = repeats
  }

  periods
}
