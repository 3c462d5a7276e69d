// Dates that recur by the week, as in "2027-08-02 to 2027-08-31, days 12345..".
import time { DayNumber }

// Whether each day of the week is included, starting with Monday.
pub type Weekdays = [Bool; 7]

// Both ends are included.
pub data Period { first: DayNumber, last: DayNumber, weekdays: Weekdays } where first <= last

// Returns the day's position in Weekdays. Day 0 was a Thursday.
fn weekday_at(day: DayNumber) -> Int { (day + 3).floor_mod(7) }

pub proof fn weekdays_are_the_calendars(date: time.Date) {
  claim weekday_at(date.day_number()) + 1 == date.weekday()
}

spec fn Period.has(self, day: DayNumber) -> Bool {
  @first <= day <= @last and @weekdays[weekday_at(day)]
}

spec fn is_rising(days: [DayNumber]) -> Bool {
  every later in 0..days.size {
    every at in 0..later { days[at] < days[later] }
  }
}

// Returns the period's dates, in order.
pub fn Period.written_out(self) -> List<DayNumber> {
  claim every day: DayNumber { result.has(day) == @has(day) }
  claim is_rising(result)

  var days = List<DayNumber>()
  for day in @first..@last + 1 {
    if @weekdays[weekday_at(day)] { days.push(day) }
  }

  days
}

// Reads digits from 1 for Monday to 7 for Sunday, and skips what schedules use to fill the gaps.
pub fn parse_weekdays(text: Str) -> Weekdays? {
  var weekdays = [false; 7]
  for byte in text.bytes {
    if byte is '.' | '0' | ' ' { continue }
    if byte is not '1'..='7' or weekdays[byte - '1'] { return none }
    weekdays[byte - '1'] = true
  }

  if weekdays.has(true) { weekdays } else { none }
}

pub Period is Shown {
  fn text(self) -> Text {
    (first, last) = (time.Date.from_day_number(@first), time.Date.from_day_number(@last))
    if first == last { return "{first}" }
    var days = ""
    for at, is_included in @weekdays {
      days.add(if is_included { "{at + 1}" } else { "." })
    }

    "{first} to {last}, days {days}"
  }
}

// Whether the period can go on to this later day without a hole. A hole never closes again, so it
// then can't go on to any day after that either.
fn Period.can_reach(self, day: DayNumber) -> Bool {
  // After the first week, a new weekday would leave a hole a week before it.
  if day - @first >= 7 and not @weekdays[weekday_at(day)] { return false }
  for skipped in @last + 1..day {
    if @weekdays[weekday_at(skipped)] { return false }
  }

  true
}

// Whether one of the dates from `first` to `last` is on this day of the week.
spec fn falls_on(days: [DayNumber], first: Int, last: Int, weekday: Int) -> Bool {
  any day in days { first <= day <= last and weekday_at(day) == weekday }
}

spec fn is_hole(days: [DayNumber], first: Int, last: Int, day: DayNumber) -> Bool {
  first <= day <= last and not days.has(day) and falls_on(days, first, last, weekday_at(day))
}

spec fn has_hole(days: [DayNumber], first: Int, last: Int) -> Bool {
  any day: DayNumber { is_hole(days, first, last, day) }
}

// The period goes from one of the dates to the latest one that leaves no hole, and its days are
// those that the dates in it fall on.
spec fn is_longest(days: [DayNumber], period: Period) -> Bool {
  days.has(period.first)
    and days.has(period.last)
    and (every at in 0..7 {
      period.weekdays[at] == falls_on(days, period.first, period.last, at)
    })
    and not has_hole(days, period.first, period.last)
    and every later in days {
      if later > period.last { has_hole(days, period.first, later) }
    }
}

proof fn order_is_ignored(a: [DayNumber], b: [DayNumber], period: Period) {
  require every day: DayNumber { a.has(day) == b.has(day) }

  claim if is_longest(a, period) { is_longest(b, period) }

  prove every last: Int, weekday: Int {
    falls_on(a, period.first, last, weekday) == falls_on(b, period.first, last, weekday)
  }
}

// Returns the period that begins with the date at `start`, and the position of the date after it.
fn longest_from(days: [DayNumber], start: Size) -> (Period, Size) {
  proved require start < days.size and is_rising(days)

  claim start < result.1 <= days.size
  claim result.0.first == days[start] and result.0.last == days[result.1 - 1]
  claim every day: DayNumber { result.0.has(day) == days[start..result.1].has(day) }
  claim is_longest(days, result.0)

  var period = Period { first: days[start], last: days[start], weekdays: [false; 7] }
  period.weekdays[weekday_at(days[start])] = true
  var end = start + 1
  while end < days.size and period.can_reach(days[end]) {
    invariant start < end <= days.size
      and period.first == days[start]
      and period.last == days[end - 1]
    invariant every day: DayNumber {
      period.has(day) == (period.first <= day <= period.last and days.has(day))
    }

    invariant every at in 0..7 {
      period.weekdays[at] == falls_on(days, period.first, period.last, at)
    }

    period.last = days[end]
    period.weekdays[weekday_at(days[end])] = true
    end += 1
  }

  // If the next date is on a new weekday, this is the hole that it would leave.
  prove if end < days.size
      and days[end] - period.first >= 7
      and not period.weekdays[weekday_at(days[end])] {
    is_hole(days, period.first, days[end], days[end] - 7)
  }

  (period, end)
}

// Splits the dates into periods, in order.
fn split(days: [DayNumber]) -> List<Period> {
  proved require is_rising(days)

  claim every day: DayNumber {
    result.count(period => period.has(day)) == Int(days.has(day))
  }

  claim every period in result { is_longest(days, period) }
  claim every at in 1..result.size { result[at - 1].last < result[at].first }

  var periods = List<Period>(), start: Size = 0
  while start < days.size {
    invariant every period in periods { start == days.size or period.last < days[start] }

    (period, end) = longest_from(days, start)
    periods.push(period)
    start = end
  }

  periods
}

// Returns each of the sorted dates once, and then those that are left over.
fn without_repeats(days: [DayNumber]) -> (List<DayNumber>, List<DayNumber>) {
  proved require days.is_sorted()

  claim is_rising(result.0) and every day: DayNumber { result.0.has(day) == days.has(day) }
  claim every day in result.1 { result.0.has(day) }
  claim every day: DayNumber {
    Int(result.0.has(day)) + result.1.count(each => each == day) == days.count(each => each == day)
  }

  var distinct = List<DayNumber>(), repeats = List<DayNumber>()
  for done, next in days {
    invariant is_rising(distinct) and distinct.last() == days[..done].last()

    if distinct.last() == next { repeats.push(next) } else { distinct.push(next) }
  }

  (distinct, repeats)
}

// Returns periods that have just these dates, which may be in any order. A date that's given twice
// is in two periods.
pub fn from_dates(days: [DayNumber]) -> List<Period> {
  claim every day: DayNumber {
    result.count(period => period.has(day)) == days.count(each => each == day)
  }

  claim if every day in days { days.count(each => each == day) == 1 } {
    every period in result { is_longest(days, period) }
  }

  (distinct, repeats) = without_repeats(days.sorted())
  periods = split(distinct)
  prove every period in periods { is_longest(days, period) } by {
    order_is_ignored(distinct, days, period)
  }

  prove every day in repeats { days.has(day) and days.count(each => each == day) > 1 }
  if repeats.is_empty() { periods } else { periods + from_dates(repeats) }
}
