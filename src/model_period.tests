// A connection's periods, worked out in the plainest way.
import time
import ./wide_world { date_text }

fn model_weekday(day: Int) -> Int { time.Date.from_day_number(day).weekday() }

fn model_weekdays(days: [Int], first: Int, last: Int) -> List<Int> {
  days.filter(day => first <= day <= last).map(model_weekday)
}

fn has_hole(days: [Int], first: Int, last: Int) -> Bool {
  weekdays = model_weekdays(days, first, last)
  for day in first..=last {
    if weekdays.has(model_weekday(day)) and not days.has(day) { return true }
  }

  false
}

// For dates that are all different.
pub fn model_periods(days: [Int]) -> List<Text> {
  var periods = List<Text>(), not_shown = days.sorted()
  while not_shown.first() is some(earliest) {
    first = earliest
    last = not_shown.last_where(day => not has_hole(days, first, day)) else panic("one has no hole")
    weekdays = model_weekdays(days, first, last)
    places = [1, 2, 3, 4, 5, 6, 7].map(day => if weekdays.has(day) { "{day}" } else { "." })
    ending = if first == last { "" } else { " to {date_text(last)}, days {places.join("")}" }
    periods.push("{date_text(first)}{ending}")
    not_shown = not_shown.filter(day => day > last)
  }

  periods
}
