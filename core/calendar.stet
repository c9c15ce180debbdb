// Weekdays and months, as a zone's yearly rule and a schedule's pattern both use them.

import time { Date }

part calendar_meaning

pub type Weekday = monday | tuesday | wednesday | thursday | friday | saturday | sunday

// The n of "the nth Sunday of a month". Every month has four of each weekday, and for a fifth
// there's `last`. A rule or a pattern holds a plain Int, which is refused unless it's one of these.
pub type Week = Int where 1 <= it <= 4

pub fn no_such_week_message(week: Int) -> Text { "the week {week} isn't from 1 to 4" }

// Returns the day of the nth such weekday, in the month that begins on `first`.
internal fn Weekday.nth_in_month(self, week: Week, first: Date) -> Int {
  @on_or_after(7 * week - 6, first)
}

// Returns the day of the last such weekday, in the month that begins on `first`.
internal fn Weekday.last_in_month(self, first: Date) -> Int {
  @on_or_after(time.days_in_month(first.year, first.month) - 6, first)
}

// Returns a day of the month that begins on `first`, which may be past that month's end.
internal fn Weekday.on_or_after(self, day: time.Day, first: Date) -> Int {
  claim day <= result < day + 7
  claim @is_on(first.day_number() + result - 1)

  day + (Int(self) + 1 - (first.weekday() + day - 1)).floor_mod(7)
}
