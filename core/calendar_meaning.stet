// What the calendar is, for the claims. Nothing here is run. Years have no limit, and days count
// from 1970-01-01.

part of calendar

// The day on which a month of the Gregorian calendar begins.
pub spec fn first_day_of(year: Int, month: time.Month) -> Int {
  opaque

  claim if 0 <= year <= 9999 { result == Date { year, month, day: 1 }.day_number() }

  leap_days = year.ceil_div(4) - year.ceil_div(100) + year.ceil_div(400)
  days_before = [0, 31, 59, 90, 120, 151, 181, 212, 243, 273, 304, 334][month - 1]
  365 * year + leap_days + days_before + (if month > 2 and is_leap(year) { 1 } else { 0 }) - 719_528
}

pub spec fn is_leap(year: Int) -> Bool {
  year.floor_mod(4) == 0 and (year.floor_mod(100) != 0 or year.floor_mod(400) == 0)
}

pub spec fn length_of(year: Int, month: time.Month) -> Int {
  if month == 2 and is_leap(year) {
    29
  } else {
    [31, 28, 31, 30, 31, 30, 31, 31, 30, 31, 30, 31][month - 1]
  }
}

// 1970-01-05 was a Monday.
pub spec fn Weekday.is_on(self, day: Int) -> Bool {
  (day - 4).floor_mod(7) == match self {
    :monday => 0
    :tuesday => 1
    :wednesday => 2
    :thursday => 3
    :friday => 4
    :saturday => 5
    :sunday => 6
  }
}
