// What a pattern means, for the claims. Nothing here is run.

part of patterns

pub spec fn Pattern.is_valid(self) -> Bool {
  match self {
    :days(n) => n >= 1
    :weeks(n, weekdays) => n >= 1 and weekdays.size > 0
    :months(n, day) => n >= 1 and day.is_valid()
  }
}

pub spec fn MonthDay.is_valid(self) -> Bool { self is :fixed(1..=31) | :nth(1..=4, _) | :last(_) }

pub spec fn Pattern.has_fault(self, reason: PatternError) -> Bool {
  match reason {
    :interval_too_small(told) => told == @interval() and told < 1
    :no_weekdays => self is :weeks(_, weekdays) and weekdays.size == 0
    :no_such_day(told) => self is :months(_, :fixed(day)) and day == told and day is not 1..=31
    :no_such_week(told) => self is :months(_, :nth(week, _)) and week == told and week is not 1..=4
  }
}

// Whether this is one of the pattern's dates, in a schedule that has this first date.
pub spec fn Pattern.falls_on(self, first: Date, date: Date) -> Bool {
  opaque

  @is_valid() and date.day_number() >= first.day_number() and match self {
    :days(n) => (date.day_number() - first.day_number()) % n == 0
    :weeks(n, weekdays) => (week_of(date) - week_of(first)) % n == 0
      and weekdays.any(weekday => weekday.is_on(date.day_number()))
    :months(n, day) => (month_of(date) - month_of(first)) % n == 0 and day.falls_on(date)
  }
}

pub spec fn MonthDay.falls_on(self, date: Date) -> Bool {
  length = length_of(date.year, date.month)
  match self {
    :fixed(day) => date.day == day or day > length and date.day == length
    :nth(week, weekday) => weekday.is_on(date.day_number()) and date.day.ceil_div(7) == week
    :last(weekday) => weekday.is_on(date.day_number()) and date.day + 7 > length
  }
}

// These count from 1970-01-05, which was a Monday.
pub spec fn week_of(date: Date) -> Int { (date.day_number() - 4).floor_div(7) }
spec fn weekday_of(date: Date) -> Int { (date.day_number() - 4).floor_mod(7) }

pub spec fn month_of(date: Date) -> Int { date.year * 12 + date.month - 1 }
