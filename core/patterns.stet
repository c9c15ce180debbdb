// Patterns, such as "every two weeks on Monday and Friday", and the dates that they stand for.

import time { Date }
import ./calendar { Week, Weekday, length_of }
import ./lists { in_order_once, is_rising }

part patterns_meaning, patterns_lemmas

// Each begins with its N, as in "every N days". Weeks begin on Monday.
pub type Pattern = days(Int) | weeks(Int, List<Weekday>) | months(Int, MonthDay)

// These hold plain Ints, so that a bad one is refused and doesn't panic.
pub type MonthDay =
  // From 1 to 31. A month that lacks this day uses its last.
  | fixed(Int)
  // From 1 to 4. For a fifth, use `last`.
  | nth(Int, Weekday)
  | last(Weekday)

pub type PatternError = interval_too_small(Int) | no_weekdays | no_such_day(Int) | no_such_week(Int)

pub PatternError is Shown {
  fn text(self) -> Text {
    match self {
      :interval_too_small(interval) => "the interval {interval} is less than 1"
      :no_weekdays => "it has no weekdays"
      :no_such_day(day) => "the day {day} isn't from 1 to 31"
      :no_such_week(week) => calendar.no_such_week_message(week)
    }
  }
}

fn Pattern.interval(self) -> Int {
  match self {
    :days(interval) | :weeks(interval, _) | :months(interval, _) => interval
  }
}

fn Pattern.fault(self) -> PatternError? {
  if @interval() < 1 { return :interval_too_small(@interval()) }
  match self {
    :weeks(_, weekdays) if weekdays.is_empty() => :no_weekdays
    :months(_, :fixed(day)) if not (1 <= day <= 31) => :no_such_day(day)
    :months(_, :nth(week, _)) if Week.of(week) is none => :no_such_week(week)
    else => none
  }
}

// A pattern's dates, from a first date to the calendar's end.
pub type Dates {
  pub readonly pattern: Pattern,
  pub readonly first: Date,
  // A weekly pattern's days in order, from 0 for Monday.
  weekdays: List<Int>,
  // How many of the pattern's dates in the first week or month are before the first date.
  missed: Size,
}
  claim @pattern.is_valid()
  claim match @pattern {
    :days(_) => @missed == 0
    :weeks(_, listed) => lists_weekdays(@weekdays, listed)
      and @missed <= @weekdays.size
      and every i, weekday in @weekdays { (i < @missed) == (weekday < weekday_of(@first)) }
    :months(_, day) => @missed == if day.day_in(@first) < @first.day { 1 } else { 0 }
  }

pub fn Dates.new(pattern: Pattern, first: Date) -> Dates fails PatternError {
  claim succeeds == pattern.is_valid()
  claim if succeeds { result.pattern == pattern and result.first == first }
  claim if fails reason { pattern.has_fault(reason) }

  if pattern.fault() is some(reason) { fail reason }

  var weekdays = List<Int>()
  if pattern is :weeks(_, listed) {
    weekdays = in_order_once(listed.map(weekday => Int(weekday)))
  }

  missed = match pattern {
    :days(_) => 0
    :weeks(_, _) => weekdays.partition_point(weekday => weekday < first.weekday() - 1)
    :months(_, day) => if day.in_month_of(first).day < first.day { 1 } else { 0 }
  }

  Dates { pattern, first, weekdays, missed }
}

// Returns the date that has `index` others before it, unless the calendar ends first. It's worked
// out from the first date alone, so it can't drift, and a late one takes no longer.
pub fn Dates.get(self, index: Size) -> Date? {
  claim result == @at(index)

  position = index + @missed
  match @pattern {
    :days(interval) => @first.plus_days(try position.checked_mul(interval))
    :weeks(interval, _) => {
      weeks = try (position / @weekdays.size).checked_mul(interval)
      days = @weekdays[position % @weekdays.size] - (@first.weekday() - 1)
      @first.plus_days(try Int.of(i128(weeks) * 7 + days))
    }
    :months(interval, day) =>
      day.in_month_of(try @first.plus_months(try position.checked_mul(interval)))
  }
}

fn MonthDay.in_month_of(self, date: Date) -> Date {
  proved require @is_valid()
  claim month_of(result) == month_of(date) and result.day == @day_in(date)

  first = date.with_day(1)
  day = match self {
    :fixed(number) => min(number, time.days_in_month(date.year, date.month))
    :nth(week, weekday) => weekday.nth_in_month(week, first)
    :last(weekday) => weekday.last_in_month(first)
  }

  Date { ..date, day }
}
