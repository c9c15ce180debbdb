// The proof that `Dates.get` lists just the pattern's dates, in order.

part of patterns

spec fn lists_weekdays(numbers: [Int], weekdays: [Weekday]) -> Bool {
  numbers.size > 0
    and is_rising(numbers)
    and (every weekday in weekdays { numbers.has(Int(weekday)) })
    and every number in numbers { weekdays.any(weekday => Int(weekday) == number) }
}

// The day that this names in a date's month.
spec fn MonthDay.day_in(self, date: Date) -> Int {
  opaque

  claim if @is_valid() { 1 <= result <= length_of(date.year, date.month) }
  claim @falls_on(date) == (date.day == result)

  length = length_of(date.year, date.month)
  (from, weekday) = match self {
    :fixed(day) => return min(day, length)
    :nth(week, weekday) => (7 * week - 6, weekday)
    :last(weekday) => (length - 6, weekday)
  }

  from + (Int(weekday) - weekday_of(Date { ..date, day: 1 }) - (from - 1)).floor_mod(7)
}

proof fn one_day_a_month(day: MonthDay, a: Date, b: Date) {
  claim if month_of(a) == month_of(b) {
    a.year == b.year and a.month == b.month and day.day_in(a) == day.day_in(b)
  }
}

spec fn numbered_date(day: Int) -> Date? {
  opaque

  claim if result is some(date) { date.day_number() == day } else { time.DayNumber.of(day) is none }

  Date.from_day_number(try time.DayNumber.of(day))
}

spec fn MonthDay.date_in(self, month: Int) -> Date? {
  opaque

  claim (result is not none) == (@is_valid() and 0 <= month < 120_000)
  claim if result is some(date) { month_of(date) == month and date.day == @day_in(date) }

  if not (@is_valid() and 0 <= month < 120_000) { return none }
  first = Date { year: month / 12, month: month % 12 + 1, day: 1 }
  Date { ..first, day: @day_in(first) }
}

// What `get` returns, in arithmetic that can't overflow.
pub spec fn Dates.at(self, index: Int) -> Date? {
  opaque

  if index < 0 { return none }
  position = index + @missed
  match @pattern {
    :days(n) => numbered_date(@first.day_number() + position * n)
    :weeks(n, _) => {
      week = week_of(@first) + position / @weekdays.size * n
      numbered_date(4 + week * 7 + @weekdays[position % @weekdays.size])
    }
    :months(n, day) => day.date_in(month_of(@first) + position * n)
  }
}

// Undoes `at`.
pub spec fn Dates.index_of(self, date: Date) -> Int {
  opaque

  position = match @pattern {
    :days(n) => (date.day_number() - @first.day_number()) / n
    :weeks(n, _) => (week_of(date) - week_of(@first)) / n * @weekdays.size
      + (@weekdays.find(weekday_of(date)) else 0)
    :months(n, _) => (month_of(date) - month_of(@first)) / n
  }

  position - @missed
}

pub proof fn listed_dates_are_the_patterns(dates: Dates, index: Int) {
  claim if dates.at(index) is some(date) { dates.pattern.falls_on(dates.first, date) }
}

pub proof fn no_date_is_left_out(dates: Dates, date: Date) {
  require dates.pattern.falls_on(dates.first, date)

  claim dates.index_of(date) >= 0 and dates.at(dates.index_of(date)) == date

  time.epoch_day_round_trip(date)
  match dates.pattern {
    :days(_) => {}
    :weeks(n, _) => {
      (weeks, size) = (week_of(date) - week_of(dates.first), dates.weekdays.size)
      prove weeks >= 0 and weeks / n * n == weeks
      prove dates.weekdays.has(weekday_of(date))
      place = dates.weekdays.find(weekday_of(date)) else 0
      position = weeks / n * size + place
      prove position / size == weeks / n and position % size == place
      prove position >= dates.missed

      // So `at` rebuilds the date from its own week and weekday.
      prove dates.at(position - dates.missed) == numbered_date(date.day_number())
    }
    :months(n, day) => {
      months = month_of(date) - month_of(dates.first)
      prove months >= 0 and months / n * n == months
      one_day_a_month(day, date, dates.first)
      prove months / n >= dates.missed
      if day.date_in(month_of(date)) is some(found) { one_day_a_month(day, date, found) }
    }
  }
}

pub proof fn dates_rise(dates: Dates, index: Int) {
  require index > 0

  claim if dates.at(index) is some(date) {
    dates.at(index - 1) is some(previous) and previous.day_number() < date.day_number()
  }
}
