// What a yearly rule means, for the claims. Nothing here is run. Years have no limit, and days
// count from 1970-01-01.

part of yearly

// Whether this is the day that the change names in a year.
pub spec fn YearlyChange.falls_on(self, year: Int, day: Int) -> Bool {
  month = time.Month.of(@month) else return false
  of_month = day - first_day_of(year, month) + 1
  match @day {
    :fixed(number) => of_month == number
    :nth(n, weekday) => weekday.is_on(day) and of_month.ceil_div(7) == n
    :last(weekday) => weekday.is_on(day) and of_month <= length_of(year, month) < of_month + 7
    :on_or_after(number, weekday) => weekday.is_on(day) and number <= of_month < number + 7
  }
}

pub spec fn YearlyChange.day_in(self, year: Int) -> Int {
  opaque

  claim every day: Int {
    if @falls_on(year, day) { day == result }
  }

  claim if 1 <= @month <= 12 { @falls_on(year, result) }

  month = time.Month.of(@month) else return 0
  first = first_day_of(year, month)
  (from, weekday) = match @day {
    :fixed(number) => return first + number - 1
    :nth(n, weekday) => (first + 7 * (n - 1), weekday)
    :last(weekday) => (first + length_of(year, month) - 7, weekday)
    :on_or_after(number, weekday) => (first + number - 1, weekday)
  }

  from + (Int(weekday) + 4 - from).floor_mod(7)
}

// What the change's own clock shows as it happens, in microseconds.
pub spec fn YearlyChange.face_of(self, year: Int) -> Int {
  @day_in(year) * micros_per_day + @at.micros()
}

// Whether its date and time are the earlier as they're written, whichever clocks those are on.
spec fn YearlyChange.is_written_before(self, other: YearlyChange) -> Bool {
  @face_of(common_year) < other.face_of(common_year)
}

pub spec fn YearlyChange.is_valid(self) -> Bool {
  1 <= @month <= 12
    and not @lacks_day()
    and not @lacks_week()
    and @at.abs() <= 24h * 7
    and @offset.abs() < 24h
}

// Whether the change names a day that its month lacks in a year that isn't a leap year.
pub spec fn YearlyChange.lacks_day(self) -> Bool {
  1 <= @month <= 12
    and @day is :fixed(number) | :on_or_after(number, _)
    and (number < 1 or number > length_of(1, @month))
}

pub spec fn YearlyChange.lacks_week(self) -> Bool { @day is :nth(n, _) and (n < 1 or n > 4) }

pub spec fn YearlyChange.has_fault(self, reason: RuleError) -> Bool {
  match reason {
    :no_such_day(month, day) =>
      @lacks_day() and month == @month and @day is :fixed(n) | :on_or_after(n, _) and n == day
    :time_too_far(at) => at == @at and at.abs() > 24h * 7
    :offset_too_large(offset) => offset == @offset and offset.abs() >= 24h
    :no_such_month(month) => month == @month and (month < 1 or month > 12)
    :no_such_week(number) => @lacks_week() and @day is :nth(n, _) and n == number
    :changes_collide(_) | :no_such_first_year(_) => false
  }
}

// A rule's changes are numbered through the years, starting with 0 for the first in the year 0.
pub spec fn numbered_offset(in_order: [YearlyChange], number: Int) -> Int {
  opaque

  if in_order.is_empty() { return 0 }
  in_order[number.floor_mod(in_order.size)].offset.micros()
}

// When this change happens, if the zone has this offset just before it.
pub spec fn instant_from(in_order: [YearlyChange], number: Int, offset: Int) -> Int {
  opaque

  if in_order.is_empty() { return 0 }
  change = in_order[number.floor_mod(in_order.size)]
  face = change.face_of(number.floor_div(in_order.size))
  match change.clock {
    :utc => face
    :wall => face - offset
  }
}

// When this change happens, if it follows the rule's previous one.
pub spec fn numbered_instant(in_order: [YearlyChange], number: Int) -> Int {
  opaque

  instant_from(in_order, number, numbered_offset(in_order, number - 1))
}

// Whether this change comes before the next one.
pub spec fn precedes_next(in_order: [YearlyChange], number: Int) -> Bool {
  numbered_instant(in_order, number) < numbered_instant(in_order, number + 1)
}

// Whether one of this year's changes isn't later than the change before it.
pub spec fn collide_in(in_order: [YearlyChange], year: Int) -> Bool {
  any index in 0..in_order.size {
    not precedes_next(in_order, year * in_order.size + index - 1)
  }
}

// Whether this change is made, in a zone whose table ends at `after`.
pub spec fn YearlyRule.makes(self, number: Int, after: Moment?) -> Bool {
  not @changes.is_empty()
    and number >= @first_year * @changes.size
    and if after is some(end) { numbered_instant(@in_order(), number) > end.micros() }
}

// When this change happens, if it's the first after a table that ends at `after` with
// `last_offset`. It goes by the clock as the table left it, unless that would put it out of order.
pub spec fn first_instant(
  in_order: [YearlyChange],
  number: Int,
  after: Moment?,
  last_offset: Duration,
) -> Int {
  by_table = instant_from(in_order, number, last_offset.micros())
  is_in_order = by_table < numbered_instant(in_order, number + 1)
    and if after is some(end) { end.micros() < by_table }
  if is_in_order { by_table } else { numbered_instant(in_order, number) }
}

// When this change is made, after a table that ends at `after` with `last_offset`.
pub spec fn YearlyRule.made_at(self, number: Int, after: Moment?, last_offset: Duration) -> Int {
  if @makes(number - 1, after) {
    numbered_instant(@in_order(), number)
  } else {
    first_instant(@in_order(), number, after, last_offset)
  }
}

// Whether the rule has made a change by this instant.
pub spec fn YearlyRule.has_begun(
  self,
  after: Moment?,
  last_offset: Duration,
  instant: Int,
) -> Bool {
  any number: Int {
    @makes(number, after) and @made_at(number, after, last_offset) <= instant
  }
}

// Whether this is the offset of the rule's latest change at this instant.
pub spec fn YearlyRule.gives(
  self,
  after: Moment?,
  last_offset: Duration,
  instant: Int,
  offset: Int,
) -> Bool {
  every number: Int {
    if @makes(number, after)
        and @made_at(number, after, last_offset) <= instant
        and instant < @made_at(number + 1, after, last_offset) {
      offset == numbered_offset(@in_order(), number)
    }
  }
}

// Whether the rule can be followed in every year.
pub spec fn YearlyRule.is_valid(self) -> Bool {
  0 <= @first_year <= 9999
    and @changes.all(change => change.is_valid())
    and (@changes.is_empty() or every number: Int { precedes_next(@in_order(), number) })
}

pub spec fn YearlyRule.has_fault(self, reason: RuleError) -> Bool {
  match reason {
    :no_such_first_year(year) => year == @first_year and (year < 0 or year > 9999)
    :changes_collide(year) =>
      @changes.all(change => change.is_valid()) and collide_in(@in_order(), year)
    else => @changes.any(change => change.has_fault(reason))
  }
}
