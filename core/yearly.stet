// Yearly rules, such as "the second Sunday in March at 02:00", and the changes that they stand for.

import time { Date }
import ./reading { micros_per_day }
import ./timeline { Instant, cycle_micros, cycle_years }

part yearly_meaning, yearly_lemmas

pub type Weekday = monday | tuesday | wednesday | thursday | friday | saturday | sunday

// Every month has four of each weekday. For a fifth, use `last`.
pub type Week = Int where 1 <= it <= 4

pub type DayRule =
  // A day that the month has every year.
  | fixed(Int)
  // From 1 to 4. For a fifth, use `last`.
  | nth(Int, Weekday)
  | last(Weekday)
  // The day is as for `fixed`. The weekday may fall in the next month.
  | on_or_after(Int, Weekday)

// The clock that a yearly change is timed by. `wall` is the zone's own, as the rule's previous
// change left it, or for the rule's first change, as the table did.
pub type RuleClock = wall | utc

// `at` counts from the day's midnight. It may be negative or over 24h, by up to a week as in a
// POSIX TZ string, for rules such as "the Friday before the last Sunday".
pub data YearlyChange {
  month: Int,
  day: DayRule,
  at: Duration,
  clock: RuleClock = :wall,
  offset: Duration,
}

// The changes may be listed in any order, except for two with the same written date and time. They
// apply from `first_year` on, but only after the last change in the zone's table.
//
// A rule's numbers are all plain Ints, so that a bad one is refused as the zone is made. A ranged
// type would panic in the caller's program, as it filled in the table.
pub data YearlyRule { changes: List<YearlyChange>, first_year: Int = 0 }

pub type RuleError =
  // The month lacks this day, at least in some years.
  | no_such_day(time.Month, Int)
  | time_too_far(Duration)
  | offset_too_large(Duration)
  // In this year two changes coincide, or aren't in the order that they have in other years, or in
  // that of their written dates and times.
  | changes_collide(Int)
  | no_such_month(Int)
  | no_such_week(Int)
  | no_such_first_year(Int)

pub RuleError is Shown {
  fn text(self) -> Text {
    match self {
      :no_such_day(month, day) =>
        "{time.month_names[month - 1]} doesn't have a day {day} every year"
      :time_too_far(at) => "the time {at} is more than a week from its day's midnight"
      :offset_too_large(offset) => "the offset {offset} is 24 hours or more from UTC"
      :changes_collide(year) => "in the year {year}, its changes coincide, swap places "
        + "or don't happen in the order of their written times"
      :no_such_month(month) => "the month {month} isn't from 1 to 12"
      :no_such_week(n) => "the week {n} isn't from 1 to 4"
      :no_such_first_year(year) => "the first year {year} isn't from 0 to 9999"
    }
  }
}

// A table can end anywhere in a Moment's range, and a cycle of the rule is listed after that.
type RuleYear = Int where -20_000 <= it <= 25_000

const common_year = 2001
const week = 168h
const mean_year = cycle_micros / cycle_years

fn YearlyChange.validate(self) fails RuleError {
  claim succeeds == @is_valid()
  claim if fails reason { @has_fault(reason) }

  month = time.Month.of(@month) else fail :no_such_month(@month)
  last_day = time.days_in_month(common_year, month)
  if @day is :fixed(day) | :on_or_after(day, _) and not (1 <= day <= last_day) {
    fail :no_such_day(month, day)
  }

  if @day is :nth(n, _) and Week.of(n) is none { fail :no_such_week(n) }
  if @at.abs() > week { fail :time_too_far(@at) }
  if timeline.Offset.of(@offset.micros()) is none { fail :offset_too_large(@offset) }
}

// Returns what the change's own clock shows as it happens, in microseconds. A Date ends in 9999, so
// this works in the year between 0 and 399 that has the same calendar.
fn YearlyChange.face_in(self, year: RuleYear) -> Int {
  proved require @is_valid()
  claim result == @face_of(year)

  first = Date { year: year.floor_mod(cycle_years), month: @month, day: 1 }
  day = match @day {
    :fixed(number) => number
    :nth(n, weekday) => weekday.on_or_after(7 * n - 6, first)
    :last(weekday) => weekday.on_or_after(time.days_in_month(first.year, @month) - 6, first)
    :on_or_after(number, weekday) => weekday.on_or_after(number, first)
  }

  proof day_repeats(self, first.year, year.floor_div(cycle_years))
  midnight = (first.day_number() + day - 1) * micros_per_day
  year.floor_div(cycle_years) * cycle_micros + midnight + @at.micros()
}

// Returns when the change happens, in a zone that has this offset just before it.
fn YearlyChange.instant_in(self, year: RuleYear, offset: Duration) -> Instant {
  proved require @is_valid(), offset.abs() < 24h

  at = @face_in(year) - if @clock is :wall { offset.micros() } else { 0 }
  Instant.of(at) else panic("the change is near its year")
}

// Returns a day of the month that begins on `first`, which may be past that month's end.
internal fn Weekday.on_or_after(self, day: time.Day, first: Date) -> Int {
  claim day <= result < day + 7
  claim @is_on(first.day_number() + result - 1)

  day + (Int(self) + 1 - (first.weekday() + day - 1)).floor_mod(7)
}

// The changes go by their dates and times as they're written, whichever clock those are on.
internal fn YearlyRule.in_order(self) -> List<YearlyChange> {
  proved require @changes.all(change => change.is_valid())
  claim is_permutation(result, @changes)
  claim every i in 1..result.size { result[i - 1].face_of(2001) <= result[i].face_of(2001) }

  // Two that tie stay as they're listed.
  claim keeps_ties(result, @changes, (a, b) => a.face_of(2001) < b.face_of(2001))

  // Only a valid change has a face, which keeps `sorted_by` from being proved to keep ties.
  faces = @changes.map(change => change.face_in(common_year))
  order = faces.sorted_indexes((a, b) => a < b)
  sorted = order.map(i => @changes[i])
  proof keeps_ties_by_indexes(sorted, @changes, order, (a, b) => a.face_of(2001) < b.face_of(2001))
  sorted
}

// Lists the rule's first change after a table that ends with `last_offset`, and then one whole
// cycle. Since every later cycle is the same, this checks the rule for all the years to come.
internal fn YearlyRule.changes_after(
  self,
  after: Moment?,
  last_offset: Duration,
) -> List<timeline.Change> fails RuleError {
  proved require last_offset.abs() < 24h
  claim if succeeds { timeline.is_ascending(result) }
  claim if succeeds and after is some(instant) {
    every change in result { change.at > instant.micros() }
  }

  claim succeeds == @is_valid()
  claim if fails reason { @has_fault(reason) }
  claim never panics
  claim if succeeds {
    every instant: Int {
      if result.is_empty() or instant < result[0].at {
        not @has_begun(after, last_offset, instant)
      } else {
        @has_begun(after, last_offset, instant)
          and @gives(after, last_offset, instant, timeline.future_offset(result, instant))
      }
    }
  }

  if time.Year.of(@first_year) is none { fail :no_such_first_year(@first_year) }
  for change in @changes { change.validate() }
  if @changes.is_empty() { return [] }

  in_order = @in_order()
  var listed = List<timeline.Change>(), offset = in_order[in_order.size - 1].offset
  var start: Instant = 0  // When the first listed change happens, by the table's clock.
  first_year = if after is some(instant) {
    max(@first_year, year_before(instant))
  } else {
    @first_year
  }

  // The table ends within three years of the first that's tried.
  prove if after is some(end) { end.micros() < (first_year + 3 - 1970) * mean_year }

  spec var first = first_year * in_order.size
  proof numbering(in_order, first_year - 1, in_order.size - 1)
  prove every number: Int {
    if number < first { not @makes(number, after) }
  } by {
    earlier_years_are_past(in_order, number, first_year)
  }

  // A few more years than a cycle are needed, since the first changes may not be after the table.
  for year in first_year..first_year + cycle_years + 10 {
    invariant @is_listing(after, first, listed, year * in_order.size, offset)
    invariant first <= (first_year + 4) * in_order.size
      and listed.size <= 1 + cycle_years * in_order.size
    invariant listed.is_empty() or start == instant_from(in_order, first, last_offset)

    for index, change in in_order {
      invariant @is_listing(after, first, listed, year * in_order.size + index, offset)
      invariant first <= (first_year + 4) * in_order.size
        and listed.size <= 1 + cycle_years * in_order.size
      invariant listed.is_empty() or start == instant_from(in_order, first, last_offset)

      proof stays_near_year(change, year)
      proof numbering(in_order, year, index)
      at = change.instant_in(year, offset)
      offset = change.offset
      if listed.last() is some(previous) {
        if at <= previous.at { fail :changes_collide(year) }
      } else if after is some(instant) and at <= instant.micros() {
        prove year < first_year + 4
        spec first += 1
        continue
      }

      if listed.is_empty() { start = change.instant_in(year, last_offset) }
      if listed.size == 1 + cycle_years * in_order.size {
        // If the table's clock would put the first change out of order, it keeps its usual time.
        is_after_table = if after is some(end) { end.micros() < start } else { true }
        if is_after_table and start < listed[1].at { listed[0].at = start }
        proof cycle_is_enough(self, after, last_offset, first, listed)
        return listed
      }

      listed.push(timeline.Change { at, offset: offset.micros() })
    }
  }

  // At least 406 years' changes would have been listed by now, which is more than the loop allows.
  prove first + listed.size == (first_year + cycle_years + 10) * in_order.size
  prove listed.size >= (cycle_years + 6) * in_order.size
  panic("a whole cycle has been listed")
}

// Returns a year whose changes all come before this instant, and which is at most a few years
// earlier.
fn year_before(instant: Moment) -> Int { 1970 + instant.micros().floor_div(mean_year) - 2 }
