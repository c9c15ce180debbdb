// Yearly rules, such as "the second Sunday in March at 02:00", and the changes that they stand for.

import time { Date }
import ./calendar { Week, Weekday, first_day_of, is_leap, length_of }
import ./reading { micros_per_day }
import ./timeline { Future, Instant, cycle_micros, cycle_years }

part yearly_meaning, yearly_lemmas

pub type DayRule =
  // A day that the month has every year.
  | fixed(Int)
  // From 1 to 4. For a fifth, use `last`.
  | nth(Int, Weekday)
  | last(Weekday)
  // The day is as for `fixed`. The weekday may fall in the next month.
  | on_or_after(Int, Weekday)

// The clock that a yearly change is timed by. `wall` is the zone's own, as the rule's previous
// change left it, or for the rule's first change, as the table did.
pub type RuleClock = wall | utc

// `at` counts from the day's midnight. It may be negative or over 24h, by up to a week as in a
// POSIX TZ string, for rules such as "the Friday before the last Sunday".
pub data YearlyChange {
  month: Int,
  day: DayRule,
  at: Duration,
  clock: RuleClock = :wall,
  offset: Duration,
}

// The changes may be listed in any order, except for two with the same written date and time. They
// apply from `first_year` on, but only after the last change in the zone's table.
//
// A rule's numbers are all plain Ints, so that a bad one is refused as the zone is made. A ranged
// type would panic in the caller's program, as it filled in the table.
pub data YearlyRule { changes: List<YearlyChange>, first_year: Int = 0 }

pub type RuleError =
  // The month lacks this day, at least in some years.
  | no_such_day(time.Month, Int)
  | time_too_far(Duration)
  | offset_too_large(Duration)
  // In this year two changes coincide, or aren't in the order that they have in other years, or in
  // that of their written dates and times.
  | changes_collide(Int)
  | no_such_month(Int)
  | no_such_week(Int)
  | no_such_first_year(Int)

pub RuleError is Shown {
  fn text(self) -> Text {
    match self {
      :no_such_day(month, day) =>
        "{time.month_names[month - 1]} doesn't have a day {day} every year"
      :time_too_far(at) => "the time {at} is more than a week from its day's midnight"
      :offset_too_large(offset) => timeline.offset_too_large_message(offset)
      :changes_collide(year) => "in the year {year}, its changes coincide, swap places "
        + "or don't happen in the order of their written times"
      :no_such_month(month) => "the month {month} isn't from 1 to 12"
      :no_such_week(n) => calendar.no_such_week_message(n)
      :no_such_first_year(year) => "the first year {year} isn't from 0 to 9999"
    }
  }
}

// A table can end anywhere in a Moment's range, which is over by this year.
const year_after_any_table = 21_000

// A cycle of the rule is listed after the table.
type RuleYear = Int where 0 <= it <= year_after_any_table + cycle_years

// Any year that isn't a leap year has just the days that every year has. A rule's changes are also
// put in order by their dates in this one.
const common_year = 2001

// How far a change's time may be from its day's midnight, which is a week.
const max_from_midnight = 168h

const mean_year = cycle_micros / cycle_years

fn YearlyChange.validate(self) fails RuleError {
  claim succeeds == @is_valid()
  claim if fails reason { @has_fault(reason) }

  month = time.Month.of(@month) else fail :no_such_month(@month)
  last_day = time.days_in_month(common_year, month)
  if @day is :fixed(day) | :on_or_after(day, _) and not (1 <= day <= last_day) {
    fail :no_such_day(month, day)
  }

  if @day is :nth(n, _) and Week.of(n) is none { fail :no_such_week(n) }
  if @at.abs() > max_from_midnight { fail :time_too_far(@at) }
  if timeline.Offset.of(@offset.micros()) is none { fail :offset_too_large(@offset) }
}

// Returns what the change's own clock shows as it happens, in microseconds. A Date ends in 9999, so
// this works in the year between 0 and 399 that has the same calendar.
fn YearlyChange.face_in(self, year: RuleYear) -> Int {
  proved require @is_valid()
  claim result == @face_of(year)

  first = Date { year: year.floor_mod(cycle_years), month: @month, day: 1 }
  first_day = first.day_number()  // Finding a weekday needs this too, so it's quicker up here.
  day = match @day {
    :fixed(number) => number
    :nth(n, weekday) => weekday.nth_in_month(n, first)
    :last(weekday) => weekday.last_in_month(first)
    :on_or_after(number, weekday) => weekday.on_or_after(number, first)
  }

  proof day_repeats(self, first.year, year.floor_div(cycle_years))
  midnight = (first_day + day - 1) * micros_per_day
  year.floor_div(cycle_years) * cycle_micros + midnight + @at.micros()
}

// Returns when the change happens, in a zone that has this offset just before it.
fn YearlyChange.instant_in(self, year: RuleYear, offset: Duration) -> Instant {
  proved require @is_valid(), offset.abs() < 24h

  at = @face_in(year) - if @clock is :wall { offset.micros() } else { 0 }
  Instant.of(at) else panic("the change is near its year")
}

// The changes go by their dates and times as they're written, whichever clock those are on.
internal fn YearlyRule.in_order(self) -> List<YearlyChange> {
  proved require @changes.all(change => change.is_valid())
  claim is_permutation(result, @changes)
  claim every i in 1..result.size { not result[i].is_written_before(result[i - 1]) }

  // Two that tie stay as they're listed.
  claim keeps_ties(result, @changes, (a, b) => a.is_written_before(b))

  // Sorting the changes by `face_in` would give the same list, but the claim about ties then can't
  // be proved. It can be for a sort of plain numbers, so this sorts the faces and then fetches the
  // change that each came from.
  faces = @changes.map(change => change.face_in(common_year))
  order = faces.sorted_indexes((a, b) => a < b)
  sorted = order.map(i => @changes[i])
  proof keeps_ties_by_indexes(sorted, @changes, order, (a, b) => a.is_written_before(b))
  sorted
}

// Returns the changes that the rule makes after a table that ends with `last_offset`, or none if
// the rule has no changes.
internal fn YearlyRule.changes_after(self, after: Moment?, last_offset: Duration) -> Future?
    fails RuleError {
  proved require last_offset.abs() < 24h
  claim if succeeds and result is some(future) {
    future.is_in_order() and if after is some(end) { future.first.at > end.micros() }
  }

  claim succeeds == @is_valid()
  claim if fails reason { @has_fault(reason) }
  claim never panics
  claim if succeeds {
    every instant: Int {
      if result is some(future) and instant >= future.first.at {
        @has_begun(after, last_offset, instant)
          and @gives(after, last_offset, instant, future.offset_of(instant))
      } else {
        not @has_begun(after, last_offset, instant)
      }
    }
  }

  if time.Year.of(@first_year) is none { fail :no_such_first_year(@first_year) }
  for change in @changes { change.validate() }
  if @changes.is_empty() { return none }

  sequence = Sequence { in_order: @in_order() }
  first = sequence.first_made(@first_year, after)
  cycle = sequence.cycle_after(first)
  future = Future { first: sequence.change_from_table(first, after, last_offset), cycle }
  proof cycle_is_enough(self, after, last_offset, first, future)
  future
}

// A rule's changes through all the years, numbered from 0 for the first in the year 0.
type Sequence { in_order: List<YearlyChange> }
  claim @in_order.size > 0 and @in_order.all(change => change.is_valid())

// Returns a change at its usual time, which goes by the offset of the rule's previous change.
fn Sequence.change(self, number: Int) -> timeline.Change {
  proved require 0 <= number <= (year_after_any_table + cycle_years) * @in_order.size
  claim result.at == numbered_instant(@in_order, number)
  claim result.offset == numbered_offset(@in_order, number)

  (year, index) = (number / @in_order.size, number % @in_order.size)
  previous = @in_order[if index == 0 { @in_order.size - 1 } else { index - 1 }]
  change = @in_order[index]
  timeline.Change { at: change.instant_in(year, previous.offset), offset: change.offset.micros() }
}

// Returns the number of the first change, from `first_year` on, whose usual time is after the
// table.
fn Sequence.first_made(self, first_year: time.Year, after: Moment?) -> Int {
  claim first_year * @in_order.size <= result < year_after_any_table * @in_order.size
  claim if after is some(end) { numbered_instant(@in_order, result) > end.micros() }
  claim every number: Int {
    if first_year * @in_order.size <= number < result {
      after is some(end) and numbered_instant(@in_order, number) <= end.micros()
    }
  }

  end = after else return first_year * @in_order.size
  year = max(first_year, year_before(end))
  prove every earlier: Int {
    if first_year * @in_order.size <= earlier < year * @in_order.size {
      numbered_instant(@in_order, earlier) <= end.micros()
    }
  } by {
    earlier_years_are_past(@in_order, earlier, year)
  }

  var number = year * @in_order.size
  while @change(number).at <= end.micros() {
    decreases year_after_any_table * @in_order.size - number

    proof tables_end(@in_order, number, end)
    number += 1
  }

  number
}

// Returns the first change that's made. It goes by the wall clock as the table left it, but keeps
// its usual time if it then wouldn't be between the table's end and the rule's next change.
fn Sequence.change_from_table(
  self,
  number: Int,
  after: Moment?,
  last_offset: Duration,
) -> timeline.Change {
  proved require 0 <= number < year_after_any_table * @in_order.size, last_offset.abs() < 24h
  claim result.at == first_instant(@in_order, number, after, last_offset)
  claim result.offset == numbered_offset(@in_order, number)

  usual = @change(number)
  at = @in_order[number % @in_order.size].instant_in(number / @in_order.size, last_offset)
  is_after_table = if after is some(end) { end.micros() < at } else { true }
  if is_after_table and at < @change(number + 1).at {
    timeline.Change { ..usual, at }
  } else {
    usual
  }
}

// Lists the 400 years of changes that follow the one with this number. Every other cycle is the
// same, so if no two of these collide, none ever do.
fn Sequence.cycle_after(self, first: Int) -> List<timeline.Change> fails RuleError {
  proved require 0 <= first < year_after_any_table * @in_order.size
  claim if succeeds { lists_cycle(@in_order, first + 1, result) }
  claim if fails reason {
    reason is :changes_collide(year) and collide_in(@in_order, year)
  }

  claim if fails {
    not every number: Int { precedes_next(@in_order, number) }
  }

  var cycle = List<timeline.Change>(), previous = @change(first).at
  for number in first + 1..first + 1 + cycle_years * @in_order.size {
    invariant cycle.size == number - (first + 1) and lists(@in_order, first + 1, cycle)
    invariant previous == numbered_instant(@in_order, number - 1)
    invariant timeline.is_ascending(cycle) and (cycle.is_empty() or precedes_next(@in_order, first))

    change = @change(number)
    if change.at <= previous { fail :changes_collide(number / @in_order.size) }
    cycle.push(change)
    previous = change.at
  }

  // The next cycle follows this one as this one follows `first`.
  proof instant_repeats(@in_order, first, 1)
  proof instant_repeats(@in_order, first + 1, 1)
  cycle
}

// Returns a year whose changes all come before this instant, and which is at most a few years
// earlier.
fn year_before(instant: Moment) -> Int { 1970 + instant.micros().floor_div(mean_year) - 2 }
