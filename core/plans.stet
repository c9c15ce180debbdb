// The readings that a schedule wants, and their numbers. Nothing here knows about zones or
// policies, so neither can make a schedule drift.

import time { Date, TimeOfDay }
import ./patterns { Dates, Pattern, PatternError, in_order_once }
import ./reading { Reading }

pub type End =
  // This counts cancelled entries too.
  | count(Int)
  // This date's entries are included.
  | last_date(Date)

// Each of the times, on each of the pattern's dates from the first date on, is one entry. Lists may
// be in any order, and duplicates count once. A cancelled date's entries keep their numbers, but
// aren't given.
pub data Plan {
  first_date: Date,
  times: List<TimeOfDay>,
  pattern: Pattern,
  end: End? = none,
  cancelled: List<Date> = [],
}

pub type PlanError =
  | bad_pattern(PatternError)
  | no_times
  | count_too_small(Int)
  | last_date_too_early(Date)

pub PlanError is Shown {
  fn text(self) -> Text {
    match self {
      :bad_pattern(reason) => "the pattern can't be used: {reason}"
      :no_times => "there are no times of day"
      :count_too_small(count) => "the count {count} is less than 1"
      :last_date_too_early(date) => "the last date, {date}, is before the first"
    }
  }
}

// An entry that has yet to be resolved.
pub data Slot { number: Size, wanted: Reading }

// No plan has more entries than the calendar has milliseconds.
pub const most_entries = time.max_millis - time.min_millis + 1

// A plan that's been checked, and arranged for finding an entry by its number.
pub type Series {
  plan: Plan,
  dates: Dates,
  // In milliseconds since midnight, earliest first.
  times: List<Int>,
  cancelled: Set<Date>,
}

pub fn Series.new(take plan: Plan) -> Series fails PlanError {
  dates = Dates(plan.pattern, plan.first_date) catch reason { fail :bad_pattern(reason) }
  if plan.times.is_empty() { fail :no_times }
  if plan.end is some(:count(count)) and count < 1 { fail :count_too_small(count) }
  if plan.end is some(:last_date(last)) and last.is_before(plan.first_date) {
    fail :last_date_too_early(last)
  }

  times = in_order_once(plan.times.map(time_of_day => time_of_day.ms_since_midnight()))
  cancelled = Set.of(plan.cancelled)
  Series { plan, dates, times, cancelled }
}

// Returns an entry's wanted reading, even if it's cancelled, or none if there's no such entry.
fn Series.wanted(self, number: Size) -> Reading? {
  if number < 1 or @plan.end is some(:count(count)) and number > count { return none }
  date = try @dates.get((number - 1) / @times.size)
  if @plan.end is some(:last_date(last)) and date.is_after(last) { return none }
  Reading(date, TimeOfDay.from_ms_since_midnight(@times[(number - 1) % @times.size]))
}

// Counts the entries, cancelled or not, that want a reading before this face.
pub fn Series.count_before(self, face: Int) -> Size {
  var low = 0, high = most_entries
  while low < high {
    middle = (low + high + 1) / 2
    if @wanted(middle) is some(wanted) and wanted.micros < face {
      low = middle
    } else {
      high = middle - 1
    }
  }

  low
}

// Returns the first entry that isn't cancelled, of those numbered from `first` to `last`.
pub fn Series.first_given(self, first: Size, last: Size = most_entries) -> Slot? {
  var number: Int = first
  while number <= last {
    wanted = try @wanted(number)
    if not @cancelled.has(wanted.date()) { return Slot { number, wanted } }
    number += @times.size - (number - 1) % @times.size  // The next date's first.
  }

  none
}

// Returns the last entry that isn't cancelled, of those up to the one that's numbered `last`.
pub fn Series.last_given(self, last: Size) -> Slot? {
  var number = last
  loop {
    wanted = try @wanted(number)
    if not @cancelled.has(wanted.date()) { return Slot { number, wanted } }
    number -= (number - 1) % @times.size + 1  // The previous date's last.
  }
}
