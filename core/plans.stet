// The readings that a schedule wants, and their numbers. Nothing here knows about zones or
// policies, so neither can make a schedule drift.

import time { Date, TimeOfDay }
import ./lists { in_order_once, is_rising }
import ./patterns { Dates, Pattern, PatternError }
import ./reading { Reading, micros_per_day }

part plans_meaning, plans_lemmas

pub type End =
  // This counts cancelled entries too.
  | count(Int)
  // This date's entries are included.
  | last_date(Date)

// Each of the times, on each of the pattern's dates from the first date on, is one entry. Lists may
// be in any order, and duplicates count once. A cancelled date's entries keep their numbers, but
// aren't given.
pub data Plan {
  first_date: Date,
  times: List<TimeOfDay>,
  pattern: Pattern,
  end: End? = none,
  cancelled: List<Date> = [],
}

pub type PlanError =
  | bad_pattern(PatternError)
  | no_times
  | count_too_small(Int)
  | last_date_too_early(Date)

pub PlanError is Shown {
  fn text(self) -> Text {
    match self {
      :bad_pattern(reason) => "the pattern can't be used: {reason}"
      :no_times => "there are no times of day"
      :count_too_small(count) => "the count {count} is less than 1"
      :last_date_too_early(date) => "the last date, {date}, is before the first"
    }
  }
}

// An entry that has yet to be resolved.
pub data Slot { number: Size, wanted: Reading }

// No plan has more entries than the calendar has milliseconds.
pub const most_entries = time.max_millis - time.min_millis + 1

// A plan that's been checked, and arranged for finding an entry by its number.
pub type Series {
  pub readonly plan: Plan,
  dates: Dates,
  // In milliseconds since midnight, earliest first.
  times: List<Int>,
  cancelled: Set<Date>,
}
  claim @dates.pattern == @plan.pattern and @dates.first == @plan.first_date
  claim @times.size > 0 and is_rising(@times)
  claim every ms in @times { 0 <= ms < 86_400_000 }
  claim lists_times(@times, @plan.times)
  claim every date: Date { @cancelled.has(date) == @plan.cancelled.has(date) }

pub fn Series.new(take plan: Plan) -> Series fails PlanError {
  claim succeeds == plan.is_valid()
  claim if succeeds { result.plan == plan }
  claim if fails reason { plan.has_fault(reason) }

  dates = Dates(plan.pattern, plan.first_date) catch reason { fail :bad_pattern(reason) }
  if plan.times.is_empty() { fail :no_times }
  if plan.end is some(:count(count)) and count < 1 { fail :count_too_small(count) }
  if plan.end is some(:last_date(last)) and last.is_before(plan.first_date) {
    fail :last_date_too_early(last)
  }

  times = in_order_once(plan.times.map(time_of_day => time_of_day.ms_since_midnight()))
  cancelled = Set.of(plan.cancelled)
  Series { plan, dates, times, cancelled }
}

// Returns an entry's wanted reading, even if it's cancelled, or none if there's no such entry.
fn Series.wanted(self, number: Size) -> Reading? {
  claim result == @wanted_of(number)

  if number < 1 or @plan.end is some(:count(count)) and number > count { return none }
  date = try @dates.get((number - 1) / @times.size)
  if @plan.end is some(:last_date(last)) and date.is_after(last) { return none }
  Reading(date, TimeOfDay.from_ms_since_midnight(@times[(number - 1) % @times.size]))
}

// Counts the entries, cancelled or not, that want a reading before this face.
pub fn Series.count_before(self, face: Int) -> Size {
  claim result <= most_entries
  claim every number: Size { @is_before(number, face) == (1 <= number <= result) }

  var low = 0, high = most_entries
  while low < high {
    invariant 0 <= low <= high <= most_entries
    invariant low == 0 or @is_before(low, face)
    invariant high == most_entries or not @is_before(high + 1, face)
    decreases high - low

    middle = (low + high + 1) / 2
    if @wanted(middle) is some(wanted) and wanted.micros < face {
      low = middle
    } else {
      high = middle - 1
    }
  }

  prove every number: Size { @is_before(number, face) == (1 <= number <= low) } by {
    entries_rise(self, number, low)
    entries_rise(self, low + 1, number)
    numbers_are_bounded(self, number)
  }

  low
}

// Returns the first entry that isn't cancelled, of those numbered from `first` to `last`.
pub fn Series.first_given(self, first: Size, last: Size = most_entries) -> Slot? {
  proved require first >= 1, last <= most_entries
  claim if result is some(found) { @gives(found) and first <= found.number <= last }
  claim every slot: Slot {
    if @gives(slot) and first <= slot.number <= last {
      result is some(found) and found.number <= slot.number
    }
  }

  var number: Int = first
  while number <= last {
    // Only cancelled entries have been passed over.
    invariant every slot: Slot {
      if first <= slot.number < number { not @gives(slot) }
    }

    decreases last - number

    // If there's no entry with this number, there's none with a higher one.
    prove every slot: Slot {
      if @gives(slot) and slot.number >= number { @wanted_of(number) is not none }
    } by {
      entries_rise(self, number, slot.number)
    }

    wanted = try @wanted(number)
    if not @cancelled.has(wanted.date()) { return Slot { number, wanted } }
    proof whole_date_is_cancelled(self, number)
    number += @times.size - (number - 1) % @times.size  // The next date's first.
  }

  none
}

// Returns the last entry that isn't cancelled, going back from the entry that's numbered `last`.
pub fn Series.last_given(self, last: Size) -> Slot? {
  claim if result is some(found) { @gives(found) and found.number <= last }

  var number = last
  loop {
    decreases number

    wanted = try @wanted(number)
    if not @cancelled.has(wanted.date()) { return Slot { number, wanted } }
    number -= (number - 1) % @times.size + 1  // The previous date's last.
  }
}
