// What a plan means, and the proof that a Series numbers its readings so. Nothing here is run.

part of plans

pub spec fn Plan.is_valid(self) -> Bool {
  @pattern.is_valid() and @times.size > 0 and match @end {
    none => true
    some(:count(count)) => count >= 1
    some(:last_date(last)) => last.day_number() >= @first_date.day_number()
  }
}

pub spec fn Plan.has_fault(self, reason: PlanError) -> Bool {
  match reason {
    :bad_pattern(inner) => @pattern.has_fault(inner)
    :no_times => @times.size == 0
    :count_too_small(count) => @end == some(End.count(count)) and count < 1
    :last_date_too_early(last) =>
      @end == some(End.last_date(last)) and last.day_number() < @first_date.day_number()
  }
}

// Whether the reading is at one of the times, on one of the pattern's dates.
pub spec fn Plan.wants(self, reading: Reading) -> Bool {
  @pattern.falls_on(@first_date, reading.date())
    and @times.any(
      time_of_day => time_of_day.ms_since_midnight() * 1000 == reading.since_midnight()
    )
}

pub spec fn Plan.ends_before(self, number: Int, wanted: Reading) -> Bool {
  match @end {
    none => false
    some(:count(count)) => number > count
    some(:last_date(last)) => wanted.date().day_number() > last.day_number()
  }
}

// The reading that has this number, were the plan never to end. The three lemmas below say that
// these are the readings that it wants, numbered from 1 in order.
pub spec fn Series.nth(self, number: Int) -> Reading? {
  opaque

  claim if number < 1 { result is none }
  claim if number >= 1 {
    spec date = @dates.at((number - 1) / @times.size)
    if result is some(reading) {
      date == reading.date()
        and reading.since_midnight() == @times[(number - 1) % @times.size] * 1000
    } else {
      date is none
    }
  }

  if number < 1 { return none }
  date = try @dates.at((number - 1) / @times.size)
  Reading { micros: date.day_number() * micros_per_day + @times[(number - 1) % @times.size] * 1000 }
}

pub proof fn numbered_readings_are_wanted(series: Series, number: Int) {
  claim if series.nth(number) is some(reading) { number >= 1 and series.plan.wants(reading) }

  patterns.listed_dates_are_the_patterns(series.dates, (number - 1) / series.times.size)
}

pub proof fn wanted_readings_are_numbered(series: Series, reading: Reading) {
  require series.plan.wants(reading)

  claim any number: Int { series.nth(number) == reading }

  patterns.no_date_is_left_out(series.dates, reading.date())
  prove series.times.has(reading.since_midnight() / 1000)
  place = series.times.find(reading.since_midnight() / 1000) else 0
  index = series.dates.index_of(reading.date())
  number = index * series.times.size + place + 1

  // Each earlier date has all the times, so this is the reading's number.
  prove series.nth(number) == reading
  numbers_are_bounded(series, number)
}

pub proof fn readings_rise(series: Series, low: Int, high: Int) {
  claim if 1 <= low < high and series.nth(high) is some(later) {
    series.nth(low) is some(earlier) and earlier.micros + (high - low) * 1000 <= later.micros
  }

  decreases high

  if 1 <= low < high {
    next_reading_is_later(series, high)
    readings_rise(series, low, high - 1)
  }
}

// A reading's number depends only on which readings are wanted.
pub proof fn numbering_is_unique(a: Series, b: Series, number: Int) {
  require every reading: Reading { a.plan.wants(reading) == b.plan.wants(reading) }

  claim a.nth(number) == b.nth(number)

  decreases number

  if number >= 1 {
    numbering_is_unique(a, b, number - 1)
    is_numbered_no_later(a, b, number)
    is_numbered_no_later(b, a, number)
  }
}

// If two series agree so far, b also wants a's next reading, so its own next can't be later.
proof fn is_numbered_no_later(a: Series, b: Series, number: Int) {
  require every reading: Reading { a.plan.wants(reading) == b.plan.wants(reading) }
  require a.nth(number - 1) == b.nth(number - 1)

  claim if a.nth(number) is some(reading) {
    b.nth(number) is some(own) and own.micros <= reading.micros
  }

  if a.nth(number) is some(reading) {
    numbered_readings_are_wanted(a, number)
    wanted_readings_are_numbered(b, reading)
    prove every other: Int {
      if b.nth(other) == reading { b.nth(number) is some(own) and own.micros <= reading.micros }
    } by {
      readings_rise(b, other, number - 1)
      readings_rise(b, number, other)
    }
  }
}

proof fn next_reading_is_later(series: Series, number: Int) {
  require number > 1

  claim if series.nth(number) is some(later) {
    series.nth(number - 1) is some(earlier) and earlier.micros + 1000 <= later.micros
  }

  (index, place) = ((number - 1) / series.times.size, (number - 1) % series.times.size)
  if place == 0 { patterns.dates_rise(series.dates, index) }
}

proof fn numbers_are_bounded(series: Series, number: Int) {
  claim if series.nth(number) is not none { 1 <= number <= most_entries }

  readings_rise(series, 1, number)
}

// The wanted reading of the entry with this number, cancelled or not.
pub spec fn Series.wanted_of(self, number: Int) -> Reading? {
  wanted = try @nth(number)
  if @plan.ends_before(number, wanted) { none } else { wanted }
}

// Whether this is an entry, and isn't cancelled.
pub spec fn Series.gives(self, slot: Slot) -> Bool {
  @wanted_of(slot.number) == slot.wanted and not @plan.cancelled.has(slot.wanted.date())
}

pub spec fn Series.is_before(self, number: Int, face: Int) -> Bool {
  @wanted_of(number) is some(wanted) and wanted.micros < face
}

proof fn entries_rise(series: Series, low: Int, high: Int) {
  claim if 1 <= low <= high and series.wanted_of(high) is some(later) {
    series.wanted_of(low) is some(earlier) and earlier.micros <= later.micros
  }

  readings_rise(series, low, high)
}

proof fn whole_date_is_cancelled(series: Series, number: Int) {
  require series.wanted_of(number) is some(wanted) and series.cancelled.has(wanted.date())

  spec size = series.times.size

  claim every slot: Slot {
    if number <= slot.number < number + size - (number - 1) % size { not series.gives(slot) }
  }
}

spec fn lists_times(numbers: [Int], times: [TimeOfDay]) -> Bool {
  opaque

  (every time_of_day in times { numbers.has(time_of_day.ms_since_midnight()) })
    and every ms in numbers {
      times.any(time_of_day => time_of_day.ms_since_midnight() == ms)
    }
}
