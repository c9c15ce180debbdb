// The proof that a Series numbers just its plan's readings, in order.

part of plans

pub proof fn numbered_readings_are_wanted(series: Series, number: Int) {
  claim if series.nth(number) is some(reading) { number >= 1 and series.plan.wants(reading) }

  patterns.listed_dates_are_the_patterns(series.dates, (number - 1) / series.times.size)
}

pub proof fn wanted_readings_are_numbered(series: Series, reading: Reading) {
  require series.plan.wants(reading)

  claim any number: Int { series.nth(number) == reading }

  patterns.no_date_is_left_out(series.dates, reading.date())
  prove series.times.has(reading.since_midnight() / 1000)
  place = series.times.find(reading.since_midnight() / 1000) else 0
  index = series.dates.index_of(reading.date())
  number = index * series.times.size + place + 1

  // Each earlier date has all the times, so this is the reading's number.
  prove series.nth(number) == reading
  numbers_are_bounded(series, number)
}

pub proof fn readings_rise(series: Series, low: Int, high: Int) {
  claim if 1 <= low < high and series.nth(high) is some(later) {
    series.nth(low) is some(earlier) and earlier.micros + (high - low) * 1000 <= later.micros
  }

  decreases high

  if 1 <= low < high {
    next_reading_is_later(series, high)
    readings_rise(series, low, high - 1)
  }
}

// A reading's number depends only on which readings are wanted.
pub proof fn numbering_is_unique(a: Series, b: Series, number: Int) {
  require every reading: Reading { a.plan.wants(reading) == b.plan.wants(reading) }

  claim a.nth(number) == b.nth(number)

  decreases number

  if number >= 1 {
    numbering_is_unique(a, b, number - 1)
    is_numbered_no_later(a, b, number)
    is_numbered_no_later(b, a, number)
  }
}

// If two series agree so far, b also wants a's next reading, so its own next can't be later.
proof fn is_numbered_no_later(a: Series, b: Series, number: Int) {
  require every reading: Reading { a.plan.wants(reading) == b.plan.wants(reading) }
  require a.nth(number - 1) == b.nth(number - 1)

  claim if a.nth(number) is some(reading) {
    b.nth(number) is some(own) and own.micros <= reading.micros
  }

  if a.nth(number) is some(reading) {
    numbered_readings_are_wanted(a, number)
    wanted_readings_are_numbered(b, reading)
    prove every other: Int {
      if b.nth(other) == reading { b.nth(number) is some(own) and own.micros <= reading.micros }
    } by {
      readings_rise(b, other, number - 1)
      readings_rise(b, number, other)
    }
  }
}

proof fn next_reading_is_later(series: Series, number: Int) {
  require number > 1

  claim if series.nth(number) is some(later) {
    series.nth(number - 1) is some(earlier) and earlier.micros + 1000 <= later.micros
  }

  (index, place) = ((number - 1) / series.times.size, (number - 1) % series.times.size)
  if place == 0 { patterns.dates_rise(series.dates, index) }
}

proof fn numbers_are_bounded(series: Series, number: Int) {
  claim if series.nth(number) is not none { 1 <= number <= most_entries }

  readings_rise(series, 1, number)
}

proof fn entries_rise(series: Series, low: Int, high: Int) {
  claim if 1 <= low <= high and series.wanted_of(high) is some(later) {
    series.wanted_of(low) is some(earlier) and earlier.micros <= later.micros
  }

  readings_rise(series, low, high)
}

proof fn whole_date_is_cancelled(series: Series, number: Int) {
  require series.wanted_of(number) is some(wanted) and series.cancelled.has(wanted.date())

  spec size = series.times.size

  claim every slot: Slot {
    if number <= slot.number < number + size - (number - 1) % size { not series.gives(slot) }
  }
}

spec fn lists_times(numbers: [Int], times: [TimeOfDay]) -> Bool {
  opaque

  (every time_of_day in times { numbers.has(time_of_day.ms_since_midnight()) })
    and every ms in numbers {
      times.any(time_of_day => time_of_day.ms_since_midnight() == ms)
    }
}
