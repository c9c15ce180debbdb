// What a plan means, for the claims. Nothing here is run.

part of plans

pub spec fn Plan.is_valid(self) -> Bool {
  @pattern.is_valid() and @times.size > 0 and match @end {
    none => true
    some(:count(count)) => count >= 1
    some(:last_date(last)) => last.day_number() >= @first_date.day_number()
  }
}

pub spec fn Plan.has_fault(self, reason: PlanError) -> Bool {
  match reason {
    :bad_pattern(inner) => @pattern.has_fault(inner)
    :no_times => @times.size == 0
    :count_too_small(count) => @end == some(End.count(count)) and count < 1
    :last_date_too_early(last) =>
      @end == some(End.last_date(last)) and last.day_number() < @first_date.day_number()
  }
}

// Whether the reading is at one of the times, on one of the pattern's dates.
pub spec fn Plan.wants(self, reading: Reading) -> Bool {
  @pattern.falls_on(@first_date, reading.date())
    and @times.any(
      time_of_day => time_of_day.ms_since_midnight() * 1000 == reading.since_midnight()
    )
}

pub spec fn Plan.ends_before(self, number: Int, wanted: Reading) -> Bool {
  match @end {
    none => false
    some(:count(count)) => number > count
    some(:last_date(last)) => wanted.date().day_number() > last.day_number()
  }
}

// The reading that has this number, were the plan never to end. The first three lemmas in
// plans_lemmas.stet say that these are the readings that it wants, numbered from 1 in order.
pub spec fn Series.nth(self, number: Int) -> Reading? {
  opaque

  claim if number < 1 { result is none }
  claim if number >= 1 {
    spec date = @dates.at((number - 1) / @times.size)
    if result is some(reading) {
      date == reading.date()
        and reading.since_midnight() == @times[(number - 1) % @times.size] * 1000
    } else {
      date is none
    }
  }

  if number < 1 { return none }
  date = try @dates.at((number - 1) / @times.size)
  Reading { micros: date.day_number() * micros_per_day + @times[(number - 1) % @times.size] * 1000 }
}

// The wanted reading of the entry with this number, cancelled or not.
pub spec fn Series.wanted_of(self, number: Int) -> Reading? {
  wanted = try @nth(number)
  if @plan.ends_before(number, wanted) { none } else { wanted }
}

// Whether this is an entry, and isn't cancelled.
pub spec fn Series.gives(self, slot: Slot) -> Bool {
  @wanted_of(slot.number) == slot.wanted and not @plan.cancelled.has(slot.wanted.date())
}

pub spec fn Series.is_before(self, number: Int, face: Int) -> Bool {
  @wanted_of(number) is some(wanted) and wanted.micros < face
}
