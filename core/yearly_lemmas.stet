// Steps of the proof that a zone follows its yearly rule.

part of yearly

// The calendar repeats every 400 years, which are a whole number of weeks.
proof fn day_repeats(change: YearlyChange, year: Int, cycles: Int) {
  claim change.day_in(year + 400 * cycles) == change.day_in(year) + 146_097 * cycles

  later = year + 400 * cycles
  prove is_leap(later) == is_leap(year)
  prove first_day_of(later, change.month) == first_day_of(year, change.month) + 146_097 * cycles
  prove change.falls_on(later, change.day_in(year) + 146_097 * cycles)
}
