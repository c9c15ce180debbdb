// Steps of the proof that a zone follows its yearly rule.

part of yearly

// The calendar repeats every 400 years, which are a whole number of weeks.
proof fn day_repeats(change: YearlyChange, year: Int, cycles: Int) {
  require change.is_valid()

  claim change.day_in(year + 400 * cycles) == change.day_in(year) + 146_097 * cycles

  later = year + 400 * cycles
  prove is_leap(later) == is_leap(year)
  prove first_day_of(later, change.month) == first_day_of(year, change.month) + 146_097 * cycles
  prove change.falls_on(later, change.day_in(year) + 146_097 * cycles)
}

// A change is within a few weeks of the year that it would be in if all years were of one length.
proof fn stays_near_year(change: YearlyChange, year: Int) {
  require change.is_valid()

  claim (year - 1970) * mean_year - 12 * micros_per_day <= change.face_of(year)
  claim change.face_of(year) <= (year - 1969) * mean_year + 18 * micros_per_day
}

proof fn instant_repeats(in_order: [YearlyChange], number: Int, cycles: Int) {
  require in_order.size > 0, in_order.all(change => change.is_valid())

  claim numbered_instant(in_order, number + cycles * 400 * in_order.size)
    == numbered_instant(in_order, number) + cycles * cycle_micros

  (year, index) = (number.floor_div(in_order.size), number.floor_mod(in_order.size))
  day_repeats(in_order[index], year, cycles)
}

proof fn earlier_years_are_past(in_order: [YearlyChange], number: Int, year: Int) {
  require in_order.size > 0,
    in_order.all(change => change.is_valid()),
    number < year * in_order.size

  claim numbered_instant(in_order, number) <= (year - 1969) * mean_year

  // The change belongs to an earlier year, and can only spill a few weeks past that one's end.
  stays_near_year(in_order[number.floor_mod(in_order.size)], number.floor_div(in_order.size))
}

// If a change isn't after a table's end, then the next is still before `year_after_any_table`.
proof fn tables_end(in_order: [YearlyChange], number: Int, end: Moment) {
  require in_order.size > 0, in_order.all(change => change.is_valid())
  require numbered_instant(in_order, number) <= end.micros()

  claim number + 1 < year_after_any_table * in_order.size

  stays_near_year(in_order[number.floor_mod(in_order.size)], number.floor_div(in_order.size))
}

// Whether these are the rule's changes, starting with the one that's numbered `first`.
spec fn lists(in_order: [YearlyChange], first: Int, listed: [timeline.Change]) -> Bool {
  every i in 0..listed.size {
    listed[i].at == numbered_instant(in_order, first + i)
      and listed[i].offset == numbered_offset(in_order, first + i)
  }
}

// Whether they're 400 years of changes, in order, and the next change is later still.
spec fn lists_cycle(in_order: [YearlyChange], first: Int, listed: [timeline.Change]) -> Bool {
  in_order.size > 0
    and in_order.all(change => change.is_valid())
    and listed.size == 400 * in_order.size
    and lists(in_order, first, listed)
    and timeline.is_ascending(listed)
    and precedes_next(in_order, first + listed.size - 1)
}

// Any change is one of the listed ones, moved by whole cycles.
proof fn cycle_covers(
  in_order: [YearlyChange],
  first: Int,
  listed: [timeline.Change],
  number: Int,
) {
  require lists_cycle(in_order, first, listed)

  spec cycles = (number - first).floor_div(listed.size)
  spec i = (number - first).floor_mod(listed.size)
  spec end = if i + 1 < listed.size { listed[i + 1].at } else { listed[0].at + cycle_micros }

  claim numbered_offset(in_order, number) == listed[i].offset
  claim numbered_instant(in_order, number) == listed[i].at + cycles * cycle_micros
  claim numbered_instant(in_order, number + 1) == end + cycles * cycle_micros
  claim listed[0].at <= listed[i].at < end <= listed[0].at + cycle_micros

  prove number == first + i + cycles * 400 * in_order.size
  instant_repeats(in_order, first + i, cycles)
  instant_repeats(in_order, first + i + 1, cycles)
  instant_repeats(in_order, first, 1)
}

// From one change until the next, the repeated list gives that change's offset.
proof fn cycle_gives(
  in_order: [YearlyChange],
  first: Int,
  listed: [timeline.Change],
  number: Int,
  instant: Int,
) {
  require lists_cycle(in_order, first, listed)
  require numbered_instant(in_order, number) <= instant < numbered_instant(in_order, number + 1)

  claim timeline.repeating_offset(listed, instant) == numbered_offset(in_order, number)

  cycle_covers(in_order, first, listed, number)
  cycles = (number - first).floor_div(listed.size)
  within = instant - cycles * cycle_micros
  prove within == listed[0].at + (instant - listed[0].at).floor_mod(cycle_micros)
}

spec fn YearlyRule.makes_none_before(self, first: Int, after: Moment?) -> Bool {
  every number: Int {
    if number < first { not @makes(number, after) }
  }
}

// One cycle stands for all the changes from its first on.
proof fn cycle_repeats(in_order: [YearlyChange], first: Int, listed: [timeline.Change]) {
  require lists_cycle(in_order, first, listed)

  claim every number: Int { precedes_next(in_order, number) } by {
    // A change and the next are as far apart as their copies in the list, which is in order.
    cycle_covers(in_order, first, listed, number)
  }

  claim every number: Int {
    if number >= first { numbered_instant(in_order, number) >= listed[0].at }
  } by {
    // It's a listed change, or a copy of one that's whole cycles later.
    cycle_covers(in_order, first, listed, number)
  }

  claim every number: Int {
    every instant: Int {
      if numbered_instant(in_order, number) <= instant < numbered_instant(in_order, number + 1) {
        timeline.repeating_offset(listed, instant) == numbered_offset(in_order, number)
      }
    }
  } by {
    cycle_gives(in_order, first, listed, number, instant)
  }
}

// The first change that's made, and one cycle after it, stand for the whole rule.
proof fn cycle_is_enough(
  rule: YearlyRule,
  after: Moment?,
  last_offset: Duration,
  first: Int,
  future: Future,
) {
  require lists_cycle(rule.in_order(), first + 1, future.cycle)
  require 0 <= first <= Int.max_value(),
    rule.makes(first, after),
    rule.makes_none_before(first, after)
  require future.first.at == rule.made_at(first, after, last_offset),
    future.first.offset == numbered_offset(rule.in_order(), first)

  claim every number: Int { precedes_next(rule.in_order(), number) }
  claim every instant: Int {
    rule.has_begun(after, last_offset, instant) == (instant >= future.first.at)
  }

  claim every instant: Int {
    rule.gives(after, last_offset, instant, future.offset_of(instant))
  }

  cycle_repeats(rule.in_order(), first + 1, future.cycle)

  // The table only moves the first change, so the cycle has the others' real times.
  prove every number: Int {
    if number > first {
      rule.made_at(number, after, last_offset) == numbered_instant(rule.in_order(), number)
    }
  }
}
