// Makes zones as a program does that loads them from a file, with numbers that it hasn't checked.

import time
import wallclock { DayRule, YearlyChange, YearlyRule, Zone, ZoneTable, ZonedTime }

fn instant(text: Str) -> Moment { time.parse(text) else panic("not a timestamp: {text}") }

// The clocks go forward on a Sunday of `month`, and back on a day of November.
fn new_york(
  first_year: Int = 2007,
  month: Int = 3,
  week: Int = 2,
  back_on: DayRule = :nth(1, :sunday),
) -> ZoneTable {
  changes: List<YearlyChange> = [
    YearlyChange { month, day: :nth(week, :sunday), at: 2h, offset: -4h },
    YearlyChange { month: 11, day: back_on, at: 2h, offset: -5h },
  ]

  ZoneTable { name: "New_York", first_offset: -5h, rule: YearlyRule { changes, first_year } }
}

fn refusal(source: ZoneTable) -> Text? {
  _ = Zone(source) catch reason { return "{reason}" }
  none
}

fn in_rule(fault: Str) -> Text { "the yearly rule can't be used: {fault}" }

test "a rule is refused for its month" {
  month = each(13, 0, -1, 9_000_000_000_000_000_000)
  expect refusal(new_york(month: month)) == in_rule("the month {month} isn't from 1 to 12")
}

test "a rule is refused for its week" {
  week = each(0, 5, -9_000_000_000_000_000_000)
  expect refusal(new_york(week: week)) == in_rule("the week {week} isn't from 1 to 4")
}

test "a rule is refused for its day" {
  day = each(31, 32, 0, -1, Int.min_value(), Int.max_value())
  back_on = each(DayRule.fixed(day), DayRule.on_or_after(day, :sunday))
  expect refusal(new_york(back_on: back_on))
    == in_rule("November doesn't have a day {day} every year")
}

test "a rule is refused for its first year, even if it has no changes" {
  first_year = each(-1, 10_000)
  expected = in_rule("the first year {first_year} isn't from 0 to 9999")
  expect refusal(new_york(first_year)) == expected
  expect refusal(ZoneTable { ..new_york(), rule: YearlyRule { changes: [], first_year } })
    == expected
}

test "a rule may begin in the calendar's first year or its last" {
  (first_year, year, clock) =
    each((9999, "9998", "08:00-05:00"), (9999, "9999", "09:00-04:00"), (0, "0000", "09:00-04:00"))

  expect ZonedTime.at(Zone(new_york(first_year)), instant("{year}-07-01T13:00:00Z")).text()
    == "{year}-07-01T{clock}[New_York]"
}

test "a rule may have a month, a week and a day that are at their limits" {
  changes: List<YearlyChange> = [
    YearlyChange { month: 1, day: :nth(4, :sunday), at: 2h, offset: -4h },
    YearlyChange { month: 12, day: :fixed(31), at: 2h, offset: -5h },
  ]

  zone = Zone(ZoneTable { ..new_york(), rule: YearlyRule { changes, first_year: 2007 } })
  (forward, back) = (instant("2027-01-24T07:00:00Z"), instant("2027-12-31T06:00:00Z"))
  expect zone.offset_at(forward - 1us) == -5h and zone.offset_at(forward) == -4h
  expect zone.offset_at(back - 1us) == -4h and zone.offset_at(back) == -5h
}
