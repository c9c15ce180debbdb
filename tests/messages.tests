import wallclock {
  Gap, OutOfRange, ParseError, Reading, Rejected, RuleError, YearlyChange, YearlyRule, Zone,
  ZoneError, ZoneTable,
}

test "a table's faults are explained" {
  expect "{ZoneError.offset_too_large(24h)}" == "the offset 86400s is 24 hours or more from UTC"
  expect "{ZoneError.change_out_of_order(3)}"
    == "the change at index 3 isn't later than the one before it"
  expect "{ZoneError.bad_rule(:no_such_day(2, 29))}"
    == "the yearly rule can't be used: February doesn't have a day 29 every year"
  expect "{RuleError.time_too_far(200h)}"
    == "the time 720000s is more than a week from its day's midnight"
  expect "{RuleError.offset_too_large(-24h)}" == "the offset -86400s is 24 hours or more from UTC"
  expect "{RuleError.changes_collide(2026)}"
    == "in the year 2026, its changes coincide, swap places "
      + "or don't happen in the order of their written times"
}

test "a rule that's refused for its written order is told so" {
  // Every year, the change on the wall clock is nine hours before the one in UTC.
  changes: List<YearlyChange> = [
    YearlyChange { month: 3, day: :fixed(1), at: 2h, offset: 11h },
    YearlyChange { month: 3, day: :fixed(1), at: 1h, clock: :utc, offset: 10h },
  ]

  rule = YearlyRule { changes, first_year: 2027 }
  expect Zone(ZoneTable { name: "", first_offset: 10h, rule }) fails :bad_rule(reason)
    and "{reason}"
      == "in the year 2027, its changes coincide, swap places "
        + "or don't happen in the order of their written times"
}

test "a refused time is explained" {
  (reading, at) = (Reading { micros: 0 }, Moment.epoch())
  gap = Gap { at, offset_before: 0s, offset_after: 1h }
  expect "{Rejected.skipped(reading, gap)}"
    == "1970-01-01T00:00 never happens, since the clock jumps over it at 1970-01-01T00:00:00.000Z"
  expect "{Rejected.repeated(reading, [at, at + 1h])}" == "1970-01-01T00:00 happens 2 times"
  expect "{Rejected.repeated(reading, [at, at + 1h, at + 2h])}"
    == "1970-01-01T00:00 happens 3 times"
  expect "{OutOfRange {}}" == "the time is outside the years 0 to 9999"
}

test "text that can't be read back is explained" {
  expect "{ParseError.badly_formed}"
    == "the text isn't a reading, an offset and a zone, as in 2027-03-14T09:00-04:00[New_York]"
  expect "{ParseError.unknown_zone("Paris")}" == "no zone is named \"Paris\""
}
