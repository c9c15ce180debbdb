// The wording of each kind of failure.

import wallclock {
  Gap, OutOfRange, ParseError, Plan, Reading, Rejected, RuleError, Schedule, Zone, ZoneError,
}
import ../core/samples { daily, date, usual }

test "a table's faults are explained" {
  expect "{ZoneError.offset_too_large(24h)}" == "the offset 86400s is 24 hours or more from UTC"
  expect "{ZoneError.change_out_of_order(3)}"
    == "the change at index 3 isn't later than the one before it"
  expect "{ZoneError.bad_rule(:no_such_day(2, 29))}"
    == "the yearly rule can't be used: February doesn't have a day 29 every year"
  expect "{RuleError.time_too_far(200h)}"
    == "the time 720000s is more than a week from its day's midnight"
  expect "{RuleError.offset_too_large(-24h)}" == "the offset -86400s is 24 hours or more from UTC"
  expect "{RuleError.changes_collide(2026)}"
    == "in the year 2026, its changes coincide, swap places "
      + "or don't happen in the order of their written times"
}

fn refusal(plan: Plan) -> Text {
  _ = Schedule(Zone.utc(), plan, usual) catch reason { return "{reason}" }
  "it's accepted"
}

test "a plan's faults are explained" {
  plan = daily("2027-03-03")
  expect refusal(Plan { ..plan, pattern: :days(0) })
    == "the pattern can't be used: the interval 0 is less than 1"
  expect refusal(Plan { ..plan, pattern: :months(1, :fixed(32)) })
    == "the pattern can't be used: the day 32 isn't from 1 to 31"
  expect refusal(Plan { ..plan, pattern: :months(1, :nth(5, :friday)) })
    == "the pattern can't be used: the week 5 isn't from 1 to 4"
  expect refusal(Plan { ..plan, pattern: :weeks(1, []) })
    == "the pattern can't be used: it has no weekdays"
  expect refusal(Plan { ..plan, times: [] }) == "there are no times of day"
  expect refusal(Plan { ..plan, end: :count(0) }) == "the count 0 is less than 1"
  expect refusal(Plan { ..plan, end: :last_date(date("2027-03-02")) })
    == "the last date, 2027-03-02, is before the first"
}

test "a refused time is explained" {
  (reading, at) = (Reading { micros: 0 }, Moment.epoch())
  gap = Gap { at, offset_before: 0s, offset_after: 1h }
  expect "{Rejected.skipped(reading, gap)}"
    == "1970-01-01T00:00 never happens, since the clock jumps over it at 1970-01-01T00:00:00.000Z"
  expect "{Rejected.repeated(reading, [at, at + 1h])}" == "1970-01-01T00:00 happens 2 times"
  expect "{Rejected.repeated(reading, [at, at + 1h, at + 2h])}"
    == "1970-01-01T00:00 happens 3 times"
  expect "{OutOfRange {}}" == "the time is outside the years 0 to 9999"
}

test "text that can't be read back is explained" {
  expect "{ParseError.badly_formed}"
    == "the text isn't a reading, an offset and a zone, as in 2027-03-14T09:00-04:00[New_York]"
  expect "{ParseError.unknown_zone("Paris")}" == "no zone is named \"Paris\""
}
