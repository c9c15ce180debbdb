// Which tables are refused, and for what. A program may load them from a file, with numbers that it
// hasn't checked.

import time
import wallclock { Change, DayRule, Weekday, YearlyChange, YearlyRule, Zone, ZoneTable, ZonedTime }
import ../core/samples { american_table, utc, zone_with }

fn with_changes(changes: [YearlyChange]) -> ZoneTable {
  ZoneTable { ..american_table(), rule: YearlyRule { changes, first_year: 2007 } }
}

// The clocks go forward on a Sunday of `month`, and back on a day of November.
fn mistyped(month: Int = 3, week: Int = 2, back_on: DayRule = :nth(1, :sunday)) -> ZoneTable {
  with_changes([
    YearlyChange { month, day: :nth(week, :sunday), at: 2h, offset: -4h },
    YearlyChange { month: 11, day: back_on, at: 2h, offset: -5h },
  ])
}

fn refusal(source: ZoneTable) -> Text? {
  _ = Zone(source) catch reason { return "{reason}" }
  none
}

fn in_rule(fault: Str) -> Text { "the yearly rule can't be used: {fault}" }

test "an offset of a day or more is refused" {
  offset = each(24h, -24h)
  expect Zone(ZoneTable { name: "", first_offset: offset }) fails :offset_too_large(_)
  changes: List<Change> = [Change { at: Moment.epoch(), offset }]
  expect Zone(ZoneTable { name: "", first_offset: 0s, changes }) fails :offset_too_large(_)
}

test "changes that tie or go backward are refused" {
  first = Change { at: Moment.epoch(), offset: 1h }
  changes: List<Change> = [first, Change { at: first.at - each(0s, 1us), offset: 2h }]
  expect Zone(ZoneTable { name: "", first_offset: 0s, changes }) fails :change_out_of_order(1)
}

test "a rule is refused for its month" {
  month = each(13, 0, -1, 9_000_000_000_000_000_000)
  expect refusal(mistyped(month: month)) == in_rule("the month {month} isn't from 1 to 12")
}

test "a rule is refused for its week" {
  week = each(0, 5, -9_000_000_000_000_000_000)
  expect refusal(mistyped(week: week)) == in_rule("the week {week} isn't from 1 to 4")
}

test "a rule is refused for its day" {
  day = each(31, 32, 0, -1, Int.min_value(), Int.max_value())
  back_on = each(DayRule.fixed(day), DayRule.on_or_after(day, :sunday))
  expect refusal(mistyped(back_on: back_on))
    == in_rule("November doesn't have a day {day} every year")
}

test "a rule is refused for its first year, even if it has no changes" {
  first_year = each(-1, 10_000)
  expected = in_rule("the first year {first_year} isn't from 0 to 9999")
  expect refusal(american_table(first_year)) == expected
  expect refusal(ZoneTable { ..american_table(), rule: YearlyRule { changes: [], first_year } })
    == expected
}

test "a rule may begin in the calendar's first year or its last" {
  (first_year, year, clock) =
    each((9999, "9998", "08:00-05:00"), (9999, "9999", "09:00-04:00"), (0, "0000", "09:00-04:00"))

  expect ZonedTime.at(Zone(american_table(first_year)), utc("{year}-07-01T13:00")).text()
    == "{year}-07-01T{clock}[New_York]"
}

test "a rule may have a month, a week and a day that are at their limits" {
  changes: List<YearlyChange> = [
    YearlyChange { month: 1, day: :nth(4, :sunday), at: 2h, offset: -4h },
    YearlyChange { month: 12, day: :fixed(31), at: 2h, offset: -5h },
  ]

  zone = Zone(with_changes(changes))
  (forward, back) = (utc("2027-01-24T07:00"), utc("2027-12-31T06:00"))
  expect zone.offset_at(forward - 1us) == -5h and zone.offset_at(forward) == -4h
  expect zone.offset_at(back - 1us) == -4h and zone.offset_at(back) == -5h
}

test "a rule that can't be followed every year is refused" {
  change = YearlyChange { month: 2, day: :last(:sunday), at: 2h, clock: :utc, offset: 1h }
  expect zone_with([YearlyChange { ..change, day: :fixed(29) }]) fails :bad_rule(
    :no_such_day(2, 29)
  )
  expect zone_with([YearlyChange { ..change, at: -169h }]) fails :bad_rule(:time_too_far(_))
  expect zone_with([YearlyChange { ..change, offset: 24h }]) fails :bad_rule(:offset_too_large(_))
  expect zone_with([change, change]) fails :bad_rule(:changes_collide(_))

  // These two only meet in the years when the last Sunday is the 22nd.
  expect zone_with([YearlyChange { ..change, day: :fixed(22) }, change]) fails :bad_rule(
    :changes_collide(_)
  )
}

test "a collision is reported in its first year after the table" {
  // February's last Sunday is the 22nd in 2009, 2015, 2026 and 2037.
  last = YearlyChange { month: 2, day: :last(:sunday), at: 2h, clock: :utc, offset: 1h }
  source = with_changes([YearlyChange { ..last, day: :fixed(22) }, last])
  (end, year) =
    each(("1990-01-01T00:00", 2009), ("2026-02-22T01:59", 2026), ("2026-02-22T02:00", 2037))

  changes: List<Change> = [Change { at: utc(end), offset: 0s }]
  expect Zone(ZoneTable { ..source, changes }) fails :bad_rule(:changes_collide(told))
    and told == year
}

test "changes that don't happen in the order of their written times are refused" {
  // At +10:00, 02:00 on the wall is nine hours before 01:00 in UTC.
  on_wall = YearlyChange { month: 3, day: :fixed(1), at: 2h, offset: 11h }
  in_utc = YearlyChange { month: 3, day: :fixed(1), at: 1h, clock: :utc, offset: 10h }
  expect zone_with([on_wall, in_utc]) fails :bad_rule(:changes_collide(_))

  spilling = YearlyChange { month: 12, day: :fixed(31), at: 96h, offset: 1h }
  passed = YearlyChange { month: 1, day: :fixed(2), at: 0s, offset: 0s }
  expect zone_with([passed, spilling]) fails :bad_rule(:changes_collide(_))
}

test "a rule that's refused for its written order is told so" {
  // Every year, the change on the wall clock is nine hours before the one in UTC.
  changes: List<YearlyChange> = [
    YearlyChange { month: 3, day: :fixed(1), at: 2h, offset: 11h },
    YearlyChange { month: 3, day: :fixed(1), at: 1h, clock: :utc, offset: 10h },
  ]

  rule = YearlyRule { changes, first_year: 2027 }
  expect Zone(ZoneTable { name: "", first_offset: 10h, rule }) fails :bad_rule(reason)
    and "{reason}"
      == "in the year 2027, its changes coincide, swap places "
        + "or don't happen in the order of their written times"
}

test "changes with the same written time have to happen as they're listed" {
  on_wall = YearlyChange { month: 3, day: :fixed(1), at: 2h, offset: 11h }
  in_utc = YearlyChange { ..on_wall, clock: :utc, offset: 10h }
  expect zone_with([on_wall, in_utc]).offset_at(utc("2027-03-01T00:00")) == 11h
  expect zone_with([in_utc, on_wall]) fails :bad_rule(:changes_collide(_))
}

// Every number in a table, with a usual value and its limits. Times are in seconds.
table Field     | usual: Int | least: Int      | most: Int {
  first_offset  | -18_000    | -86_399         | 86_399
  listed_at     | 0          | Int.min_value() | Int.max_value()
  listed_offset | -14_400    | -86_399         | 86_399
  first_year    | 2007       | 0               | 9999
  month         | 3          | 1               | 12
  day           | 30         | 1               | 31
  week          | 2          | 1               | 4
  yearly_at     | 7200       | -604_800        | 604_800
  yearly_offset | -14_400    | -86_399         | 86_399
}

type Nudge = Int where -3 <= it <= 3
type Slip = near_least(Nudge) | near_most(Nudge) | anything(Int)
type Slips = List<(Field, Slip)> where it.size <= 4
type DayKind = fixed | nth | last | on_or_after

// A table as a file has it, with a few of its numbers mistyped.
data Typed { slips: Slips, kind: DayKind, weekday: Weekday, is_listed_first: Bool }

fn Typed.number(self, field: Field) -> Int {
  (_, slip) = @slips.first_where(((slipped, _)) => slipped == field) else return field.usual
  match slip {
    :near_least(nudge) => field.least.saturating_add(nudge)
    :near_most(nudge) => field.most.saturating_add(nudge)
    :anything(number) => number
  }
}

fn Typed.load(self) -> ZoneTable {
  day: DayRule = match @kind {
    :fixed => :fixed(@number(:day))
    :nth => :nth(@number(:week), @weekday)
    :last => :last(@weekday)
    :on_or_after => :on_or_after(@number(:day), @weekday)
  }

  month = @number(:month)
  change = YearlyChange {
    month,
    day,
    at: @number(:yearly_at) * 1s,
    offset: @number(:yearly_offset) * 1s,
  }

  // This one is half a year away, so the two never collide.
  other = YearlyChange {
    month: (month.floor_mod(12) + 5) % 12 + 1,
    day: :fixed(1),
    at: 0s,
    offset: 0s,
  }

  ZoneTable {
    name: "",
    first_offset: @number(:first_offset) * 1s,
    changes: [
      Change {
        at: Moment.epoch() + @number(:listed_at) * 1s,
        offset: @number(:listed_offset) * 1s,
      },
    ],
    rule: YearlyRule {
      changes: if @is_listed_first { [change, other] } else { [other, change] },
      first_year: @number(:first_year),
    },
  }
}

// How the table would be refused for this field, if it's at fault.
fn Typed.fault(self, field: Field) -> Text? {
  number = @number(field)
  is_outside = number < field.least or number > field.most
  too_large = "the offset {number * 1s} is 24 hours or more from UTC"
  match field {
    :first_offset | :listed_offset if is_outside => too_large
    :yearly_offset if is_outside => in_rule(too_large)
    :yearly_at if is_outside =>
      in_rule("the time {number * 1s} is more than a week from its day's midnight")
    :first_year if is_outside => in_rule("the first year {number} isn't from 0 to 9999")
    :month if is_outside => in_rule("the month {number} isn't from 1 to 12")
    :week if is_outside and @kind is :nth => in_rule("the week {number} isn't from 1 to 4")
    :day if @kind is :fixed | :on_or_after => {
      month = try time.Month.of(@number(:month))
      if 1 <= number <= time.days_in_month(2027, month) { return none }
      in_rule("{time.month_names[month - 1]} doesn't have a day {number} every year")
    }
    else => none
  }
}

test "whatever its numbers, a table is accepted or else refused for a fault that it has" (
  typed: Typed,
) {
  faults = Field.all.filter_map(field => typed.fault(field))
  if refusal(typed.load()) is some(reason) {
    expect faults.has(reason)
  } else {
    expect faults == []
  }
}
