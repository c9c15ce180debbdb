import ./samples { american_rule, american_table, new_york, reading_of, utc, zone_with }
import ./zones { Change, Zone, ZoneTable }
import ./zoned { ZonedTime }

test "the rule holds in its first cycle, at the seam, and to the end of the calendar" {
  zone = new_york()
  spring = utc(each("2007-03-11T07:00", "2406-03-12T07:00", "2407-03-11T07:00", "9999-03-14T07:00"))
  expect zone.offset_at(spring - 1us) == -5h and zone.offset_at(spring) == -4h
}

expect new_york().locate(reading_of("2407-03-11T02:30")) is :skipped(_)
expect new_york().locate(reading_of("9999-11-07T01:30")) is :repeated(_)

test "the rule waits for the table's last change, and for its own first year" {
  changes: List<Change> = [Change { at: utc("2020-06-01T00:00"), offset: -4h }]
  source = ZoneTable { name: "", first_offset: -6h, changes, rule: american_rule() }
  expect Zone(source).offset_at(utc("2020-05-01T00:00")) == -6h
  expect Zone(source).offset_at(utc("2020-12-01T00:00")) == -5h

  delayed = Zone(ZoneTable { ..source, rule: YearlyRule { ..american_rule(), first_year: 2030 } })
  expect delayed.offset_at(utc("2029-12-01T00:00")) == -4h
  expect delayed.offset_at(utc("2030-12-01T00:00")) == -5h
}

fn sunday_from(date: Date) -> Moment { date.start_of_day() + (7 - date.weekday()) * 24h }

test "a listed change turns off the rule before it, so the years until then have to be listed" {
  var summers = List<Change>()
  for year in 2007..=2029 {
    summers.push(Change { at: sunday_from(Date { year, month: 3, day: 8 }) + 7h, offset: -4h })
    summers.push(Change { at: sunday_from(Date { year, month: 11, day: 1 }) + 6h, offset: -5h })
  }

  // README.md quotes these.
  expect summers.size == 46 and summers[45].at == utc("2029-11-04T06:00")
  expect summers[0].at == utc("2007-03-11T07:00")
  expect summers[1].at == utc("2007-11-04T06:00")

  (earlier, in_2027) = each((List<Change>(), "08:00-05:00"), (summers, "09:00-04:00"))
  early_summer = Change { at: utc("2030-02-03T07:00"), offset: -4h }
  zone = Zone(ZoneTable { ..american_table(), changes: earlier + [early_summer] })
  (date, clock) =
    each(("2027-07-01", in_2027), ("2030-02-10", "09:00-04:00"), ("2031-07-01", "09:00-04:00"))
  expect ZonedTime.at(zone, utc("{date}T13:00")).text() == "{date}T{clock}[New_York]"
}

test "a change that spills into the next year still follows the table" {
  rule = YearlyRule {
    changes: [YearlyChange { month: 12, day: :fixed(31), at: 96h, clock: :utc, offset: 1h }],
  }

  changes: List<Change> = [Change { at: utc("2021-01-03T00:00"), offset: 0s }]
  zone = Zone(ZoneTable { name: "", first_offset: 0s, changes, rule })
  expect zone.offset_at(utc("2021-01-04T00:00")) == 1h
}

test "a table may end at either end of a Moment's range" {
  far = each(-(1 << 59), 1 << 59) * 1us
  changes: List<Change> = [Change { at: Moment.epoch() + far, offset: 0s }]
  zone = Zone(ZoneTable { name: "", first_offset: 0s, changes, rule: american_rule() })
  expect zone.offset_at(utc("2027-07-01T00:00")) == if far < 0s { -4h } else { 0s }
}

// This finds the day by looking through the calendar.
fn day_by_search(rule: DayRule, first: Date) -> Date {
  dates = first.through(first.plus_days(40) else panic("the year isn't the last"))
  in_month = dates.filter(date => date.month == first.month)
  match rule {
    :fixed(day) => in_month[day - 1]
    :nth(n, weekday) => in_month.filter(date => date.weekday() == Int(weekday) + 1)[n - 1]
    :last(weekday) => in_month.filter(date => date.weekday() == Int(weekday) + 1).reversed()[0]
    :on_or_after(day, weekday) =>
      dates[day - 1..].filter(date => date.weekday() == Int(weekday) + 1)[0]
  }
}

type InnerYear = Int where 1 <= it <= 9998

// A generated DayRule would mostly be refused for its number, which tests/refusals.tests covers.
type RangedDay =
  | fixed(time.Day)
  | nth(Week, Weekday)
  | last(Weekday)
  | on_or_after(time.Day, Weekday)

fn RangedDay.rule(self) -> DayRule {
  match self {
    :fixed(day) => :fixed(day)
    :nth(n, weekday) => :nth(n, weekday)
    :last(weekday) => :last(weekday)
    :on_or_after(day, weekday) => :on_or_after(day, weekday)
  }
}

test "any day rule falls on the calendar's day" (
  year: InnerYear,
  month: time.Month,
  ranged: RangedDay,
  clock: RuleClock,
) {
  day = ranged.rule()
  change = YearlyChange { month, day, at: 2h, clock, offset: 3h }
  undo = YearlyChange { month: (month + 5) % 12 + 1, day: :fixed(1), at: 0s, offset: 1h }
  if day is :fixed(n) | :on_or_after(n, _) and n > time.days_in_month(2027, month) {
    expect zone_with([change, undo]) fails :bad_rule(:no_such_day(_, _))
    return
  }

  zone = zone_with([change, undo])
  midnight = day_by_search(day, Date { year, month, day: 1 }).start_of_day()
  at = midnight + if clock is :utc { 2h } else { 1h }
  expect zone.offset_at(at - 1us) == 1h and zone.offset_at(at) == 3h
}

test "a rule with no changes leaves the offset alone" {
  expect zone_with([]).offset_at(utc("2027-07-01T00:00")) == 0s
}

type AnyOffset = Duration where -24h < it < 24h
type AnyTime = Duration where -168h <= it <= 168h
type AnyChanges = List<(time.Month, RangedDay, AnyTime, RuleClock, AnyOffset)> where it.size <= 3

test "any rule after any table is refused, or leaves the table's past alone" (
  parts: AnyChanges,
  first_year: time.Year,
  end: Moment,
) {
  changes = parts.map(((month, day, at, clock, offset)) => YearlyChange {
    month,
    day: day.rule(),
    at,
    clock,
    offset,
  })

  source = ZoneTable {
    name: "",
    first_offset: 0s,
    changes: [Change { at: end, offset: 1h }],
    rule: YearlyRule { changes, first_year },
  }

  zone = Zone(source) catch reason {
    expect reason is :bad_rule(:no_such_day(_, _) | :changes_collide(_))
    return
  }

  expect zone.offset_at(end) == 1h
  expect end - 1us == end or zone.offset_at(end - 1us) == 0s
}

type SpacedChanges = List<(Week, Weekday, AnyTime, RuleClock, AnyOffset)> where it.size <= 3
type Quarter = Int where 1 <= it <= 4
type EarlyYear = Int where 1 <= it <= 9000

test "each change happens as its clock reaches its time, whatever offset the table ends on" (
  parts: SpacedChanges,
  first_year: EarlyYear,
  first_offset: AnyOffset,
  table_end: (Quarter, AnyOffset)?,
) {
  // The rule's changes are in March, June and September, and the table's is well clear of them.
  var yearly = List<YearlyChange>(), changes = List<Change>()
  for index, (n, weekday, at, clock, offset) in parts {
    yearly.push(YearlyChange { month: 3 * index + 3, day: :nth(n, weekday), at, clock, offset })
  }

  if table_end is some((quarter, offset)) {
    at = Date { year: first_year, month: 3 * quarter - 1, day: 1 }.start_of_day()
    changes.push(Change { at, offset })
  }

  rule = YearlyRule { changes: yearly.reversed(), first_year }
  zone = Zone(ZoneTable { name: "", first_offset, changes, rule })
  var before = changes.last()?.offset else first_offset
  for year in [0, 1, 400, 401, 800].map(years => first_year + years) {
    for change in yearly {
      date = day_by_search(change.day, Date { year, month: change.month, day: 1 })
      at = date.start_of_day() + change.at - if change.clock is :wall { before } else { 0s }
      if changes.any(last => at < last.at) { continue }
      expect zone.offset_at(at - 1us) == before and zone.offset_at(at) == change.offset
      before = change.offset
    }
  }
}

fn american_after(utc_text: Str, offset: Duration) -> Zone {
  changes: List<Change> = [Change { at: utc(utc_text), offset }]
  Zone(ZoneTable { name: "", first_offset: -5h, changes, rule: american_rule() })
}

test "a table's last change replaces the rule's at that instant, though it turns the clock back" {
  zone = american_after("2026-11-01T06:00", -6h)
  spring = utc("2027-03-14T08:00")
  expect zone.offset_at(spring - 1us) == -6h and zone.offset_at(spring) == -4h
}

test "a first change keeps its usual time, if the table's last puts the clock at or past it" {
  // The table sets the clock to 02:00 or 03:30.
  offset = each(-270m, -3h)
  zone = american_after("2027-03-14T06:30", offset)
  usual = utc("2027-03-14T07:00")
  expect zone.offset_at(usual - 1us) == offset and zone.offset_at(usual) == -4h
}

test "a first change keeps its usual time, if the table's clock wouldn't reach it before the next" {
  rule = YearlyRule {
    first_year: 2027,
    changes: [
      YearlyChange { month: 3, day: :fixed(1), at: 2h, offset: 1h },
      YearlyChange { month: 3, day: :fixed(1), at: 6h, offset: 0s },
    ],
  }

  first_offset = each(-3h, -10h)
  zone = Zone(ZoneTable { name: "", first_offset, rule })
  usual = utc("2027-03-01T02:00")
  expect zone.offset_at(usual - 1us) == first_offset and zone.offset_at(usual) == 1h
  expect zone.offset_at(usual + 3h) == 0s
}
