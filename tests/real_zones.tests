// Compares the package with another implementation, on IANA's zones. The tables are read from that
// one, and the yearly rules are written here by hand.

import time { Date }
import tzdata
import wallclock {
  Change, Day, Policy, Reading, YearlyChange, YearlyRule, Zone, ZoneTable, ZonedTime,
}
import zone as reference

fn new_year(year: time.Year) -> Moment { Date { year, month: 1, day: 1 }.start_of_day() }

fn load(name: Str) -> reference.Zone { tzdata.load(name) else panic("no zone {name}") }

fn changes_in(real: reference.Zone, from: time.Year, to: time.Year) -> List<Change> {
  var changes = List<Change>(), at = new_year(from)
  while real.next_change(at) is some(next) and next < new_year(to) {
    changes.push(Change { at: next, offset: real.offset_at(next).seconds * 1s })
    at = next
  }

  changes
}

fn table_until(real: reference.Zone, year: time.Year) -> ZoneTable {
  ZoneTable {
    name: "",
    first_offset: real.offset_at(new_year(0)).seconds * 1s,
    changes: changes_in(real, 0, year),
  }
}

// Tries the readings on both sides of both edges of a change's gap or repeat.
fn expect_agreement(ours: Zone, real: reference.Zone, change: Change) {
  before = real.offset_at(change.at - 1s).seconds * 1s
  expect ours.offset_at(change.at - 1us) == before and ours.offset_at(change.at) == change.offset

  for shift in [before - 1s, before, change.offset - 1s, change.offset] {
    local = reference.LocalTime {
      date: time.date(change.at + shift),
      time: time.time_of_day(change.at + shift),
    }

    reading = Reading(local.date, local.time)
    early = ZonedTime.resolve(ours, reading, Policy { skipped: :earlier, repeated: :earlier })
    late = ZonedTime.resolve(ours, reading, Policy { skipped: :later, repeated: :later })
    found: reference.LocalResult = match early.how {
      :unique => :unique(early.time.instant)
      :repeated(_) => :ambiguous(early.time.instant, late.time.instant)
      :skipped(_) => :skipped(early.time.instant, late.time.instant)
      :kept => panic("there was no time to keep")
    }

    expect found == real.to_moment(local)
    expect Day.on(ours, local.date).start == real.start_of_day(local.date)
  }
}

test "every change in every real zone agrees" {
  set_time_limit(120s)
  for name in tzdata.names() {
    real = load(name)
    source = table_until(real, 2028)
    ours = Zone(source)
    for change in changes_in(real, 0, 2027) { expect_agreement(ours, real, change) }
  }
}

fn rule_of(name: Str) -> List<YearlyChange> {
  match name {
    "America/New_York" => [
      YearlyChange { month: 3, day: :nth(2, :sunday), at: 2h, offset: -4h },
      YearlyChange { month: 11, day: :nth(1, :sunday), at: 2h, offset: -5h },
    ]
    "Europe/Berlin" => [
      YearlyChange { month: 3, day: :last(:sunday), at: 1h, clock: :utc, offset: 2h },
      YearlyChange { month: 10, day: :last(:sunday), at: 1h, clock: :utc, offset: 1h },
    ]
    "Australia/Lord_Howe" => [
      YearlyChange { month: 10, day: :nth(1, :sunday), at: 2h, offset: 11h },
      YearlyChange { month: 4, day: :nth(1, :sunday), at: 2h, offset: 10h + 30m },
    ]
    "Asia/Jerusalem" => [
      YearlyChange { month: 3, day: :last(:sunday), at: -46h, offset: 3h },
      YearlyChange { month: 10, day: :last(:sunday), at: 2h, offset: 2h },
    ]
    "America/Santiago" => [
      YearlyChange { month: 9, day: :on_or_after(2, :sunday), at: 0s, offset: -3h },
      YearlyChange { month: 4, day: :nth(1, :saturday), at: 24h, offset: -4h },
    ]
    else => panic("no rule for {name}")
  }
}

test "a yearly rule agrees for more than a whole cycle, and in the last years" {
  set_time_limit(120s)
  name = each(
    "America/New_York",
    "Europe/Berlin",
    "Australia/Lord_Howe",
    "Asia/Jerusalem",
    "America/Santiago",
  )
  real = load(name)
  ours = Zone(ZoneTable { ..table_until(real, 2025), rule: YearlyRule { changes: rule_of(name) } })
  changes = changes_in(real, 2020, 2450) + changes_in(real, 9990, 9999)
  expect changes.size == 2 * (430 + 9)
  for change in changes { expect_agreement(ours, real, change) }
}

test "a rule agrees from its first change, in a zone that joins it from another offset" {
  // Winamac was on Central time until 02:00 on 2007-03-11, and has followed New York since.
  real = load("America/Indiana/Winamac")
  rule = YearlyRule { changes: rule_of("America/New_York"), first_year: 2007 }
  ours = Zone(ZoneTable { ..table_until(real, 2007), rule })
  changes = changes_in(real, 2006, 2410)
  expect changes.size == 2 * 404
  for change in changes { expect_agreement(ours, real, change) }
}
