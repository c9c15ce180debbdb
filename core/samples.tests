// Policies, zones and shorthands that the tests share.

import time { Date, TimeOfDay }
import ./plans { End, Plan }
import ./reading { Reading }
import ./yearly { YearlyChange, YearlyRule }
import ./zoned { Policy }
import ./zones { Change, Zone, ZoneTable }

pub const usual = Policy { skipped: :later, repeated: :earlier }
pub const strict = Policy { skipped: :reject, repeated: :reject }

pub fn date(text: Str) -> Date { Date.parse(text) else panic("not a date: {text}") }

pub fn reading_of(text: Str) -> Reading { Reading.parse(text) else panic("not a reading: {text}") }

// The instant at which UTC shows this reading.
pub fn utc(text: Str) -> Moment { Moment.epoch() + reading_of(text).micros * 1us }

pub fn daily(first: Str, times: Str = "09:00", end: End? = none) -> Plan {
  Plan {
    first_date: date(first),
    times: times.words().map(text => TimeOfDay.parse(text) else panic("not a time: {text}")),
    pattern: :days(1),
    end,
  }
}

pub fn american_rule() -> YearlyRule {
  YearlyRule {
    changes: [
      YearlyChange { month: 3, day: :nth(2, :sunday), at: 2h, offset: -4h },
      YearlyChange { month: 11, day: :nth(1, :sunday), at: 2h, offset: -5h },
    ],
  }
}

// README.md's table, which has New York's rule but none of its past changes.
pub fn american_table(first_year: Int = 2007) -> ZoneTable {
  rule = YearlyRule { ..american_rule(), first_year }
  ZoneTable { name: "New_York", first_offset: -5h, rule }
}

// In 2027 the clocks go forward on March 14, and back on November 7.
pub fn new_york() -> Zone {
  changes: List<Change> = [
    Change { at: utc("2006-04-02T07:00"), offset: -4h },
    Change { at: utc("2006-10-29T06:00"), offset: -5h },
  ]

  Zone(ZoneTable { ..american_table(), changes })
}

pub fn always_at(offset: Duration, name: Str = "") -> Zone {
  Zone(ZoneTable { name, first_offset: offset })
}

pub fn zone_with(changes: [YearlyChange]) -> Zone {
  Zone(ZoneTable { name: "", first_offset: 0s, rule: YearlyRule { changes } })
}

pub fn one_change(name: Str, before: Duration, utc_text: Str, after: Duration) -> Zone {
  Zone(ZoneTable {
    name,
    first_offset: before,
    changes: [Change { at: utc(utc_text), offset: after }],
  })
}

// Samoa crossed the date line, and had no December 30 in 2011.
pub fn apia() -> Zone { one_change("Apia", -10h, "2011-12-30T10:00", 14h) }

// The clock jumped from 00:00 to 01:00.
pub fn sao_paulo() -> Zone { one_change("Sao_Paulo", -3h, "2017-10-15T03:00", -2h) }

// The clock goes back from 01:00 to 00:00.
pub fn havana() -> Zone { one_change("Havana", -4h, "2027-11-07T05:00", -5h) }

// The clock went back from 00:01 to 23:01 of the day before.
pub fn st_johns() -> Zone { one_change("St_Johns", -150m, "2010-11-07T02:31", -210m) }
