// Zones and shorthands that the tests share.

import ./reading { Reading }
import ./zones { Change, Zone, ZoneTable }

pub fn face(text: Str) -> Reading { Reading.parse(text) else panic("not a reading: {text}") }

// The instant at which UTC shows this reading.
pub fn utc(text: Str) -> Moment { Moment.epoch() + face(text).micros * 1us }

pub fn new_york() -> Zone {
  Zone(ZoneTable {
    name: "New_York",
    first_offset: -5h,
    changes: [
      Change { at: utc("2027-03-14T07:00"), offset: -4h },
      Change { at: utc("2027-11-07T06:00"), offset: -5h },
    ],
  })
}

// Samoa crossed the date line, and had no December 30 in 2011.
pub fn apia() -> Zone {
  Zone(ZoneTable {
    name: "Apia",
    first_offset: -10h,
    changes: [Change { at: utc("2011-12-30T10:00"), offset: 14h }],
  })
}
