// Looking times up takes about as long after their zone is made again from the same table. This is
// a script, since a test's clock is simulated.

import wallclock { YearlyChange, YearlyRule, Zone, ZoneTable, ZonedTime }

fn load_new_york() -> Zone {
  changes: List<YearlyChange> = [
    YearlyChange { month: 3, day: :nth(2, :sunday), at: 2h, offset: -4h },
    YearlyChange { month: 11, day: :nth(1, :sunday), at: 2h, offset: -5h },
  ]

  rule = YearlyRule { changes, first_year: 2007 }
  Zone(ZoneTable { name: "New_York", first_offset: -5h, rule })
}

// How long it takes to convert each time to the zone, and find it in the list.
fn time_lookups(times: [ZonedTime], zone: Zone) -> Duration {
  start = Clock.monotonic()
  for index, time in times {
    if times.find(time.in_zone(zone)) != index { panic("{time} wasn't found in its place") }
  }

  Clock.monotonic() - start
}

fn main() -> u8 {
  zone = load_new_york()
  times =
    List.filled_by(10_000, hours => ZonedTime.at(zone, Moment.epoch() + (500_000 + hours) * 1h))

  // A busy machine can slow down any one try.
  for _ in 0..3 {
    (same, again) = (time_lookups(times, zone), time_lookups(times, load_new_york()))
    Console.print("{same} in the same zone, and {again} in one that was made again")
    if again <= same * 2 { return 0 }
  }

  1
}
