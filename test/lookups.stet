// Looking up times, or values that hold them, takes about as long after their zone is made again
// from the same table. This is a script, since a test's clock is simulated.

import time { Date, TimeOfDay }
import wallclock {
  Change, Entry, Parsed, Plan, Policy, Resolved, Schedule, YearlyChange, YearlyRule, Zone,
  ZoneTable, ZonedTime,
}

const count = 10_000
const first_date = Date { year: 2027, month: 1, day: 1 }
const policy = Policy { skipped: :later, repeated: :earlier }

// These have a rule, a longer history than any real zone's, or both.
fn tables() -> List<ZoneTable> {
  yearly: List<YearlyChange> = [
    YearlyChange { month: 3, day: :nth(2, :sunday), at: 2h, offset: -4h },
    YearlyChange { month: 11, day: :nth(1, :sunday), at: 2h, offset: -5h },
  ]

  rule = YearlyRule { changes: yearly, first_year: 2007 }
  changes = List.filled_by(500, i => Change { at: Moment.epoch() + i * 240h, offset: i % 2 * 1h })
  [
    ZoneTable { name: "New_York", first_offset: -5h, rule },
    ZoneTable { name: "Listed", first_offset: -5h, changes },
    ZoneTable { name: "Both", first_offset: -5h, changes, rule },
  ]
}

fn times(zone: Zone) -> List<ZonedTime> {
  List.filled_by(count, hours => ZonedTime.at(zone, first_date.start_of_day() + hours * 1h))
}

fn results(zone: Zone) -> List<Resolved> { times(zone).map(zoned => zoned.revise(zone, :instant)) }

fn read_back(zone: Zone) -> List<Parsed> {
  times(zone).map(zoned => ZonedTime.parse(zoned.text(), [zone], policy))
}

fn entries(zone: Zone) -> List<Entry> {
  plan = Plan { first_date, times: [TimeOfDay.from_ms_since_midnight(0)], pattern: :days(1) }
  start = first_date.start_of_day()
  Schedule(zone, plan, policy).due_between(start, start + count * 24h)
}

fn time_lookups<T: Equal>(list: [T], sought: [T]) -> Duration {
  start = Clock.monotonic()
  for index, value in sought {
    if list.find(value) != index { panic("value {index} wasn't found in its place") }
  }

  Clock.monotonic() - start
}

fn is_as_quick<T: Equal>(label: Str, list: [T], remade: [T]) -> Bool {
  // A busy machine can slow down any one try.
  for _ in 0..5 {
    (same, again) = (time_lookups(list, list), time_lookups(list, remade))
    Console.print("{label}: {same} in one zone, and {again} in two")
    if again <= same * 2 { return true }
  }

  false
}

fn main() -> u8 {
  for source in tables() {
    (zone, remade) = (Zone(source), Zone(source))
    converted = times(zone).map(zoned => zoned.in_zone(remade))
    is_quick = is_as_quick("times in {source.name}", times(zone), converted)
      and is_as_quick("results", results(zone), results(remade))
      and is_as_quick("times read back", read_back(zone), read_back(remade))
      and is_as_quick("entries", entries(zone), entries(remade))
    if not is_quick { return 1 }
  }

  0
}
