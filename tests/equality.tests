// When two times are equal. test/lookups.stet checks that comparing them is quick.

import wallclock { Change, YearlyRule, Zone, ZoneTable, ZonedTime }
import ../core/samples { american_rule, american_table, utc }

test "two times are equal only if their instants, names and tables all are" {
  source = ZoneTable { name: "Here", first_offset: 1h }
  start = ZonedTime.at(Zone(source), Moment.epoch())
  expect start.in_zone(Zone(source)) == start
  expect start.plus_elapsed(1us) != start

  other = each(
    ZoneTable { ..source, name: "There" },
    ZoneTable { ..source, changes: [Change { at: utc("2030-01-01T00:00"), offset: 2h }] },
    ZoneTable { ..source, rule: YearlyRule { ..american_rule(), first_year: 2030 } },
  )

  moved = start.in_zone(Zone(other))
  expect moved.reading == start.reading and moved != start
}

test "a time is equal to itself in a zone that's loaded again, unless the table has changed" {
  noon = ZonedTime.at(Zone(american_table()), utc("2027-07-01T16:00"))
  (source, is_equal) = each(
    (american_table(), true),
    (american_table(2008), false),
    (ZoneTable { ..american_table(), name: "Toronto" }, false),
  )

  converted = noon.in_zone(Zone(source))
  expect (converted == noon) == is_equal
  expect Set.of([noon]).has(converted) == is_equal
}
