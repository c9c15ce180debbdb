// Answers that follow from the rules, but that a user might not expect. They're meant to be so.

import time { TimeOfDay }
import wallclock {
  Change, Day, Entry, IfRepeated, Plan, Policy, Schedule, YearlyChange, YearlyRule, Zone, ZoneTable,
  ZonedTime,
}
import ../core/samples { always_at, daily, date, new_york, one_change, reading_of, usual, utc }

fn shown(zone: Zone, utc_text: Str) -> Text { ZonedTime.at(zone, utc(utc_text)).text() }

fn sydney(first_offset: Duration) -> Zone {
  changes: List<YearlyChange> = [
    YearlyChange { month: 4, day: :nth(1, :sunday), at: 3h, offset: 10h },
    YearlyChange { month: 10, day: :nth(1, :sunday), at: 2h, offset: 11h },
  ]

  Zone(ZoneTable { name: "Sydney", first_offset, rule: YearlyRule { changes, first_year: 2027 } })
}

test "a southern zone lacks its first summer, unless it starts at its summer offset" {
  expect shown(sydney(10h), "2027-01-15T00:00") == "2027-01-15T10:00+10:00[Sydney]"
  expect shown(sydney(10h), "2028-01-15T00:00") == "2028-01-15T11:00+11:00[Sydney]"

  (zone, back) = (sydney(11h), utc("2027-04-03T16:00"))
  expect shown(zone, "2027-01-15T00:00") == "2027-01-15T11:00+11:00[Sydney]"
  expect zone.offset_at(back - 1us) == 11h and zone.offset_at(back) == 10h
}

test "rounding up by the clock can give an earlier instant" {
  start = ZonedTime.at(new_york(), utc("2027-11-07T06:20"))
  expect start.text() == "2027-11-07T01:20-05:00[New_York]"
  end = start.round_clock(15m, :up, usual)
  expect end.time.text() == "2027-11-07T01:30-04:00[New_York]" and end.how == :repeated(:earlier)
  expect start.elapsed_until(end.time) == -50m
}

test "rounding down by the clock can give a later instant" {
  start = ZonedTime.at(new_york(), utc("2027-03-14T07:10"))
  expect start.text() == "2027-03-14T03:10-04:00[New_York]"
  end = start.round_clock(50m, :down, usual)
  expect end.time.text() == "2027-03-14T03:30-04:00[New_York]" and end.how == :skipped(:later)
  expect end.wanted == reading_of("2027-03-14T02:30")
}

test "after a change of half an hour, a whole hour of elapsed time isn't one on the clock" {
  lord_howe = one_change("Lord_Howe", 10h + 30m, "2027-10-02T15:30", 11h)
  expect Day.on(lord_howe, date("2027-10-03")).length() == 23h + 30m

  nine = ZonedTime.resolve(lord_howe, reading_of("2027-10-03T09:00"), usual).time
  expect nine.round_elapsed(1h, :down).text() == "2027-10-03T08:30+11:00[Lord_Howe]"
  by_clock = nine.round_clock(1h, :down, usual)
  expect by_clock.time == nine and by_clock.how == :kept
}

test "revising uses the policy for a newly repeated reading, but reading back keeps the instant" {
  summer_forever = always_at(-4h, "New_York")
  start = ZonedTime.at(summer_forever, utc("2027-11-07T05:30"))
  policy = Policy { ..usual, repeated: :later }

  revised = start.revise(new_york(), :reading(policy))
  expect revised.time.text() == "2027-11-07T01:30-05:00[New_York]"
  expect revised.how == :repeated(:later)

  parsed = ZonedTime.parse(start.text(), [new_york()], policy)
  expect parsed.resolved.time.text() == "2027-11-07T01:30-04:00[New_York]"
  expect parsed.resolved.how == :kept and not parsed.has_offset_changed()
}

test "a written offset counts as an old one, however far off it is" {
  parsed = ZonedTime.parse("2027-07-01T13:00+00:00[New_York]", [new_york()], usual)
  expect parsed.resolved.time.text() == "2027-07-01T13:00-04:00[New_York]"
  expect parsed.resolved.how == :unique
  expect parsed.has_offset_changed() and parsed.written_offset == 0s
}

test "only its offset picks the middle one of a reading that happens three times" {
  changes: List<Change> = [
    Change { at: utc("2027-01-01T01:00"), offset: -1h },
    Change { at: utc("2027-01-01T02:00"), offset: -2h },
  ]

  zone = Zone(ZoneTable { name: "", first_offset: 0s, changes })
  (repeated, expected) = each(
    (IfRepeated.earlier, "2027-01-01T00:30"),
    (IfRepeated.later, "2027-01-01T02:30"),
    (IfRepeated.with_offset(-1h), "2027-01-01T01:30"),
  )

  resolved = ZonedTime.resolve(zone, reading_of("2027-01-01T00:30"), Policy { ..usual, repeated })
  expect resolved.time.instant == utc(expected)
}

test "an entry can be due on a cancelled date, if it wanted the one before" {
  nuuk = one_change("Nuuk", -2h, "2027-03-28T01:00", -1h)
  plan = Plan { ..daily("2027-03-27", "23:30", :count(3)), cancelled: [date("2027-03-28")] }
  entries =
    Schedule(nuuk, plan, usual).due_between(utc("2027-01-01T00:00"), utc("2028-01-01T00:00"))
  expect entries.map(entry => "{entry.number} {ZonedTime.at(nuuk, entry.due)}")
    == ["1 2027-03-28T00:30-01:00[Nuuk]", "3 2027-03-29T23:30-01:00[Nuuk]"]
}

// The entries in a window, of a schedule in New York that has every quarter hour from that date on.
fn quarter_hours(first: Str, from: Str, until: Str) -> List<Entry> {
  times = List.filled_by(96, quarter => TimeOfDay.from_ms_since_midnight(quarter * 900_000))
  Schedule(new_york(), Plan { ..daily(first), times }, usual)
    .due_between(utc("{first}T{from}"), utc("{first}T{until}"))
}

test "a schedule that runs all day doubles in spring" {
  entries = quarter_hours("2027-03-14", "07:00", "08:00")
  expect entries.map(entry => entry.number) == [9, 13, 10, 14, 11, 15, 12, 16]
  for index, entry in entries {
    expect entry.due == utc("2027-03-14T07:00") + index / 2 * 15m
  }
}

test "a schedule that runs all day pauses in autumn" {
  expect quarter_hours("2027-11-07", "05:45", "07:01").map(entry => (entry.number, entry.due))
    == [(8, utc("2027-11-07T05:45")), (9, utc("2027-11-07T07:00"))]
}
