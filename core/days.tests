import ./samples { apia, havana, new_york, reading_of, sao_paulo, st_johns, utc }
import ./zones { Change, ZoneTable }

fn day_in(zone: Zone, date: Str) -> Day { Day.on(zone, reading_of("{date}T00:00").date()) }

test "a day can have 23, 24 or 25 hours" {
  expect day_in(new_york(), "2027-03-14").length() == 23h
  expect day_in(new_york(), "2027-03-15").length() == 24h
  expect day_in(new_york(), "2027-11-07").length() == 25h
}

test "a day with no midnight starts at the jump" {
  day = day_in(sao_paulo(), "2017-10-15")
  expect ZonedTime.at(sao_paulo(), day.start).reading == reading_of("2017-10-15T01:00")
  expect day.length() == 23h
}

test "a day with two midnights starts at the first" {
  day = day_in(havana(), "2027-11-07")
  expect day.start == utc("2027-11-07T04:00") and day.length() == 25h
}

test "a skipped date is an empty day" {
  day = day_in(apia(), "2011-12-30")
  expect day.length() == 0s and not day.has(day.start)
  expect Day.containing(ZonedTime.at(apia(), day.start)) == day_in(apia(), "2011-12-31")
}

test "going back across midnight doesn't reopen the old day" {
  again = ZonedTime.at(st_johns(), utc("2010-11-07T03:00"))
  expect again.reading == reading_of("2010-11-06T23:30")
  expect Day.containing(again) == day_in(st_johns(), "2010-11-07")
}

test "the calendar's first and last days are whole" {
  zone = each(new_york(), apia())
  day = day_in(zone, each("0000-01-01", "9999-12-31"))
  expect day.length() == 24h
  expect Day.containing(ZonedTime.at(zone, each(day.start, day.end - 1us))) == day
}

test "a time after the calendar's last day has no day" {
  changes: List<Change> = [Change { at: utc("9999-12-31T23:59") + 2m, offset: -1h }]
  zone = Zone(ZoneTable { name: "", first_offset: 0s, changes })
  expect Day.containing(ZonedTime.at(zone, changes[0].at)) fails OutOfRange {}
}
