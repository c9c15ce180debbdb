import time { Date }
import ./samples { always_at, apia, new_york, utc }

test "converting changes the reading and keeps the instant" {
  start = ZonedTime.at(new_york(), utc("2027-03-14T13:00"))
  expect start.text() == "2027-03-14T09:00-04:00[New_York]"
  expect start.in_zone(apia()).text() == "2027-03-15T03:00+14:00[Apia]"
  expect start.in_zone(Zone.utc()).text() == "2027-03-14T13:00+00:00[UTC]"
  expect start.in_zone(apia()).in_zone(new_york()) == start
  expect start.elapsed_until(start.in_zone(apia())) == 0s
}

type OffsetMinutes = Int where -1440 < it < 1440

test "another parser finds the instant in a time's text" (date: Date, minutes: OffsetMinutes) {
  zone = always_at(minutes * 1m, "Here")
  instant = date.start_of_day() + 12h + 34m + 56s + 789us
  zoned = ZonedTime.at(zone, instant) catch _ { return }
  expect time.parse(zoned.text().trim_suffix("[Here]")) == instant
}

test "an offset's seconds are printed" {
  monrovia = always_at(-(44m + 30s), "Monrovia")
  expect ZonedTime.at(monrovia, Moment.epoch()).text() == "1969-12-31T23:15:30-00:44:30[Monrovia]"
}

test "twenty-four hours after nine can be ten" {
  start = ZonedTime.at(new_york(), utc("2027-03-13T14:00"))
  end = start.plus_elapsed(24h)
  expect end.text() == "2027-03-14T10:00-04:00[New_York]"
  expect end.minus_elapsed(24h) == start and end.elapsed_until(start) == -24h
}

test "an hour after half past one can be half past one" {
  start = ZonedTime.at(new_york(), utc("2027-11-07T05:30"))
  expect start.plus_elapsed(1h).text() == "2027-11-07T01:30-05:00[New_York]"
}

test "a time outside the calendar is refused" {
  last = ZonedTime.at(Zone.utc(), utc("9999-12-31T23:59:59.999999"))
  expect last.plus_elapsed(1us) fails OutOfRange {}
  expect last.in_zone(apia()) fails OutOfRange {}
  expect last.minus_elapsed((1 << 60) * 1us) fails OutOfRange {}
  expect last.in_zone(new_york()).plus_elapsed(5h).reading == last.reading
}
