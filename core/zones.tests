import ./samples { apia, new_york, reading_of, utc }

test "an offset starts at the very instant of its change" {
  zone = new_york()
  expect zone.name() == "New_York"
  expect zone.offset_at(utc("2027-03-14T06:59:59.999999")) == -5h
  expect zone.offset_at(utc("2027-03-14T07:00")) == -4h
  expect Zone.utc().offset_at(utc("2027-03-14T07:00")) == 0s
}

test "the readings around a change happen once" {
  (reading, instant) = each(
    ("2027-03-14T01:59:59.999999", "2027-03-14T06:59:59.999999"),
    ("2027-03-14T03:00", "2027-03-14T07:00"),
    ("2027-11-07T00:59:59.999999", "2027-11-07T04:59:59.999999"),
    ("2027-11-07T02:00", "2027-11-07T07:00"),
  )

  expect new_york().locate(reading_of(reading)) == :once(utc(instant))
}

test "the hour that's lost in spring never happens" {
  reading = reading_of(each("2027-03-14T02:00", "2027-03-14T02:59:59.999999"))
  gap = Gap { at: utc("2027-03-14T07:00"), offset_before: -5h, offset_after: -4h }
  expect new_york().locate(reading) == :skipped(gap)
}

test "the hour that's gained in fall happens twice" {
  instants: List<Moment> = [utc("2027-11-07T05:00"), utc("2027-11-07T06:00")]
  expect new_york().locate(reading_of("2027-11-07T01:00")) == :repeated(instants)
}

expect apia().locate(reading_of("2011-12-30T12:00")) is :skipped(_)
