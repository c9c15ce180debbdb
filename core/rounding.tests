import ./samples { apia, new_york, one_change, reading_of, sao_paulo, strict, utc }

fn rounded_reading(reading: Str, step: Step, direction: Direction) -> Text {
  ZonedTime.at(Zone.utc(), utc(reading)).round_clock(step, direction, strict).time.reading.text()
}

test rounded_reading {
  "2027-01-08T09:07:29", 15m, :nearest => "2027-01-08T09:00"
  "2027-01-08T09:07:30", 15m, :nearest => "2027-01-08T09:15"
  "2027-01-08T09:15", 15m, :up         => "2027-01-08T09:15"
  "1969-12-31T09:14", 15m, :down       => "1969-12-31T09:00"
  "2027-01-08T22:00", 7h, :down        => "2027-01-08T21:00"
  "2027-01-08T22:00", 7h, :up          => "2027-01-09T00:00"
  "2027-01-08T12:00", 100h, :nearest   => "2027-01-09T00:00"
}

test "rounding goes by the local clock and not by UTC" {
  kathmandu = one_change("Kathmandu", 330m, "1985-12-31T18:30", 345m)
  start = ZonedTime.at(kathmandu, utc("2027-01-08T03:30"))
  expect start.round_clock(1h, :down, strict).time.reading == reading_of("2027-01-08T09:00")
  expect start.round_elapsed(1h, :down).reading == reading_of("2027-01-08T09:00")
}

test "rounding into a gap asks the policy" {
  start = ZonedTime.at(new_york(), utc("2027-03-14T06:50"))
  expect start.round_clock(1h, :up, strict) fails Rejected.skipped(_, _)
  end = start.round_clock(1h, :up, Policy { ..strict, skipped: :gap_end })
  expect end.time.reading == reading_of("2027-03-14T03:00") and end.how == :skipped(:gap_end)
}

test "rounding can stay in its half of a repeated hour, and a round time doesn't move" {
  start = ZonedTime.at(new_york(), utc(each("2027-11-07T05:20", "2027-11-07T06:20")))
  end = start.round_clock(15m, :down, Policy { ..strict, repeated: :with_offset(start.offset()) })

  expect end.time.elapsed_until(start) == 5m and end.how is :repeated(_)
  expect end.time.round_clock(15m, :up, strict).time == end.time
}

test "rounding up to the end of a repeated hour passes its second half, unless it's by elapsed time" {
  start = ZonedTime.at(new_york(), utc("2027-11-07T05:55"))
  policy = Policy { ..strict, repeated: :with_offset(start.offset()) }
  end = start.round_clock(15m, :nearest, policy)
  expect end.time.text() == "2027-11-07T02:00-05:00[New_York]" and end.how == :unique
  expect start.elapsed_until(end.time) == 65m
  expect start.elapsed_until(start.round_elapsed(15m, :nearest)) == 5m
}

test "elapsed rounding counts the hours that really passed" {
  start = ZonedTime.at(new_york(), utc("2027-03-14T13:00"))
  expect start.round_elapsed(6h, :down).reading == reading_of("2027-03-14T07:00")
  expect start.round_clock(6h, :down, strict).time.reading == reading_of("2027-03-14T06:00")
}

test "the middle of a 23-hour day is half past twelve" {
  middle = ZonedTime.at(new_york(), utc("2027-03-14T16:30"))
  expect middle.minus_elapsed(1us).round_to_day(:nearest).reading == reading_of("2027-03-14T00:00")
  expect middle.round_to_day(:nearest).reading == reading_of("2027-03-15T00:00")
}

test "rounding to a day copes with a missing midnight or date" {
  noon = ZonedTime.at(sao_paulo(), utc("2017-10-15T14:00"))
  expect noon.round_to_day(:down).reading == reading_of("2017-10-15T01:00")
  eve = ZonedTime.at(apia(), utc("2011-12-30T00:00"))
  expect eve.round_to_day(:up).reading == reading_of("2011-12-31T00:00")
}

test "rounding up past the calendar is refused" {
  late = ZonedTime.at(Zone.utc(), utc("9999-12-31T23:30"))
  expect late.round_clock(1h, :up, strict) fails OutOfRange {}
  expect late.round_to_day(:up) fails OutOfRange {}
}

test "rounding down stays in the calendar, in its first day and its last" {
  date = each("0000-01-01", "9999-12-31")
  late = ZonedTime.at(Zone.utc(), utc("{date}T23:30"))
  expect late.round_clock(1h, :down, strict).time.reading == reading_of("{date}T23:00")
  expect late.round_elapsed(1h, :down).reading == reading_of("{date}T23:00")
  expect late.round_to_day(:down).reading == reading_of("{date}T00:00")
}

expect Step.of(0s) is none and Step.of(1us) == 1us
