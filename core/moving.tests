import ./samples { always_at, american_rule, apia, new_york, one_change, reading_of, strict, utc }
import ./zones { ZoneTable }

fn in_new_york(utc_text: Str) -> ZonedTime { ZonedTime.at(new_york(), utc(utc_text)) }

test "tomorrow at nine can be twenty-three hours away" {
  start = in_new_york("2027-03-13T14:00")
  end = start.plus_clock(Span { days: 1 }, strict)
  expect end.time.text() == "2027-03-14T09:00-04:00[New_York]" and end.how == :unique
  expect start.elapsed_until(end.time) == 23h
  expect start.clock_until(end.time.in_zone(apia())) == Span { days: 1 }
  expect end.time.minus_clock(Span { days: 1 }, strict).time == start
}

test "arithmetic that lands in a gap or a repeat asks the policy" {
  policy = Policy { skipped: :gap_end, repeated: :later }
  spring = in_new_york("2027-02-14T07:30").plus_clock(Span { months: 1 }, policy)
  expect spring.time.text() == "2027-03-14T03:00-04:00[New_York]"
  expect spring.how == :skipped(:gap_end) and spring.wanted == reading_of("2027-03-14T02:30")

  start = in_new_york("2027-11-07T08:30")
  fall = start.minus_clock(Span { time: 2h }, policy)
  expect fall.time.text() == "2027-11-07T01:30-05:00[New_York]" and fall.how == :repeated(:later)
  expect start.minus_clock(Span { time: 2h }, strict) fails Rejected.repeated(_, _)
}

test "a gap on the way doesn't matter" {
  end = in_new_york("2027-02-14T07:30").plus_clock(Span { months: 1, days: 1 }, strict)
  expect end.time.text() == "2027-03-15T02:30-04:00[New_York]"
}

test "a long span to a reading that happens once has an answer under every policy" {
  policy = Policy {
    skipped: each(IfSkipped.all),
    repeated: each(IfRepeated.earlier, :later, :with_offset(0s), :reject),
  }

  span = each(Span { years: 400 }, Span { days: 146_097 }, Span { time: 24h * 146_097 })
  start = in_new_york("2027-07-01T13:00")
  end = start.plus_clock(span, policy)
  expect end.time.text() == "2427-07-01T09:00-04:00[New_York]" and end.how == :unique
  expect end.time.minus_clock(span, policy).time == start
}

test "adding nothing keeps either half of a repeated hour" {
  start = in_new_york(each("2027-11-07T05:30", "2027-11-07T06:30"))
  policy = Policy { ..strict, repeated: each(IfRepeated.earlier, :later, :reject) }
  end = start.plus_clock(Span {}, policy)
  expect end.time == start and end.how == :kept
}

test "the clock can show less at a later time" {
  expect in_new_york("2027-11-07T05:45").clock_until(in_new_york("2027-11-07T06:15"))
    == Span { time: -30m }
}

test "no clock-face time separates the halves of a repeated hour, or leads from one to the other" {
  (first, second) = (in_new_york("2027-11-07T05:30"), in_new_york("2027-11-07T06:30"))
  expect first.clock_until(second) == Span {}
  policy = Policy { ..strict, repeated: :with_offset(second.offset()) }
  expect first.plus_clock(Span {}, policy).time == first
}

expect in_new_york("2027-01-01T00:00").plus_clock(Span { years: 8000 }, strict) fails OutOfRange {}

test "the clock can't be read at a time that's outside its calendar" {
  last = ZonedTime.at(new_york(), utc("9999-12-31T23:00"))
  expect ZonedTime.at(apia(), Moment.epoch()).clock_until(last) fails OutOfRange {}
}

test "a revision can keep the instant or the reading" {
  summer_forever = one_change("Revised", -5h, "2027-03-14T07:00", -4h)
  meeting = in_new_york("2027-12-01T14:00")

  launch = meeting.revise(summer_forever, :instant)
  expect launch.time.text() == "2027-12-01T10:00-04:00[Revised]" and launch.how == :kept
  expect launch.wanted == reading_of("2027-12-01T10:00")

  dentist = meeting.revise(summer_forever, :reading(strict))
  expect dentist.time.text() == "2027-12-01T09:00-04:00[Revised]" and dentist.how == :unique
  expect meeting.elapsed_until(dentist.time) == -1h
}

test "a reading that a revision skips goes to the policy" {
  revised = one_change("Revised", -5h, "2027-03-07T07:00", -4h)
  start = in_new_york("2027-03-07T07:30")
  gap = Gap { at: utc("2027-03-07T07:00"), offset_before: -5h, offset_after: -4h }
  expect start.revise(revised, :reading(strict)) fails Rejected.skipped(reading, found)
    and reading == start.reading
    and found == gap

  (choice, expected) = each(
    (IfSkipped.earlier, "2027-03-07T01:30-05:00[Revised]"),
    (IfSkipped.later, "2027-03-07T03:30-04:00[Revised]"),
    (IfSkipped.gap_end, "2027-03-07T03:00-04:00[Revised]"),
  )

  end = start.revise(revised, :reading(Policy { ..strict, skipped: choice }))
  expect end.time.text() == expected and end.how == :skipped(choice) and end.wanted == start.reading
}

test "a reading that a revision repeats goes to the policy, though its old instant would do" {
  revised = one_change("Revised", -4h, "2027-10-31T06:00", -5h)
  start = in_new_york("2027-10-31T05:30")
  expect start.revise(revised, :reading(strict)) fails Rejected.repeated(_, _)
  end = start.revise(revised, :reading(Policy { ..strict, repeated: :later }))
  expect start.elapsed_until(end.time) == 1h and end.how == :repeated(:later)
}

test "a revision of other years doesn't move a time in a repeated hour" {
  revised = Zone(ZoneTable { name: "Revised", first_offset: -5h, rule: american_rule() })
  start = in_new_york("2027-11-07T06:30")
  end = start.revise(revised, :reading(Policy { ..strict, repeated: :earlier }))
  expect end.time.text() == "2027-11-07T01:30-05:00[Revised]" and end.how == :kept
}

test "a revision keeps the reading that a time shows, and not the one that it was moved from" {
  policy = Policy { ..strict, skipped: :later }
  booked = ZonedTime.resolve(new_york(), reading_of("2027-03-14T02:30"), policy)
  winter_forever = always_at(-5h, "Revised")
  expect booked.time.revise(winter_forever, :reading(policy)).time.reading
    == reading_of("2027-03-14T03:30")
  expect ZonedTime.resolve(winter_forever, booked.wanted, policy).time.reading == booked.wanted
}

test "a revision can't keep an instant that it moves out of the calendar" {
  last = ZonedTime.at(Zone.utc(), utc("9999-12-31T23:00"))
  expect last.revise(apia(), :instant) fails OutOfRange {}
  expect last.revise(apia(), :reading(strict)).time.reading == last.reading
}
