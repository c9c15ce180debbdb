import ./samples { apia, new_york, one_change, reading_of, strict, utc }
import ./zones { Change, ZoneTable }

test "a reading that happens once needs no choice" {
  resolved = ZonedTime.resolve(new_york(), reading_of("2027-03-14T09:00"), strict)
  expect resolved.time.text() == "2027-03-14T09:00-04:00[New_York]" and resolved.how == :unique
}

test "a skipped reading goes where the policy says" {
  (choice, expected) = each(
    (IfSkipped.earlier, "2027-03-14T01:30-05:00[New_York]"),
    (IfSkipped.later, "2027-03-14T03:30-04:00[New_York]"),
    (IfSkipped.gap_end, "2027-03-14T03:00-04:00[New_York]"),
  )

  wanted = reading_of("2027-03-14T02:30")
  resolved = ZonedTime.resolve(new_york(), wanted, Policy { ..strict, skipped: choice })
  expect resolved.time.text() == expected
  expect resolved.how == :skipped(choice) and resolved.wanted == wanted
}

test "a repeated reading is the one that the policy says" {
  (choice, expected) = each(
    (IfRepeated.earlier, -4h),
    (IfRepeated.later, -5h),
    (IfRepeated.with_offset(-4h), -4h),
    (IfRepeated.with_offset(-5h), -5h),
  )

  wanted = reading_of("2027-11-07T01:30")
  resolved = ZonedTime.resolve(new_york(), wanted, Policy { ..strict, repeated: choice })
  expect resolved.time.reading == wanted and resolved.time.offset() == expected
  expect resolved.how == :repeated(choice)
}

test "a rejected gap says when the clock jumps, and between which offsets" {
  wanted = reading_of("2027-03-14T02:30")
  gap = Gap { at: utc("2027-03-14T07:00"), offset_before: -5h, offset_after: -4h }
  expect ZonedTime.resolve(new_york(), wanted, strict) fails Rejected.skipped(reading, found)
    and reading == wanted
    and found == gap
}

test "a rejected repeat lists its instants, earliest first" {
  wanted = reading_of("2027-11-07T01:30")
  instants: List<Moment> = [utc("2027-11-07T05:30"), utc("2027-11-07T06:30")]
  policy = Policy { skipped: :later, repeated: each(IfRepeated.reject, :with_offset(-6h)) }
  expect ZonedTime.resolve(new_york(), wanted, policy) fails Rejected.repeated(reading, found)
    and reading == wanted
    and found == instants
}

test "a reading in a skipped day moves by the whole day" {
  resolved =
    ZonedTime.resolve(apia(), reading_of("2011-12-30T09:00"), Policy { ..strict, skipped: :later })
  expect resolved.time.text() == "2011-12-31T09:00+14:00[Apia]"
}

test "a jump off the end of the calendar is refused" {
  changes: List<Change> = [Change { at: utc("9999-12-31T23:00"), offset: 1h }]
  zone = Zone(ZoneTable { name: "", first_offset: 0s, changes })
  policy = Policy { ..strict, skipped: :later }
  expect ZonedTime.resolve(zone, reading_of("9999-12-31T23:30"), policy) fails OutOfRange {}
}

test "a jump at either end of the calendar is refused only by the choices that leave it" {
  first = one_change("", 0s, "0000-01-01T00:10", 1h)
  early = reading_of("0000-01-01T00:30")
  expect ZonedTime.resolve(first, early, Policy { ..strict, skipped: :earlier }) fails OutOfRange {}
  expect ZonedTime.resolve(first, early, Policy { ..strict, skipped: :later }).time.reading
    == reading_of("0000-01-01T01:30")

  last = one_change("", 0s, "9999-12-31T22:50", 1h)
  late = reading_of("9999-12-31T23:30")
  expect ZonedTime.resolve(last, late, Policy { ..strict, skipped: :later }) fails OutOfRange {}
  expect ZonedTime.resolve(last, late, Policy { ..strict, skipped: :gap_end }).time.reading
    == reading_of("9999-12-31T23:50")
}
