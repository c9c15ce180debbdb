import ./samples { apia, face, new_york, utc }
import ./zones { Change, ZoneTable }

const strict = Policy { skipped: :reject, repeated: :reject }

test "a reading that happens once needs no choice" {
  resolved = ZonedTime.resolve(new_york(), face("2027-03-14T09:00"), strict)
  expect resolved.time.text() == "2027-03-14T09:00-04:00[New_York]" and resolved.how == :unique
}

test "a skipped reading goes where the policy says" {
  (choice, expected) = each(
    (IfSkipped.earlier, "2027-03-14T01:30-05:00[New_York]"),
    (IfSkipped.later, "2027-03-14T03:30-04:00[New_York]"),
    (IfSkipped.gap_end, "2027-03-14T03:00-04:00[New_York]"),
  )

  wanted = face("2027-03-14T02:30")
  resolved = ZonedTime.resolve(new_york(), wanted, Policy { ..strict, skipped: choice })
  expect resolved.time.text() == expected
  expect resolved.how == :skipped(choice) and resolved.wanted == wanted
}

test "a repeated reading is the one that the policy says" {
  (choice, expected) = each(
    (IfRepeated.earlier, -4h),
    (IfRepeated.later, -5h),
    (IfRepeated.with_offset(-4h), -4h),
    (IfRepeated.with_offset(-5h), -5h),
  )

  wanted = face("2027-11-07T01:30")
  resolved = ZonedTime.resolve(new_york(), wanted, Policy { ..strict, repeated: choice })
  expect resolved.time.reading == wanted and resolved.time.offset() == expected
  expect resolved.how == :repeated(choice)
}

test "a policy can reject either" {
  expect ZonedTime.resolve(new_york(), face("2027-03-14T02:30"), strict) fails Rejected.skipped(
    _, _,
  )
  policy = Policy { skipped: :later, repeated: each(IfRepeated.reject, :with_offset(-6h)) }
  expect ZonedTime.resolve(new_york(), face("2027-11-07T01:30"), policy) fails Rejected.repeated(
    _, _,
  )
}

test "a reading in a skipped day moves by the whole day" {
  resolved =
    ZonedTime.resolve(apia(), face("2011-12-30T09:00"), Policy { ..strict, skipped: :later })
  expect resolved.time.text() == "2011-12-31T09:00+14:00[Apia]"
}

test "a jump off the end of the calendar is refused" {
  changes: List<Change> = [Change { at: utc("9999-12-31T23:00"), offset: 1h }]
  zone = Zone(ZoneTable { name: "", first_offset: 0s, changes })
  policy = Policy { ..strict, skipped: :later }
  expect ZonedTime.resolve(zone, face("9999-12-31T23:30"), policy) fails OutOfRange {}
}
