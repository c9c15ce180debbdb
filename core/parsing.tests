import ./samples { always_at, new_york, one_change, reading_of, strict, utc }
import ./timeline { Offset }

fn my_zones() -> List<Zone> { [Zone.utc(), new_york()] }
fn revised_new_york() -> Zone { one_change("New_York", -5h, "2027-03-14T07:00", -4h) }

// Reads back a time whose offset has to be unchanged.
fn unchanged(text: Str, zones: [Zone]) -> ZonedTime {
  parsed = ZonedTime.parse(text, zones, strict)
  expect not parsed.has_offset_changed() and parsed.resolved.how == :kept
  expect parsed.written_offset == parsed.resolved.time.offset()
  parsed.resolved.time
}

test "a time is read back, in any spelling of its reading and offset" {
  text = each(
    "2027-03-14T09:00-04:00[New_York]",
    "2027-03-14 09:00:00-04:00:00[New_York]",
    "2027-03-14T09:00:00.0-04:00:00.000000[New_York]",
  )

  found = unchanged(text, my_zones())
  expect found == ZonedTime.at(new_york(), utc("2027-03-14T13:00"))
  expect found.text() == "2027-03-14T09:00-04:00[New_York]"
}

test "a time whose offset is out of date keeps its reading, and says so" {
  parsed = ZonedTime.parse("2027-12-01T09:00-05:00[New_York]", [revised_new_york()], strict)
  expect parsed.resolved.time.text() == "2027-12-01T09:00-04:00[New_York]"
  expect parsed.resolved.time.instant == utc("2027-12-01T13:00") and parsed.resolved.how == :unique
  expect parsed.has_offset_changed() and parsed.written_offset == -5h

  expect unchanged("2027-07-01T09:00-04:00[New_York]", [revised_new_york()]).instant
    == utc("2027-07-01T13:00")
}

test "the first zone with the name is used, even if a later one has the written offset" {
  text = "2027-12-01T09:00-05:00[New_York]"
  expect unchanged(text, [new_york(), revised_new_york()]).instant == utc("2027-12-01T14:00")
  expect ZonedTime.parse(text, [revised_new_york(), new_york()], strict)
    == ZonedTime.parse(text, [revised_new_york()], strict)
}

test "an offset may have seconds and a fraction" {
  zones = [always_at(-(44m + 30s), "Monrovia"), always_at(-500ms, "Slow")]
  expect unchanged("1971-06-01T12:00:05.000250-00:44:30[Monrovia]", zones).instant
    == utc("1971-06-01T12:44:35.000250")
  expect unchanged("1971-06-01T12:00-00:00:00.5[Slow]", zones).instant
    == utc("1971-06-01T12:00:00.5")
}

test "a name is everything between the first opening bracket and the final closing one" {
  name = each("Ship [aft]", "", "]", "[", "Etc/GMT-5", "UTC+05:45", " São Tomé\n")
  expect unchanged("2027-01-01T00:00+05:45[{name}]", [always_at(5h + 45m, name)]).instant
    == utc("2026-12-31T18:15")
}

test "both ends of the calendar are read back" {
  last = "9999-12-31T23:59:59.999999-05:00[New_York]"
  expect unchanged(last, my_zones()).text() == last
  expect unchanged("0000-01-01T00:00-00:00[UTC]", my_zones()).text()
    == "0000-01-01T00:00+00:00[UTC]"
}

test "an unknown zone is refused by its name" {
  expect ZonedTime.parse(
    "2027-03-14T09:00+01:00[Paris]",
    my_zones(),
    strict,
  ) fails ParseError.unknown_zone("Paris")
  expect ZonedTime.parse(
    "2027-03-14T09:00-04:00[new_york]",
    my_zones(),
    strict,
  ) fails ParseError.unknown_zone("new_york")
  expect ZonedTime.parse(
    "2027-03-14T09:00-04:00[New_York]",
    [],
    strict,
  ) fails ParseError.unknown_zone("New_York")
}

test "badly formed text is refused as that, whether or not its zone is known" {
  text = each(
    "",
    "2027-03-14T09:00[New_York]",
    "2027-03-14T09:00-04:00",
    "2027-03-14T13:00Z[UTC]",
    "2027-03-14T09:00-0400[New_York]",
    "2027-03-14T09:00+24:00[New_York]",
    "2027-02-30T09:00-05:00[New_York]",
    "2027-03-14T09:00-04:00[New_York] ",
    " 2027-03-14T09:00-04:00[New_York]",
    "2027-03-14T09:00 -04:00[New_York]",
    "2027-03-14T09:00-04:00 [New_York]",
    "2027-03-14T09:00-04:00[New_York",
    "2027-03-14T09:00-04:00[",
    "2027-03-14-04:00[New_York]",
    "2027-03-14T09:00-[New_York]",
    "2027-03-14T09:00-04[New_York]",
    "2027-03-14T09:00-4:00[New_York]",
    "2027-03-14T09:00+-04:00[New_York]",
    "2027-03-14T09:00−04:00[New_York]",
    "2027-03-14T09:00-04:60[New_York]",
    "2027-03-14T09:00-04:00:60[New_York]",
    "2027-03-14T09:00-04:00.5[New_York]",
    "2027-03-14T09:00-04:00:00.[New_York]",
    "2027-03-14T09:00-04:00:00.0000000[New_York]",
    "é-é[é]",
  )

  expect ZonedTime.parse(text, my_zones(), strict) fails ParseError.badly_formed
  expect ZonedTime.parse(text, [], strict) fails ParseError.badly_formed
}

test "the offset says which half of a repeated hour is meant, under any policy" (policy: Policy) {
  (offset, instant) = each(("-04:00", "2027-11-07T05:30"), ("-05:00", "2027-11-07T06:30"))
  parsed = ZonedTime.parse("2027-11-07T01:30{offset}[New_York]", my_zones(), policy)
  expect parsed.resolved.time.instant == utc(instant) and parsed.resolved.how == :kept
  expect not parsed.has_offset_changed()
}

test "a reading that's now repeated, but never with its offset, goes by the policy" {
  text = "2027-11-07T01:30-06:00[New_York]"
  expect ZonedTime.parse(text, my_zones(), strict) fails Rejected.repeated(_, _)

  (choice, offset) = each((IfRepeated.earlier, -4h), (IfRepeated.later, -5h))
  parsed = ZonedTime.parse(text, my_zones(), Policy { ..strict, repeated: choice })
  expect parsed.resolved.time.reading == reading_of("2027-11-07T01:30")
  expect parsed.resolved.time.offset() == offset and parsed.resolved.how == :repeated(choice)
  expect parsed.has_offset_changed() and parsed.written_offset == -6h
}

test "a reading that's now skipped goes by the policy, and its offset counts as changed" {
  text = "2027-03-14T02:30-05:00[New_York]"
  expect ZonedTime.parse(text, my_zones(), strict) fails Rejected.skipped(_, _)

  (choice, expected) = each(
    (IfSkipped.earlier, "2027-03-14T01:30-05:00[New_York]"),
    (IfSkipped.later, "2027-03-14T03:30-04:00[New_York]"),
    (IfSkipped.gap_end, "2027-03-14T03:00-04:00[New_York]"),
  )

  parsed = ZonedTime.parse(text, my_zones(), Policy { ..strict, skipped: choice })
  expect parsed.resolved.time.text() == expected and parsed.resolved.how == :skipped(choice)
  expect parsed.resolved.wanted == reading_of("2027-03-14T02:30")
  expect parsed.has_offset_changed() and parsed.written_offset == -5h
}

test "a skipped reading that the policy would move out of the calendar is refused" {
  zone = one_change("End", 0s, "9999-12-31T23:00", 1h)
  policy = Policy { ..strict, skipped: :later }
  expect ZonedTime.parse("9999-12-31T23:30+00:00[End]", [zone], policy) fails OutOfRange {}
}

test "any time comes back from its text" (reading: Reading, offset: Offset, name: Text) {
  // Whole minutes and whole seconds print in shorter forms.
  (step, offset_step) = (each(1, 1_000_000, 60_000_000), each(1, 1_000_000, 60_000_000))
  zone = always_at(offset / offset_step * offset_step * 1us, name)
  saved = ZonedTime.resolve(zone, Reading { micros: reading.micros / step * step }, strict).time
  expect unchanged(saved.text(), [zone]) == saved
}

// Whether the text fits the form, in which 0 stands for any digit, T may be a space and + a minus.
fn fits(text: Str, form: Str) -> Bool {
  if text.size != form.size { return false }
  for at, byte in text.bytes {
    is_allowed = match form[at] {
      '0' => byte.is_digit()
      'T' => byte is 'T' | ' '
      '+' => byte is '+' | '-'
      else => byte == form[at]
    }

    if not is_allowed { return false }
  }

  true
}

test "a text with one character changed is refused unless it's still well formed" {
  // No digit is too large when it's made a 1.
  (text, form) = ("2011-01-11T01:01:01.5-04:01:01.5[UTC]", "0000-00-00T00:00:00.0+00:00:00.0[UTC]")
  at = each(0..text.size - "UTC]".size)
  other = each("1", "+", "-", ":", ".", ",", "T", "t", "Z", " ", "[", "]", "\n", "é")
  changed = text[..at] + other + text[at + 1..]

  if fits(changed, form) {
    expect ZonedTime.parse(changed, [], strict) fails ParseError.unknown_zone("UTC")
  } else if other == "[" and text[at..] is ":01.5[UTC]" | ".5[UTC]" {
    // The offset ends after its minutes or its seconds, and the rest is part of the name.
    expect ZonedTime.parse(changed, [], strict) fails ParseError.unknown_zone(name)
      and name == text[at + 1..text.size - 1]
  } else {
    expect ZonedTime.parse(changed, [], strict) fails ParseError.badly_formed
  }
}
