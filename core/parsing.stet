// Reading a printed time back, in a zone whose table may have been revised since.

part of zoned

pub type ParseError = badly_formed | unknown_zone(Text)

pub ParseError is Shown {
  fn text(self) -> Text {
    match self {
      :badly_formed =>
        "the text isn't a reading, an offset and a zone, as in 2027-03-14T09:00-04:00[New_York]"
      :unknown_zone(name) => "no zone is named \"{name}\""
    }
  }
}

// A time that was read back. `resolved.wanted` is the reading that was written.
pub data Parsed { resolved: Resolved, written_offset: Duration }

// Whether the zone no longer shows the written reading with the written offset. A reading that's
// now skipped counts, even if the policy moved it to a time that has that offset.
pub fn Parsed.has_offset_changed(self) -> Bool {
  @resolved.time.offset() != @written_offset or @resolved.how is :skipped(_)
}

// Reads a time such as 2027-03-14T09:00-04:00[New_York], in the first of `zones` with that name. If
// the written offset is out of date, it keeps the reading. Only then is the policy used, and only
// if the zone skips or repeats that reading.
pub fn ZonedTime.parse(text: Str, zones: [Zone], policy: Policy) -> Parsed
    fails ParseError | Rejected | OutOfRange {
  written = Written.parse(text) else fail ParseError.badly_formed
  zone = zones.first_where(zone => zone.name() == written.name)
    else fail ParseError.unknown_zone(written.name)
  Parsed { resolved: written.resolve(zone, policy), written_offset: written.offset }
}

// The three parts of a time's text.
data Written { reading: Reading, offset: Duration, name: Str }

const signs = ascii_set("+-")

fn Written.parse(text: Str) -> Written? {
  (before_name, rest) = text.cut('[')
  name = try (try rest).strip_suffix("]")

  // A date has minus signs too, so the offset's sign is the last one.
  sign_at = try before_name.bytes.find_last_where(byte => signs.has(byte))
  reading = try Reading.parse(before_name[..sign_at])
  distance = try parse_clock(before_name[sign_at + 1..]) * 1us
  Written { reading, offset: if before_name[sign_at] == '-' { -distance } else { distance }, name }
}

// An offset that still holds says which instant was meant, even in a repeated hour.
fn Written.resolve(self, zone: Zone, policy: Policy) -> Resolved fails Rejected | OutOfRange {
  instant = instant_with(@reading, @offset)
  if zone.offset_at(instant) != @offset { return ZonedTime.resolve(zone, @reading, policy) }
  Resolved { time: ZonedTime.at(zone, instant), wanted: @reading, how: :kept }
}
