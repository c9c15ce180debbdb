// Reading a printed time back, in a zone whose table may have been revised since.

part of zoned

pub type ParseError = badly_formed | unknown_zone(Text)

pub ParseError is Shown {
  fn text(self) -> Text {
    match self {
      :badly_formed =>
        "the text isn't a reading, an offset and a zone, as in 2027-03-14T09:00-04:00[New_York]"
      :unknown_zone(name) => "no zone is named \"{name}\""
    }
  }
}

// A time that was read back. `resolved.wanted` is the reading that was written.
pub data Parsed { resolved: Resolved, written_offset: Duration }

// Whether the zone no longer shows the written reading with the written offset. A reading that's
// now skipped counts, even if the policy moved it to a time that has that offset.
pub fn Parsed.has_offset_changed(self) -> Bool {
  @resolved.time.offset() != @written_offset or @resolved.how is :skipped(_)
}

// Reads a time such as 2027-03-14T09:00-04:00[New_York], in the first of `zones` with that name. If
// the written offset is out of date, it keeps the reading. Only then is the policy used, and only
// if the zone skips or repeats that reading.
pub fn ZonedTime.parse(text: Str, zones: [Zone], policy: Policy) -> Parsed
    fails ParseError | Rejected | OutOfRange {
  claim (fails ParseError.badly_formed) == (Written.parse(text) is none)
  claim if Written.parse(text) is some(written) {
    if zones.find_where(zone => zone.name() == written.name) is some(index) {
      spec zone = zones[index]
      (fails Rejected) == (not written.holds_in(zone) and policy.rejects(zone, written.reading))
        and (fails OutOfRange) == policy.leaves_calendar(zone, written.reading)
        and (if fails Rejected(rejected) { rejected.describes(zone, written.reading) })
        and not (fails ParseError)
        and if succeeds { result.follows(written, zone, policy) }
    } else {
      fails ParseError.unknown_zone(name) and name == written.name
    }
  }

  // An appointment is never lost to a revision, unless the caller asked for that.
  claim if Written.parse(text) is some(written)
      and zones.any(zone => zone.name() == written.name)
      and policy.always_chooses()
      and not is_near_an_end(written.reading, days: 2) {
    succeeds
  }

  // An appointment never shows another time, or moves to another instant, unless the caller is
  // told.
  claim if succeeds and Written.parse(text) is some(written) {
    (result.resolved.time.reading == written.reading or result.resolved.how is :skipped(_))
      and (result.resolved.time.instant.micros() == written.instant()
        or result.has_offset_changed())
  }

  claim never panics
  claim terminates

  written = Written.parse(text) else fail ParseError.badly_formed
  zone = zones.first_where(zone => zone.name() == written.name)
    else fail ParseError.unknown_zone(written.name)
  Parsed { resolved: written.resolve(zone, policy), written_offset: written.offset }
}

// The three parts of a time's text.
data Written { reading: Reading, offset: Duration, name: Str }

const signs = ascii_set("+-")

fn Written.parse(text: Str) -> Written? {
  (before_name, rest) = text.cut('[')
  name = try (try rest).strip_suffix("]")

  // A date has minus signs too, so the offset's sign is the last one.
  sign_at = try before_name.bytes.find_last_where(byte => signs.has(byte))
  reading = try Reading.parse(before_name[..sign_at])
  distance = try parse_clock(before_name[sign_at + 1..]) * 1us
  Written { reading, offset: if before_name[sign_at] == '-' { -distance } else { distance }, name }
}

// An offset that still holds says which instant was meant, even in a repeated hour.
fn Written.resolve(self, zone: Zone, policy: Policy) -> Resolved fails Rejected | OutOfRange {
  instant = instant_with(@reading, @offset)
  if zone.offset_at(instant) != @offset { return ZonedTime.resolve(zone, @reading, policy) }
  Resolved { time: ZonedTime.at(zone, instant), wanted: @reading, how: :kept }
}

spec fn Written.instant(self) -> Int { @reading.micros - @offset.micros() }

// Whether the zone shows the written reading with the written offset.
spec fn Written.holds_in(self, zone: Zone) -> Bool {
  zone.timeline.face_of(@instant()) == @reading.micros
}

// Whether the written time was kept because it still holds, or else the policy was obeyed, and the
// result says which.
spec fn Parsed.follows(self, written: Written, zone: Zone, policy: Policy) -> Bool {
  @written_offset == written.offset
    and @resolved.wanted == written.reading
    and @has_offset_changed() != written.holds_in(zone)
    and if written.holds_in(zone) {
      @resolved.how is :kept
        and @resolved.time.instant.micros() == written.instant()
        and identical(@resolved.time.zone, zone)
    } else {
      @resolved.obeys(zone, policy)
    }
}
