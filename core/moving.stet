// Moving a time to another reading, by clock-face arithmetic, or to a revised zone.

part of zoned

// Returns the time when the clock has moved on by `span`, however long that takes. Only the final
// reading is resolved, so a gap along the way doesn't matter.
pub fn ZonedTime.plus_clock(self, span: Span, policy: Policy) -> Resolved
    fails Rejected | OutOfRange {
  claim if succeeds {
    result.wanted == @reading.plus(span) and result.is_move_of(self, @zone, policy)
  }

  claim if @reading.plus(span) returns wanted {
    if @check_move(@zone, wanted, policy) fails failure { fails failure } else { succeeds }
  } else {
    fails OutOfRange
  }

  claim never panics

  @move_to(@zone, @reading.plus(span), policy)
}

pub fn ZonedTime.minus_clock(self, span: Span, policy: Policy) -> Resolved
    fails Rejected | OutOfRange {
  claim if succeeds {
    result.wanted == @reading.minus(span) and result.is_move_of(self, @zone, policy)
  }

  claim if @reading.minus(span) returns wanted {
    if @check_move(@zone, wanted, policy) fails failure { fails failure } else { succeeds }
  } else {
    fails OutOfRange
  }

  claim never panics

  @move_to(@zone, @reading.minus(span), policy)
}

// Returns how far this zone's clock moves between the two times, in days and less than a day. In a
// repeated hour, that can be negative for a later time.
pub fn ZonedTime.clock_until(self, other: ZonedTime) -> Span fails OutOfRange {
  claim succeeds == is_in_range(@zone, other.instant.micros())
  claim if succeeds { @zone.shows(@reading.plus(result), other.instant) }
  claim if succeeds { result.is_days_and_time() }
  claim never panics

  @reading.until(other.in_zone(@zone).reading)
}

// What to preserve when a zone's table is revised. A rocket launch keeps its instant, and a
// dentist's appointment keeps its reading, which the new table may skip or repeat.
pub type Keep = instant | reading(Policy)

// Carries this time over to a zone that was made from a revised table. If the revision doesn't
// change when the reading happens, both it and the instant are kept.
pub fn ZonedTime.revise(self, revised: Zone, keep: Keep) -> Resolved fails Rejected | OutOfRange {
  claim if keep is :instant {
    if is_in_range(revised, @instant.micros()) {
      succeeds
        and result.time.instant == @instant
        and identical(result.time.zone, revised)
        and result.wanted == result.time.reading
        and result.how is :kept
    } else {
      fails OutOfRange
    }
  }

  claim if keep is :reading(policy) {
    if @check_move(revised, @reading, policy) fails failure {
      fails failure
    } else {
      succeeds and result.wanted == @reading and result.is_move_of(self, revised, policy)
    }
  }

  // An appointment is never lost to a revision, unless the caller asked for that.
  claim if keep is :reading(policy)
      and policy.always_chooses()
      and not is_near_an_end(@reading, days: 2) {
    succeeds
  }

  // An appointment never shows another time unless the caller is told.
  claim if succeeds and keep is :reading(_) {
    result.time.reading == @reading or result.how is :skipped(_)
  }

  claim never panics

  match keep {
    :instant => @kept_in(revised)
    :reading(policy) => @move_to(revised, @reading, policy)
  }
}

// A time that's asked to stay where it is does so. Resolving its reading again could swap it for
// the other half of a repeated hour, or reject it.
fn ZonedTime.move_to(self, zone: Zone, reading: Reading, policy: Policy) -> Resolved
    fails Rejected | OutOfRange {
  claim if succeeds {
    result.wanted == reading and result.is_move_of(self, zone, policy)
  }

  claim if @check_move(zone, reading, policy) fails failure { fails failure } else { succeeds }

  if reading == @reading and zone.locate(reading) == @zone.locate(reading) { return @kept_in(zone) }
  ZonedTime.resolve(zone, reading, policy)
}

fn ZonedTime.kept_in(self, zone: Zone) -> Resolved {
  time = @in_zone(zone)
  Resolved { time, wanted: time.reading, how: :kept }
}

// Whether the reading is this time's own, and happens at the same instants in `zone` as it did.
pub spec fn ZonedTime.stays(self, zone: Zone, reading: Reading) -> Bool {
  reading == @reading and zone.locate(reading) == @zone.locate(reading)
}

// Whether the reading has to be resolved, and the policy rejects it.
pub spec fn ZonedTime.is_move_rejected(self, zone: Zone, reading: Reading, policy: Policy) -> Bool {
  not @stays(zone, reading) and policy.rejects(zone, reading)
}

// The one rule for when a move fails, and with what. Each call that moves a time claims to fail
// just as this does.
pub spec fn ZonedTime.check_move(self, zone: Zone, reading: Reading, policy: Policy) -> ()
    fails Rejected | OutOfRange {
  claim (fails Rejected) == @is_move_rejected(zone, reading, policy)
  claim if fails Rejected(rejected) { rejected.describes(zone, reading) }
  claim (fails OutOfRange) == policy.leaves_calendar(zone, reading)

  if policy.leaves_calendar(zone, reading) { fail OutOfRange {} }
  if not @is_move_rejected(zone, reading, policy) { return }
  match zone.locate(reading) {
    :once(_) => {}
    :skipped(gap) => fail Rejected.skipped(reading, gap)
    :repeated(instants) => fail Rejected.repeated(reading, instants)
  }
}

// Whether the start was kept because there was nothing to change, or else the policy was obeyed.
pub spec fn Resolved.is_move_of(self, start: ZonedTime, zone: Zone, policy: Policy) -> Bool {
  if start.stays(zone, @wanted) {
    @how is :kept
      and @time.instant == start.instant
      and @time.reading == @wanted
      and identical(@time.zone, zone)
  } else {
    @obeys(zone, policy)
  }
}
