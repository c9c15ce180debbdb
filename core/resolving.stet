// Turning a reading into a time, by the caller's policy.

part of zoned

// The examples are for 02:30, when the clock jumps from 02:00 to 03:00.
pub type IfSkipped =
  // Moves back by the length of the jump, to 01:30.
  | earlier
  // Moves forward by the length of the jump, to 03:30.
  | later
  // Takes the instant of the jump, 03:00.
  | gap_end
  | reject

pub type IfRepeated =
  | earlier
  | later
  // Takes the one that has this offset, and rejects the reading if none does.
  | with_offset(Duration)
  | reject

// There are no defaults, since only the caller knows which answer does no harm.
pub data Policy { skipped: IfSkipped, repeated: IfRepeated }

// How a time was arrived at.
pub type Resolution =
  // The reading happens once.
  | unique
  // The instant was left as it was, so there was no reading to resolve.
  | kept
  // These hold the choice that was applied.
  | skipped(IfSkipped)
  | repeated(IfRepeated)

// `time` shows the `wanted` reading, unless that was skipped.
pub data Resolved { time: ZonedTime, wanted: Reading, how: Resolution }
  where (time.reading != wanted) == (how is :skipped(_))

// The policy rejects the reading. This has what's needed to ask a person which time they meant.
pub type Rejected = skipped(Reading, Gap) | repeated(Reading, List<Moment>)

pub Rejected is Shown {
  fn text(self) -> Text {
    match self {
      :skipped(reading, gap) => "{reading} never happens, since the clock jumps over it at {gap.at}"
      :repeated(reading, instants) => "{reading} happens {instants.size} times"
    }
  }
}

pub fn ZonedTime.resolve(zone: Zone, reading: Reading, policy: Policy) -> Resolved
    fails Rejected | OutOfRange {
  claim if succeeds { result.wanted == reading and result.obeys(zone, policy) }
  claim (fails Rejected) == policy.rejects(zone, reading)
  claim if fails Rejected(rejected) { rejected.describes(zone, reading) }
  claim (fails OutOfRange) == policy.leaves_calendar(zone, reading)
  claim never panics
  claim terminates

  // No zone or policy puts a reading out of range, except in the calendar's first and last two
  // days.
  claim if fails OutOfRange(_) { is_near_an_end(reading, days: 2) }

  // Whichever instant a person picks from a rejection, the clock shows their reading then.
  claim if fails Rejected.repeated(_, instants) {
    every instant in instants { zone.shows(reading, instant) }
  }

  (instant, how) = match zone.locate(reading) {
    :once(only) => (only, Resolution.unique)
    :skipped(gap) => (policy.skipped.choose(reading, gap), Resolution.skipped(policy.skipped))
    :repeated(instants) =>
      (policy.repeated.choose(reading, instants), Resolution.repeated(policy.repeated))
  }

  Resolved { time: ZonedTime.at(zone, instant), wanted: reading, how }
}

fn IfSkipped.choose(self, reading: Reading, gap: Gap) -> Moment {
  match self {
    :earlier => instant_with(reading, gap.offset_after)
    :later => instant_with(reading, gap.offset_before)
    :gap_end => gap.at
    :reject => fail Rejected.skipped(reading, gap)
  }
}

fn IfRepeated.choose(self, reading: Reading, instants: [Moment]) -> Moment {
  require instants.size >= 2

  match self {
    :earlier => instants[0]
    :later => instants[instants.size - 1]
    :with_offset(offset) if instants.has(instant_with(reading, offset)) =>
      instant_with(reading, offset)
    :with_offset(_) | :reject => fail Rejected.repeated(reading, instants)
  }
}

fn instant_with(reading: Reading, offset: Duration) -> Moment { moment(reading.micros) - offset }

// Whether the time is the one that the policy names for the wanted reading, and `how` says so.
pub spec fn Resolved.obeys(self, zone: Zone, policy: Policy) -> Bool {
  occurrence = zone.locate(@wanted)
  instant = @time.instant
  identical(@time.zone, zone) and match @how {
    :kept => false
    :unique => occurrence is :once(_) and @time.reading == @wanted
    :repeated(choice) => choice == policy.repeated
      and occurrence is :repeated(_)
      and @time.reading == @wanted
      and match choice {
        :earlier => every other: Moment {
          if zone.shows(@wanted, other) { instant <= other }
        }
        :later => every other: Moment {
          if zone.shows(@wanted, other) { instant >= other }
        }
        :with_offset(offset) => zone.offset_at(instant) == offset
        :reject => false
      }
    :skipped(choice) => choice == policy.skipped and occurrence is :skipped(gap) and match choice {
      :earlier =>
        instant < gap.at and instant.micros() + gap.offset_after.micros() == @wanted.micros
      :later =>
        instant >= gap.at and instant.micros() + gap.offset_before.micros() == @wanted.micros
      :gap_end => instant == gap.at
      :reject => false
    }
  }
}

pub spec fn Policy.rejects(self, zone: Zone, reading: Reading) -> Bool {
  match zone.locate(reading) {
    :once(_) => false
    :skipped(_) => @skipped is :reject
    :repeated(instants) => @repeated is :reject
      or @repeated is :with_offset(offset)
        and every instant in instants { zone.offset_at(instant) != offset }
  }
}

// Whether the policy has an answer for every skipped or repeated reading.
pub spec fn Policy.always_chooses(self) -> Bool {
  @skipped is not :reject and @repeated is :earlier | :later
}

// Whether the reading is skipped, and the policy names an instant for it that's out of range.
pub spec fn Policy.leaves_calendar(self, zone: Zone, reading: Reading) -> Bool {
  zone.locate(reading) is :skipped(gap) and match @skipped {
    :earlier => not is_in_range(zone, reading.micros - gap.offset_after.micros())
    :later => not is_in_range(zone, reading.micros - gap.offset_before.micros())
    :gap_end => not is_in_range(zone, gap.at.micros())
    :reject => false
  }
}

// Whether this holds the reading, and just what `locate` says of it.
pub spec fn Rejected.describes(self, zone: Zone, reading: Reading) -> Bool {
  match self {
    :skipped(wanted, gap) => wanted == reading and zone.locate(reading) == :skipped(gap)
    :repeated(wanted, instants) => wanted == reading and zone.locate(reading) == :repeated(instants)
  }
}

// Whether the reading is in the first few days of the year 0, or the last few of 9999.
pub spec fn is_near_an_end(reading: Reading, days: Int) -> Bool {
  margin = days * micros_per_day
  not (first_micros + margin <= reading.micros <= last_micros - margin)
}
