// Zones, which are checked as they're made from the user's tables, and where a reading falls in
// one.

import ./reading { Reading }
import ./timeline { Offset, Timeline }
import ./yearly { RuleError, YearlyRule }

// From the instant `at`, clocks are `offset` ahead of UTC. The offset is negative west of
// Greenwich.
pub data Change { at: Moment, offset: Duration }

// `first_offset` holds until the first change. The changes are listed earliest first. After the
// last of them the rule takes over, and if there's none, the last offset holds forever.
pub data ZoneTable {
  name: Text,
  first_offset: Duration,
  changes: List<Change> = [],
  rule: YearlyRule? = none,
}

pub type ZoneError =
  | offset_too_large(Duration)
  // The change at this index of the table isn't later than the one before it.
  | change_out_of_order(Int)
  | bad_rule(RuleError)

pub ZoneError is Shown {
  fn text(self) -> Text {
    match self {
      :offset_too_large(offset) => timeline.offset_too_large_message(offset)
      :change_out_of_order(index) =>
        "the change at index {index} isn't later than the one before it"
      :bad_rule(reason) => "the yearly rule can't be used: {reason}"
    }
  }
}

// A zone never changes, and its copies share one table. A revised table makes another zone.
pub type Zone { shared_name: Frozen<Text>, internal readonly timeline: Frozen<Timeline> }

pub Zone is Equal

pub fn Zone.new(source: ZoneTable) -> Zone fails ZoneError {
  claim succeeds == source.is_well_formed()
  claim if succeeds { result.name() == source.name }
  claim if succeeds {
    every instant: Moment { source.gives(instant, result.offset_at(instant)) }
  }

  // A rule never rewrites the table's past.
  claim if succeeds {
    every change in source.changes { result.offset_at(change.at) == change.offset }
  }

  claim never panics
  claim terminates

  // A table is only refused for a fault that it has.
  claim if fails :offset_too_large(offset) {
    offset.abs() >= 24h
      and (offset == source.first_offset or source.changes.any(change => change.offset == offset))
  }

  claim if fails :change_out_of_order(index) {
    0 < index < source.changes.size and source.changes[index].at <= source.changes[index - 1].at
  }

  claim if fails :bad_rule(reason) { source.rule is some(rule) and rule.has_fault(reason) }

  first_offset = checked_offset(source.first_offset)
  var changes = List<timeline.Change>()
  for index, change in source.changes {
    if index > 0 and change.at <= source.changes[index - 1].at { fail :change_out_of_order(index) }
    changes.push(timeline.Change { at: change.at.micros(), offset: checked_offset(change.offset) })
  }

  future = if source.rule is some(rule) {
    last_offset = source.changes.last()?.offset else source.first_offset
    rule.changes_after(source.changes.last()?.at, last_offset) catch reason {
      fail :bad_rule(reason)
    }
  } else {
    none
  }

  Zone {
    shared_name: Frozen.of(source.name),
    timeline: Frozen.of(Timeline.new(first_offset, changes, future)),
  }
}

// Whether the table's offsets are all under a day, its changes are in order, and its rule is valid.
pub spec fn ZoneTable.is_well_formed(self) -> Bool {
  @first_offset.abs() < 24h
    and (every change in @changes { change.offset.abs() < 24h })
    and (every i in 1..@changes.size { @changes[i - 1].at < @changes[i].at })
    and if @rule is some(rule) { rule.is_valid() }
}

// Whether this is the offset of the latest change at this instant, by the table or by its rule.
pub spec fn ZoneTable.gives(self, instant: Moment, offset: Duration) -> Bool {
  end = @changes.last()?.at
  last_offset = @changes.last()?.offset else @first_offset
  if @rule is some(rule) and rule.has_begun(end, last_offset, instant.micros()) {
    rule.gives(end, last_offset, instant.micros(), offset.micros())
  } else {
    offset == (@changes.last_where(change => change.at <= instant)?.offset else @first_offset)
  }
}

fn checked_offset(offset: Duration) -> Offset {
  Offset.of(offset.micros()) else fail ZoneError.offset_too_large(offset)
}

pub fn Zone.utc() -> Zone {
  claim every instant: Moment { result.offset_at(instant) == 0s }

  Zone { shared_name: Frozen.of("UTC"), timeline: Frozen.of(Timeline.new(0, [])) }
}

pub fn Zone.name(self) -> Str { @shared_name }

pub fn Zone.offset_at(self, instant: Moment) -> Duration {
  claim result.micros() == @timeline.offset_of(instant.micros())
  claim never panics

  @timeline.offset_at(instant.micros()) * 1us
}

// Whether the zone's clock shows this reading at this instant.
pub spec fn Zone.shows(self, reading: Reading, instant: Moment) -> Bool {
  @timeline.face_of(instant.micros()) == reading.micros
}

// At the instant `at`, the clock jumped forward over a reading.
pub data Gap { at: Moment, offset_before: Duration, offset_after: Duration }

// When a reading happens. A repeated one has its instants earliest first. There are two, unless the
// table turns the clock back over the same reading again.
pub type Occurrence = once(Moment) | repeated(List<Moment>) | skipped(Gap)

pub fn Zone.locate(self, reading: Reading) -> Occurrence {
  claim if result is :once(only) {
    every instant: Moment { @shows(reading, instant) == (instant == only) }
  }

  claim if result is :repeated(instants) {
    instants.size >= 2
      and (every instant: Moment { @shows(reading, instant) == instants.has(instant) })
      and every i in 0..instants.size {
        every j in 0..i { instants[j] < instants[i] }
      }
  }

  claim if result is :skipped(gap) {
    (every instant: Moment { not @shows(reading, instant) }) and @jumps_over(reading, gap)
  }

  claim never panics
  claim terminates

  instants = @timeline.instants_showing(reading.micros)
  match instants {
    [] => :skipped(@gap_over(reading))
    [only] => :once(moment(only))
    else => :repeated(instants.map(instant => moment(instant)))
  }
}

// Whether the gap is where the clock first gets past the reading, and has the offsets around it.
pub spec fn Zone.jumps_over(self, reading: Reading, gap: Gap) -> Bool {
  at = gap.at.micros()
  @timeline.face_of(at) > reading.micros
    and (every instant: Int {
      if instant < at { @timeline.face_of(instant) < reading.micros }
    })
    and gap.offset_before.micros() == @timeline.offset_of(at - 1)
    and gap.offset_after.micros() == @timeline.offset_of(at)
}

fn Zone.gap_over(self, reading: Reading) -> Gap {
  at = moment(@timeline.first_reaching(reading.micros))
  Gap { at, offset_before: @offset_at(at - 1us), offset_after: @offset_at(at) }
}

// Converts an instant that's near a reading. A Moment reaches thousands of years further than
// those.
internal fn moment(micros: Int) -> Moment {
  require -(1 << 59) <= micros <= 1 << 59
  claim result.micros() == micros

  Moment.epoch() + micros * 1us
}
