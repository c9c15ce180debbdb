// A zone's offset at every instant, and the searches over it. All numbers are microseconds. An
// instant counts from the start of 1970 in UTC, and a face is an instant plus its offset.

import ./reading { micros_per_day }

// Since an offset is less than a day, a search only has to look a day to either side.
pub type Offset = Int where -micros_per_day < it < micros_per_day

pub fn offset_too_large_message(offset: Duration) -> Text {
  "the offset {offset} is 24 hours or more from UTC"
}

// These are wider than a Moment and a Reading, so that a search can run past either's ends.
pub type Instant = Int where -(1 << 60) <= it <= 1 << 60
pub type Face = Int where -(1 << 58) <= it <= 1 << 58

pub data Change { at: Instant, offset: Offset }

// The calendar repeats every 400 years, weekdays included, so any yearly rule does too.
pub const cycle_years = 400
pub const cycle_micros = 146_097 * micros_per_day

// If there's a `repeats_from`, the cycle that starts there is repeated forever.
pub type Timeline { first_offset: Offset, changes: List<Change>, repeats_from: Instant? }
  claim is_ascending(@changes)

pub Timeline is Equal

pub spec fn is_ascending(changes: [Change]) -> Bool {
  every i in 1..changes.size { changes[i - 1].at < changes[i].at }
}

// What a yearly rule adds to a table. `first` is made once, and then `cycle` is repeated forever.
pub data Future { first: Change, cycle: List<Change> }

pub fn Timeline.new(first_offset: Offset, past: [Change], future: Future? = none) -> Timeline {
  proved require is_ascending(past)
  proved require if future is some(rest) {
    rest.is_in_order() and every change in past { change.at < rest.first.at }
  }

  claim every instant: Int {
    if future is some(rest) and instant >= rest.first.at {
      result.offset_of(instant) == rest.offset_of(instant)
    } else {
      result.offset_of(instant)
        == (past.last_where(change => change.at <= instant)?.offset else first_offset)
    }
  }

  rest = future else return Timeline { first_offset, changes: past, repeats_from: none }
  Timeline {
    first_offset,
    changes: past + [rest.first] + rest.cycle,
    repeats_from: rest.cycle[0].at,
  }
}

pub spec fn Future.is_in_order(self) -> Bool {
  @cycle.size > 0 and @first.at < @cycle[0].at and is_ascending(@cycle)
}

// The offset at an instant that isn't before the first change.
pub spec fn Future.offset_of(self, instant: Int) -> Int {
  if @cycle.first() is some(next) and instant >= next.at {
    repeating_offset(@cycle, instant)
  } else {
    @first.offset
  }
}

// The offset at an instant, if these changes are made again every 400 years.
pub spec fn repeating_offset(cycle: [Change], instant: Int) -> Int {
  opaque

  first = cycle.first() else return 0
  within = first.at + (instant - first.at).floor_mod(cycle_micros)
  cycle.last_where(change => change.at <= within)?.offset else first.offset
}

// The offset at an instant, which after the first cycle is that of the matching instant within it.
pub spec fn Timeline.offset_of(self, instant: Int) -> Int {
  opaque

  claim -micros_per_day < result < micros_per_day

  if @repeats_from is some(from) and instant >= from {
    @listed_offset(from + (instant - from) % cycle_micros)
  } else {
    @listed_offset(instant)
  }
}

// The offset of the last change that's listed at or before an instant.
spec fn Timeline.listed_offset(self, instant: Int) -> Int {
  opaque

  claim -micros_per_day < result < micros_per_day

  index = @changes.find_last_where(change => change.at <= instant) else return @first_offset
  @changes[index].offset
}

// What the clock shows at an instant.
pub spec fn Timeline.face_of(self, instant: Int) -> Int { instant + @offset_of(instant) }

// An offset that holds until just before `end`.
data Stretch { offset: Offset, end: Int }

fn Timeline.stretch_from(self, start: Instant) -> Stretch {
  claim start < result.end
  claim every instant in start..result.end { @offset_of(instant) == result.offset }

  from = @repeats_from else return @listed_stretch_from(start)
  skipped = if start < from { 0 } else { (start - from) / cycle_micros * cycle_micros }
  listed = @listed_stretch_from(start - skipped)
  Stretch { offset: listed.offset, end: min(listed.end, from + cycle_micros) + skipped }
}

fn Timeline.listed_stretch_from(self, start: Instant) -> Stretch {
  claim start < result.end
  claim every instant in start..result.end { @listed_offset(instant) == result.offset }

  next = @changes.partition_point(change => change.at <= start)
  Stretch {
    offset: if next == 0 { @first_offset } else { @changes[next - 1].offset },
    end: if next == @changes.size { Int.max_value() } else { @changes[next].at },
  }
}

pub fn Timeline.offset_at(self, instant: Instant) -> Offset {
  claim result == @offset_of(instant)

  @stretch_from(instant).offset
}

// Returns the least and the greatest offset from `first` to `last`.
pub fn Timeline.offset_range(self, first: Instant, last: Instant) -> (Offset, Offset) {
  claim every instant in first..=last { result.0 <= @offset_of(instant) <= result.1 }

  var stretch = @stretch_from(first)
  var least = stretch.offset, greatest = stretch.offset
  while stretch.end <= last {
    decreases last - stretch.end

    stretch = @stretch_from(stretch.end)
    least = min(least, stretch.offset)
    greatest = max(greatest, stretch.offset)
  }

  (least, greatest)
}

// Lists every instant at which the clock shows this face, earliest first.
pub fn Timeline.instants_showing(self, face: Face) -> List<Int> {
  claim every instant in result { @face_of(instant) == face }
  claim every instant: Int {
    if @face_of(instant) == face { result.has(instant) }
  }

  claim every i in 0..result.size {
    every j in 0..i { result[j] < result[i] }
  }

  var found = List<Int>(), start = face - micros_per_day
  while start < face + micros_per_day {
    invariant every instant in found { instant < start and @face_of(instant) == face }
    invariant every instant: Int {
      if instant < start and @face_of(instant) == face { found.has(instant) }
    }

    // The list can't fill up, so a proof may speak of readings that no call has located.
    invariant found.size <= start - (face - micros_per_day)
    decreases face + micros_per_day - start

    stretch = @stretch_from(start)
    candidate = face - stretch.offset
    if start <= candidate < stretch.end { found.push(candidate) }
    start = stretch.end
  }

  found
}

// Returns the first instant at which the clock shows this face or a later one.
pub fn Timeline.first_reaching(self, face: Face) -> Int {
  claim face - micros_per_day < result < face + micros_per_day
  claim @face_of(result) >= face
  claim every instant: Int {
    if instant < result { @face_of(instant) < face }
  }

  var start = face - micros_per_day
  loop {
    invariant every instant: Int {
      if instant < start { @face_of(instant) < face }
    }

    decreases face + micros_per_day - start

    stretch = @stretch_from(start)
    candidate = max(start, face - stretch.offset)
    if candidate < stretch.end { return candidate }
    start = stretch.end
  }
}
