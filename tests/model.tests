// A model of zones that tries every hour, for other files' tests. It shares nothing with the code
// or its claims, so it catches a slip that's made in both. Its zones are far wilder than real ones.

import wallclock {
  Change, Direction, Gap, IfRepeated, IfSkipped, Policy, Reading, Rejected, Resolution, Zone,
  ZoneTable,
}

// The model counts instants and faces in hours since 1970.
const hour = 3_600_000_000
pub const first_face = -719_528 * 24
pub const last_face = 2_932_897 * 24 - 1

// A zone's changes begin at a midnight that's near the calendar's start, its middle or its end.
pub table Era | start: Int {
  earliest    | first_face
  present     | 20_826 * 24
  latest      | last_face + 1 - 24
}

pub type Hours = Int where -23 <= it <= 23
type Pause = Int where 1 <= it <= 12
type Steps = List<(Pause, Hours)> where it.size <= 4

pub data Sketch { first_offset: Hours, steps: Steps }

pub data Model { first_offset: Int, changes: List<(Int, Int)> }

pub fn Model.new(sketch: Sketch, era: Era) -> Model {
  var changes = List<(Int, Int)>(), at = era.start - 12
  for (pause, offset) in sketch.steps {
    at += pause
    changes.push((at, offset))
  }

  Model { first_offset: sketch.first_offset, changes }
}

pub fn moment(instant: Int) -> Moment { Moment.epoch() + instant * 1h }
pub fn reading(face: Int) -> Reading { Reading { micros: face * hour } }
pub fn is_in_calendar(face: Int) -> Bool { first_face <= face <= last_face }

pub fn Model.zone(self) -> Zone {
  changes = @changes.map(((at, offset)) => Change { at: moment(at), offset: offset * 1h })
  Zone(ZoneTable { name: "", first_offset: @first_offset * 1h, changes })
}

pub fn Model.offset(self, instant: Int) -> Int {
  var current = @first_offset
  for (at, offset) in @changes {
    if at <= instant { current = offset }
  }

  current
}

pub fn Model.face(self, instant: Int) -> Int { instant + @offset(instant) }

pub fn Model.showing(self, face: Int) -> List<Int> {
  List.filled_by(49, i => face - 24 + i).filter(instant => @face(instant) == face)
}

pub fn Model.first_reaching(self, face: Int) -> Int {
  var instant = face - 24
  while @face(instant) < face { instant += 1 }
  instant
}

pub type Outcome = resolved(Moment, Reading, Resolution) | rejected(Rejected) | out_of_range

pub fn Model.arrive(self, instant: Int, face: Int, how: Resolution) -> Outcome {
  if not is_in_calendar(@face(instant)) { return :out_of_range }
  :resolved(moment(instant), reading(face), how)
}

pub fn Model.resolve(self, face: Int, policy: Policy) -> Outcome {
  if not is_in_calendar(face) { return :out_of_range }
  instants = @showing(face)
  if instants.size == 1 { return @arrive(instants[0], face, :unique) }
  if instants.is_empty() { return @resolve_skipped(face, policy.skipped) }

  chosen = match policy.repeated {
    :earlier => instants.min()
    :later => instants.max()
    :with_offset(offset) => instants.first_where(instant => @offset(instant) * 1h == offset)
    :reject => none
  }

  instant = chosen else return :rejected(:repeated(reading(face), instants.map(at => moment(at))))
  @arrive(instant, face, :repeated(policy.repeated))
}

fn Model.resolve_skipped(self, face: Int, choice: IfSkipped) -> Outcome {
  jump = @first_reaching(face)
  (before, after) = (@offset(jump - 1), @offset(jump))
  gap = Gap { at: moment(jump), offset_before: before * 1h, offset_after: after * 1h }
  instant = match choice {
    :earlier => face - after
    :later => face - before
    :gap_end => jump
    :reject => return :rejected(:skipped(reading(face), gap))
  }

  @arrive(instant, face, :skipped(choice))
}

pub fn Model.move(self, instant: Int, face: Int, policy: Policy) -> Outcome {
  if face == @face(instant) { @arrive(instant, face, :kept) } else { @resolve(face, policy) }
}

// The instants around the zone's changes that are in the calendar.
pub fn Model.instants(self, era: Era) -> List<Int> {
  List.filled_by(72, i => era.start - 24 + i).filter(instant => is_in_calendar(@face(instant)))
}

// A generated offset would hardly ever be one that the zone has.
pub fn Model.policy(self, choices: Policy) -> Policy {
  repeated: IfRepeated = match choices.repeated {
    :with_offset(_) => :with_offset(@first_offset * 1h)
    else => choices.repeated
  }

  Policy { skipped: choices.skipped, repeated }
}

pub fn Model.if_in_calendar(self, instant: Int) -> Moment? {
  if is_in_calendar(@face(instant)) { moment(instant) } else { none }
}

// Rounds by walking through the round values from `start` to `end`.
pub fn rounded(value: Int, start: Int, end: Int, step: Int, direction: Direction) -> Int {
  var below = start, above = start
  while above < value {
    below = above
    above = min(above + step, end)
  }

  is_up = direction is :up or direction is :nearest and above - value <= value - below
  if above == value or is_up { above } else { below }
}
