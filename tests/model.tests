// Compares the package with a model that tries every hour. The model shares nothing with the code
// or its claims, so it catches a slip that's made in both. Its zones are far wilder than real ones.

import wallclock {
  Change, Day, Direction, Gap, IfRepeated, IfSkipped, OutOfRange, ParseError, Parsed, Policy,
  Reading, Rejected, Resolution, Resolved, Span, Zone, ZoneTable, ZonedTime,
}

// The model counts instants and faces in hours since 1970.
const hour = 3_600_000_000
pub const first_face = -719_528 * 24
pub const last_face = 2_932_897 * 24 - 1

// A zone's changes begin at a midnight that's near the calendar's start, its middle or its end.
pub table Era | start: Int {
  earliest    | first_face
  present     | 20_826 * 24
  latest      | last_face + 1 - 24
}

type Hours = Int where -23 <= it <= 23
type Pause = Int where 1 <= it <= 12
type Steps = List<(Pause, Hours)> where it.size <= 4

pub data Sketch { first_offset: Hours, steps: Steps }

pub data Model { first_offset: Int, changes: List<(Int, Int)> }

pub fn Model.new(sketch: Sketch, era: Era) -> Model {
  var changes = List<(Int, Int)>(), at = era.start - 12
  for (pause, offset) in sketch.steps {
    at += pause
    changes.push((at, offset))
  }

  Model { first_offset: sketch.first_offset, changes }
}

pub fn moment(instant: Int) -> Moment { Moment.epoch() + instant * 1h }
pub fn reading(face: Int) -> Reading { Reading { micros: face * hour } }
fn is_in_calendar(face: Int) -> Bool { first_face <= face <= last_face }

pub fn Model.zone(self) -> Zone {
  changes = @changes.map(((at, offset)) => Change { at: moment(at), offset: offset * 1h })
  Zone(ZoneTable { name: "", first_offset: @first_offset * 1h, changes })
}

fn Model.offset(self, instant: Int) -> Int {
  var current = @first_offset
  for (at, offset) in @changes {
    if at <= instant { current = offset }
  }

  current
}

fn Model.face(self, instant: Int) -> Int { instant + @offset(instant) }

pub fn Model.showing(self, face: Int) -> List<Int> {
  List.filled_by(49, i => face - 24 + i).filter(instant => @face(instant) == face)
}

pub fn Model.first_reaching(self, face: Int) -> Int {
  var instant = face - 24
  while @face(instant) < face { instant += 1 }
  instant
}

pub type Outcome = resolved(Moment, Reading, Resolution) | rejected(Rejected) | out_of_range

fn outcome_of(call: fn() -> Resolved fails Rejected | OutOfRange) -> Outcome {
  resolved = call() catch failure {
    return match failure {
      Rejected(rejected) => :rejected(rejected)
      OutOfRange(_) => :out_of_range
    }
  }

  :resolved(resolved.time.instant, resolved.wanted, resolved.how)
}

fn Model.arrive(self, instant: Int, face: Int, how: Resolution) -> Outcome {
  if not is_in_calendar(@face(instant)) { return :out_of_range }
  :resolved(moment(instant), reading(face), how)
}

pub fn Model.resolve(self, face: Int, policy: Policy) -> Outcome {
  if not is_in_calendar(face) { return :out_of_range }
  instants = @showing(face)
  if instants.size == 1 { return @arrive(instants[0], face, :unique) }
  if instants.is_empty() { return @resolve_skipped(face, policy.skipped) }

  chosen = match policy.repeated {
    :earlier => instants.min()
    :later => instants.max()
    :with_offset(offset) => instants.first_where(instant => @offset(instant) * 1h == offset)
    :reject => none
  }

  instant = chosen else return :rejected(:repeated(reading(face), instants.map(at => moment(at))))
  @arrive(instant, face, :repeated(policy.repeated))
}

fn Model.resolve_skipped(self, face: Int, choice: IfSkipped) -> Outcome {
  jump = @first_reaching(face)
  (before, after) = (@offset(jump - 1), @offset(jump))
  gap = Gap { at: moment(jump), offset_before: before * 1h, offset_after: after * 1h }
  instant = match choice {
    :earlier => face - after
    :later => face - before
    :gap_end => jump
    :reject => return :rejected(:skipped(reading(face), gap))
  }

  @arrive(instant, face, :skipped(choice))
}

fn Model.move(self, instant: Int, face: Int, policy: Policy) -> Outcome {
  if face == @face(instant) { @arrive(instant, face, :kept) } else { @resolve(face, policy) }
}

// The instants around the zone's changes that are in the calendar.
fn Model.instants(self, era: Era) -> List<Int> {
  List.filled_by(72, i => era.start - 24 + i).filter(instant => is_in_calendar(@face(instant)))
}

// A generated offset would hardly ever be one that the zone has.
pub fn Model.policy(self, choices: Policy) -> Policy {
  repeated: IfRepeated = match choices.repeated {
    :with_offset(_) => :with_offset(@first_offset * 1h)
    else => choices.repeated
  }

  Policy { skipped: choices.skipped, repeated }
}

test "resolving agrees with the model" (sketch: Sketch, era: Era, choices: Policy) {
  model = Model(sketch, era)
  (zone, policy) = (model.zone(), model.policy(choices))
  for face in max(era.start - 36, first_face)..=min(era.start + 60, last_face) {
    expect outcome_of(() => ZonedTime.resolve(zone, reading(face), policy))
      == model.resolve(face, policy)
  }
}

test "clock-face arithmetic agrees with the model" (
  sketch: Sketch,
  era: Era,
  choices: Policy,
  days: i8,
  hours: Hours,
) {
  model = Model(sketch, era)
  (zone, policy) = (model.zone(), model.policy(choices))
  span = Span { days: Int(days) % 2, time: hours * 1h }
  shift = span.days * 24 + hours
  for instant in model.instants(era) {
    (start, face) = (ZonedTime.at(zone, moment(instant)), model.face(instant))
    expect outcome_of(() => start.plus_clock(span, policy))
      == model.move(instant, face + shift, policy)
    expect outcome_of(() => start.minus_clock(span, policy))
      == model.move(instant, face - shift, policy)
  }
}

test "revising agrees with the model" (first: Sketch, second: Sketch, era: Era, choices: Policy) {
  // The revision keeps the first table's early changes, so that some readings are untouched.
  steps = first.steps.first_items(2) + second.steps.first_items(2)
  (before, after) = (Model(first, era), Model(Sketch { ..first, steps }, era))
  (zone, revised, policy) = (before.zone(), after.zone(), after.policy(choices))
  for instant in before.instants(era) {
    (start, face) = (ZonedTime.at(zone, moment(instant)), before.face(instant))
    expect outcome_of(() => start.revise(revised, :instant))
      == after.arrive(instant, after.face(instant), :kept)

    expected = if after.showing(face) == before.showing(face) {
      after.arrive(instant, face, :kept)
    } else {
      after.resolve(face, policy)
    }

    expect outcome_of(() => start.revise(revised, :reading(policy))) == expected
  }
}

fn read_back(saved: ZonedTime, zone: Zone, policy: Policy) -> Parsed {
  ZonedTime.parse(saved.text(), [zone], policy) catch ParseError(error) { panic("{error}") }
}

test "reading a time back agrees with the model" (
  first: Sketch,
  second: Sketch,
  era: Era,
  choices: Policy,
) {
  steps = first.steps.first_items(2) + second.steps.first_items(2)
  (before, after) = (Model(first, era), Model(Sketch { ..first, steps }, era))
  (zone, revised, policy) = (before.zone(), after.zone(), after.policy(choices))
  for instant in before.instants(era) {
    (saved, face) = (ZonedTime.at(zone, moment(instant)), before.face(instant))
    own = ZonedTime.parse(saved.text(), [zone, revised], policy)
    expect own.resolved.time == saved and not own.has_offset_changed()

    still_holds = after.face(instant) == face
    expect outcome_of(() => read_back(saved, revised, policy).resolved)
      == if still_holds { after.arrive(instant, face, :kept) } else { after.resolve(face, policy) }

    parsed = read_back(saved, revised, policy) catch _ { continue }
    expect parsed.has_offset_changed() != still_holds
    expect parsed.written_offset == before.offset(instant) * 1h
  }
}

type StepHours = Int where 1 <= it <= 30

// Rounds by walking through the round values from `start` to `end`.
fn rounded(value: Int, start: Int, end: Int, step: Int, direction: Direction) -> Int {
  var below = start, above = start
  while above < value {
    below = above
    above = min(above + step, end)
  }

  is_up = direction is :up or direction is :nearest and above - value <= value - below
  if above == value or is_up { above } else { below }
}

test "rounding by the clock agrees with the model" (
  sketch: Sketch,
  era: Era,
  choices: Policy,
  step: StepHours,
  direction: Direction,
) {
  model = Model(sketch, era)
  (zone, policy) = (model.zone(), model.policy(choices))
  for instant in model.instants(era) {
    (start, face) = (ZonedTime.at(zone, moment(instant)), model.face(instant))
    midnight = face - face.floor_mod(24)
    expect outcome_of(() => start.round_clock(step * 1h, direction, policy))
      == model.move(instant, rounded(face, midnight, midnight + 24, step, direction), policy)
  }
}

fn instant_of(call: fn() -> ZonedTime fails OutOfRange) -> Moment? {
  time = call() catch _ { return none }
  time.instant
}

fn Model.if_in_calendar(self, instant: Int) -> Moment? {
  if is_in_calendar(@face(instant)) { moment(instant) } else { none }
}

test "days, and rounding within them, agree with the model" (
  sketch: Sketch,
  era: Era,
  step: StepHours,
  direction: Direction,
) {
  model = Model(sketch, era)
  zone = model.zone()
  for instant in model.instants(era) {
    time = ZonedTime.at(zone, moment(instant))

    // A time belongs to the latest date that the clock has shown so far.
    latest = List.filled_by(48, back => model.face(instant - back)).max() else panic("it has 48")
    midnight = latest - latest.floor_mod(24)
    if not is_in_calendar(midnight) {
      expect Day.containing(time) fails OutOfRange {}
      expect time.round_elapsed(step * 1h, direction) fails OutOfRange {}
      continue
    }

    (start, end) = (model.first_reaching(midnight), model.first_reaching(midnight + 24))
    expect Day.containing(time)
      == Day { date: reading(midnight).date(), start: moment(start), end: moment(end) }
    expect instant_of(() => time.round_elapsed(step * 1h, direction))
      == model.if_in_calendar(rounded(instant, start, end, step, direction))
    expect instant_of(() => time.round_to_day(direction))
      == model.if_in_calendar(rounded(instant, start, end, end - start, direction))
  }
}
