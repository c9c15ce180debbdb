// Compares the calls on times and days with the model in model.tests.

import wallclock {
  Day, Direction, OutOfRange, ParseError, Parsed, Policy, Rejected, Resolved, Span, Zone, ZonedTime,
}
import ./model {
  Era, Hours, Model, Outcome, Sketch, first_face, is_in_calendar, last_face, moment, reading,
  rounded,
}

fn outcome_of(call: fn() -> Resolved fails Rejected | OutOfRange) -> Outcome {
  resolved = call() catch failure {
    return match failure {
      Rejected(rejected) => :rejected(rejected)
      OutOfRange(_) => :out_of_range
    }
  }

  :resolved(resolved.time.instant, resolved.wanted, resolved.how)
}

test "resolving agrees with the model" (sketch: Sketch, era: Era, choices: Policy) {
  model = Model(sketch, era)
  (zone, policy) = (model.zone(), model.policy(choices))
  for face in max(era.start - 36, first_face)..=min(era.start + 60, last_face) {
    expect outcome_of(() => ZonedTime.resolve(zone, reading(face), policy))
      == model.resolve(face, policy)
  }
}

test "clock-face arithmetic agrees with the model" (
  sketch: Sketch,
  era: Era,
  choices: Policy,
  days: i8,
  hours: Hours,
) {
  model = Model(sketch, era)
  (zone, policy) = (model.zone(), model.policy(choices))
  span = Span { days: Int(days) % 2, time: hours * 1h }
  shift = span.days * 24 + hours
  for instant in model.instants(era) {
    (start, face) = (ZonedTime.at(zone, moment(instant)), model.face(instant))
    expect outcome_of(() => start.plus_clock(span, policy))
      == model.move(instant, face + shift, policy)
    expect outcome_of(() => start.minus_clock(span, policy))
      == model.move(instant, face - shift, policy)
  }
}

test "revising agrees with the model" (first: Sketch, second: Sketch, era: Era, choices: Policy) {
  // The revision keeps the first table's early changes, so that some readings are untouched.
  steps = first.steps.first_items(2) + second.steps.first_items(2)
  (before, after) = (Model(first, era), Model(Sketch { ..first, steps }, era))
  (zone, revised, policy) = (before.zone(), after.zone(), after.policy(choices))
  for instant in before.instants(era) {
    (start, face) = (ZonedTime.at(zone, moment(instant)), before.face(instant))
    expect outcome_of(() => start.revise(revised, :instant))
      == after.arrive(instant, after.face(instant), :kept)

    expected = if after.showing(face) == before.showing(face) {
      after.arrive(instant, face, :kept)
    } else {
      after.resolve(face, policy)
    }

    expect outcome_of(() => start.revise(revised, :reading(policy))) == expected
  }
}

fn read_back(saved: ZonedTime, zone: Zone, policy: Policy) -> Parsed {
  ZonedTime.parse(saved.text(), [zone], policy) catch ParseError(error) { panic("{error}") }
}

test "reading a time back agrees with the model" (
  first: Sketch,
  second: Sketch,
  era: Era,
  choices: Policy,
) {
  steps = first.steps.first_items(2) + second.steps.first_items(2)
  (before, after) = (Model(first, era), Model(Sketch { ..first, steps }, era))
  (zone, revised, policy) = (before.zone(), after.zone(), after.policy(choices))
  for instant in before.instants(era) {
    (saved, face) = (ZonedTime.at(zone, moment(instant)), before.face(instant))
    own = ZonedTime.parse(saved.text(), [zone, revised], policy)
    expect own.resolved.time == saved and not own.has_offset_changed()

    still_holds = after.face(instant) == face
    expect outcome_of(() => read_back(saved, revised, policy).resolved)
      == if still_holds { after.arrive(instant, face, :kept) } else { after.resolve(face, policy) }

    parsed = read_back(saved, revised, policy) catch _ { continue }
    expect parsed.has_offset_changed() != still_holds
    expect parsed.written_offset == before.offset(instant) * 1h
  }
}

type StepHours = Int where 1 <= it <= 30

test "rounding by the clock agrees with the model" (
  sketch: Sketch,
  era: Era,
  choices: Policy,
  step: StepHours,
  direction: Direction,
) {
  model = Model(sketch, era)
  (zone, policy) = (model.zone(), model.policy(choices))
  for instant in model.instants(era) {
    (start, face) = (ZonedTime.at(zone, moment(instant)), model.face(instant))
    midnight = face - face.floor_mod(24)
    expect outcome_of(() => start.round_clock(step * 1h, direction, policy))
      == model.move(instant, rounded(face, midnight, midnight + 24, step, direction), policy)
  }
}

fn instant_of(call: fn() -> ZonedTime fails OutOfRange) -> Moment? {
  time = call() catch _ { return none }
  time.instant
}

test "days, and rounding within them, agree with the model" (
  sketch: Sketch,
  era: Era,
  step: StepHours,
  direction: Direction,
) {
  model = Model(sketch, era)
  zone = model.zone()
  for instant in model.instants(era) {
    time = ZonedTime.at(zone, moment(instant))

    // A time belongs to the latest date that the clock has shown so far.
    latest = List.filled_by(48, back => model.face(instant - back)).max() else panic("it has 48")
    midnight = latest - latest.floor_mod(24)
    if not is_in_calendar(midnight) {
      expect Day.containing(time) fails OutOfRange {}
      expect time.round_elapsed(step * 1h, direction) fails OutOfRange {}
      continue
    }

    (start, end) = (model.first_reaching(midnight), model.first_reaching(midnight + 24))
    expect Day.containing(time)
      == Day { date: reading(midnight).date(), start: moment(start), end: moment(end) }
    expect instant_of(() => time.round_elapsed(step * 1h, direction))
      == model.if_in_calendar(rounded(instant, start, end, step, direction))
    expect instant_of(() => time.round_to_day(direction))
      == model.if_in_calendar(rounded(instant, start, end, end - start, direction))
  }
}
