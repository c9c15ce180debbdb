// Rounding a time by the clock face, by elapsed time, or to a day.
//
// Steps are counted afresh from the start of each day, and the day's end is always a round time. So
// a step needn't divide a day, and one that's longer than the day rounds to its start or end.

part of zoned

pub type Step = Duration where it > 0s

// With `nearest`, a tie goes up.
pub type Direction = down | up | nearest

// Rounds the reading to a multiple of `step` after midnight, and resolves that. If that's repeated,
// `:with_offset(time.offset())` picks the one in this time's half of the hour.
pub fn ZonedTime.round_clock(self, step: Step, direction: Direction, policy: Policy) -> Resolved
    fails Rejected | OutOfRange {
  spec midnight = @reading.micros.floor_div(micros_per_day) * micros_per_day
  spec target =
    midnight + rounding_of(@reading.micros - midnight, micros_per_day, step.micros(), direction)

  claim if succeeds {
    result.is_move_of(self, @zone, policy)
      and is_rounding(
        @reading.micros - midnight,
        result.wanted.micros - midnight,
        micros_per_day,
        step.micros(),
        direction,
      )
  }

  claim if Reading.from_micros(target) returns wanted {
    if @check_move(@zone, wanted, policy) fails failure { fails failure } else { succeeds }
  } else {
    fails OutOfRange
  }

  claim never panics

  into_day = @reading.micros.floor_mod(micros_per_day) * 1us
  shift = round_within(into_day, 24h, step, direction) - into_day
  @move_to(@zone, @reading.plus(Span { time: shift }), policy)
}

// Rounds the time that has elapsed since the local day began to a multiple of `step`.
pub fn ZonedTime.round_elapsed(self, step: Step, direction: Direction) -> ZonedTime
    fails OutOfRange {
  claim succeeds == @rounds_into_range(step, direction)
  claim if succeeds { result.is_rounding_of(self, step, direction) }
  claim if succeeds and direction is :down { result.instant <= @instant }
  claim if succeeds and direction is :up { result.instant >= @instant }
  claim if succeeds { (result.instant - @instant).abs() < step }
  claim if fails { is_near_an_end(@reading, days: 5) }
  claim never panics

  day = Day.containing(self)
  ZonedTime.at(@zone, day.start + round_within(@instant - day.start, day.length(), step, direction))
}

// Rounds to the start of this local day or the next. `nearest` goes by elapsed time.
pub fn ZonedTime.round_to_day(self, direction: Direction) -> ZonedTime fails OutOfRange {
  claim succeeds
    == (Day.containing(self) returns day and @rounds_into_range(day.length(), direction))
  claim if succeeds {
    result.is_rounding_of(self, Day.containing(self).length(), direction)
  }

  claim if succeeds and Day.containing(self) returns day {
    result.instant == day.start or result.instant == day.end
  }

  claim never panics

  @round_elapsed(Day.containing(self).length(), direction)
}

fn round_within(value: Duration, length: Duration, step: Step, direction: Direction) -> Duration {
  require 0s <= value < length
  claim is_rounding(value.micros(), result.micros(), length.micros(), step.micros(), direction)
  claim result.micros() == rounding_of(value.micros(), length.micros(), step.micros(), direction)

  below = value - value % step
  if below == value { return value }
  above = min(below + step, length)
  match direction {
    :down => below
    :up => above
    :nearest => if value - below < above - value { below } else { above }
  }
}

// The round values are the multiples of `step` from 0 to `length`, and `length` itself.
pub spec fn is_round(value: Int, length: Int, step: Int) -> Bool {
  step > 0 and 0 <= value <= length and (value % step == 0 or value == length)
}

// Whether `rounded` is round, and no other round value is a better answer.
pub spec fn is_rounding(
  value: Int,
  rounded: Int,
  length: Int,
  step: Int,
  direction: Direction,
) -> Bool {
  is_round(rounded, length, step) and every other in 0..=length {
    if is_round(other, length, step) {
      match direction {
        :down => rounded <= value and not (rounded < other <= value)
        :up => rounded >= value and not (value <= other < rounded)
        :nearest => (rounded - value).abs() < (other - value).abs()
          or (rounded - value).abs() == (other - value).abs() and rounded >= other
      }
    }
  }
}

// The value that `is_rounding` describes, for claims about calls that have no result to name.
pub spec fn rounding_of(value: Int, length: Int, step: Int, direction: Direction) -> Int {
  claim if 0 <= value < length and step > 0 { is_rounding(value, result, length, step, direction) }

  if step <= 0 { return value }
  below = value.floor_div(step) * step
  above = min(value.ceil_div(step) * step, length)
  if direction is :down or direction is :nearest and 2 * value < below + above {
    below
  } else {
    above
  }
}

// Whether this time has a day, and rounding the time that has elapsed in it stays in the calendar.
pub spec fn ZonedTime.rounds_into_range(self, step: Duration, direction: Direction) -> Bool {
  Day.containing(self) returns day and {
    start = day.start.micros()
    elapsed =
      rounding_of(@instant.micros() - start, day.length().micros(), step.micros(), direction)
    is_in_range(@zone, start + elapsed)
  }
}

// Whether this is `exact`, rounded by the time that has elapsed in its day.
pub spec fn ZonedTime.is_rounding_of(
  self,
  exact: ZonedTime,
  step: Duration,
  direction: Direction,
) -> Bool {
  identical(@zone, exact.zone)
    and Day.containing(exact) returns day
    and is_rounding(
      (exact.instant - day.start).micros(),
      (@instant - day.start).micros(),
      day.length().micros(),
      step.micros(),
      direction,
    )
}
