// Rounding a time by the clock face, by elapsed time, or to a day.
//
// Steps are counted afresh from the start of each day, and the day's end is always a round time. So
// a step needn't divide a day, and one that's longer than the day rounds to its start or end.

part of zoned

pub type Step = Duration where it > 0s

// With `nearest`, a tie goes up.
pub type Direction = down | up | nearest

// Rounds the reading to a multiple of `step` after midnight, and resolves that. To stay in the same
// half of a repeated hour, choose `:with_offset(time.offset())`.
pub fn ZonedTime.round_clock(self, step: Step, direction: Direction, policy: Policy) -> Resolved
    fails Rejected | OutOfRange {
  spec midnight = @reading.date().day_number() * micros_per_day

  claim if succeeds {
    result.is_move_of(self, @zone, policy)
      and is_rounding(
        @reading.micros - midnight,
        result.wanted.micros - midnight,
        micros_per_day,
        step.micros(),
        direction,
      )
  }

  into_day = @reading.micros.floor_mod(micros_per_day) * 1us
  shift = round_within(into_day, 24h, step, direction) - into_day
  @move_to(@zone, @reading.plus(Span { time: shift }), policy)
}

// Rounds the time that has elapsed since the local day began to a multiple of `step`.
pub fn ZonedTime.round_elapsed(self, step: Step, direction: Direction) -> ZonedTime
    fails OutOfRange {
  claim if succeeds { result.is_rounding_of(self, step, direction) }
  claim if succeeds and direction is :down { result.instant <= @instant }
  claim if succeeds and direction is :up { result.instant >= @instant }
  claim if succeeds { (result.instant - @instant).abs() < step }

  day = Day.containing(self)
  ZonedTime.at(@zone, day.start + round_within(@instant - day.start, day.length(), step, direction))
}

// Rounds to the start of this local day or the next. `nearest` goes by elapsed time.
pub fn ZonedTime.round_to_day(self, direction: Direction) -> ZonedTime fails OutOfRange {
  claim if succeeds {
    result.is_rounding_of(self, Day.containing(self).length(), direction)
  }

  @round_elapsed(Day.containing(self).length(), direction)
}

fn round_within(value: Duration, length: Duration, step: Step, direction: Direction) -> Duration {
  require 0s <= value < length
  claim is_rounding(value.micros(), result.micros(), length.micros(), step.micros(), direction)

  below = value - value % step
  if below == value { return value }
  above = min(below + step, length)
  match direction {
    :down => below
    :up => above
    :nearest => if value - below < above - value { below } else { above }
  }
}

// The round values are the multiples of `step` from 0 to `length`, and `length` itself.
pub spec fn is_round(value: Int, length: Int, step: Int) -> Bool {
  step > 0 and 0 <= value <= length and (value % step == 0 or value == length)
}

// Whether `rounded` is round, and no other round value is a better answer.
pub spec fn is_rounding(
  value: Int,
  rounded: Int,
  length: Int,
  step: Int,
  direction: Direction,
) -> Bool {
  is_round(rounded, length, step) and every other in 0..=length {
    if is_round(other, length, step) {
      match direction {
        :down => rounded <= value and not (rounded < other <= value)
        :up => rounded >= value and not (value <= other < rounded)
        :nearest => (rounded - value).abs() < (other - value).abs()
          or (rounded - value).abs() == (other - value).abs() and rounded >= other
      }
    }
  }
}

// Whether this is `exact`, rounded by the time that has elapsed in its day.
pub spec fn ZonedTime.is_rounding_of(
  self,
  exact: ZonedTime,
  step: Duration,
  direction: Direction,
) -> Bool {
  identical(@zone, exact.zone)
    and Day.containing(exact) returns day
    and is_rounding(
      (exact.instant - day.start).micros(),
      (@instant - day.start).micros(),
      day.length().micros(),
      step.micros(),
      direction,
    )
}
