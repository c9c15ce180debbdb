// An instant in a zone: converting it, and arithmetic in elapsed time. Its parts have the rest.

import ./days { Day }
import ./reading {
  OutOfRange, Reading, Span, clock_comes_back, clock_has_no_sign_or_bracket, clock_spelling,
  clock_text, first_micros, last_micros, micros_per_day, parse_clock, reading_comes_back,
}
import ./zones { Gap, Zone, moment }

part resolving, moving, rounding, parsing, parsing_lemmas

pub type ZonedTime {
  pub readonly instant: Moment,
  pub readonly reading: Reading,
  // This comes last because `==` stops at the first field that differs, and two zones that were
  // made separately are compared change by change.
  pub readonly zone: Zone,
}
  claim @zone.shows(@reading, @instant)

// Two times are equal if they have the same instant, zone name and table. To ask whether they're
// simultaneous, or which is earlier, compare their instants.
pub ZonedTime is Equal

// Whether the zone's clock shows one of the years 0 to 9999 at this instant, in microseconds.
pub spec fn is_in_range(zone: Zone, instant: Int) -> Bool {
  first_micros <= zone.timeline.face_of(instant) <= last_micros
}

pub fn ZonedTime.at(zone: Zone, instant: Moment) -> ZonedTime fails OutOfRange {
  claim succeeds == is_in_range(zone, instant.micros())
  claim if succeeds { result.instant == instant and identical(result.zone, zone) }
  claim never panics

  reading = Reading.from_micros(instant.micros() + zone.offset_at(instant).micros())
  ZonedTime { zone, instant, reading }
}

pub fn ZonedTime.offset(self) -> Duration {
  claim result == @zone.offset_at(@instant)
  claim never panics

  (@reading.micros - @instant.micros()) * 1us
}

// Returns the same instant, as another zone's clock shows it.
pub fn ZonedTime.in_zone(self, zone: Zone) -> ZonedTime fails OutOfRange {
  claim succeeds == is_in_range(zone, @instant.micros())
  claim if succeeds { result.instant == @instant and identical(result.zone, zone) }
  claim never panics

  ZonedTime.at(zone, @instant)
}

// Returns the time when a stopwatch would show `elapsed`, whatever the clock does meanwhile.
pub fn ZonedTime.plus_elapsed(self, elapsed: Duration) -> ZonedTime fails OutOfRange {
  claim succeeds == is_in_range(@zone, @instant.micros() + elapsed.micros())
  claim if succeeds {
    @elapsed_until(result) == elapsed and identical(result.zone, @zone)
  }

  claim never panics

  // A Moment's sum is clamped, but so far outside the calendar that it's still refused.
  ZonedTime.at(@zone, @instant + elapsed)
}

pub fn ZonedTime.minus_elapsed(self, elapsed: Duration) -> ZonedTime fails OutOfRange {
  claim succeeds == is_in_range(@zone, @instant.micros() - elapsed.micros())
  claim if succeeds {
    result.elapsed_until(self) == elapsed and identical(result.zone, @zone)
  }

  claim never panics

  @plus_elapsed(-elapsed)
}

// The result is negative if `other` is earlier. The zones needn't be the same.
pub fn ZonedTime.elapsed_until(self, other: ZonedTime) -> Duration {
  claim result.micros() == other.instant.micros() - @instant.micros()
  claim never panics

  other.instant - @instant
}

// Prints as 2027-03-14T09:00-04:00[New_York].
pub ZonedTime is Shown {
  fn text(self) -> Text {
    claim result == @spelling()

    sign = if @offset() < 0s { "-" } else { "+" }
    "{@reading}{sign}{clock_text(@offset().abs().micros())}[{@zone.name()}]"
  }
}
