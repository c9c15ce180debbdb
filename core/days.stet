// Local days, which tile time whatever the clock does.

import time { Date }
import ./reading { OutOfRange, micros_per_day }
import ./zoned { ZonedTime }
import ./zones { Zone, moment }

const last_date = Date { year: 9999, month: 12, day: 31 }

// A day runs from `start` until just before `end`. It's empty if the zone skipped the whole date.
pub data Day { date: Date, start: Moment, end: Moment }

// A day starts when the clock first reaches its date. That's midnight, or the first midnight if
// it's repeated, or the jump if it's skipped. This takes no policy, since some would make days
// overlap.
pub fn Day.on(zone: Zone, date: Date) -> Day {
  claim result.date == date and result.start <= result.end
  claim is_first_reaching(zone, date.day_number(), result.start.micros())
  claim is_first_reaching(zone, date.day_number() + 1, result.end.micros())
  claim never panics

  midnight = date.day_number() * micros_per_day
  Day {
    date,
    start: moment(zone.timeline.first_reaching(midnight)),
    end: moment(zone.timeline.first_reaching(midnight + micros_per_day)),
  }
}

// Whether this is the first instant at which the clock shows that day or a later one.
pub spec fn is_first_reaching(zone: Zone, day_number: Int, instant: Int) -> Bool {
  midnight = day_number * micros_per_day
  zone.timeline.face_of(instant) >= midnight and every earlier: Int {
    if earlier < instant { zone.timeline.face_of(earlier) < midnight }
  }
}

// Returns the day that has this time. Its date is the reading's, unless the clock has been turned
// back across midnight, when the new day has already begun.
pub fn Day.containing(time: ZonedTime) -> Day fails OutOfRange {
  claim if succeeds {
    result == Day.on(time.zone, result.date) and result.has(time.instant)
  }

  claim fails == (Day.on(time.zone, last_date).end <= time.instant)

  claim never panics
  claim terminates

  var date = time.reading.date()
  loop {
    // The clock has reached this date, so the time is in this day or a later one.
    invariant Day.on(time.zone, date).start <= time.instant
    decreases last_date.day_number() - date.day_number()

    day = Day.on(time.zone, date)
    if time.instant < day.end { return day }
    date = date.plus_days(1) else fail OutOfRange {}
  }
}

pub fn Day.has(self, instant: Moment) -> Bool { @start <= instant < @end }

pub fn Day.length(self) -> Duration {
  claim result.micros() == @end.micros() - @start.micros()

  @end - @start
}

pub proof fn days_leave_no_gap(zone: Zone, date: Date, next: Date) {
  require next.day_number() == date.day_number() + 1

  claim Day.on(zone, date).end == Day.on(zone, next).start
}

pub proof fn days_never_overlap(zone: Zone, a: Date, b: Date, instant: Moment) {
  require Day.on(zone, a).has(instant), Day.on(zone, b).has(instant)

  claim a == b
}
