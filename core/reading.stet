// What a clock face shows, and arithmetic on it. Nothing here knows about zones.

import time { Date, TimeOfDay }

part reading_lemmas

pub const micros_per_day = 86_400_000_000

// The first and last microseconds of the years 0 to 9999, which are the years of a Date.
pub const first_micros = time.min_millis * 1000
pub const last_micros = time.max_millis * 1000 + 999

// Microseconds since 1970-01-01T00:00 on a clock that never changes, so every day has 24 hours.
pub type FaceMicros = Int where first_micros <= it <= last_micros

// The answer would be outside the years 0 to 9999.
pub data OutOfRange {}

pub OutOfRange is Shown {
  fn text(self) -> Text { "the time is outside the years 0 to 9999" }
}

// A date and a time of day, to the microsecond. It isn't an instant until a zone resolves it.
pub data Reading { micros: FaceMicros }

pub Reading is Ordered

pub fn Reading.new(date: Date, time_of_day: TimeOfDay) -> Reading {
  claim result.date() == date and result.time_of_day() == time_of_day
  claim result.micros % 1000 == 0

  Reading { micros: date.day_number() * micros_per_day + time_of_day.ms_since_midnight() * 1000 }
}

pub fn Reading.from_micros(micros: Int) -> Reading fails OutOfRange {
  claim if first_micros <= micros <= last_micros {
    succeeds and result.micros == micros
  } else {
    fails
  }

  Reading { micros: FaceMicros.of(micros) else fail OutOfRange {} }
}

pub fn Reading.date(self) -> Date {
  claim 0 <= @micros - result.day_number() * micros_per_day < micros_per_day

  Date.from_day_number(@micros.floor_div(micros_per_day))
}

// A TimeOfDay has only milliseconds, so this leaves out anything finer.
pub fn Reading.time_of_day(self) -> TimeOfDay {
  claim 0 <= @since_midnight() - result.ms_since_midnight() * 1000 < 1000

  TimeOfDay.from_ms_since_midnight(@micros.floor_mod(micros_per_day) / 1000)
}

pub spec fn Reading.since_midnight(self) -> Int { @micros - @date().day_number() * micros_per_day }

// An amount of clock-face time. Any part may be negative. How long it lasts depends on where and
// when it's added.
pub data Span { years: Int = 0, months: Int = 0, days: Int = 0, time: Duration = 0s }

// Adds the years and months together, and then the days and the time. If the new month is too short
// for the day, its last day is used, so a month after January 31 is the end of February.
pub fn Reading.plus(self, span: Span) -> Reading fails OutOfRange {
  claim if @moved_by(span.total_months(), span.rest()) is some(wanted) {
    succeeds and result.micros == wanted
  } else {
    fails
  }

  @moved(span, 1)
}

// Subtracts the parts in the order that `plus` adds them.
pub fn Reading.minus(self, span: Span) -> Reading fails OutOfRange {
  claim if @moved_by(-span.total_months(), -span.rest()) is some(wanted) {
    succeeds and result.micros == wanted
  } else {
    fails
  }

  @moved(span, -1)
}

pub spec fn Span.total_months(self) -> Int { @years * 12 + @months }

// The span's days and time, in microseconds.
pub spec fn Span.rest(self) -> Int { @days * micros_per_day + @time.micros() }

// The reading that's some months and then some microseconds away, unless either step leaves the
// calendar.
pub spec fn Reading.moved_by(self, months: Int, micros: Int) -> Int? {
  from = @date()
  index = from.year * 12 + from.month - 1 + months
  if not (0 <= index < 10_000 * 12) { return none }
  (year, month) = (index / 12, index % 12 + 1)
  date = Date { year, month, day: min(from.day, time.days_in_month(year, month)) }
  wanted = date.day_number() * micros_per_day + @since_midnight() + micros
  if first_micros <= wanted <= last_micros { wanted } else { none }
}

type Sign = Int where -1 <= it <= 1

// The sums are in 128 bits, since a span's parts can be any Int and may cancel each other out.
fn Reading.moved(self, span: Span, sign: Sign) -> Reading {
  months = Int.of((i128(span.years) * 12 + span.months) * sign) else fail OutOfRange {}
  start = if months == 0 { self } else { @plus_months(months) }
  rest = (i128(span.days) * micros_per_day + span.time.micros()) * sign
  Reading.from_micros(Int.of(rest + start.micros) else fail OutOfRange {})
}

fn Reading.plus_months(self, months: Int) -> Reading {
  date = @date().plus_months(months) else fail OutOfRange {}
  Reading { micros: date.day_number() * micros_per_day + @micros.floor_mod(micros_per_day) }
}

// Returns the whole days and the rest of the time from this reading to another. Neither is positive
// if the other is earlier.
pub fn Reading.until(self, other: Reading) -> Span {
  claim @plus(result) == other
  claim result.is_days_and_time()

  distance = other.micros - @micros
  Span { days: distance / micros_per_day, time: distance % micros_per_day * 1us }
}

// Whether the span is whole days and less than a day, which don't have opposite signs.
pub spec fn Span.is_days_and_time(self) -> Bool {
  @years == 0
    and @months == 0
    and (@days >= 0 and 0s <= @time < 24h or @days <= 0 and -24h < @time <= 0s)
}

// Reads a date and a time such as 2027-03-14T09:00, with optional seconds and up to six digits of a
// fraction. A space may replace the T. Text that ends in an offset names an instant, and is
// refused.
pub fn Reading.parse(text: Str) -> Reading? {
  (date_text, rest) = text.cut(if text.has('T') { 'T' } else { ' ' })
  date = try Date.parse(date_text)
  Reading { micros: date.day_number() * micros_per_day + try parse_clock(try rest) }
}

pub Reading is Shown {
  fn text(self) -> Text {
    claim result == @spelling()

    "{@date()}T{clock_text(@micros.floor_mod(micros_per_day))}"
  }
}

pub Reading is FromText {
  fn read(text: Str) -> Reading? { Reading.parse(text) }
}

// Writes less than a day as HH:MM, followed by the seconds and their fraction if it has any.
pub fn clock_text(micros: Int) -> Text {
  require 0 <= micros < micros_per_day
  claim result == clock_spelling(micros)

  seconds = micros / 1_000_000
  fraction = micros % 1_000_000
  var text = "{(seconds / 3600).zero_pad(2)}:{(seconds / 60 % 60).zero_pad(2)}"
  if seconds % 60 != 0 or fraction != 0 { text.add(":{(seconds % 60).zero_pad(2)}") }
  if fraction != 0 { text.add(".{fraction.zero_pad(6)}") }
  text
}

// Reads HH:MM, with optional seconds and up to six digits of a fraction, as microseconds.
pub fn parse_clock(text: Str) -> Int? {
  claim if result is some(micros) { 0 <= micros < micros_per_day }

  (whole_text, fraction) = text.cut('.')
  whole = try TimeOfDay.parse(whole_text)
  seconds = whole.ms_since_midnight() / 1000
  digits = fraction else return seconds * 1_000_000
  if whole_text.size != "00:00:00".size or not (1 <= digits.size <= 6) { return none }
  seconds * 1_000_000 + Int(try digits.pad_end(6, '0').to_u64())
}
