import json
import ./samples { reading_of }

test "a reading prints as it was written" {
  text = each(
    "2027-03-14T09:00",
    "1969-12-31T23:59:59",
    "2028-02-29T00:00:00.000001",
    "0000-01-01T00:00",
    "9999-12-31T23:59:59.999999",
  )

  expect Reading.parse(text)?.text() == text
}

test "other spellings of a reading are accepted" {
  expect Reading.parse("2027-03-14 09:00:00")?.text() == "2027-03-14T09:00"
  expect Reading.parse("2027-03-14T09:00:00.5")?.text() == "2027-03-14T09:00:00.500000"
}

test "text that isn't exactly a reading is refused" {
  text = each(
    "",
    "2027-03-14",
    "2027-02-29T09:00",
    "2027-03-14T24:00",
    "2027-03-14T09:00Z",
    "2027-03-14T09:00:00-05:00",
    "2027-03-14T09:00.5",
    "2027-03-14T09:00:00.",
    "2027-03-14T09:00:00.+5",
    "2027-03-14T09:00:00.é",
    "2027-03-14T09:00:00.1234567",
  )

  expect Reading.parse(text) is none
}

test "a reading comes back from its text and its JSON" (reading: Reading) {
  expect Reading.parse(reading.text()) == reading
  expect json.decode<Reading>(json.encode(reading)) == reading
}

test "a reading is read as another implementation writes it" (reading: Reading) {
  written = time.format(Moment.epoch() + reading.micros * 1us)
  expect Reading.parse(written.trim_suffix("Z")) == reading
}

test "a fraction of any length is part of the calendar's last second" {
  digits = each(1..=6)
  reading = reading_of("9999-12-31T23:59:59.{"9".repeat(digits)}")
  expect reading.micros == last_micros + 1 - 10.pow(6 - digits)
}

type DayMicros = Int where 0 <= it < micros_per_day

test "less than a day comes back from its text" (micros: DayMicros) {
  unit = each(1, 1000, 1_000_000, 60_000_000)
  expect parse_clock(clock_text(micros / unit * unit)) == micros / unit * unit
}

test "a reading keeps its date and time of day" (date: Date, time_of_day: TimeOfDay) {
  reading = Reading(date, time_of_day)
  expect reading.date() == date and reading.time_of_day() == time_of_day
}

expect Reading.from_micros(first_micros - 1) fails OutOfRange {}
expect Reading.from_micros(last_micros + 1) fails OutOfRange {}

fn after(start: Str, span: Span) -> Text { reading_of(start).plus(span).text() }

test after {
  "2027-12-31T23:30", Span { time: 1h }             => "2028-01-01T00:30"
  "2028-02-28T09:00", Span { days: 2 }              => "2028-03-01T09:00"
  "2027-01-31T09:00", Span { months: 1 }            => "2027-02-28T09:00"
  "2027-01-30T09:00", Span { months: 1, days: 1 }   => "2027-03-01T09:00"
  "2028-02-29T09:00", Span { years: 1 }             => "2029-02-28T09:00"
  "2028-02-29T09:00", Span { years: 1, months: 1 }  => "2029-03-29T09:00"
  "1969-03-31T09:00:00.000001", Span { months: -1 } => "1969-02-28T09:00:00.000001"
}

test "subtracting a span adds its opposite" (start: Reading, years: i8, months: i8, days: i16) {
  span = Span { years, months, days, time: 90m }
  opposite = Span { years: -Int(years), months: -Int(months), days: -Int(days), time: -90m }
  expected = start.plus(opposite) catch _ {
    expect start.minus(span) fails OutOfRange {}
    return
  }

  expect start.minus(span) == expected
}

test "a span that leaves the calendar is refused" {
  huge = each(Int.min_value(), Int.max_value(), 4_000_000)
  span = each(Span { years: huge }, Span { months: huge }, Span { days: huge })
  expect reading_of("2027-01-01T00:00").plus(span) fails OutOfRange {}
  expect reading_of("2027-01-01T00:00").minus(span) fails OutOfRange {}
}

test "the span between two readings has one sign" {
  (early, late) = (reading_of("2027-03-13T09:00"), reading_of("2027-03-15T08:00"))
  expect early.until(late) == Span { days: 1, time: 23h }
  expect late.until(early) == Span { days: -1, time: -23h }
}

test "a span is refused if its months leave the calendar, even if its days would come back" {
  start = reading_of("9999-12-15T09:00")
  expect start.plus(Span { months: 1, days: -31 }) fails OutOfRange {}
  expect start.plus(Span { years: 1, months: -12, days: 1 }) == reading_of("9999-12-16T09:00")
}
