import json

test "a reading prints as it was written" {
  text = each(
    "2027-03-14T09:00",
    "1969-12-31T23:59:59",
    "2028-02-29T00:00:00.000001",
    "0000-01-01T00:00",
    "9999-12-31T23:59:59.999999",
  )

  expect Reading.parse(text)?.text() == text
}

test "other spellings of a reading are accepted" {
  expect Reading.parse("2027-03-14 09:00:00")?.text() == "2027-03-14T09:00"
  expect Reading.parse("2027-03-14T09:00:00.5")?.text() == "2027-03-14T09:00:00.500000"
}

test "text that isn't exactly a reading is refused" {
  text = each(
    "",
    "2027-03-14",
    "2027-02-29T09:00",
    "2027-03-14T24:00",
    "2027-03-14T09:00Z",
    "2027-03-14T09:00:00-05:00",
    "2027-03-14T09:00.5",
    "2027-03-14T09:00:00.",
    "2027-03-14T09:00:00.+5",
    "2027-03-14T09:00:00.é",
    "2027-03-14T09:00:00.1234567",
  )

  expect Reading.parse(text) is none
}

test "a reading comes back from its text and its JSON" (reading: Reading) {
  expect Reading.parse(reading.text()) == reading
  expect json.decode<Reading>(json.encode(reading)) == reading
}

test "a reading keeps its date and time of day" (date: Date, time_of_day: TimeOfDay) {
  reading = Reading(date, time_of_day)
  expect reading.date() == date and reading.time_of_day() == time_of_day
}

expect Reading.from_micros(first_micros - 1) fails OutOfRange {}
expect Reading.from_micros(last_micros + 1) fails OutOfRange {}
