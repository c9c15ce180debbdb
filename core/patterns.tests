import ./samples { date }

// The first four dates, or as many as the calendar has.
fn start_of(pattern: Pattern, first: Str) -> Text {
  dates = Dates(pattern, date(first))
  [0, 1, 2, 3].filter_map(index => dates.get(index)).map(found => "{found}").join(" ")
}

test "days are counted from the first date" {
  expect start_of(:days(10), "2028-02-10") == "2028-02-10 2028-02-20 2028-03-01 2028-03-11"
}

test "weeks are counted from the first date's, and a weekday counts once" {
  expect start_of(:weeks(2, [:friday, :monday, :friday]), "2027-03-03")
    == "2027-03-05 2027-03-15 2027-03-19 2027-03-29"
}

test "a Sunday ends its week" {
  expect start_of(:weeks(2, [:sunday, :monday]), "2027-03-07")
    == "2027-03-07 2027-03-15 2027-03-21 2027-03-29"
  expect start_of(:weeks(3, [:monday]), "2027-03-07")
    == "2027-03-22 2027-04-12 2027-05-03 2027-05-24"
}

test "the calendar's first week began before the calendar did" {
  expect start_of(:weeks(2, [:monday, :sunday]), "0000-01-01")
    == "0000-01-02 0000-01-10 0000-01-16 0000-01-24"
}

test "a day that a month lacks becomes its last, for that month alone" {
  expect start_of(:months(1, :fixed(31)), "2028-01-01")
    == "2028-01-31 2028-02-29 2028-03-31 2028-04-30"
  expect start_of(:months(12, :fixed(30)), "2027-02-28")
    == "2027-02-28 2028-02-29 2029-02-28 2030-02-28"
}

test "months are counted from the first date's, even if its day has passed" {
  expect start_of(:months(3, :last(:friday)), "2027-01-30")
    == "2027-04-30 2027-07-30 2027-10-29 2028-01-28"
  expect start_of(:months(1, :nth(4, :sunday)), "2027-01-24")
    == "2027-01-24 2027-02-28 2027-03-28 2027-04-25"
}

test "the dates end with the calendar" {
  expect start_of(:days(1), "9999-12-30") == "9999-12-30 9999-12-31"
  expect start_of(:weeks(1, [:friday, :saturday]), "9999-12-25") == "9999-12-25 9999-12-31"
  expect start_of(:months(1, :fixed(30)), "9999-12-31") == ""
}

test "an interval has no upper limit" {
  interval = each(1 << 61, 9_000_000_000_000_000_000, Int.max_value())
  expect start_of(:days(interval), "2027-01-01") == "2027-01-01"
  expect start_of(:weeks(interval, [:monday, :friday, :sunday]), "2027-01-01")
    == "2027-01-01 2027-01-03"
  expect start_of(:months(interval, :fixed(2)), "2027-01-01") == "2027-01-02"
  expect start_of(:months(interval, :fixed(2)), "2027-01-03") == ""
}

test "a pattern is refused for an interval below 1" {
  interval = each(0, -1, Int.min_value())
  pattern: Pattern =
    each(:days(interval), :weeks(interval, [:monday]), :months(interval, :fixed(1)))
  expect start_of(pattern, "2027-01-01") fails :interval_too_small(told) and told == interval
}

test "a pattern is refused if it names no day" {
  expect start_of(:weeks(1, []), "2027-01-01") fails :no_weekdays

  (day, week) = each((0, 0), (32, 5), (Int.min_value(), Int.max_value()))
  expect start_of(:months(1, :fixed(day)), "2027-01-01") fails :no_such_day(told) and told == day
  expect start_of(:months(1, :nth(week, :monday)), "2027-01-01") fails :no_such_week(told)
    and told == week
}
