import ./samples { daily, date, reading_of }

fn slot(number: Size, wanted: Str) -> Slot { Slot { number, wanted: reading_of(wanted) } }

fn all_given(plan: Plan) -> List<Slot> {
  series = Series(plan)
  var slots = List<Slot>()
  while series.first_given((slots.last()?.number else 0) + 1) is some(next) { slots.push(next) }
  slots
}

test "entries are numbered by their readings, and a count can end partway through a date" {
  expect all_given(daily("2027-03-14", "17:00 09:00 17:00", :count(3)))
    == [slot(1, "2027-03-14T09:00"), slot(2, "2027-03-14T17:00"), slot(3, "2027-03-15T09:00")]
}

test "the last date is included, and may be the first" {
  expect all_given(daily("2027-03-14", "00:00 23:59", :last_date(date("2027-03-14"))))
    == [slot(1, "2027-03-14T00:00"), slot(2, "2027-03-14T23:59")]
}

test "a plan may end before its first entry" {
  plan = daily("2027-03-14", end: :last_date(date("2027-03-20")))
  expect all_given(Plan { ..plan, pattern: :months(1, :fixed(21)) }).is_empty()
}

test "a count has no upper limit" {
  expect all_given(daily("9999-12-31", end: :count(Int.max_value())))
    == [slot(1, "9999-12-31T09:00")]
}

test "cancelled entries use up their numbers and their share of the count" {
  plan = Plan {
    ..daily("2028-01-01", end: :count(4)),
    pattern: :months(1, :fixed(31)),
    cancelled: [date("2028-03-01"), date("2028-02-29"), date("2028-02-29")],
  }

  expect all_given(plan)
    == [slot(1, "2028-01-31T09:00"), slot(3, "2028-03-31T09:00"), slot(4, "2028-04-30T09:00")]
}

test "a search passes over cancelled dates from any of their entries" {
  cancelled: List<Date> = [date("2027-01-02"), date("2027-01-03")]
  series = Series(Plan { ..daily("2027-01-01", "06:00 12:00 18:00"), cancelled })
  number = each(4..=9)
  expect series.first_given(number) == slot(10, "2027-01-04T06:00")
  expect series.first_given(number, last: 9) is none
  expect series.last_given(number) == slot(3, "2027-01-01T18:00")
}

test "the entries before a face are counted" {
  series = Series(daily("2027-01-01"))
  second = reading_of("2027-01-02T09:00").micros
  expect series.count_before(Int.min_value()) == 0
  expect series.count_before(second) == 1 and series.count_before(second + 1) == 2
  expect series.count_before(Int.max_value()) == 2_912_078
}
