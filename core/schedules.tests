import time { TimeOfDay }
import ./samples { always_at, apia, daily, date, new_york, one_change, reading_of, usual, utc }

fn in_new_york(plan: Plan, policy: Policy = usual) -> Schedule {
  Schedule(new_york(), plan, policy)
}

fn Schedule.everything(self) -> List<Entry> { @due_between(earliest, latest) }

fn dues(entries: [Entry]) -> List<(Int, Moment)> { entries.map(entry => (entry.number, entry.due)) }

fn shown(entries: [Entry]) -> Text {
  lines = entries.map(entry => match entry.outcome {
    :resolved(resolved) => "{entry.number} {resolved.time} {resolved.how}"
    :rejected(_) => "{entry.number} rejected"
    :out_of_range => "{entry.number} out of range"
  })

  lines.join("\n")
}

test "a skipped reading doesn't move the next day's" {
  entries = in_new_york(daily("2027-03-13", "02:30", :count(3))).everything()
  expect entries[1].wanted == reading_of("2027-03-14T02:30")
  expect shown(entries) == """
    1 2027-03-13T02:30-05:00[New_York] unique
    2 2027-03-14T03:30-04:00[New_York] skipped(later)
    3 2027-03-15T02:30-04:00[New_York] unique
    """
}

test "a revision resolves the wanted readings afresh" {
  schedule = in_new_york(daily("2027-03-13", "02:30", :count(3)))
  revised = schedule.revise(always_at(-5h, "Fixed"))
  expect shown(revised.everything()) == """
    1 2027-03-13T02:30-05:00[Fixed] unique
    2 2027-03-14T02:30-05:00[Fixed] unique
    3 2027-03-15T02:30-05:00[Fixed] unique
    """
}

test "a rejected entry is due at its jump, and the others are unaffected" {
  plan = daily("2027-03-13", "02:30", :count(3))
  entries = in_new_york(plan, Policy { ..usual, skipped: :reject }).everything()
  as_usual = in_new_york(plan).everything()
  jump = utc("2027-03-14T07:00")
  expect entries.size == 3 and entries[0] == as_usual[0] and entries[2] == as_usual[2]
  expect entries[1].number == 2 and entries[1].due == jump
  expect entries[1].outcome is :rejected(:skipped(reading, gap))
    and reading == reading_of("2027-03-14T02:30")
    and gap.at == jump
}

test "an entry that the policy would move out of the calendar is due at its jump" {
  zone = one_change("Last", 0s, "9999-12-31T23:00", 1h)
  entries = Schedule(zone, daily("9999-12-30", "23:30"), usual).everything()
  expect dues(entries) == [(1, utc("9999-12-30T23:30")), (2, utc("9999-12-31T23:00"))]
  expect entries[1].outcome is :out_of_range
}

test "a monthly entry doesn't drift" {
  plan = Plan { ..daily("2028-01-01", end: :count(4)), pattern: :months(1, :fixed(31)) }
  expect shown(in_new_york(plan).everything()) == """
    1 2028-01-31T09:00-05:00[New_York] unique
    2 2028-02-29T09:00-05:00[New_York] unique
    3 2028-03-31T09:00-04:00[New_York] unique
    4 2028-04-30T09:00-04:00[New_York] unique
    """
}

test "a date before the first uses up no number" {
  plan = Plan { ..daily("2027-01-30", end: :count(2)), pattern: :months(3, :last(:friday)) }
  expect shown(in_new_york(plan).everything()) == """
    1 2027-04-30T09:00-04:00[New_York] unique
    2 2027-07-30T09:00-04:00[New_York] unique
    """
}

fn fortnightly() -> Schedule {
  plan = daily("2027-03-03", end: :last_date(date("2027-03-29")))
  in_new_york(Plan { ..plan, pattern: :weeks(2, [:friday, :monday, :friday]) })
}

test "a weekly entry keeps its time of day across a change" {
  expect shown(fortnightly().everything()) == """
    1 2027-03-05T09:00-05:00[New_York] unique
    2 2027-03-15T09:00-04:00[New_York] unique
    3 2027-03-19T09:00-04:00[New_York] unique
    4 2027-03-29T09:00-04:00[New_York] unique
    """
}

fn around_the_gap() -> Schedule {
  in_new_york(daily("2027-03-14", "03:30 02:30 03:00", :count(4)))
}

test "entries come by due instant, and then by number" {
  expect dues(around_the_gap().everything()) == [
    (2, utc("2027-03-14T07:00")),
    (1, utc("2027-03-14T07:30")),
    (3, utc("2027-03-14T07:30")),
    (4, utc("2027-03-15T06:30")),
  ]
}

test "a window has its start but not its end" {
  (schedule, start) = (around_the_gap(), utc("2027-03-14T07:00"))
  expect dues(schedule.due_between(start, start + 30m)) == [(2, start)]
  expect schedule.due_between(start, start).is_empty()
  expect schedule.due_between(latest, earliest).is_empty()
}

test "a repeated reading is due once, and at its first instant if it's rejected" {
  (choice, text) = each(
    (zoned.IfRepeated.earlier, "2 2027-11-07T01:30-04:00[New_York] repeated(earlier)"),
    (zoned.IfRepeated.reject, "2 rejected"),
  )

  schedule = in_new_york(daily("2027-11-06", "01:30"), Policy { ..usual, repeated: choice })
  entries = schedule.due_between(utc("2027-11-07T00:00"), utc("2027-11-08T00:00"))
  expect shown(entries) == text and entries[0].due == utc("2027-11-07T05:30")
}

test "a skipped date's entry can be due with the day before's" {
  plan = daily("2011-12-29", end: :count(3))
  expect dues(Schedule(apia(), plan, Policy { ..usual, skipped: :earlier }).everything())
    == [(1, utc("2011-12-29T19:00")), (2, utc("2011-12-29T19:00")), (3, utc("2011-12-30T19:00"))]
}

test "there's nothing after the last entry, or before the first" {
  expect fortnightly().next_after(utc("2027-03-29T13:00")).is_empty()
  expect fortnightly().previous_before(utc("2027-03-05T14:00")).is_empty()
}

test "entries that are due together are both next" {
  due = utc("2027-03-14T07:30")
  expect dues(around_the_gap().next_after(utc("2027-03-14T07:00"))) == [(1, due), (3, due)]
}

test "a microsecond decides what's next or previous" {
  (schedule, due) = (fortnightly(), utc("2027-03-15T13:00"))
  expect dues(schedule.next_after(due - 1us)) == [(2, due)]
  expect dues(schedule.previous_before(due + 1us)) == [(2, due)]
}

test "within a repeated hour, the policy decides what's next" {
  (plan, now) = (daily("2027-11-06", "01:30"), utc("2027-11-07T05:45"))
  expect dues(in_new_york(plan).next_after(now)) == [(3, utc("2027-11-08T06:30"))]
  expect dues(in_new_york(plan, Policy { ..usual, repeated: :later }).next_after(now))
    == [(2, utc("2027-11-07T06:30"))]
}

test "a date is cancelled by the wanted reading, and not the resolved one" {
  (plan, policy) = (daily("2011-12-29", end: :count(3)), Policy { ..usual, skipped: :earlier })
  (due, now) = (utc("2011-12-29T19:00"), utc("2011-12-30T19:00"))
  expect dues(Schedule(apia(), plan, policy).previous_before(now)) == [(1, due), (2, due)]

  without_first = Plan { ..plan, cancelled: [date("2011-12-29")] }
  expect dues(Schedule(apia(), without_first, policy).previous_before(now)) == [(2, due)]
}

test "the calendar's end ends a schedule" {
  schedule = in_new_york(daily("2027-01-01"))
  last = schedule.next_after(utc("9999-12-31T00:00"))
  expect shown(last) == "2912078 9999-12-31T09:00-05:00[New_York] unique"
  expect schedule.next_after(last[0].due).is_empty()
}

test "a huge interval leaves only the first entry" {
  schedule = in_new_york(Plan { ..daily("2027-01-01"), pattern: :days(9_000_000_000_000_000_000) })
  due = utc("2027-01-01T14:00")
  expect dues(schedule.everything()) == [(1, due)]
  expect schedule.next_after(due).is_empty()
  expect dues(schedule.previous_before(latest)) == [(1, due)]
}

test "I can ask from outside the calendar, and an entry may be due outside UTC's" {
  zone = one_change("Wide", 14h, "2000-01-01T00:00", -12h)
  schedule = Schedule(zone, daily("0000-01-01", "00:00 23:59"), usual)
  expect shown(schedule.next_after(earliest)) == "1 0000-01-01T00:00+14:00[Wide] unique"
  expect shown(schedule.previous_before(latest)) == "7304850 9999-12-31T23:59-12:00[Wide] unique"
  expect schedule.next_after(latest).is_empty() and schedule.previous_before(earliest).is_empty()
}

// This would run out of time if a step began at the first date, or resolved whole days of entries.
test "stepping through a dense schedule is quick, thousands of years on" {
  times = List.filled_by(86_400, second => TimeOfDay.from_ms_since_midnight(second * 1000))
  schedule = in_new_york(Plan { ..daily("2027-01-01"), times })
  start = utc("9999-12-31T05:00")
  for second in 0..3600 {
    expect dues(schedule.next_after(start + (second - 1) * 1s))
      == [(2_912_077 * 86_400 + second + 1, start + second * 1s)]
  }
}
