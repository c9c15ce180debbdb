// Compares schedules with a model that walks through the calendar a day at a time, as the rules are
// worded. It counts in hours, and resolves readings by the model in model.tests.

import time { Date, TimeOfDay }
import wallclock { End, Entry, Pattern, Plan, Policy, Schedule, Week, Weekday }
import ./model { Era, Model, Outcome, Sketch, first_face, last_face, moment, reading }

type Interval = Int where 1 <= it <= 3
type Count = Int where 1 <= it <= 20
type DaysAway = Int where -40 <= it <= 2
type DaysLong = Int where 0 <= it <= 100
type DaysNear = Int where -3 <= it <= 3
type Times = List<time.Hour> where 1 <= it.size <= 5
type Weekdays = List<Weekday> where 1 <= it.size <= 8

// A valid plan, with its dates counted from where the zone's changes begin.
data Outline {
  first: DaysAway,
  times: Times,
  interval: Interval,
  repeat: Repeat,
  stop: Stop,
  cancelled: List<DaysNear>,
}

type Repeat = daily | weekly(Weekdays) | on_day(time.Day) | on_nth(Week, Weekday) | on_last(Weekday)
type Stop = after_entries(Count) | after_days(DaysLong)

fn date_near(face: Int) -> Date { reading(face.clamp(first_face, last_face)).date() }

fn Outline.plan(self, era: Era) -> Plan {
  pattern: Pattern = match @repeat {
    :daily => :days(@interval)
    :weekly(weekdays) => :weeks(@interval, weekdays)
    :on_day(day) => :months(@interval, :fixed(day))
    :on_nth(week, weekday) => :months(@interval, :nth(week, weekday))
    :on_last(weekday) => :months(@interval, :last(weekday))
  }

  end: End = match @stop {
    :after_entries(count) => :count(count)
    :after_days(days) => :last_date(date_near(era.start + (@first + days) * 24))
  }

  Plan {
    first_date: date_near(era.start + @first * 24),
    times: @times.map(hour => TimeOfDay { hour, minute: 0, second: 0, ms: 0 }),
    pattern,
    end,
    cancelled: @cancelled.map(days => date_near(era.start + days * 24)),
  }
}

// How many midnights, Mondays and firsts of a month have come since the first date.
data Passed { days: Int = 0, weeks: Int = 0, months: Int = 0 }

fn is_on(pattern: Pattern, date: Date, passed: Passed) -> Bool {
  match pattern {
    :days(n) => passed.days % n == 0
    :weeks(n, weekdays) => passed.weeks % n == 0 and weekdays.has(weekday_of(date))
    :months(n, day) => passed.months % n == 0 and match day {
      :fixed(number) => date == date.with_day(number)
      :nth(week, weekday) => weekday == weekday_of(date) and alike_in_month(date)[week - 1] == date
      :last(weekday) => weekday == weekday_of(date) and alike_in_month(date).last() == date
    }
  }
}

fn weekday_of(date: Date) -> Weekday { Weekday.all[date.weekday() - 1] }

fn alike_in_month(date: Date) -> List<Date> {
  date.with_day(1).through(date.with_day(31)).filter(other => other.weekday() == date.weekday())
}

// The number and the wanted face of each entry that's given. No zone or policy has a say in these.
fn wanted_by(plan: Plan) -> List<(Int, Int)> {
  var wanted = List<(Int, Int)>(), number = 0, passed = Passed {}, date = plan.first_date
  loop {
    if plan.end is some(:last_date(last)) and date > last { return wanted }
    if is_on(plan.pattern, date, passed) {
      for hour in 0..24 {
        if not plan.times.any(time_of_day => time_of_day.hour == hour) { continue }
        number += 1
        if plan.end is some(:count(count)) and number > count { return wanted }
        if not plan.cancelled.has(date) { wanted.push((number, date.day_number() * 24 + hour)) }
      }
    }

    date = date.plus_days(1) else return wanted
    passed.days += 1
    if date.weekday() == 1 { passed.weeks += 1 }
    if date.day == 1 { passed.months += 1 }
  }
}

data Seen { due: Moment, number: Int, wanted: wallclock.Reading, outcome: Outcome }

fn entries_in(zone: Model, plan: Plan, policy: Policy) -> List<Seen> {
  entries = wanted_by(plan).map(((number, face)) => {
    outcome = zone.resolve(face, policy)
    due = if outcome is :resolved(instant, _, _) {
      instant
    } else {
      moment(zone.showing(face).min() else zone.first_reaching(face))
    }

    Seen { due, number, wanted: reading(face), outcome }
  })

  entries.sorted_by(entry => entry.due)
}

fn seen(entries: [Entry]) -> List<Seen> {
  entries.map(entry => {
    outcome: Outcome = match entry.outcome {
      :resolved(resolved) => :resolved(resolved.time.instant, resolved.wanted, resolved.how)
      :rejected(rejected) => :rejected(rejected)
      :out_of_range => :out_of_range
    }

    Seen { due: entry.due, number: entry.number, wanted: entry.wanted, outcome }
  })
}

const before_all = moment(first_face - 24)
const after_all = moment(last_face + 24)

test "consecutive windows have each of the model's entries once, in order" (
  sketch: Sketch,
  era: Era,
  choices: Policy,
  outline: Outline,
  cuts: List<i8>,
) {
  (zone, plan) = (Model(sketch, era), outline.plan(era))
  schedule = Schedule(zone.zone(), plan, zone.policy(choices))
  expected = entries_in(zone, plan, zone.policy(choices))

  var start = before_all
  for end in cuts.sorted().map(cut => moment(era.start + cut)) + [after_all] {
    expect seen(schedule.due_between(start, end))
      == expected.filter(entry => start <= entry.due < end)
    start = end
  }
}

test "stepping either way finds the model's entries" (
  sketch: Sketch,
  era: Era,
  choices: Policy,
  outline: Outline,
) {
  (zone, plan) = (Model(sketch, era), outline.plan(era))
  schedule = Schedule(zone.zone(), plan, zone.policy(choices))
  expected = entries_in(zone, plan, zone.policy(choices))

  around_changes = List.filled_by(72, hours => moment(era.start - 24 + hours))
  for now in expected.map(entry => entry.due) + around_changes + [before_all, after_all] {
    next = expected.first_where(entry => entry.due > now)?.due
    previous = expected.last_where(entry => entry.due < now)?.due
    expect seen(schedule.next_after(now)) == expected.filter(entry => entry.due == next)
    expect seen(schedule.previous_before(now)) == expected.filter(entry => entry.due == previous)
  }
}

test "a revised schedule has the model's entries for its new zone" (
  first: Sketch,
  second: Sketch,
  era: Era,
  choices: Policy,
  outline: Outline,
) {
  (zone, plan) = (Model(second, era), outline.plan(era))
  schedule = Schedule(Model(first, era).zone(), plan, zone.policy(choices))
  expect seen(schedule.revise(zone.zone()).due_between(before_all, after_all))
    == entries_in(zone, plan, zone.policy(choices))
}
