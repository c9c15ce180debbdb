// Schedules a few things around New York's clock changes, and then the law changes.

import time { Date, TimeOfDay }
import wallclock {
  Change, Day, Entry, ParseError, Plan, Policy, Reading, Schedule, Span, YearlyChange, YearlyRule,
  Zone, ZoneTable, ZonedTime,
}

// With `:reject`, a call would fail instead, so that a person could be asked.
const policy = Policy { skipped: :later, repeated: :earlier }

fn instant(text: Str) -> Moment { time.parse(text) else panic("not a timestamp: {text}") }
fn reading(text: Str) -> Reading { Reading.parse(text) else panic("not a reading: {text}") }

fn new_york_table() -> ZoneTable {
  ZoneTable {
    name: "America/New_York",
    first_offset: -5h,
    changes: [
      Change { at: instant("2026-03-08T07:00:00Z"), offset: -4h },
      Change { at: instant("2026-11-01T06:00:00Z"), offset: -5h },
    ],
    rule: YearlyRule {
      changes: [
        YearlyChange { month: 3, day: :nth(2, :sunday), at: 2h, offset: -4h },
        YearlyChange { month: 11, day: :nth(1, :sunday), at: 2h, offset: -5h },
      ],
    },
  }
}

fn show_arithmetic(new_york: Zone) {
  now = ZonedTime.resolve(new_york, reading("2027-03-13T09:00"), policy).time
  tomorrow = now.plus_clock(Span { days: 1 }, policy).time
  Console.print("Now:              {now}")
  Console.print("In UTC:           {now.in_zone(Zone.utc())}")
  Console.print("Tomorrow at nine: {tomorrow}")
  Console.print("In 24 hours:      {now.plus_elapsed(24h)}")
  Console.print("Tomorrow lasts {Day.containing(tomorrow).length() / 1h} hours.")
}

fn show_alarm(new_york: Zone, wanted: Reading) {
  alarm = ZonedTime.resolve(new_york, wanted, policy)
  verdict = match alarm.how {
    :skipped(_) => "never happens"
    :repeated(_) => "happens twice"
    :unique | :kept => "happens once"
  }

  Console.print("{wanted} {verdict}, so the alarm rings at {alarm.time}")
}

fn revised_table() -> ZoneTable {
  var source = new_york_table()
  source.changes.push(Change { at: instant("2027-03-14T07:00:00Z"), offset: -4h })
  source.rule = none
  source
}

fn show_revision(new_york: Zone, revised: Zone) {
  booked = ZonedTime.resolve(new_york, reading("2027-12-01T09:00"), policy).time
  Console.print("Summer time becomes permanent. Booked for {booked}:")
  Console.print("  a launch is now at {booked.revise(revised, :instant).time}")
  Console.print("  the dentist is at  {booked.revise(revised, :reading(policy)).time}")
}

fn show_saved(text: Str, zones: [Zone]) {
  Console.print("On file: {text}")
  parsed = ZonedTime.parse(text, zones, policy) catch ParseError(reason) {
    Console.print("  can't be read back: {reason}")
    return
  }

  Console.print("  is at {parsed.resolved.time}")
  if parsed.resolved.how is :skipped(_) { Console.print("  since its reading is now skipped") }
  if parsed.has_offset_changed() { Console.print("  so warn whoever is calling in from abroad") }
}

fn show_schedule(new_york: Zone) {
  plan = Plan {
    first_date: Date { year: 2027, month: 3, day: 13 },
    times: [TimeOfDay { hour: 2, minute: 30, second: 0, ms: 0 }],
    pattern: :days(1),  // Or :weeks(2, [:monday, :friday]), or :months(1, :last(:friday)).
    end: :count(30),
    cancelled: [Date { year: 2027, month: 3, day: 16 }],
  }

  backups = Schedule(new_york, plan, policy)
  (start, end) = (instant("2027-03-13T00:00:00Z"), instant("2027-03-16T00:00:00Z"))
  Console.print("A backup runs every night at 02:30:")
  for entry in backups.due_between(start, end) { show_entry(entry) }

  Console.print("March 16 is cancelled, so next:")
  for entry in backups.next_after(end) { show_entry(entry) }
}

fn show_entry(entry: Entry) {
  verdict = match entry.outcome {
    :resolved(resolved) => "runs at {resolved.time}"
    :rejected(reason) => "can't run: {reason}"
    :out_of_range => "would be outside the calendar"
  }

  Console.print("  number {entry.number} wants {entry.wanted}, and {verdict}")
}

fn main() {
  new_york = Zone(new_york_table())
  show_arithmetic(new_york)
  show_alarm(new_york, reading("2027-03-14T02:30"))
  show_alarm(new_york, reading("2027-11-07T01:30"))

  revised = Zone(revised_table())
  show_revision(new_york, revised)
  show_saved("2027-07-01T09:00-04:00[America/New_York]", [revised])
  show_saved("2027-12-01T09:00-05:00[America/New_York]", [revised])
  show_saved("2027-12-01T09:00+01:00[Europe/Paris]", [revised])

  show_schedule(new_york)
}
