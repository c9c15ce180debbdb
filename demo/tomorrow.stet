// README.md's first example.

import wallclock { Policy, Reading, Span, YearlyChange, YearlyRule, Zone, ZoneTable, ZonedTime }

fn main() {
  new_york = Zone(ZoneTable {
    name: "New_York",
    first_offset: -5h,
    changes: [],  // Past changes go here. Read "Writing a zone" before you add one.
    rule: YearlyRule {
      first_year: 2007,
      changes: [
        YearlyChange { month: 3, day: :nth(2, :sunday), at: 2h, offset: -4h },
        YearlyChange { month: 11, day: :nth(1, :sunday), at: 2h, offset: -5h },
      ],
    },
  })

  // Take the later time if a reading is skipped, and the earlier if it's repeated.
  policy = Policy { skipped: :later, repeated: :earlier }
  nine = Reading.parse("2027-03-13T09:00") else panic("that's a reading")
  start = ZonedTime.resolve(new_york, nine, policy).time

  Console.print("In 24 hours:      {start.plus_elapsed(24h)}")
  Console.print("Tomorrow at nine: {start.plus_clock(Span { days: 1 }, policy).time}")

  night = start.plus_clock(Span { time: 17h + 30m }, policy)
  if night.how is :skipped(_) {
    Console.print("There's no {night.wanted}, so it's {night.time}")
  }
}
