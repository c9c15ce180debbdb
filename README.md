# wallclock
wallclock is a Stet package for programs that work with local times, such as calendars, alarms and job schedulers.

When the clocks change, tomorrow at nine and twenty-four hours from now are different times, so the package has separate arithmetic for each. A change also makes some local times happen twice, or never. The package doesn't guess about those. You choose a policy, and the result says when it was used. It can also round and convert times, read saved ones back, and run repeating schedules that don't drift.

You supply the zones, since the package has no zone database, and reads no file or clock.

## A first program
Add the package to your program with `stet add DIR local/wallclock`, where DIR is this folder. This program describes New York, starts at nine on the day before its clocks go forward, and moves on from there in three ways.

```stet
import local/wallclock { Policy, Reading, Span, YearlyChange, YearlyRule, Zone, ZoneTable, ZonedTime }

fn main() {
  new_york = Zone(ZoneTable {
    name: "New_York",
    first_offset: -5h,
    changes: [],  // Past changes go here. Read "Writing a zone" before you add one.
    rule: YearlyRule {
      first_year: 2007,
      changes: [
        YearlyChange { month: 3, day: :nth(2, :sunday), at: 2h, offset: -4h },
        YearlyChange { month: 11, day: :nth(1, :sunday), at: 2h, offset: -5h },
      ],
    },
  })

  // Take the later time if a reading is skipped, and the earlier if it's repeated.
  policy = Policy { skipped: :later, repeated: :earlier }
  nine = Reading.parse("2027-03-13T09:00") else panic("that's a reading")
  start = ZonedTime.resolve(new_york, nine, policy).time

  Console.print("In 24 hours:      {start.plus_elapsed(24h)}")
  Console.print("Tomorrow at nine: {start.plus_clock(Span { days: 1 }, policy).time}")

  night = start.plus_clock(Span { time: 17h + 30m }, policy)
  if night.how is :skipped(_) {
    Console.print("There's no {night.wanted}, so it's {night.time}")
  }
}
```

It prints:

```text
In 24 hours:      2027-03-14T10:00-04:00[New_York]
Tomorrow at nine: 2027-03-14T09:00-04:00[New_York]
There's no 2027-03-14T02:30, so it's 2027-03-14T03:30-04:00[New_York]
```

To try it in this folder, run `stet run demo/tomorrow.stet`. demo/main.stet is a longer program, which also revises a table, reads saved times back and follows a schedule.

## What you can rely on
These are **proved** for every zone, time, policy and schedule that you can build:
- A zone has the offsets that your table gives, and a bad table is refused with a fault that it has.
- Converting a time to another zone never changes its instant.
- A skipped or repeated time is resolved only by your policy, and the result says so.
- Arithmetic, rounding and revising give the answers that this page describes, or fail for the reasons that it gives.
- Local days cover time without gaps or overlaps.
- A printed time comes back equal when it's read in its own zone.
- A schedule lists exactly the entries that are due, in order, and never drifts.

These are **only tested**:
- The package agrees with another implementation on the world's real zones.
- Times and failures print as this page shows, and text that you write by hand is read correctly.
- The two recipes that you can copy, `Booking` and `Follower`, do their jobs.
- A schedule is still quick thousands of years after it begins.

A bad table, plan or text is refused, and doesn't crash your program. But a rounding step that isn't positive does panic, and so does a number that's out of range in a `Date`, a `TimeOfDay` or a `Reading`. [The last section](#proofs-and-tests-in-detail) has the details.

## The calls
An *instant* is a point in time, the same all over the world, and its type is `Moment`. A `Reading` is the date and time on a clock face, to the microsecond. A `ZonedTime` has a `zone`, an `instant` and its `reading`. Two times are equal only if their zones are too, so compare their instants to see whether they're simultaneous.

| To | Call |
|-|-|
| Make a zone | `Zone(table)`, which fails with `ZoneError`, or `Zone.utc()` |
| Make a reading | `Reading(date, time_of_day)` or `Reading.parse(text)` |
| Ask whether a reading happens once, more than once or never | `zone.locate(reading)` |
| Make a time | `ZonedTime.at(zone, instant)` or `ZonedTime.resolve(zone, reading, policy)` |
| Read a printed time back | `ZonedTime.parse(text, zones, policy)`, which has a section below |
| Convert it | `in_zone(zone)` |
| Work in elapsed time | `plus_elapsed(duration)`, `minus_elapsed(duration)`, `elapsed_until(other)` |
| Work in clock-face time | `plus_clock(span, policy)`, `minus_clock(span, policy)`, `clock_until(other)` |
| Round `:down`, `:up` or to the `:nearest` | `round_clock(step, direction, policy)`, `round_elapsed(step, direction)`, `round_to_day(direction)` |
| Find a local day's `start`, `end` and `length()` | `Day.on(zone, date)` or `Day.containing(time)` |
| Follow a revised table | `revise(new_zone, :instant)` or `revise(new_zone, :reading(policy))` |

A call fails with `OutOfRange` if its reading would be outside the years 0 to 9999.

### Policies
A call that takes a policy returns a `Resolved`, or for `parse` a result that holds one. It has the `time`, the `wanted` reading, and `how` that was resolved, which is `:unique`, `:skipped(choice)` or `:repeated(choice)`. A call with nothing to change, such as adding nothing, rounding a round time or a revision that doesn't touch the reading, leaves the instant alone under any policy, and says `:kept`.

| Choice | `skipped`: 02:30, when 02:00 jumps to 03:00 | `repeated` |
|-|-|-|
| `:earlier` | 01:30 | The first |
| `:later` | 03:30 | The last |
| `:gap_end` | 03:00 | |
| `:with_offset(offset)` | | The one with that offset, or else as `:reject` |
| `:reject` | Fails with `Rejected` | Fails with `Rejected` |

### Arithmetic
A span adds its years and months first, and then its days and time. A day that the new month lacks becomes its last, so a month after January 31 is the end of February, and the result doesn't report that.

`clock_until` measures on the first time's clock. Adding its answer leads to the other time's reading, but may land in the other half of a repeated hour.

### Rounding
Steps are counted afresh from the start of each day.

`round_clock` rounds the reading and then resolves it, so near a change the policy can make `:up` give an earlier instant, or `:down` a later one. When it lands on a repeated reading, `:with_offset(time.offset())` keeps it in your half of the hour. But if 02:00 goes back to 01:00, the first 01:55 still rounds up to 02:00, which is 65 minutes away.

`round_elapsed` always moves by less than a step, but after a change its answer may not look round on the clock.

### Revising a time
When you keep the reading, `revise` keeps the one that the time shows. If a policy moved your 02:30 to 03:30, and a revision should bring it back, resolve its `wanted` in the new zone.

**If the revised zone newly repeats the reading, `revise` uses the policy, but reading the time back keeps its instant.** Take 2027-11-07T01:30-04:00 in a zone that's always at -04:00, and a policy with `repeated: :later`. Revising it to the real New York gives 01:30-05:00, an hour later. Reading its text back there gives 01:30-04:00, since the written offset still holds.

## Writing a zone
A table has a first offset, a list of past changes, and a yearly rule that applies from its `first_year` on. A yearly change's day is `:fixed(21)`, `:nth(2, :sunday)`, `:last(:sunday)` or `:on_or_after(23, :friday)`. Its time is on the wall clock before the change, unless it says `clock: :utc`. Make each zone once and keep it, since that works out 400 years of its rule. Copies are cheap.

You needn't check a table's numbers first. `Zone(table)` refuses a bad one, as in `:bad_rule(:no_such_month(13))`. [NOTES.md](NOTES.md) lists a table's limits.

**A southern zone whose rule begins in summer needs its summer offset as its first.** `first_offset` holds until the first change, and Sydney's first change of a year is in April. With a rule from 2027 and `first_offset: 10h`, January 2027 is at +10:00, though every later January is at +11:00. Write `first_offset: 11h`.

**The yearly rule applies only after the table's last change,** whatever its `first_year` is. Until the rule's first change after that, the table's last offset holds, and NOTES.md says just when that change happens. So if you add just one change to the New_York above, for an early summer in 2030, the table is accepted, but it has no summers from 2007 to 2029. July 2027 is then at -05:00.

Instead, list every change that the rule would have made before yours, and keep the rule for the years after. Here there are 46:

```stet
changes: [
  Change { at: instant("2007-03-11T07:00:00Z"), offset: -4h },
  Change { at: instant("2007-11-04T06:00:00Z"), offset: -5h },
  // And so on, two for each year, until:
  Change { at: instant("2029-11-04T06:00:00Z"), offset: -5h },
  Change { at: instant("2030-02-03T07:00:00Z"), offset: -4h },  // The early summer.
],
```

`instant` is your own helper, which calls `time.parse`, as in demo/main.stet.

## Reading a time back
Save a time as it prints, and `ZonedTime.parse` reads it back, in the first of your zones that has exactly its name. If the table has been revised since, the time keeps its reading and takes the offset that the zone now has for it. If a policy moved the time, that reading isn't the one that you booked, so see [Saving what was booked](#saving-what-was-booked). This goes on from the program above:

```stet
saved = "2027-12-01T09:00-04:00[New_York]"  // This New_York is at -05:00 in December.
parsed = ZonedTime.parse(saved, [Zone.utc(), new_york], policy)
Console.print("{parsed.resolved.time}")  // 2027-12-01T09:00-05:00[New_York]

if parsed.has_offset_changed() {
  Console.print("Warn callers abroad: its offset was {parsed.written_offset / 1m} minutes")  // -240
}

if parsed.resolved.how is :skipped(_) {
  Console.print("Warn everyone: there's no {parsed.resolved.wanted} any more")
}
```

| If the zone | The time is | `resolved.how` | `has_offset_changed()` |
|-|-|-|-|
| Shows the reading with the written offset, even in a repeated hour | The one that was written | `:kept` | false |
| Shows it once, with another offset | That one | `:unique` | true |
| Repeats it, but never with the written offset | The one that the policy names | `:repeated(choice)` | true |
| Skips it | The one that the policy names, at another reading | `:skipped(choice)` | true |

The policy is only used in the last two rows, where the call can fail with `Rejected` or `OutOfRange`, as `resolve` does. Otherwise it fails only with a `ParseError`, which is `:badly_formed` or `:unknown_zone(name)`.

The text is a reading, an offset and a name in brackets, with nothing around them. The offset is `+HH:MM` or `-HH:MM`, and like a reading it may go on with seconds and up to six digits of a fraction. `Z` isn't accepted.

### Saving what was booked
**The text has only the reading that the time shows.** If a policy moved your 02:30 to 03:30, and the zone later drops that jump, the text still comes back as 03:30, an hour after your booking.

To get your 02:30 back, save the result's `wanted` reading too, and resolve that in the revised zone. You can copy this, with `import json { Json }`. It's tested in demo/booking.tests:

```stet
// `moved_from` is the reading that was booked, if that was skipped and the policy moved it.
pub data Booking { text: Text, zone_name: Text, moved_from: Reading? }

pub Booking is Json

pub fn Booking.new(booked: Resolved) -> Booking {
  Booking {
    text: booked.time.text(),
    zone_name: booked.time.zone.name(),
    moved_from: if booked.how is :skipped(_) { booked.wanted } else { none },
  }
}

pub fn Booking.restore(self, zones: [Zone], policy: Policy) -> Resolved {
  // The text of a time that wasn't moved also says which half of a repeated hour it's in.
  wanted = @moved_from else return ZonedTime.parse(@text, zones, policy).resolved
  zone = zones.first_where(zone => zone.name() == @zone_name)
    else fail ParseError.unknown_zone(@zone_name)
  ZonedTime.resolve(zone, wanted, policy)
}
```

Make a `Booking` from the `Resolved` that moved your time, or from one that `restore` returned, since its `time` alone doesn't know what you wanted. If a restored time doesn't print as the booking's `text`, the revision has changed it, so warn whoever is coming.

## Repeating schedules
Adding a span again and again drifts: a daily 02:30 stays at 03:30 after the clocks go forward. A `Schedule` works each entry out from its plan, so it doesn't. This goes on from the program above, with `Plan` and `Schedule` imported too, and `import time { Date, TimeOfDay }`:

```stet
plan = Plan {
  first_date: Date { year: 2027, month: 3, day: 13 },
  times: [TimeOfDay { hour: 2, minute: 30, second: 0, ms: 0 }],
  pattern: :days(1),
}

// 2: 2027-03-14T03:30-04:00[New_York]
// 3: 2027-03-15T02:30-04:00[New_York]
for entry in Schedule(new_york, plan, policy).due_between(start.instant, start.instant + 48h) {
  match entry.outcome {
    :resolved(resolved) => Console.print("{entry.number}: {resolved.time}")
    :rejected(_) | :out_of_range => Console.print("{entry.number}: can't resolve {entry.wanted}")
  }
}
```

| To | Write |
|-|-|
| Repeat every N days or weeks | `pattern: :days(n)` or `:weeks(n, [:monday, :friday])` |
| Repeat every N months | `pattern: :months(n, day)`, where day is `:fixed(31)`, `:nth(2, :sunday)` or `:last(:friday)` |
| End a plan | `end: :count(10)` or `:last_date(date)` |
| Cancel some dates | `cancelled: [date]` |
| Make a schedule | `Schedule(zone, plan, policy)`, which fails with `PlanError` |
| List what's due from one instant until just before another | `due_between(start, end)` |
| List what's due next, or was due last | `next_after(instant)`, `previous_before(instant)` |
| Follow a revised table | `revise(new_zone)`, which has a section below |

An `Entry` has its `number`, its `wanted` reading, the instant when it's `due`, and the `outcome` of resolving that reading. One that can't be resolved is still listed, and is due at the jump that skipped its reading, or the first instant that shows it. Entries come by due instant and then by number. Several can be due together, so next and previous return lists too, which are empty if there's none.

A week that's thousands of years away is about as quick to list as the first. **For a dense schedule, next and previous are slower within two days of a change.** With an entry every second, a call usually takes about 0.01 ms, but 1 or 2 ms near a one-hour change, and about 25 ms near a skipped day. Listing a window with `due_between` stays quick. Next and previous also take longer for each cancelled date that they pass over.

### Revising a schedule that's running
**A revision between two windows can lose an entry, or give it twice.** If it moves the entry across the cut between them, that entry is in neither window, or in both. Say that a window ends at 13:30Z, and a revision then moves that day's 09:00 from 14:00Z to 13:00Z. The next window won't have it.

Only you know what you've done, so keep the numbers of those entries, which no revision changes, and skip any that come again. The highest number isn't enough, since entries can be due out of order. After each revision, also ask again for the 48 hours before the cut, to catch those that moved into the past. You can copy this, which is tested in demo/follower.tests:

```stet
// Revisions move an entry by less than this, however many there are.
const reach = 48h

// `revise` looks back by `reach`, and may find an entry there that was once due this long ago.
const memory = reach * 2

// Everything that's due before `until` has been given out. `done` has the numbers of the recent
// ones, and when each was due.
pub data Follower { schedule: Schedule, until: Moment, done: Map<Int, Moment> }

// Entries that are due before `start` count as done.
pub fn Follower.new(schedule: Schedule, start: Moment) -> Follower {
  var follower = Follower { schedule, until: start, done: Map() }
  _ = follower.take_from(start - memory)
  follower
}

// Returns the entries to do, from the last window's end until just before `now`.
pub fn Follower.advance(edit self, now: Moment) -> List<Entry> {
  start = @until
  @until = max(start, now)
  @take_from(start)
}

// Returns the entries that the revision moved into the past before they were done. Do them now.
pub fn Follower.revise(edit self, zone: Zone) -> List<Entry> {
  @schedule = @schedule.revise(zone)
  @take_from(@until - reach)
}

fn Follower.take_from(edit self, start: Moment) -> List<Entry> {
  entries = @schedule.due_between(start, @until).filter(entry => not @done.has(entry.number))
  for entry in entries { @done[entry.number] = entry.due }
  @done.retain((_, due) => due >= @until - memory)
  entries
}
```

Do each entry that `advance` or `revise` returns. To carry on after a restart, save `until` and `done` along with your work. Build a `Follower` from those, and call `revise` first, in case the table has changed.

## Proofs and tests in detail
### What's proved
The proofs rely on the claims of Stet's standard library. *Out of range* means outside the years 0 to 9999.

**Zones.** A zone's offset at any instant is that of the latest change that its table or its yearly rule has made. A table is refused exactly when it breaks one of the limits in NOTES.md, and the error names a fault that it has. For a month, a day, a week or a first year, it gives the number. `locate` gives exactly the instants that show a reading, or else the jump that skipped it. A reading has the date and the time of day that it was made from.

**Policies.** A skipped or repeated reading gets the instant that the policy names, and the result says so. The result's `time` shows `wanted` unless that was skipped. Arithmetic, rounding and revising say `:kept`, and don't use the policy, exactly when the wanted reading is the time's own and still happens at the same instants.

**Failures.** A call on a time fails with `Rejected` exactly when it uses the policy and the policy rejects the reading. That failure holds the reading and what `locate` says of it. A call that takes a policy fails with `OutOfRange` exactly when the wanted reading, or the time that the policy names for it, is out of range, or a span's years and months alone would take it there. Its only other failure is a `ParseError`.

**Converting and arithmetic.** Converting keeps the instant, and so does a revision that's asked to. Elapsed arithmetic moves the instant by exactly that much. `elapsed_until` and `clock_until` give the amounts that lead to the other time's instant and reading. These all fail only if the new reading is out of range. Clock-face arithmetic wants the reading that the span leads to, and a revision that's asked to keep the reading wants the time's own.

**Days and rounding.** Each day ends where the next begins, and no instant is in two days. `Day.containing` finds a time's day, and fails exactly when the last day of 9999 has ended. `round_clock` wants the closest round reading in your direction. `round_elapsed` and `round_to_day` pick the closest round instant, counting elapsed time from the day's start. Those two fail exactly when `Day.containing` does, or the answer is out of range.

**Reading a time back.** Any printed time comes back equal, with no change of offset and under any policy, if its own zone is the first in your list with that name. Text is read in the first zone that has its name, or refused with that name if none does. You get the written time if the zone still shows it. Otherwise its reading is resolved by the policy, and exactly then the result says that the offset changed. The result has the written offset either way.

**A schedule's plan.** A schedule wants just its plan's times on its pattern's dates, until the plan or the calendar ends, and numbers those from 1 in order. A number has the same wanted reading in any zone, under any policy, and whatever is cancelled. Revising a schedule changes only its zone, and moves each entry by less than 48 hours. A plan is refused exactly when it has an N or a count below 1, a day or a week outside its limits, no times, no weekdays, or a last date before its first. The error names a fault that it has.

**A schedule's entries.** A window lists every entry that's due in it and isn't cancelled, in order, and nothing else. It never has the same wanted reading twice. Next and previous list just the entries at the nearest due instant strictly after or before yours, and are empty only if there's none. An entry's outcome is just what resolving its reading gives. It's due at the resolved instant, or if that failed, at the jump or the first instant that shows the reading.

**Crashes.** No index or sum in the package can fail. Making a zone, locating, resolving, converting, arithmetic on times, rounding, revising, finding a day, reading any text back and the calls on a schedule never panic, once their arguments pass the checks below. Making a zone, reading any text back and the calls on a schedule always end.

### What's checked at run time
A rounding step has to be positive, and each number that you put in a `Date`, a `TimeOfDay` or a `Reading` has to be in its range. Your call panics if it isn't, so test outside input first, as with `Step.of(step)`. A zone's table, its yearly rule, and a plan's pattern and count need no such test, since a bad one is refused.

A `Resolved` that you build or edit yourself has to show its `wanted` reading, unless that was skipped.

### What's only tested
**That the claims mean what people mean.** Every IANA zone's table, and five real rules, are compared with another implementation. Resolving, clock-face arithmetic, revising, reading back, rounding and days are also compared with a model that tries every hour, in generated zones and at both ends of the calendar. In such zones, schedules are compared with a model that walks through the calendar a day at a time.

**The form of text.** Tests cover how readings and times print, a reading's JSON and the wording of failures. Parsing a reading and printing a time are compared with another implementation. Splitting text into its reading, offset and name is proved only for text that a time prints as. For other text, such as what you write by hand, reading it or refusing it as badly formed is tested.

**The recipes.** Tests show that the `Follower` gives each entry exactly once across any revisions, and that a `Booking` gets its reading back.

**Tables and equal times.** Tests show that filling in a table never panics, whatever its numbers, and that two times are equal only if their zones are.

**Speed.** Tests show that a schedule answers quickly thousands of years after its first date, and that looking a time up in a long list takes about as long after its zone is made again. The two tables are only compared for times with the same instant, which takes about a microsecond for a real zone, and longer for a longer table. The times that this page gives for next and previous were measured by hand.
