# Reviews

## 2027-01-08, at c78921e
No bug found.

### What was tried
All of it was through a separate program that added the package, as a user would.
- README.md's three examples build, release and print what their comments say.
- 298,000 answers around the changes of 599 IANA zones, with their tables and their yearly rules up to the year 9900, agreed with a model on Python's `zoneinfo`. They covered printing, reading back with current and stale offsets, clock-face arithmetic and `round_clock`, under each choice but `:with_offset`, and the windows, next and previous of 2,610 schedules. The 199 zones with rules also agreed when their tables were cut back to where the rule takes over.
- Odd text: names that are empty or hold brackets, signs or newlines, two times in one text, text cut short, a second bracketed suffix, 24:00, a leap second and bad fractions. Also jumps at both ends of the calendar, and the largest steps, intervals and counts.
- Sizes: a table of a million changes (0.2 s), a window of the whole calendar (0.8 s), a week of seconds 7,000 years on (0.1 s), two million duplicate times (0.1 s) and 2.9 million cancelled dates (4.5 s).

### For the owner to decide
Each of these was seen, and is allowed by README.md or NOTES.md, but could hurt a user. The questions that you've settled are left out. The zone is New York, and the policy is README.md's (skipped `:later`, repeated `:earlier`), unless it says otherwise.

1. **Saving a moved time loses what was wanted.** 02:30 on 2027-03-14 resolves to 03:30, and prints so. If the zone is then revised to stay at -05:00, both reading it back and `revise` give 03:30-05:00, `:unique`. That's an hour after both the 02:30 that was booked and the instant that was saved. README.md warns of this only for `revise`. Should a user be told to save `wanted` too?
2. **`round_clock` can move the instant the wrong way, or far.** On 2027-11-07, the second 01:20 rounded `:up` to 15 minutes is the first 01:30, which is 50 minutes earlier. On 2027-03-14, 03:10 rounded `:down` to 50 minutes is 03:30. Those say `:repeated` and `:skipped`. But the first 01:55 to the `:nearest` 15 minutes is 65 minutes later, and says `:unique` even if the policy rejects everything.
3. **A revision that skips nine o'clock makes it ten.** If the clock now jumps from 09:00 to 10:00 that day, `2027-03-14T09:00-05:00[New_York]` is read back as 10:00-04:00, `:skipped(:later)`, and with `:reject` it's refused. The ticket says that neither may happen, though no answer could keep 09:00. This is NOTES.md's first open question.
4. **`revise` and reading back can disagree.** Take 2027-11-07T01:30-04:00 in a zone that's always at -04:00, revised to New York, with repeated `:later`. `revise(…, :reading(policy))` moves it an hour, to 01:30-05:00, though its old instant still shows 01:30. Reading its text back keeps the instant.
5. **A short month changes the day, and the result doesn't say so.** 2027-01-31T09:00 plus a month is February 28, `:unique`, and `wanted` is February 28 too.
6. **`round_elapsed` isn't round on the clock after a change.** On 2027-03-14, 10:00 rounded `:down` to 2 hours is 09:00. On Lord Howe's 2027-10-03, 09:00 rounded `:down` to the hour is 08:30.
7. **A southern zone that's written like README.md's example is an hour out in its first summer.** Sydney with `first_offset: 10h`, no changes and `first_year: 2027` is at +10:00 in January 2027, and at +11:00 in every later January.
8. **A bad step or yearly change panics, where a bad plan is refused.** A step of zero, or a yearly change in month 13, ends the caller's program. That matters to one that reads its zones from a file.
9. **Next and previous slow down within two days of a change,** which README.md doesn't say. With an entry every second, a call takes under 0.01 ms in June, 0.8 ms near a one-hour change, and 22 ms near a skipped day. Listing a window instead is quick, and so is stepping through a year of minutes (3.4 s).

## 2027-01-08, at 8fd4c1d
No bug found. This review looked where the one above didn't.

### What was tried
All of it was through separate programs that added the package.
- 565,000 answers in 3,000 made-up zones agreed with a Python model that uses `dateutil`, both in a native build and as JavaScript. The zones had offsets of up to a day and to the microsecond, changes a microsecond apart, and rules of up to five changes, timed up to a week from midnight and asked about around their 400th year. The calls were converting, days, all three roundings, `minus_clock`, `clock_until`, both kinds of `revise`, and revised schedules of every pattern, with ends and cancelled dates. They used every choice, including `:with_offset`.
- 144,000 of those answers read back a printed time with up to two characters added, dropped or changed. Just the 92,725 texts that break the ticket's form were refused as badly formed.
- All 3.65 million days of the calendar in a zone that changes daily (0.9 s), 86,401 entries due at one instant (0.01 s), a million times read back among 600 zones (0.4 s), 32 tasks sharing a schedule, and a rule after a table that ends at either end of a `Moment`'s range.
- A reading's and a plan's JSON, the wording of a jump outside the calendar, and logging a zone name that holds a newline. Editing or forging a `ZonedTime` from outside doesn't compile.

### For the owner to decide
As above, each was seen and breaks nothing in README.md or NOTES.md. The zone and the policy are README.md's.

10. **Revising a schedule between two windows can lose an entry, or give it twice.** Take a daily 09:00 on 2027-12-01, and ask for a window that ends at 13:30Z. Then revise it to a zone that's always at -04:00, and ask from 13:30Z on. Neither window has that day's entry. With the zones swapped, both do. Rule 11 holds for each schedule alone, but a program that keeps running will meet this. Should README.md tell it to keep the numbers that it has done?
11. **One change in the future turns the rule off for all the years before it.** Add a change to -04:00 at 2030-02-03T07:00Z to README.md's table, for one early summer. It's accepted, and still says `first_year: 2007`, but July is now at -05:00 in 2008, 2027 and 2029. So `2027-07-01T09:00-04:00[New_York]` is read back an hour later. NOTES.md gives this rule. Should README.md warn of it too?
12. **Any written offset counts as an old one, however far off.** `2027-07-01T13:00+00:00[New_York]`, which someone might write for 13:00 in UTC, is read as 13:00-04:00, four hours later. `+23:59` is accepted too. No policy refuses these, and only `has_offset_changed()` warns of them.
13. **A schedule that runs all day pauses in autumn, and doubles in spring.** With an entry every 15 minutes, none is due for 75 minutes on 2027-11-07, and four instants have two each on 2027-03-14. No policy gives both halves of a repeated hour.
14. **An entry can be due on a cancelled date.** Nuuk jumps from 23:00 to midnight on 2027-03-27. With March 28 cancelled, a daily 23:30 is still due at 00:30 on the 28th, since it wanted the 27th.
15. **A `ZonedTime`, a `ZoneTable` and a `Policy` have no JSON.** A record that holds one can't be `Json`, so each program that keeps its zones in a file converts them by hand, and can meet number 8.
16. **Two unusual inputs are slow.** Looking up each of 10,000 times in a list of as many takes 0.09 s, but 7.6 s if their zone was made a second time from the same table. Listing a day with an entry every second takes 0.01 s, but 2.4 s if the zone makes 1,000 tiny changes that day, and 35 s if it makes 10,000.
