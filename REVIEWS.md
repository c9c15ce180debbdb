# Reviews

## 2027-01-08, at c78921e
No bug found.

### What was tried
All of it was through a separate program that added the package, as a user would.
- README.md's three examples build, release and print what their comments say.
- 298,000 answers around the changes of 599 IANA zones, with their tables and their yearly rules up to the year 9900, agreed with a model on Python's `zoneinfo`. They covered printing, reading back with current and stale offsets, clock-face arithmetic and `round_clock`, under each choice but `:with_offset`, and the windows, next and previous of 2,610 schedules. The 199 zones with rules also agreed when their tables were cut back to where the rule takes over.
- Odd text: names that are empty or hold brackets, signs or newlines, two times in one text, text cut short, a second bracketed suffix, 24:00, a leap second and bad fractions. Also jumps at both ends of the calendar, and the largest steps, intervals and counts.
- Sizes: a table of a million changes (0.2 s), a window of the whole calendar (0.8 s), a week of seconds 7,000 years on (0.1 s), two million duplicate times (0.1 s) and 2.9 million cancelled dates (4.5 s).

### For the owner to decide
Each of these was seen, and is allowed by README.md or NOTES.md, but could hurt a user. The questions that you've settled are left out. The zone is New York, and the policy is README.md's (skipped `:later`, repeated `:earlier`), unless it says otherwise.

1. **Saving a moved time loses what was wanted.** 02:30 on 2027-03-14 resolves to 03:30, and prints so. If the zone is then revised to stay at -05:00, both reading it back and `revise` give 03:30-05:00, `:unique`. That's an hour after both the 02:30 that was booked and the instant that was saved. README.md warns of this only for `revise`. Should a user be told to save `wanted` too?
2. **`round_clock` can move the instant the wrong way, or far.** On 2027-11-07, the second 01:20 rounded `:up` to 15 minutes is the first 01:30, which is 50 minutes earlier. On 2027-03-14, 03:10 rounded `:down` to 50 minutes is 03:30. Those say `:repeated` and `:skipped`. But the first 01:55 to the `:nearest` 15 minutes is 65 minutes later, and says `:unique` even if the policy rejects everything.
3. **A revision that skips nine o'clock makes it ten.** If the clock now jumps from 09:00 to 10:00 that day, `2027-03-14T09:00-05:00[New_York]` is read back as 10:00-04:00, `:skipped(:later)`, and with `:reject` it's refused. The ticket says that neither may happen, though no answer could keep 09:00. This is NOTES.md's first open question.
4. **`revise` and reading back can disagree.** Take 2027-11-07T01:30-04:00 in a zone that's always at -04:00, revised to New York, with repeated `:later`. `revise(…, :reading(policy))` moves it an hour, to 01:30-05:00, though its old instant still shows 01:30. Reading its text back keeps the instant.
5. **A short month changes the day, and the result doesn't say so.** 2027-01-31T09:00 plus a month is February 28, `:unique`, and `wanted` is February 28 too.
6. **`round_elapsed` isn't round on the clock after a change.** On 2027-03-14, 10:00 rounded `:down` to 2 hours is 09:00. On Lord Howe's 2027-10-03, 09:00 rounded `:down` to the hour is 08:30.
7. **A southern zone that's written like README.md's example is an hour out in its first summer.** Sydney with `first_offset: 10h`, no changes and `first_year: 2027` is at +10:00 in January 2027, and at +11:00 in every later January.
8. **A bad step or yearly change panics, where a bad plan is refused.** A step of zero, or a yearly change in month 13, ends the caller's program. That matters to one that reads its zones from a file.
9. **Next and previous slow down within two days of a change,** which README.md doesn't say. With an entry every second, a call takes under 0.01 ms in June, 0.8 ms near a one-hour change, and 22 ms near a skipped day. Listing a window instead is quick, and so is stepping through a year of minutes (3.4 s).
