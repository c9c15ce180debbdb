# Notes

## Rules that must always hold
1. Converting my time to another zone never changes the instant.
2. I'm told that a reading happens once, more than once or never exactly when the zone's clock does that.
3. A skipped or repeated reading is resolved only by the policy that I chose, and the result says so.
   A result's time shows its wanted reading, unless the result says that the reading was skipped.
4. Consecutive local days cover time without gaps or overlaps, whatever their lengths.
5. Adding elapsed time moves the instant by just that much, and adding clock-face time wants the reading
   that's just that much further on.
6. A revision keeps my instant or wants my reading, whichever I asked for.
7. A call that has an answer gives it. A time that's out of range is refused, and never replaced by a
   nearby one. A reading is rejected only if my policy says to, and then I'm told when it happens, or
   which jump skipped it.
8. A table is refused exactly when it breaks a limit, and the failure names a fault that it has.
   Otherwise its zone has the offsets that the table and its rule give, in every year.
9. However I cut time into consecutive windows, I get every entry of a schedule that's due in them
   exactly once and in order, and nothing else. Stepping by next or previous finds the same entries.
   A revised schedule is another schedule, whose windows take no account of the old one's.
10. A schedule never drifts: an entry's number and wanted reading don't depend on the zone, the policy
    or what happened to any other entry.
11. A time that's read back wants its written reading, and if it isn't at the instant that was written,
    the result says that the offset changed. With its own zone, any printed time comes back equal, and
    its offset hasn't changed.
12. No text that's read back, and no number in a zone's table or its yearly rule, crashes my program.

## Other rules

### A table's limits
- An offset is less than 24 hours from UTC.
- A table's changes have to be in order, with no two at one instant. One that isn't is refused, not sorted.
- A rule's months are from 1 to 12, its weeks from 1 to 4, and its `first_year` from 0 to 9999, even if
  it has no changes.
- A rule is refused if it names a day that some years lack, if a time is more than a week from its
  midnight, or if its changes coincide or swap places in any year. POSIX TZ strings write all-year
  summer time as two changes that coincide (`EST5EDT,0/0,J365/25`), so give such a zone no rule.
- A rule's changes are put in order by their dates and times as written, whichever clock those are on,
  and two that tie stay as listed. If they don't happen in that order, or one spills past the next
  year's first, that counts as swapping places.
- A table with several faults is refused for one of them, and so is a plan.

### A rule's first change
- A yearly change's usual time is read by the offset of the rule's own previous change, and that decides
  whether it's after the table. The first one that's made goes by the wall clock as the table left it,
  but keeps its usual time if it then wouldn't be between the table's last change and the rule's next.

### Times and days
- There are no leap seconds.
- Subtracting a span takes its parts in the order that adding does. If the years and months leave the
  calendar, the span is refused, even if its days would come back.
- `clock_until` answers in days and time, and never in months.
- A day's end is always round, so a step longer than the day rounds to its start or end. A tie goes up.
- A day begins when the clock first reaches its date, and that takes no policy. So a time that's
  repeated across midnight belongs to the new day, and a date that a zone skips is a day with no length.
- If a clock reaches the year 10000 and is turned back, the times after that have no day. Finding
  their day, or rounding them by elapsed time or to a day, is refused as out of range.
- After a revision that keeps the instant, `wanted` is the reading that the revised zone shows.
- A zone's name may be empty, and a revised zone needn't have the old one's.
- Text that's badly formed is refused as that, even if its zone is unknown too.

### Schedules
- A schedule's weeks begin on Monday. Its weeks and months are counted from the first date's, even if
  that one has no date left. Dates before the first date use up no numbers.
- A monthly day that a month lacks becomes that month's last.
- A schedule ends by a count or by a last date, not both, and always with the last date of 9999. A count
  can end it partway through a date. One that ends before its first entry is accepted, and has none.
- First, last and cancelled dates go by the wanted reading. A cancelled date's entries aren't given, but
  use up their numbers and their share of the count.
- An entry whose skipped reading the policy would move out of the calendar is one that can't be resolved.
- I can ask what's due at any instant, even one outside the calendar.
