# Notes

## Open questions
None.

## Rules that must always hold
1. Converting my time to another zone never changes the instant.
2. I'm told that a reading happens once, more than once or never exactly when the zone's clock does that.
3. A skipped or repeated reading is resolved only by the policy that I chose, and the result says so.
4. Consecutive local days cover time without gaps or overlaps, whatever their lengths.
5. Adding elapsed time moves the instant by just that much, and adding clock-face time moves the
   reading by just that much, unless the result says that the reading was skipped.
6. When a table is revised, I keep whichever I asked for, the instant or the reading, unless the
   result says that the reading is now skipped.
7. A time that's out of range is refused, and never replaced by a nearby one.
8. A call that has an answer gives it. A reading is rejected only if my policy says to, and then I'm
   told when it happens, or which jump skipped it.
9. A result's time shows its wanted reading, unless the result says that the reading was skipped.
10. A zone has the offsets that my table and its rule give, in every year.
11. However I cut time into consecutive windows, I get every entry of a schedule that's due in them
    exactly once and in order, and nothing else. Stepping by next or previous finds the same entries.
    A revised schedule is another schedule, whose windows take no account of the old one's.
12. A schedule never drifts: an entry's number and wanted reading don't depend on the zone, the policy
    or what happened to any other entry.
13. Printing any time and reading it back with its own zone gives an equal time, whose offset hasn't
    changed.
14. A time that's read back keeps its written reading, unless the result says that the reading is now
    skipped. If it isn't at the instant that was written, the result says that the offset changed.
15. No text makes reading a time back crash.
16. No number in a zone's table or its yearly rule crashes my program. A table is refused exactly when
    it breaks a limit, and the failure names a fault that it has.
17. A table that an earlier version accepted is still accepted, and gives the same answers.

## Other rules
- An offset is less than 24 hours from UTC. There are no leap seconds.
- A table's changes have to be in order, with no two at one instant. One that isn't is refused, not sorted.
- A rule applies from its `first_year`, and only after the table's last change. Until its first change
  there, the table's last offset holds.
- A yearly change's usual time is read by the offset of the rule's own previous change, and that decides
  whether it's after the table. The first one that's made goes by the wall clock as the table left it,
  but keeps its usual time if it then wouldn't be between the table's last change and the rule's next.
- A rule's months are from 1 to 12, its weeks from 1 to 4, and its `first_year` from 0 to 9999, even if
  it has no changes. A refusal for one of those, or for a day, gives the number.
- A table with several faults is refused for one of them.
- A rule is refused if it names a day that some years lack, if a time is more than a week from its
  midnight, or if its changes coincide or swap places in any year. POSIX TZ strings write all-year
  summer time as two changes that coincide (`EST5EDT,0/0,J365/25`), so give such a zone no rule.
- A rule's changes are put in order by their dates and times as written, whichever clock those are on,
  and two that tie stay as listed. If they don't happen in that order, or one spills past the next
  year's first, that counts as swapping places.
- A call with nothing to change keeps its instant under any policy, and the result says `kept`. That
  covers adding nothing, rounding a round time, and a revision that doesn't touch the reading.
- A span adds its years and months first, and then its days and time. Subtracting goes in the same
  order. A day that the new month lacks becomes its last day. If the years and months leave the
  calendar, the span is refused, even if its days would come back.
- `clock_until` answers in days and time, on the first time's clock, and never in months.
- Rounding counts steps afresh from the start of each day, and the day's end is always round, so a
  step longer than the day rounds to its start or end. A tie goes up. A step has to be positive.
- A day begins when the clock first reaches its date, and that takes no policy. So a time that's
  repeated across midnight belongs to the new day.
- A date that a zone skips is a day with no length.
- If a clock reaches the year 10000 and is turned back, the times after that have no day. Finding
  their day, or rounding them by elapsed time or to a day, is refused as out of range.
- After a revision that keeps the instant, `wanted` is the reading that the revised zone shows.
- A revised zone needn't have the old one's name.
- Two times are equal only if their zones are too. To see if they're simultaneous, compare instants.
- A time that's read back is `kept`, under any policy, if its zone shows the written reading with the
  written offset. So the offset says which half of a repeated hour is meant.
- A written reading that's now skipped always counts as a changed offset, even if the policy lands on a
  time with the written offset.
- Text that's badly formed is refused as that, even if its zone is unknown too. A zone's name may be empty.
- A schedule's weeks begin on Monday. Its weeks and months are counted from the first date's, even if
  that one has no date left. Dates before the first date use up no numbers.
- A monthly day that a month lacks becomes that month's last.
- A schedule ends by a count or by a last date, not both, and always with the last date of 9999. A count
  can end it partway through a date. One that ends before its first entry is accepted, and has none.
- First, last and cancelled dates go by the wanted reading. A cancelled date's entries aren't given, but
  use up their numbers and their share of the count.
- A schedule with several faults is refused for one of them.
- An entry that can't be resolved is still given, with its failure. It's due at the jump that skipped
  its reading, or the first instant that shows it. That includes a skipped reading which the policy
  would move out of the calendar.
- Entries come in order of due instant, and then of number. I can ask about any instant, even one outside
  the calendar, and a distant week is about as quick as the first.
