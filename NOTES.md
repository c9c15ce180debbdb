# Notes

## Open questions
- **Which day owns a time that's repeated across midnight?** Newfoundland used to go back from 00:01
  to 23:01. A day can't both be one stretch of time and hold just the times that show its date. Here
  a day begins when the clock first reaches its date, so the second 23:30 belongs to the new day.
- **Is the start of a day a reading that needs a policy?** Here it isn't, since some policies would
  make days overlap or leave a gap. Asking for the reading 00:00 does need one.
- **Does the policy apply when there's nothing to change?** Here it doesn't. Adding nothing, rounding
  a round time, or a revision that doesn't touch a reading keeps the instant, and the result says
  `kept`. Otherwise a revision for 2030 could move a time in 2027 by an hour.
- **Is a span out of range if only its months are?** Here it is, so a month less 31 days from
  9999-12-15 is refused, though it would end where it began.
- **Should a rule's changes have to happen in the order that they're written?** Here they do, so at
  +10:00, 02:00 on the wall and 01:00 in UTC on one day are refused. We could search for an order that
  works, but a wall time depends on the change before it, so there may be several.
- **Should two of a rule's changes be allowed to coincide?** Here they aren't. POSIX TZ strings write
  all-year summer time that way (`EST5EDT,0/0,J365/25`), so give such a zone no rule. We could instead
  let the later one win.

## Rules that must always hold
1. Converting my time to another zone never changes the instant.
2. I'm told that a reading happens once, more than once or never exactly when the zone's clock does that.
3. A skipped or repeated reading is resolved only by the policy that I chose, and the result says so.
4. Consecutive local days cover time without gaps or overlaps, whatever their lengths.
5. Adding elapsed time moves the instant by just that much, and adding clock-face time moves the
   reading by just that much, unless the result says that the reading was skipped.
6. When a table is revised, I keep whichever I asked for, the instant or the reading, unless the
   result says that the reading is now skipped.
7. A time that's out of range is refused, and never replaced by a nearby one.
8. A call that has an answer gives it. A reading is rejected only if my policy says to, and then I'm
   told when it happens, or which jump skipped it.
9. A result's time shows its wanted reading, unless the result says that the reading was skipped.
10. A zone has the offsets that my table and its rule give, in every year.

## Other rules
- An offset is less than 24 hours from UTC. There are no leap seconds.
- A table's changes have to be in order, with no two at one instant. One that isn't is refused, not sorted.
- A rule applies from its `first_year`, and only after the table's last change. Until its first change
  there, the table's last offset holds.
- A yearly change's usual time is read by the offset of the rule's own previous change, and that decides
  whether it's after the table. The first one that's made goes by the wall clock as the table left it,
  but keeps its usual time if it then wouldn't be between the table's last change and the rule's next.
- A rule is refused if it names a day that some years lack, if a time is more than a week from its
  midnight, or if its changes coincide or swap places in any year.
- A rule's changes are put in order by their dates and times as written, whichever clock those are on,
  and two that tie stay as listed. If they don't happen in that order, or one spills past the next
  year's first, that counts as swapping places.
- A span adds its years and months first, and then its days and time. Subtracting goes in the same
  order. A day that the new month lacks becomes its last day. If the years and months leave the
  calendar, the span is refused, even if its days would come back.
- `clock_until` answers in days and time, on the first time's clock, and never in months.
- Rounding counts steps afresh from the start of each day, and the day's end is always round, so a
  step longer than the day rounds to its start or end. A tie goes up. A step has to be positive.
- A date that a zone skips is a day with no length.
- If a clock reaches the year 10000 and is turned back, the times after that have no day. Finding
  their day, or rounding them by elapsed time or to a day, is refused as out of range.
- After a revision that keeps the instant, `wanted` is the reading that the revised zone shows.
- A revised zone needn't have the old one's name.
- Two times are equal only if their zones are too. To see if they're simultaneous, compare instants.
