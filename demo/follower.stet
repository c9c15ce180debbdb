// README.md's way to do each of a schedule's entries exactly once, however its zone is revised.

import wallclock { Entry, Schedule, Zone }

// Revisions move an entry by less than this, however many there are.
const reach = 48h

// `revise` looks back by `reach`, and may find an entry there that was once due this long ago.
const memory = reach * 2

// Everything that's due before `until` has been given out. `done` has the numbers of the recent
// ones, and when each was due.
pub data Follower { schedule: Schedule, until: Moment, done: Map<Int, Moment> }

// Entries that are due before `start` count as done.
pub fn Follower.new(schedule: Schedule, start: Moment) -> Follower {
  var follower = Follower { schedule, until: start, done: Map() }
  _ = follower.take_from(start - memory)
  follower
}

// Returns the entries to do, from the last window's end until just before `now`.
pub fn Follower.advance(edit self, now: Moment) -> List<Entry> {
  start = @until
  @until = max(start, now)
  @take_from(start)
}

// Returns the entries that the revision moved into the past before they were done. Do them now.
pub fn Follower.revise(edit self, zone: Zone) -> List<Entry> {
  @schedule = @schedule.revise(zone)
  @take_from(@until - reach)
}

fn Follower.take_from(edit self, start: Moment) -> List<Entry> {
  entries = @schedule.due_between(start, @until).filter(entry => not @done.has(entry.number))
  for entry in entries { @done[entry.number] = entry.due }
  @done.retain((_, due) => due >= @until - memory)
  entries
}
