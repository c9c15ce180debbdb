// A plan's entries in a zone, and the searches for those that are due.
//
// Entries needn't be due in the order of their numbers, since a policy can move one past another.
// So a search resolves every entry whose reading is near enough, and then sorts them.

import ./plans { Plan, PlanError, Series, Slot }
import ./reading { OutOfRange, Reading, micros_per_day }
import ./timeline { Offset }
import ./zoned { Policy, Rejected, Resolved, ZonedTime }
import ./zones { Zone }

part schedules_meaning, schedules_lemmas

// The ends of a Moment's range, which are thousands of years from any entry.
const earliest = Moment.epoch() - (1 << 59) * 1us
const latest = Moment.epoch() + (1 << 59) * 1us

// Just what `ZonedTime.resolve` returned, or failed with.
pub type Outcome = resolved(Resolved) | rejected(Rejected) | out_of_range

// An entry is due at its resolved instant. If it has none, it's due at the jump that skipped its
// reading, or else at the first instant that shows it.
pub data Entry { number: Int, wanted: Reading, due: Moment, outcome: Outcome }

// A schedule never changes, and its copies share one plan.
pub type Schedule { zone: Zone, series: Frozen<Series>, policy: Policy }

pub fn Schedule.new(zone: Zone, take plan: Plan, policy: Policy) -> Schedule fails PlanError {
  claim succeeds == plan.is_valid()
  claim if fails reason { plan.has_fault(reason) }
  claim if succeeds {
    identical(result.zone, zone) and result.series.plan == plan and result.policy == policy
  }

  claim never panics
  claim terminates

  Schedule { zone, series: Frozen.of(Series(plan)), policy }
}

// Returns the same schedule in a zone that was made from a revised table. Its entries keep their
// numbers and wanted readings, and each is resolved afresh. So one may move into a window that has
// already been listed, or out of it. README.md shows how to still do each once.
pub fn Schedule.revise(self, revised: Zone) -> Schedule {
  claim identical(result.zone, revised)
  claim identical(result.series, @series) and result.policy == @policy
  claim never panics

  Schedule { ..self, zone: revised }
}

// Lists the entries that are due from `start` until just before `end`, by due instant and then by
// number.
pub fn Schedule.due_between(self, start: Moment, end: Moment) -> List<Entry> {
  claim every entry in result { @gives(entry) and start <= entry.due < end }
  claim every slot: Slot {
    if @series.gives(slot) and start <= @due_of(slot.wanted) < end { includes(result, slot) }
  }

  claim is_in_order(result)

  // Nothing is done twice, even in a repeated hour.
  claim result.all_distinct(entry => entry.wanted)
  claim never panics
  claim terminates

  var entries = List<Entry>(), number = @first_candidate(start)
  last = @last_candidate(end)
  while @series.first_given(number, last) is some(slot) {
    invariant every entry in entries {
      @gives(entry) and start <= entry.due < end and entry.number < number
    }

    invariant every j in 0..entries.size {
      every i in 0..j {
        entries[i].number < entries[j].number and entries[i].wanted != entries[j].wanted
      }
    }

    invariant every other: Slot {
      if other.number < number and @series.gives(other) and start <= @due_of(other.wanted) < end {
        includes(entries, other)
      }
    }

    decreases last + 1 - number

    prove every earlier in entries { earlier.wanted != slot.wanted } by {
      plans.readings_rise(@series, earlier.number, slot.number)
    }

    entry = @entry(slot)
    if start <= entry.due < end { entries.push(entry) }
    number = slot.number + 1
  }

  entries.sort_by(entry => (entry.due, entry.number))
  entries
}

// Lists all the entries that are due soonest after an instant, by number. It's empty if none is.
pub fn Schedule.next_after(self, instant: Moment) -> List<Entry> {
  claim every entry in result { entry.due > instant }
  claim @are_due_together(result)
  claim every slot: Slot {
    if @series.gives(slot) and @due_of(slot.wanted) > instant {
      result.size > 0 and result[0].due <= @due_of(slot.wanted)
    }
  }

  claim never panics
  claim terminates

  // The next are due no later than any one entry that's sure to be after the instant.
  start = instant + 1us
  beyond = @series.first_given(@last_candidate(start) + 1)
  end = if beyond is some(slot) { @entry(slot).due + 1us } else { latest }
  soonest = @due_between(start, end).first()?.due else return []
  @due_between(soonest, soonest + 1us)
}

// Lists all the entries that were due last before an instant, by number. It's empty if none was.
pub fn Schedule.previous_before(self, instant: Moment) -> List<Entry> {
  claim every entry in result { entry.due < instant }
  claim @are_due_together(result)
  claim every slot: Slot {
    if @series.gives(slot) and @due_of(slot.wanted) < instant {
      result.size > 0 and result[0].due >= @due_of(slot.wanted)
    }
  }

  claim never panics
  claim terminates

  beyond = @series.last_given(@first_candidate(instant) - 1)
  start = if beyond is some(slot) { @entry(slot).due } else { earliest }
  last = @due_between(start, instant).last()?.due else return []
  @due_between(last, last + 1us)
}

// Every entry with a lower number than this is due before the instant.
fn Schedule.first_candidate(self, instant: Moment) -> Size {
  claim 1 <= result <= plans.most_entries + 1
  claim every slot: Slot {
    if @series.gives(slot) and slot.number < result { @due_of(slot.wanted) < instant }
  }

  (least, _) = @offsets_near(instant)
  @series.count_before(instant.micros() + least) + 1
}

// Every entry with a higher number than this is due at the instant or later.
fn Schedule.last_candidate(self, instant: Moment) -> Size {
  claim result <= plans.most_entries
  claim every slot: Slot {
    if @series.gives(slot) and slot.number > result { @due_of(slot.wanted) >= instant }
  }

  (_, greatest) = @offsets_near(instant)
  @series.count_before(instant.micros() + greatest)
}

// Only a reading within a day of the instant is in doubt, and it's resolved by the offsets within a
// day of itself. Usually there's just one, so a search resolves hardly any entries in vain.
fn Schedule.offsets_near(self, instant: Moment) -> (Offset, Offset) {
  claim every wanted: Reading {
    (if wanted.micros < instant.micros() + result.0 { @due_of(wanted) < instant })
      and if wanted.micros >= instant.micros() + result.1 { @due_of(wanted) >= instant }
  } by {
    is_due_by_a_nearby_offset(self, wanted, result.0, result.1)
  }

  reach = 2 * micros_per_day
  @zone.timeline.offset_range(instant.micros() - reach, instant.micros() + reach)
}

fn Schedule.entry(self, slot: Slot) -> Entry {
  claim result.number == slot.number and result.wanted == slot.wanted
  claim result.due == @due_of(slot.wanted) and @resolves(slot.wanted, result.outcome)

  outcome = @resolve(slot.wanted)
  due = if outcome is :resolved(resolved) {
    resolved.time.instant
  } else {
    match @zone.locate(slot.wanted) {
      :once(only) => only
      :repeated(instants) => instants[0]
      :skipped(gap) => gap.at
    }
  }

  Entry { number: slot.number, wanted: slot.wanted, due, outcome }
}

fn Schedule.resolve(self, wanted: Reading) -> Outcome {
  resolved = ZonedTime.resolve(@zone, wanted, @policy) catch failure {
    return match failure {
      Rejected(rejected) => :rejected(rejected)
      OutOfRange(_) => :out_of_range
    }
  }

  :resolved(resolved)
}
