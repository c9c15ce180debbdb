// What a schedule's entries are, for the claims. Nothing here is run.

part of schedules

// Whether this is one of the schedule's entries, is right in every field, and isn't cancelled.
pub spec fn Schedule.gives(self, entry: Entry) -> Bool {
  Size.of(entry.number) is some(number)
    and @series.gives(Slot { number, wanted: entry.wanted })
    and @resolves(entry.wanted, entry.outcome)
    and entry.due == @due_of(entry.wanted)
}

pub spec fn Schedule.resolves(self, wanted: Reading, outcome: Outcome) -> Bool {
  opaque

  match outcome {
    :resolved(resolved) =>
      ZonedTime.resolve(@zone, wanted, @policy) returns expected and identical(resolved, expected)
    :rejected(rejected) => @policy.rejects(@zone, wanted) and rejected.describes(@zone, wanted)
    :out_of_range => @policy.leaves_calendar(@zone, wanted)
  }
}

pub spec fn Schedule.due_of(self, wanted: Reading) -> Moment {
  opaque

  // No zone or policy makes an entry due as much as a day from when UTC shows its reading.
  claim (result.micros() - wanted.micros).abs() < micros_per_day

  if ZonedTime.resolve(@zone, wanted, @policy) returns resolved { return resolved.time.instant }
  match @zone.locate(wanted) {
    :once(only) => only
    :repeated(instants) => instants[0]
    :skipped(gap) => gap.at
  }
}

pub spec fn includes(entries: [Entry], slot: Slot) -> Bool {
  entries.any(entry => entry.number == slot.number and entry.wanted == slot.wanted)
}

pub spec fn is_in_order(entries: [Entry]) -> Bool {
  every j in 0..entries.size {
    every i in 0..j {
      entries[i].due < entries[j].due
        or entries[i].due == entries[j].due and entries[i].number < entries[j].number
    }
  }
}

// Whether these are all the entries that are due at some instant, in order. There may be none.
pub spec fn Schedule.are_due_together(self, entries: [Entry]) -> Bool {
  first = entries.first() else return true
  is_in_order(entries)
    and (every entry in entries { @gives(entry) and entry.due == first.due })
    and every slot: Slot {
      if @series.gives(slot) and @due_of(slot.wanted) == first.due { includes(entries, slot) }
    }
}
