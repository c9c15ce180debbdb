// Proofs about how far a zone can move a schedule's entries, and that it can't renumber them.

part of schedules

// A number has the same wanted reading in any zone, under any policy, and whatever is cancelled.
pub proof fn schedules_never_drift(a: Schedule, b: Schedule, number: Int) {
  require b.series.plan == Plan { ..a.series.plan, cancelled: b.series.plan.cancelled }

  claim a.series.wanted_of(number) == b.series.wanted_of(number)

  plans.numbering_is_unique(a.series, b.series, number)
}

// No revision, or run of revisions, moves an entry by as much as 48 hours. README.md relies on
// that.
pub proof fn entries_stay_near(a: Schedule, b: Schedule, wanted: Reading) {
  claim (a.due_of(wanted) - b.due_of(wanted)).abs() < 48h
}

proof fn is_due_by_a_nearby_offset(schedule: Schedule, wanted: Reading, least: Int, greatest: Int) {
  spec face = wanted.micros
  spec has_them_all = every instant in face - micros_per_day..=face + micros_per_day {
    least <= schedule.zone.timeline.offset_of(instant) <= greatest
  }

  claim if has_them_all { least <= face - schedule.due_of(wanted).micros() <= greatest }
}
