const hour = 3_600_000_000

// Changes this close together and this large can show one face many times, or skip it twice.
type Hours = Int where -23 <= it <= 23
type Pause = Int where 1 <= it <= 30
type Steps = List<(Pause, Hours)> where it.size <= 8

test "the searches agree with trying every hour" (first: Hours, steps: Steps, face_hour: u8) {
  var changes = List<Change>(), at = 0
  for (pause, offset) in steps {
    at += pause * hour
    changes.push(Change { at, offset: offset * hour })
  }

  timeline = Timeline.new(first * hour, changes)
  face = Int(face_hour) % 100 * hour
  var showing = List<Int>(), reaching = List<Int>()
  for n in -30..130 {
    instant = n * hour
    offset = changes.last_where(change => change.at <= instant)?.offset else (first * hour)
    expect timeline.offset_at(instant) == offset
    if instant + offset == face { showing.push(instant) }
    if instant + offset >= face { reaching.push(instant) }
  }

  expect timeline.instants_showing(face) == showing
  expect timeline.first_reaching(face) == reaching[0]
}

test "a face can be shown three times" {
  timeline = Timeline.new(0, [
    Change { at: hour, offset: -hour },
    Change { at: 2 * hour, offset: -2 * hour },
  ])
  expect timeline.instants_showing(0) == [0, hour, 2 * hour]
}
