import time { TimeOfDay }
import wallclock { Plan, Policy }
import ../core/samples { always_at, daily, new_york, usual, utc }
import ../tests/model { Era, Model, Sketch, moment, reading }

fn numbers(entries: [Entry]) -> List<Int> { entries.map(entry => entry.number) }

// What the windows before and after the cut have.
data Revision { from: Zone, to: Zone, cut: Moment, before: List<Int>, after: List<Int> }

test "an entry that's in neither window, or in both, is done once" {
  (near, far) = (utc("2027-12-01T13:30"), utc("2027-12-02T07:00"))
  Revision { from, to, cut, before, after } = each(
    Revision { from: new_york(), to: always_at(-4h), cut: near, before: [], after: [2, 3] },
    Revision { from: always_at(-4h), to: new_york(), cut: near, before: [1], after: [1, 2, 3] },
    Revision { from: always_at(-23h), to: always_at(23h), cut: far, before: [], after: [3] },
    Revision {
      from: always_at(23h),
      to: always_at(-23h),
      cut: far,
      before: [1, 2],
      after: [1, 2, 3],
    },
  )

  (start, end) = (utc("2027-11-28T00:00"), utc("2027-12-06T00:00"))
  schedule = Schedule(from, daily("2027-12-01", end: :count(3)), usual)
  expect numbers(schedule.due_between(start, cut)) == before
  expect numbers(schedule.revise(to).due_between(cut, end)) == after

  var follower = Follower(schedule, start)
  var done = follower.advance(cut)
  done += follower.revise(to)
  done += follower.advance(end)
  expect numbers(done) == [1, 2, 3]
}

test "each entry is done once, whenever the widest possible revision comes" {
  (west, east) = (always_at(1us - 24h), always_at(24h - 1us))
  (first, other) = each((west, east), (east, west))
  start = utc("2027-11-28T00:00") + each(0us, 1us, 2us, -1us)
  revised_at = each(0..24 * 10)
  var follower = Follower(Schedule(first, daily("2027-12-01", end: :count(3)), usual), start)
  var done = follower.advance(start + revised_at * 1h)
  done += follower.revise(other)
  done += follower.advance(start + 24h * 10)
  expect numbers(done) == [1, 2, 3]
}

test "an entry from before the start isn't done, wherever a revision moves it" {
  schedule = Schedule(always_at(23h), daily("2027-12-01", end: :count(10)), usual)
  var follower = Follower(schedule, utc("2027-12-08T00:00"))
  expect follower.revise(always_at(-23h)).is_empty()
  expect numbers(follower.advance(utc("2028-01-01T00:00"))) == [9, 10]
}

// The caller's clock may be set back.
type Hours = Int where -3 <= it <= 60
type Action = wait(Hours) | revise(Sketch)
type Actions = List<Action> where it.size <= 12

test "each entry is done once, and as soon as it's due, across any revisions" (
  first: Sketch,
  policy: Policy,
  head_start: Hours,
  actions: Actions,
) {
  // There's an entry every hour, for five days to either side of the zones' changes.
  middle = Era.present.start
  plan = Plan {
    first_date: reading(middle - 5 * 24).date(),
    times: List.filled_by(24, hour => TimeOfDay { hour, minute: 0, second: 0, ms: 0 }),
    pattern: :days(1),
    end: :count(10 * 24),
  }

  (before_all, after_all) = (moment(middle - 1000), moment(middle + 1000))
  var now = moment(middle - head_start)
  var schedule = Schedule(Model(first, :present).zone(), plan, policy)
  mine = numbers(schedule.due_between(now, after_all))

  var follower = Follower(schedule, now), done = List<Int>()
  for action in actions {
    entries = match action {
      :wait(hours) => {
        now += hours * 1h
        follower.advance(now)
      }
      :revise(sketch) => {
        zone = Model(sketch, :present).zone()
        schedule = schedule.revise(zone)
        follower.revise(zone)
      }
    }

    done += numbers(entries)
    expect entries.all(entry => entry.due < follower.until)
    expect numbers(schedule.due_between(before_all, now))
      .all(number => done.has(number) == mine.has(number))
  }

  done += numbers(follower.advance(after_all))
  expect done.sorted() == mine.sorted()
  expect follower.done.is_empty()
}
