import ../core/samples { always_at, new_york, one_change, reading_of, strict, usual }
import ../tests/model { Era, Model, Sketch, reading }

fn saved(booked: Resolved) -> Booking { json.decode<Booking>(json.encode(Booking(booked))) }

fn moved() -> Booking {
  saved(ZonedTime.resolve(new_york(), reading_of("2027-03-14T02:30"), usual))
}

test "a moved booking comes back once its jump is dropped, though its text alone doesn't" {
  revised = always_at(-5h, "New_York")
  expect moved().text == "2027-03-14T03:30-04:00[New_York]"

  parsed = ZonedTime.parse(moved().text, [revised], usual)
  expect parsed.resolved.time.text() == "2027-03-14T03:30-05:00[New_York]"
  expect parsed.has_offset_changed()
  expect moved().restore([Zone.utc(), revised], usual).time.text()
    == "2027-03-14T02:30-05:00[New_York]"
}

test "a moved booking isn't rejected for the reading that it was moved to" {
  an_hour_later = one_change("New_York", -5h, "2027-03-14T08:00", -4h)
  restored = moved().restore([an_hour_later], strict)
  expect restored.time.text() == "2027-03-14T02:30-05:00[New_York]"
}

test "a booking stays in its half of a repeated hour" {
  booked = ZonedTime.resolve(new_york(), reading_of("2027-11-07T01:30"), Policy {
    ..usual,
    repeated: :later,
  })

  expect saved(booked).restore([new_york()], usual).time == booked.time
}

expect moved().restore([Zone.utc()], usual) fails ParseError.unknown_zone("New_York")

type Revisions = List<Sketch> where it.size <= 3

test "a booking shows what was booked whenever its zone can, however often it's saved again" (
  first: Sketch,
  revisions: Revisions,
) {
  for wanted in Era.present.start - 36..Era.present.start + 60 {
    var booked = ZonedTime.resolve(Model(first, :present).zone(), reading(wanted), usual)
    for sketch in revisions {
      revised = Model(sketch, :present)
      booked = saved(booked).restore([revised.zone()], usual)
      expect booked.wanted == reading(wanted)
      expect (booked.time.reading != reading(wanted)) == revised.showing(wanted).is_empty()
    }
  }
}
