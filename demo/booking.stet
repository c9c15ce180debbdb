// README.md's way to save a time without forgetting the reading that was booked.

import json { Json }
import wallclock { ParseError, Policy, Reading, Resolved, Zone, ZonedTime }

// `moved_from` is the reading that was booked, if that was skipped and the policy moved it.
pub data Booking { text: Text, zone_name: Text, moved_from: Reading? }

pub Booking is Json

pub fn Booking.new(booked: Resolved) -> Booking {
  Booking {
    text: booked.time.text(),
    zone_name: booked.time.zone.name(),
    moved_from: if booked.how is :skipped(_) { booked.wanted } else { none },
  }
}

pub fn Booking.restore(self, zones: [Zone], policy: Policy) -> Resolved {
  // The text of a time that wasn't moved also says which half of a repeated hour it's in.
  wanted = @moved_from else return ZonedTime.parse(@text, zones, policy).resolved
  zone = zones.first_where(zone => zone.name() == @zone_name)
    else fail ParseError.unknown_zone(@zone_name)
  ZonedTime.resolve(zone, wanted, policy)
}
