// The terms that ledger.stet's claims use. `was` is the ledger as it stood before a change.
part of ledger

spec fn booked(bookings: Map<Text, Booking>, beam: BeamId, minute: Int) -> Int {
  bookings.values().sum(booking => booking.least_on(beam, minute))
}

spec fn Ledger.holds(self, flight: Str, beam: BeamId, minute: Int) -> Bool {
  @bookings.get(flight) is some(own) and own.slot_at(minute).holds(beam)
}

// Whether every beam is shared as it was, except in minutes that a flight held it or now does.
spec fn Ledger.has_only_shared_for(self, flight: Str, was: Ledger) -> Bool {
  every beam: BeamId, minute: Int {
    was.holds(flight, beam, minute)
      or @holds(flight, beam, minute)
      or @shares.agrees_on(was.shares, beam, minute)
  }
}

// Whether every flight's booking is as it was, apart from this one's.
spec fn Ledger.keeps_other_bookings(self, flight: Str, was: Ledger) -> Bool {
  every other: Text {
    other == flight or @bookings.get(other) == was.bookings.get(other)
  }
}

// Whether a flight has as many units beyond its least in a minute as it had.
spec fn Ledger.keeps_units(self, flight: Str, minute: Int, was: Ledger) -> Bool {
  @shares.extra_of(flight, minute) == was.shares.extra_of(flight, minute)
}

// Whether every flight keeps its units in the minutes that have begun.
spec fn Ledger.keeps_past_units(self, now: Minute, was: Ledger) -> Bool {
  every flight: Text, minute: Int { minute > now or @keeps_units(flight, minute, was) }
}

// Whether a flight keeps its units, except in minutes in which freed room was waiting to be shared.
spec fn Ledger.keeps_units_unless_freed(self, flight: Str, was: Ledger) -> Bool {
  every minute: Int {
    has_minute(was.freed, minute) or @keeps_units(flight, minute, was)
  }
}
