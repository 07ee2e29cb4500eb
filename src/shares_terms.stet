// The terms that the claims about shares use.
part of shares

// This is none for a flight that has only ever asked for its least.
pub spec fn Shares.booking_of(self, flight: Str) -> Booking? { @sharers.get(flight)?.booking }

// Whether each flight that shares is open, and shares by its own booking.
pub spec fn Shares.follows(self, bookings: Map<Text, Booking>) -> Bool {
  every flight: Text {
    @booking_of(flight) is none or identical(@booking_of(flight), bookings.get(flight))
  }
}

// The units that a flight has beyond its least.
pub spec fn Shares.extra_of(self, flight: Str, minute: Int) -> Int {
  if @sharers.get(flight) is some(sharer) { sharer.extra_in(minute) } else { 0 }
}

// The units of a beam that its flights have beyond their leasts.
pub spec fn Shares.extra_on(self, beam: BeamId, minute: Int) -> Int {
  @sharers.values().sum(sharer => sharer.extra_on(beam, minute))
}

// What that would be if each flight on the beam, outside a handover, had its demand.
pub spec fn Shares.wanted_on(self, beam: BeamId, minute: Int) -> Int {
  @sharers.values().sum(sharer => sharer.wanted_on(beam, minute))
}

spec fn Sharer.extra_on(self, beam: BeamId, minute: Int) -> Int {
  if @is_on(beam, minute) { @extra_in(minute) } else { 0 }
}

spec fn Sharer.wanted_on(self, beam: BeamId, minute: Int) -> Int {
  if @is_on(beam, minute) { @booking.ask_at(minute).most_extra() } else { 0 }
}

// Whether any sharer's call has seen a minute begin.
pub spec fn Shares.has_begun(self, minute: Int) -> Bool {
  any sharer in @sharers.values() { minute <= sharer.now }
}

// Whether the extra units fit in `room`, and in a minute to come, leave none of it that's wanted.
pub spec fn Shares.fills(self, beam: BeamId, minute: Int, room: Int) -> Bool {
  @extra_on(beam, minute) <= room
    and (@has_begun(minute) or @extra_on(beam, minute) == min(room, @wanted_on(beam, minute)))
}

pub spec fn Shares.has_flights_of(self, other: Shares) -> Bool {
  every flight: Text { identical(@booking_of(flight), other.booking_of(flight)) }
}

pub spec fn Shares.agrees_on(self, other: Shares, beam: BeamId, minute: Int) -> Bool {
  @extra_on(beam, minute) == other.extra_on(beam, minute)
    and @wanted_on(beam, minute) == other.wanted_on(beam, minute)
}

// Whether `positions` and `asks` list sharers that are on a beam, in the order that they opened.
spec fn Shares.lists(self, positions: [Size], asks: [Ask], beam: BeamId, minute: Int) -> Bool {
  sharers = @sharers.values()
  asks.size == positions.size and every i, position in positions {
    position < sharers.size
      and sharers[position].is_on(beam, minute)
      and asks[i] == sharers[position].booking.ask_at(minute)
      and every earlier in 0..i { positions[earlier] < position }
  }
}

spec fn Shares.extra_at(self, positions: [Size], minute: Int) -> Int {
  positions.sum(position => if @sharers.values().get(position) is some(sharer) {
    sharer.extra_in(minute)
  } else {
    0
  })
}

// Whether nothing has changed but the extra units on one beam, in one minute.
spec fn Shares.differs_only_on(self, was: Shares, beam: BeamId, minute: Int) -> Bool {
  identical(@sharers.keys(), was.sharers.keys()) and every i, sharer in @sharers.values() {
    before = was.sharers.values()[i]
    identical(sharer.booking, before.booking) and sharer.now == before.now and every when: Int {
      (when == minute and sharer.is_on(beam, minute))
        or sharer.extra_in(when) == before.extra_in(when)
    }
  }
}
