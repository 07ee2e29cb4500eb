// Every open flight's booking, and the load that they put on each beam in each minute. All calls
// share one ledger and edit it in place, where a panic would end the server, so each method that
// edits it has to claim that it never panics.

import ./booking { Booking, Demand, Slot }
import ./minutes { Minute }
import ./network { BeamId, Capacity }

pub shared port Bookings = Ledger { open, booking, has_room, revise, close }

pub type Ledger {
  capacities: List<Capacity>,
  bookings: Map<Text, Booking> = Map(),
  loads: Loads = Loads {},
}
  // No beam is overbooked in any minute.
  claim every beam: BeamId, minute: Int {
    booked(@bookings, beam, minute) <= capacity_of(@capacities, beam)
  }

  // The loads are exactly what the open flights hold, so no capacity leaks away.
  claim every beam: BeamId, minute: Int {
    @loads.of(beam, minute) == booked(@bookings, beam, minute)
  }

  claim every method { @capacities == old @capacities }

spec fn booked(bookings: Map<Text, Booking>, beam: BeamId, minute: Int) -> Int {
  bookings.values().sum(booking => booking.units(beam, minute))
}

fn capacity_of(capacities: [Capacity], beam: BeamId) -> Capacity { capacities.get(beam) else 0 }

pub fn Ledger.new(take capacities: List<Capacity>) -> Ledger { Ledger { capacities } }

pub fn Ledger.booking(self, flight: Str) -> Booking? { @bookings.get(flight) }

// Gives a flight an empty booking. Returns false if it's already open.
pub fn Ledger.open(edit self, flight: Str, least: Demand, start: Minute) -> Bool {
  claim never panics
  claim result == not (old @bookings).has(flight)
  claim if result { @bookings.get(flight) == Booking { least, start } }
  claim every other: Text {
    (result and other == flight) or @bookings.get(other) == (old @bookings).get(other)
  }

  if @bookings.has(flight) { return false }
  @bookings[flight] = Booking { least, start }
  true
}

// Whether the other flights leave enough of a beam for this one.
pub fn Ledger.has_room(self, flight: Str, beam: BeamId, minute: Int) -> Bool {
  claim result
    == (@bookings.get(flight) is some(own)
      and booked(@bookings, beam, minute) - own.units(beam, minute) + own.least
        <= capacity_of(@capacities, beam))

  own = @bookings.get(flight) else return false
  @loads.of(beam, minute) - own.units(beam, minute) + own.least <= capacity_of(@capacities, beam)
}

fn Ledger.fits(self, flight: Str, booking: Booking) -> Bool {
  claim result == every beam: BeamId, minute: Int {
    if booking.slot_at(minute).holds(beam) { @has_room(flight, beam, minute) }
  }

  every minute in booking.start..booking.end() {
    match booking.slot_at(minute) {
      :idle => true
      :on(beam) => @has_room(flight, beam, minute)
      :handover(from, to) => @has_room(flight, from, minute) and @has_room(flight, to, minute)
    }
  }
}

// Replaces the part of a flight's booking that isn't settled. Returns false, and changes nothing,
// if the flight isn't open or there's no room for the new slots.
pub fn Ledger.revise(edit self, flight: Str, now: Minute, rest: [Slot]) -> Bool {
  claim never panics
  claim if (old @bookings).get(flight) is some(was) {
    result == every beam: BeamId, minute: Int {
      if minute >= was.first_open(now) and was.revised(now, rest).slot_at(minute).holds(beam) {
        (old self).has_room(flight, beam, minute)
      }
    }
  }

  claim result or identical(self, old self)
  claim if result {
    (old @bookings).get(flight) is some(was) and @bookings.get(flight) == was.revised(now, rest)
  }

  claim every other: Text {
    other == flight or @bookings.get(other) == (old @bookings).get(other)
  }

  was = @bookings.get(flight) else return false
  revised = was.revised(now, rest)
  if not @fits(flight, revised) { return false }

  @loads.add(was, -was.least)
  @loads.add(revised, revised.least)
  @bookings[flight] = revised
  true
}

// Takes a flight out of the ledger, with all that it holds.
pub fn Ledger.close(edit self, flight: Str) {
  claim never panics
  claim not @bookings.has(flight)
  claim every other: Text {
    other == flight or @bookings.get(other) == (old @bookings).get(other)
  }

  was = @bookings.swap_remove(flight) else return
  @loads.add(was, -was.least)
}

// The units that are booked, by beam and minute. A load of 0 has no entry, so it takes no memory.
type Loads { units: Map<(BeamId, Int), Capacity> = Map() }

fn Loads.of(self, beam: BeamId, minute: Int) -> Capacity { @units.get((beam, minute)) else 0 }

fn Loads.add_at(edit self, beam: BeamId, minute: Int, change: Int) {
  proved require 0 <= @of(beam, minute) + change <= network.max_units
  claim every other: BeamId, when: Int {
    @of(other, when)
      == (old self).of(other, when) + if other == beam and when == minute { change } else { 0 }
  }

  load = @of(beam, minute) + change
  if load == 0 { @units.swap_remove((beam, minute)) } else { @units[(beam, minute)] = load }
}

// Adds `change` to the load wherever the booking holds a beam.
fn Loads.add(edit self, booking: Booking, change: Int) {
  proved require every beam: BeamId, minute: Int {
    if booking.slot_at(minute).holds(beam) { 0 <= @of(beam, minute) + change <= network.max_units }
  }

  claim every beam: BeamId, minute: Int {
    @of(beam, minute)
      == (old self).of(beam, minute) + if booking.slot_at(minute).holds(beam) { change } else { 0 }
  }

  for next in booking.start..booking.end() {
    invariant every beam: BeamId, minute: Int {
      @of(beam, minute)
        == (old self).of(beam, minute)
          + if minute < next and booking.slot_at(minute).holds(beam) { change } else { 0 }
    }

    match booking.slot_at(next) {
      :idle => {}
      :on(beam) => @add_at(beam, next, change)
      :handover(from, to) => {
        @add_at(from, next, change)
        if to != from { @add_at(to, next, change) }
      }
    }
  }
}
