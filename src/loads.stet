// A beam's *load* in a minute is the sum of the leasts that are booked on it.
import ./beam_minutes { BeamMinute }
import ./booking { Booking }
import ./network { BeamId, Capacity }

// A load of 0 has no entry, so it takes no memory.
pub type Loads { pub readonly leasts: Map<BeamMinute, Capacity> }

pub fn Loads.new() -> Loads { Loads { leasts: Map() } }

pub fn Loads.of(self, beam: BeamId, minute: Int) -> Capacity { @leasts.get((beam, minute)) else 0 }

fn Loads.add_at(edit self, beam: BeamId, minute: Int, change: Int) {
  proved require 0 <= @of(beam, minute) + change <= network.max_units
  claim every other: BeamId, when: Int {
    @of(other, when)
      == (old self).of(other, when) + if other == beam and when == minute { change } else { 0 }
  }

  load = @of(beam, minute) + change
  if load == 0 { @leasts.swap_remove((beam, minute)) } else { @leasts[(beam, minute)] = load }
}

// Adds what a booking holds to the loads, or takes it away if `sign` is -1.
pub fn Loads.add(edit self, booking: Booking, sign: Int) {
  proved require sign == 1 or sign == -1
  proved require every beam: BeamId, minute: Int {
    0 <= @of(beam, minute) + sign * booking.least_on(beam, minute) <= network.max_units
  }

  claim every beam: BeamId, minute: Int {
    @of(beam, minute) == (old self).of(beam, minute) + sign * booking.least_on(beam, minute)
  }

  for next in booking.start..booking.end() {
    invariant every beam: BeamId, minute: Int {
      @of(beam, minute)
        == (old self).of(beam, minute)
          + if minute < next { sign * booking.least_on(beam, minute) } else { 0 }
    }

    change = sign * booking.ask_at(next).least
    match booking.slot_at(next) {
      :idle => {}
      :on(beam) => @add_at(beam, next, change)
      :handover(from, to) => {
        @add_at(from, next, change)
        if to != from { @add_at(to, next, change) }
      }
    }
  }
}
