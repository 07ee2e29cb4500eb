// Sets of beams and minutes, in which the ledger notes what has to be shared again.
import ./booking { Booking, Slot }
import ./minutes { Minute }
import ./network { BeamId }

// One beam in one minute. Each is booked and shared apart from all the others.
pub type BeamMinute = (BeamId, Int)

pub spec fn has_minute(pairs: Set<BeamMinute>, minute: Int) -> Bool {
  any beam: BeamId { pairs.has((beam, minute)) }
}

// Returns those of `pairs` that a booking holds, in its minutes before `end`.
pub fn held_among(pairs: Set<BeamMinute>, booking: Booking, end: Int) -> Set<BeamMinute> {
  claim never panics
  claim every beam: BeamId, minute: Int {
    result.has((beam, minute))
      == (pairs.has((beam, minute)) and minute < end and booking.slot_at(minute).holds(beam))
  }

  var held = Set<BeamMinute>()
  for next in booking.start..min(booking.end(), end) {
    invariant every beam: BeamId, minute: Int {
      held.has((beam, minute)) == (minute < next and booking.slot_at(minute).holds(beam))
    }

    add_held(edit held, booking.slot_at(next), next)
  }

  held.retain_all(pairs)
  held
}

// `Set.remove_all` would visit all of `pairs`, which may be millions.
pub fn remove_each(edit pairs: Set<BeamMinute>, removed: Set<BeamMinute>) {
  claim never panics
  claim every pair: BeamMinute {
    pairs.has(pair) == ((old pairs).has(pair) and not removed.has(pair))
  }

  for pair in removed { pairs.swap_remove(pair) }
}

// Adds each beam and minute after `now` that two bookings of a flight use differently.
pub fn add_changes(edit changed: Set<BeamMinute>, was: Booking, revised: Booking, now: Minute) {
  claim never panics
  claim every beam: BeamId, minute: Int {
    changed.has((beam, minute))
      == ((old changed).has((beam, minute))
        or (minute > now and was.differs_on(revised, beam, minute)))
  }

  for next in max(now + 1, min(was.start, revised.start))..max(was.end(), revised.end()) {
    invariant every beam: BeamId, minute: Int {
      changed.has((beam, minute))
        == ((old changed).has((beam, minute))
          or (now < minute < next and was.differs_on(revised, beam, minute)))
    }

    if was.slot_at(next) == revised.slot_at(next) { continue }
    add_held(edit changed, was.slot_at(next), next)
    add_held(edit changed, revised.slot_at(next), next)
  }
}

fn add_held(edit pairs: Set<BeamMinute>, slot: Slot, minute: Int) {
  claim every beam: BeamId, when: Int {
    pairs.has((beam, when))
      == ((old pairs).has((beam, when)) or (when == minute and slot.holds(beam)))
  }

  match slot {
    :idle => {}
    :on(beam) => pairs.add((beam, minute))
    :handover(from, to) => pairs.extend([(from, minute), (to, minute)])
  }
}
