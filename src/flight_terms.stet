// The terms that flight.stet's claims use. A claim can't read the shared ledger, so these speak of
// the calls that were made to it. ledger.stet proves what each of those calls does.
part of flight

// Whether the ledger took the flight's latest plan, and so was left with a booking that holds only
// beams that the flight is inside, in every minute that isn't settled.
spec fn Flight.is_booked_inside(self, network: Network) -> Bool {
  last Bookings.booking(@name) returned some(was)
    and last Bookings.revise(@name, @minute(), rest) returned true
    and if was.revised(@minute(), rest) returns left {
      every minute: Int, beam: BeamId {
        if minute >= was.first_open(@minute()) and left.slot_at(minute).holds(beam) {
          network.is_inside(beam, @course.expected, minute)
        }
      }
    }
}

// Whether the ledger took the flight's latest plan, and it's the best for the minutes that aren't
// settled.
spec fn Flight.is_booked_best(self, network: Network) -> Bool {
  last Bookings.booking(@name) returned some(was)
    and last Bookings.revise(@name, @minute(), rest) returned true
    and @is_best_rest(network, was, rest)
}

// Whether no plan could win back a minute that the ledger's booking loses.
spec fn Flight.has_nothing_to_win(self, network: Network) -> Bool {
  last Bookings.booking(@name) returned some(was) and every other: List<Slot> {
    if @is_possible_rest(network, was, other) {
      held_in(other) <= held_in(was.slots_from(was.first_open(@minute())))
    }
  }
}

spec fn Flight.is_best_rest(self, network: Network, was: Booking, rest: [Slot]) -> Bool {
  on = was.slot_at(was.first_open(@minute()) - 1).ends_on()
  @can_fly(network, was, rest) and every other: List<Slot> {
    if @is_possible_rest(network, was, other) { planner.is_as_good(on, rest, other) }
  }
}

spec fn Flight.is_possible_rest(self, network: Network, was: Booking, rest: [Slot]) -> Bool {
  @can_fly(network, was, rest) and @may_hold_all(network, was.first_open(@minute()), rest)
}

// Whether `rest` carries on from what's settled to the flight's arrival.
spec fn Flight.can_fly(self, network: Network, was: Booking, rest: [Slot]) -> Bool {
  first = was.first_open(@minute())
  rest.size == max(@course.expected.last_minute() + 1 - first, 0)
    and planner.is_flyable(was.slot_at(first - 1).ends_on(), rest, network.handover_minutes)
}

spec fn Flight.may_hold_all(self, network: Network, first: Int, slots: [Slot]) -> Bool {
  every i, slot in slots {
    every beam: BeamId {
      if slot.holds(beam) { @may_hold(network, beam, first + i) }
    }
  }
}

// A beam that the flight is inside counts as free unless the ledger has said that it's too full.
spec fn Flight.may_hold(self, network: Network, beam: BeamId, minute: Int) -> Bool {
  minute >= @course.expected.first_minute()
    and network.is_inside(beam, @course.expected, minute)
    and Bookings.has_room(@name, beam, minute) never returned false
}

pub spec fn Flight.loses(self, network: Network, booking: Booking, minute: Int) -> Bool {
  outages.is_lost(network, @course.expected, booking, @minute(), minute)
}
