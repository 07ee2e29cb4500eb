// Finds when a flight's passengers will be without service, and why.
import ./booking { Booking }
import ./minutes { Minute }
import ./network { BeamId, Network }
import ./route { Route }

pub type Cause =
  | no_coverage  // The flight isn't inside any beam.
  | no_capacity  // Every beam that it's inside is too full.
  | switching    // A beam has room, but the flight can't get onto it without a break.
  | left_beam    // The minute is settled, but the flight has strayed out of a beam that it holds.

// An unbroken run of minutes without service, which ends just before `until`.
pub data Outage { from: Int, until: Int, causes: List<Cause> }

pub spec fn includes(outages: [Outage], minute: Int) -> Bool {
  any outage in outages { outage.from <= minute < outage.until }
}

// Whether an outage in which the flight is ever inside a beam has a cause besides `no_coverage`.
pub spec fn Outage.admits_coverage(self, network: Network, route: Route) -> Bool {
  every minute in @from..@until {
    if is_covered(network, route, minute) {
      any cause in @causes { cause is not :no_coverage }
    }
  }
}

spec fn is_covered(network: Network, route: Route, minute: Int) -> Bool {
  any beam: BeamId { network.is_inside(beam, route, minute) }
}

// Whether the call has to be warned of a minute: it's in the flight and in the plan, it isn't over,
// and the flight holds no beam in it, or holds one that it isn't inside.
pub spec fn is_lost(
  network: Network,
  route: Route,
  booking: Booking,
  now: Minute,
  minute: Int,
) -> Bool {
  slot = booking.slot_at(minute)
  now <= minute
    and booking.start <= minute
    and route.first_minute() <= minute <= route.last_minute()
    and (slot is :idle or any beam: BeamId {
      slot.holds(beam) and not network.is_inside(beam, route, minute)
    })
}

fn has_service(network: Network, route: Route, booking: Booking, minute: Int) -> Bool {
  spec slot = booking.slot_at(minute)
  claim result
    == (slot is not :idle and every beam: BeamId {
      if slot.holds(beam) { network.is_inside(beam, route, minute) }
    })

  corners = route.corners(minute)
  match booking.slot_at(minute) {
    :idle => false
    :on(beam) => network.beams[beam].holds_all(corners)
    :handover(from, to) =>
      network.beams[from].holds_all(corners) and network.beams[to].holds_all(corners)
  }
}

// Returns the outages from the current minute until the flight arrives. `has_room` says whether a
// beam has room for the flight in a minute.
pub fn find(
  network: Network,
  route: Route,
  booking: Booking,
  now: Minute,
  has_room: fn(BeamId, Int) -> Bool,
) -> List<Outage> {
  // There's a warning for each minute to come that the flight has no service in, and for no other.
  claim every minute: Int {
    includes(result, minute) == is_lost(network, route, booking, now, minute)
  }

  claim every outage in result { outage.admits_coverage(network, route) }

  var outages = List<Outage>()
  first = max(now, max(booking.start, route.first_minute()))
  for minute in first..route.last_minute() + 1 {
    invariant every outage in outages { outage.from <= outage.until }
    invariant every outage in outages { outage.admits_coverage(network, route) }
    invariant every other: Int {
      includes(outages, other) == (other < minute and is_lost(network, route, booking, now, other))
    }

    if has_service(network, route, booking, minute) { continue }
    cause: Cause = if booking.slot_at(minute) is :idle {
      why_idle(network, route, minute, has_room)
    } else {
      :left_beam
    }

    add_minute(edit outages, minute, cause)
  }

  outages
}

fn why_idle(
  network: Network,
  route: Route,
  minute: Int,
  has_room: fn(BeamId, Int) -> Bool,
) -> Cause {
  claim (result is :no_coverage) == not is_covered(network, route, minute)

  covers = network.covers(route, minute)
  if covers.is_empty() { return :no_coverage }
  if covers.any(cover => has_room(cover.beam, minute)) { :switching } else { :no_capacity }
}

fn add_minute(edit outages: List<Outage>, minute: Int, cause: Cause) {
  proved require every outage in outages { outage.from <= outage.until }
  claim every outage in outages { outage.from <= outage.until }
  claim every other: Int {
    includes(outages, other) == (other == minute or includes(old outages, other))
  }

  if outages.last()?.until != minute {
    outages.push(Outage { from: minute, until: minute, causes: [] })
  }

  edit outage = outages[outages.size - 1]
  outage.until = minute + 1
  outage.causes.push_unique(cause)
}
