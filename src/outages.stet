// Finds when a flight's passengers will be without service, and why.
import ./booking { Booking }
import ./minutes { Minute }
import ./network { BeamId, Network }
import ./route { Route }

pub type Cause =
  | no_coverage  // The flight isn't inside any beam.
  | no_capacity  // Every beam that it's inside is too full.
  | switching    // A beam has room, but the flight can't get onto it without a break.
  | left_beam    // The minute is settled, but the flight has strayed out of a beam that it holds.

// An unbroken run of minutes without service, which ends just before `until`.
pub data Outage { from: Int, until: Int, causes: List<Cause> }

spec fn includes(outages: [Outage], minute: Int) -> Bool {
  any outage in outages { outage.from <= minute < outage.until }
}

// A flight has service in a minute if it holds a beam, and is inside each beam that it holds.
fn has_service(network: Network, route: Route, booking: Booking, minute: Int) -> Bool {
  corners = route.corners(minute)
  match booking.slot_at(minute) {
    :idle => false
    :on(beam) => network.beams[beam].holds_all(corners)
    :handover(from, to) =>
      network.beams[from].holds_all(corners) and network.beams[to].holds_all(corners)
  }
}

// Returns the outages from the current minute until the flight arrives. `has_room` says whether a
// beam has room for the flight in a minute.
pub fn find(
  network: Network,
  route: Route,
  booking: Booking,
  now: Minute,
  has_room: fn(BeamId, Int) -> Bool,
) -> List<Outage> {
  // There's a warning for each minute to come that the flight has no service in, and for no other.
  claim every minute: Int {
    includes(result, minute)
      == (now <= minute
        and booking.start <= minute
        and route.first_minute() <= minute <= route.last_minute()
        and not has_service(network, route, booking, minute))
  }

  var outages = List<Outage>()
  first = max(now, max(booking.start, route.first_minute()))
  for minute in first..route.last_minute() + 1 {
    invariant every outage in outages { outage.from <= outage.until }

    if has_service(network, route, booking, minute) { continue }
    cause: Cause = if booking.slot_at(minute) is :idle {
      why_idle(network, route, minute, has_room)
    } else {
      :left_beam
    }

    add_minute(edit outages, minute, cause)
  }

  outages
}

fn why_idle(
  network: Network,
  route: Route,
  minute: Int,
  has_room: fn(BeamId, Int) -> Bool,
) -> Cause {
  covers = network.covers(route, minute)
  if covers.is_empty() { return :no_coverage }
  if covers.any(cover => has_room(cover.beam, minute)) { :switching } else { :no_capacity }
}

fn add_minute(edit outages: List<Outage>, minute: Int, cause: Cause) {
  proved require every outage in outages { outage.from <= outage.until }
  claim every outage in outages { outage.from <= outage.until }
  claim every other: Int {
    includes(outages, other) == (other == minute or includes(old outages, other))
  }

  if outages.last()?.until != minute {
    outages.push(Outage { from: minute, until: minute, causes: [] })
  }

  edit outage = outages[outages.size - 1]
  outage.until = minute + 1
  outage.causes.push_unique(cause)
}
