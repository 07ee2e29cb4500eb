// Finds when a flight's passengers will be without service, and why.
import ./booking { Booking }
import ./minutes { Minute }
import ./network { BeamId, Network }
import ./route { Route }

pub type Cause =
  | no_coverage  // The flight isn't inside any beam.
  | no_capacity  // Every beam that it's inside is too full.
  | switching    // A beam has room, but the flight can't get onto it without a break.
  | left_beam    // The minute is settled, but the flight has strayed out of a beam that it holds.

// An unbroken run of minutes without service, which ends just before `until`.
pub data Outage { from: Int, until: Int, causes: List<Cause> }

// Returns the outages from the current minute until the flight arrives. `has_room` says whether a
// beam has room for the flight in a minute.
pub fn find(
  network: Network,
  route: Route,
  booking: Booking,
  now: Minute,
  has_room: fn(BeamId, Int) -> Bool,
) -> List<Outage> {
  var outages = List<Outage>()
  for minute in max(now, max(booking.start, route.first_minute()))..route.last_minute() + 1 {
    cause = cause_in(network, route, booking, minute, has_room) else continue
    add_minute(edit outages, minute, cause)
  }

  outages
}

// Returns none if the flight has service in this minute.
fn cause_in(
  network: Network,
  route: Route,
  booking: Booking,
  minute: Int,
  has_room: fn(BeamId, Int) -> Bool,
) -> Cause? {
  corners = route.corners(minute)
  is_inside_held = match booking.slot_at(minute) {
    :idle => return why_idle(network, route, minute, has_room)
    :on(beam) => network.beams[beam].holds_all(corners)
    :handover(from, to) =>
      network.beams[from].holds_all(corners) and network.beams[to].holds_all(corners)
  }

  if is_inside_held { none } else { :left_beam }
}

fn why_idle(
  network: Network,
  route: Route,
  minute: Int,
  has_room: fn(BeamId, Int) -> Bool,
) -> Cause {
  covers = network.covers(route, minute)
  if covers.is_empty() { return :no_coverage }
  if covers.any(cover => has_room(cover.beam, minute)) { :switching } else { :no_capacity }
}

fn add_minute(edit outages: List<Outage>, minute: Int, cause: Cause) {
  if outages.last()?.until != minute {
    outages.push(Outage { from: minute, until: minute, causes: [] })
  }

  edit outage = outages[outages.size - 1]
  outage.until = minute + 1
  outage.causes.push_unique(cause)
}
