// One flight, for as long as its call lasts. Nothing here waits, so no other call can book anything
// between the making of a plan and its entry in the ledger.
import ./booking { Booking, Demand, Slot }
import ./ledger { Bookings }
import ./minutes { Minute }
import ./network { Cover, Network }
import ./outages { Outage }
import ./planner
import ./route { Route }

// A flight has to arrive within this time of its call's opening, which bounds its booking.
pub const horizon = 72h

pub type Rejection = in_use | too_far_ahead

// However a call ends, even in a panic, its Flight is dropped, and that frees its capacity.
pub unique type Flight { name: Text, route: Route, now: Moment } cleanup Bookings.close(name)

pub fn Flight.open(
  network: Network,
  name: Str,
  demand: Demand,
  take route: Route,
  now: Moment,
) -> Flight {
  if route.arrival() > now + horizon { fail Rejection.too_far_ahead }
  if not Bookings.open(name, demand, minutes.containing(now) + 1) { fail Rejection.in_use }
  flight = Flight { name, route, now }
  flight.replan(network)
  flight
}

pub fn Flight.booking(self) -> Booking {
  Bookings.booking(@name) else panic("a Flight is in the ledger")
}

pub fn Flight.outages(self, network: Network) -> List<Outage> {
  outages.find(
    network,
    @route,
    @booking(),
    @minute(),
    (beam, minute) => Bookings.has_room(@name, beam, minute),
  )
}

fn Flight.minute(self) -> Minute { minutes.containing(@now) }

fn Flight.replan(self, network: Network) {
  if not Bookings.revise(@name, @minute(), @best_rest(network)) { panic("a plan has to fit") }
}

// Returns the best slots for the minutes that aren't settled.
fn Flight.best_rest(self, network: Network) -> List<Slot> {
  booking = @booking()
  first = booking.first_open(@minute())
  var choices = List<List<Cover>>()
  for minute in first..@route.last_minute() + 1 { choices.push(@choices_in(network, minute)) }
  planner.plan(booking.slot_at(first - 1).ends_on(), choices, network.handover_minutes)
}

// Returns the beams that the flight is inside for a whole minute, and that have room for it.
fn Flight.choices_in(self, network: Network, minute: Int) -> List<Cover> {
  if minute < @route.first_minute() { return [] }
  network.covers(@route, minute).filter(cover => Bookings.has_room(@name, cover.beam, minute))
}
