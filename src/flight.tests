// Flies three flights at random through crowded beams, and checks the rules in NOTES.md after every
// step. The checks read the slots and measure distances themselves.
import random
import ./earth { Point }
import ./fixtures { at, equator_beams, waypoint }
import ./ledger { Ledger }

const longitudes = [0.0, 5.0, 7.0, 12.0]
const capacity = 4

type Action = open | close | delay | divert | report | improve | wait

// What a flight was last told.
data Told { booking: Booking, route: Route, outages: List<Outage> }

fn Flight.told(self, network: Network) -> Told {
  Told { booking: @booking(), route: @course.expected, outages: @outages(network) }
}

fn any_waypoint(edit rng: random.Rng, minute: F64) -> Waypoint {
  waypoint(minute, rng.float() * 20.0 - 4.0, rng.float() * 8.0 - 4.0)
}

fn any_waypoints(edit rng: random.Rng, now: F64) -> List<Waypoint> {
  var minute = now + rng.float() * 8.0 - 5.0, waypoints = List<Waypoint>()
  for _ in 0..2 + rng.below(2) {
    waypoints.push(any_waypoint(edit rng, minute))
    minute += 0.1 + rng.float() * 20.0
  }

  waypoints
}

fn slot_of(booking: Booking, minute: Int) -> Slot {
  booking.slots.get(minute - booking.start) else :idle
}

fn beams_of(slot: Slot) -> List<u16> {
  match slot {
    :idle => []
    :on(beam) => [beam]
    :handover(from, to) => [from, to]
  }
}

fn is_inside(route: Route, minute: Int, slot: Slot) -> Bool {
  var places = List.filled_by(5, i => route.position(at(F64(minute) + F64(i) / 4.0)))
  for turn in route.waypoints {
    if at(F64(minute)) <= turn.time <= at(F64(minute + 1)) { places.push(turn.point) }
  }

  beams_of(slot)
    .all(beam => places.all(place => place.km_to(Point.at(0.0, longitudes[beam])) <= 500.0))
}

fn expect_not_overbooked(bookings: [Booking]) {
  var loads = Map<(u16, Int), Int>()
  for booking in bookings {
    for i, slot in booking.slots {
      for beam in beams_of(slot) {
        loads.get_or_insert((beam, booking.start + i), 0) += booking.demand
      }
    }
  }

  expect loads.values().all(load => load <= capacity)
}

// Each handover lasts two minutes and leaves the beam that the flight was on. There's no other way
// to change beams but a gap.
fn expect_flyable(slots: [Slot]) {
  var on: u16? = none
  for run in slots.chunks_by(slot => slot) {
    match run[0] {
      :idle => on = none
      :on(beam) => {
        expect on is none or on == beam
        on = beam
      }
      :handover(from, to) => {
        expect on == from and from != to and run.size == 2
        on = to
      }
    }
  }
}

fn expect_fair_revision(before: Booking, after: Told, now: Int) {
  var last_settled = now
  if slot_of(before, now) is :handover(_, _) and slot_of(before, now + 1) == slot_of(before, now) {
    last_settled += 1
  }

  for minute in before.start - 1..last_settled + 1 {
    expect slot_of(after.booking, minute) == slot_of(before, minute)
  }

  for minute in last_settled + 1..after.booking.end() {
    expect is_inside(after.route, minute, slot_of(after.booking, minute))
  }
}

fn expect_true_warnings(told: Told, now: Int) {
  for minute in max(now, told.booking.start)..now + 90 {
    slot = slot_of(told.booking, minute)
    is_flying =
      told.route.departure() < at(F64(minute + 1)) and at(F64(minute)) < told.route.arrival()
    is_lost = is_flying and (slot is :idle or not is_inside(told.route, minute, slot))
    expect told.outages.any(outage => outage.from <= minute < outage.until) == is_lost
  }
}

fn fly_at_random(network: Network, seed: Int) {
  var rng = random.new(u64(seed)), now = 100.0, flights: List<Flight?> = [none, none, none]
  for _ in 0..60 {
    who = rng.below(3)
    before = flights.map(flight => flight?.booking())
    match rng.choice(Action.all) else panic("no actions") {
      :open => if flights[who] is none {
        route = Route.new(any_waypoints(edit rng, now))
        flights[who] = Flight.open(network, "{who}", 1 + rng.below(capacity), route, at(now))
      }
      :close => if rng.below(3) == 0 { flights[who] = none }
      :wait => now += rng.float() * 6.0
      :improve => if edit flights[who] is some(flight) { _ = flight.improve(network, at(now)) }
      :delay => tell(edit flights[who], network, :delay(1m * (1 + rng.below(5))), now)
      :divert => tell(edit flights[who], network, :diversion(any_waypoints(edit rng, now)), now)
      :report => tell(edit flights[who], network, :position(any_waypoint(edit rng, now)), now)
    }

    expect_not_overbooked(flights.filter_map(flight => flight?.booking()))
    for other, flight in flights { expect other == who or flight?.booking() == before[other] }
    if flights[who] is some(flight) {
      told = flight.told(network)
      expect_flyable(told.booking.slots)
      expect_true_warnings(told, flight.minute())
      was = before[who] else Booking { ..told.booking, slots: [] }
      expect_fair_revision(was, told, minutes.containing(at(now)))
    }
  }
}

fn tell(edit flight: Flight?, network: Network, news: News, now: F64) {
  if edit flight is some(open) { open.revise(network, news, at(now)) }
}

test "the rules hold through random flights, and afterward all capacity is free"
    with Bookings = Ledger.new(List.filled(4, capacity)) {
  network = equator_beams(longitudes, capacity)
  for seed in 0..150 { fly_at_random(network, seed) }

  expect Bookings.open("last", capacity, 0)
  expect every beam in 0..4 {
    every minute in 0..500 { Bookings.has_room("last", u16(beam), minute) }
  }
}
