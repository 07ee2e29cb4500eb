// Tests flights against a real ledger, mostly on random routes and news, with no calls or messages.
// The checks read the slots and measure distances themselves.
import random
import ./earth { Point }
import ./fixtures { at, equator_beams, exactly, waypoint }
import ./ledger { Ledger }

const longitudes = [0.0, 5.0, 7.0, 12.0]
const capacity = 4

type Action = open | close | delay | divert | report | change_ask | improve | wait

// What a flight was last told.
data Told { booking: Booking, route: Route, outages: List<Outage> }

fn Flight.told(self, network: Network) -> Told {
  Told { booking: @booking(), route: @course.expected, outages: @outages(network, @booking()) }
}

fn any_waypoint(edit rng: random.Rng, minute: F64) -> Waypoint {
  waypoint(minute, rng.float() * 20.0 - 4.0, rng.float() * 8.0 - 4.0)
}

fn any_waypoints(edit rng: random.Rng, now: F64) -> List<Waypoint> {
  var minute = now + rng.float() * 8.0 - 5.0, waypoints = List<Waypoint>()
  for _ in 0..2 + rng.below(2) {
    waypoints.push(any_waypoint(edit rng, minute))
    minute += 0.1 + rng.float() * 20.0
  }

  waypoints
}

fn slot_of(booking: Booking, minute: Int) -> Slot {
  booking.slots.get(minute - booking.start) else :idle
}

fn least_of(booking: Booking, minute: Int) -> Int {
  (booking.earlier_asks.get(minute - booking.start) else booking.ask).least
}

fn beams_of(slot: Slot) -> List<u16> {
  match slot {
    :idle => []
    :on(beam) => [beam]
    :handover(from, to) => [from, to]
  }
}

fn is_inside(route: Route, minute: Int, slot: Slot) -> Bool {
  var places = List.filled_by(5, i => route.position(at(F64(minute) + F64(i) / 4.0)))
  for turn in route.waypoints {
    if at(F64(minute)) <= turn.time <= at(F64(minute + 1)) { places.push(turn.point) }
  }

  beams_of(slot)
    .all(beam => places.all(place => place.km_to(Point.at(0.0, longitudes[beam])) <= 500.0))
}

fn expect_not_overbooked(bookings: [Booking]) {
  var loads = Map<(u16, Int), Int>()
  for booking in bookings {
    for i, slot in booking.slots {
      for beam in beams_of(slot) {
        loads.get_or_insert((beam, booking.start + i), 0) += least_of(booking, booking.start + i)
      }
    }
  }

  expect loads.values().all(load => load <= capacity)
}

// Each handover lasts `length` minutes and leaves the beam that the flight was on. There's no other
// way to change beams but a gap.
fn expect_flyable(slots: [Slot], length: Int) {
  var on: u16? = none
  for run in slots.chunks_by(slot => slot) {
    match run[0] {
      :idle => on = none
      :on(beam) => {
        expect on is none or on == beam
        on = beam
      }
      :handover(from, to) => {
        expect on == from and from != to and run.size == length
        on = to
      }
    }
  }
}

fn last_settled_in(booking: Booking, now: Int) -> Int {
  current = slot_of(booking, now)
  var last = now
  while current is :handover(_, _) and slot_of(booking, last + 1) == current { last += 1 }
  last
}

fn expect_fair_revision(before: Booking, after: Told, now: Int) {
  last_settled = last_settled_in(before, now)
  for minute in before.start - 1..last_settled + 1 {
    expect slot_of(after.booking, minute) == slot_of(before, minute)
    expect minute < before.start or least_of(after.booking, minute) == least_of(before, minute)
  }

  for minute in last_settled + 1..after.booking.end() {
    expect is_inside(after.route, minute, slot_of(after.booking, minute))
  }
}

fn is_flying(route: Route, minute: Int) -> Bool {
  route.start_time() < at(F64(minute + 1)) and at(F64(minute)) < route.arrival()
}

fn beams_over(route: Route, minute: Int) -> List<u16> {
  [u16(0), 1, 2, 3].filter(beam => is_flying(route, minute) and is_inside(route, minute, :on(beam)))
}

// The beams that a flight is inside, and that the other flights leave enough of.
fn usable_beams(told: Told, others: [Booking], minute: Int) -> List<u16> {
  beams_over(told.route, minute).filter(beam => {
    load = others.sum(other => if beams_of(slot_of(other, minute)).has(beam) {
      least_of(other, minute)
    } else {
      0
    })

    load + least_of(told.booking, minute) <= capacity
  })
}

// Returns none if the flight has service in that minute, or doesn't need it.
fn cause_in(told: Told, others: [Booking], minute: Int) -> outages.Cause? {
  slot = slot_of(told.booking, minute)
  if not is_flying(told.route, minute) { return none }
  if slot is not :idle {
    return if is_inside(told.route, minute, slot) { none } else { :left_beam }
  }

  if beams_over(told.route, minute).is_empty() { return :no_coverage }
  if usable_beams(told, others, minute).is_empty() { :no_capacity } else { :switching }
}

fn expect_true_warnings(told: Told, others: [Booking], now: Int) {
  var expected = List<Outage>()
  for minute in max(now, told.booking.start)..minutes.containing(told.route.arrival()) + 1 {
    cause = cause_in(told, others, minute) else continue
    var outage = Outage { from: minute, until: minute, causes: [] }
    if expected.last()?.until == minute { outage = expected.pop() else panic("there's a last") }
    outage.until += 1
    outage.causes.push_unique(cause)
    expected.push(outage)
  }

  expect told.outages == expected
}

// The minutes without a beam, and then the handovers and connections after a gap.
type Score = (Int, Int)

// The model of the best plan. It tries every move from every beam, working back from the last
// minute. Each item of `usable` is one minute's beams.
fn best_score(start: u16?, usable: [List<u16>], length: Int) -> Score {
  states: List<u16?> = [none, 0, 1, 2, 3]
  var best = Map.of(states, on => ((usable.size, on), (0, 0)))
  for minute in reverse 0..usable.size {
    for on in states {
      (lost, joins) = best[(minute + 1, none)]
      var scores: List<Score> = [(lost + 1, joins)]
      for beam in usable[minute] {
        from = on else beam
        end = minute + if from == beam { 1 } else { length }
        if end <= usable.size and usable[minute..end].all(all => all.has(from) and all.has(beam)) {
          rest = best[(end, beam)]
          scores.push((rest.0, rest.1 + if on == beam { 0 } else { 1 }))
        }
      }

      best[(minute, on)] = scores.min() else panic("a flight can always go without")
    }
  }

  best[(0, start)]
}

// Returns the score of the minutes that aren't settled, and the best that the other flights allow.
fn scores_of(told: Told, others: [Booking], now: Int, length: Int) -> (Score, Score) {
  first = last_settled_in(told.booking, now) + 1
  start = beams_of(slot_of(told.booking, first - 1)).last()
  var lost = 0, joins = 0, on: u16? = start, usable = List<List<u16>>()
  for minute in first..max(told.booking.end(), minutes.containing(told.route.arrival()) + 1) {
    next = beams_of(slot_of(told.booking, minute)).last()
    if next is none { lost += 1 } else if next != on { joins += 1 }
    on = next
    usable.push(usable_beams(told, others, minute))
  }

  ((lost, joins), best_score(start, usable, length))
}

// Flies three flights at random through crowded beams, and checks the rules in NOTES.md after every
// step.
fn fly_at_random(network: Network, seed: Int) {
  var rng = random.new(u64(seed)), now = 100.0, flights: List<Flight?> = [none, none, none]
  for _ in 0..70 {
    who = rng.below(3)
    before = flights.map(flight => flight?.booking())
    others = (before[..who] + before[who + 1..]).filter_map(booking => booking)
    var is_replanned = false
    action = rng.choice(Action.all) else panic("no actions")
    match action {
      :open => if flights[who] is none {
        route = Route.new(any_waypoints(edit rng, now))
        flights[who] =
          Flight.open(network, "{who}", exactly(1 + rng.below(capacity)), route, at(now))
        is_replanned = true
      }
      :close => if rng.below(3) == 0 { flights[who] = none }
      :wait => now += rng.float() * 6.0
      :improve => if edit flights[who] is some(flight) {
        is_replanned = improve(edit flight, network, others, now)
      }
      :change_ask => if edit flights[who] is some(flight) {
        change_least(edit flight, network, 1 + rng.below(capacity), now)
        is_replanned = true
      }
      :delay | :divert | :report => if edit flights[who] is some(flight) {
        flight.revise(network, any_news(edit rng, action, now), at(now))
        is_replanned = true
      }
    }

    expect_not_overbooked(flights.filter_map(flight => flight?.booking()))
    for other, flight in flights { expect other == who or flight?.booking() == before[other] }
    if flights[who] is some(flight) {
      told = flight.told(network)
      expect_flyable(told.booking.slots, network.handover_minutes)
      expect_true_warnings(told, others, flight.minute())
      was = before[who] else Booking { ..told.booking, slots: [] }
      expect_fair_revision(was, told, minutes.containing(at(now)))
      if is_replanned {
        (score, best) =
          scores_of(told, others, minutes.containing(at(now)), network.handover_minutes)
        expect score == best
      }
    }
  }
}

fn any_news(edit rng: random.Rng, action: Action, now: F64) -> News {
  match action {
    :delay => :delay(1m * (1 + rng.below(5)))
    :divert => :diversion(any_waypoints(edit rng, now))
    else => :position(any_waypoint(edit rng, now))
  }
}

fn change_least(edit flight: Flight, network: Network, least: Int, now: F64) {
  flight.keep_time(at(now))
  (was, course, stale_before) = (flight.told(network), copy flight.course, flight.stale_before)
  flight.change_ask(network, exactly(least), at(now))
  expect flight.course == course and flight.stale_before == stale_before

  told = flight.told(network)
  for minute in last_settled_in(was.booking, flight.minute()) + 1..told.booking.end() {
    expect least_of(told.booking, minute) == least
  }

  // A least that's no larger costs no service.
  expect least > was.booking.ask.least or told.lost_minutes() <= was.lost_minutes()
}

fn Told.lost_minutes(self) -> Int { @outages.sum(outage => outage.until - outage.from) }

// A silent flight's plan changes exactly when it can win back a minute.
fn improve(edit flight: Flight, network: Network, others: [Booking], now: F64) -> Bool {
  was = flight.told(network)
  ((lost, _), (fewest_lost, _)) =
    scores_of(was, others, minutes.containing(at(now)), network.handover_minutes)
  is_changed = flight.improve(network, at(now))
  expect is_changed == (fewest_lost < lost)
  expect is_changed or flight.booking() == was.booking
  is_changed
}

test "the rules hold through random flights, and afterward all capacity is free"
    with Bookings = Ledger.new(List.filled(4, capacity)) {
  (handover_minutes, seeds) = each((2, 150), (1, 50), (4, 50))
  network = equator_beams(longitudes, capacity, handover_minutes)
  for seed in 0..seeds { fly_at_random(network, seed) }

  expect Bookings.open("last", exactly(capacity), 0)
  expect every beam in 0..4 {
    every minute in 0..500 { Bookings.has_room("last", u16(beam), minute) }
  }
}

test "a position that's been overtaken by other news changes nothing, and a fresh one is taken"
    with Bookings = Ledger.new(List.filled(4, capacity)) {
  network = equator_beams(longitudes, capacity)
  var rng = random.new(1), overtaken = 0
  for _ in 0..30 {
    var now = 100.0, newest = 0.0
    var flight =
      Flight.open(network, "late", exactly(1), Route.new(any_waypoints(edit rng, now)), at(now))
    for _ in 0..20 {
      now += rng.float() * 3.0
      action = rng.choice([Action.delay, :divert, :report, :report]) else panic("no actions")
      made = now - if action is :report { rng.float() * 6.0 } else { 0.0 }
      was = flight.told(network)
      var is_taken = true
      flight.revise(network, any_news(edit rng, action, made), at(now)) catch _ { is_taken = false }

      // The caller's clock may be a minute out.
      if made < newest - 1.0 {
        expect flight.course.expected == was.route and flight.booking() == was.booking
        overtaken += 1
      }

      expect is_taken or made < newest
      newest = max(newest, made)
    }
  }

  expect overtaken > 50
}

// Whether a minute is booked or warned of.
fn Told.accounts_for(self, minute: Int) -> Bool {
  slot_of(@booking, minute) is not :idle
    or @outages.any(outage => outage.from <= minute < outage.until)
}

// Some of these routes have a hold or a stopover, and some return to where they began.
fn any_waypoints_with_revisits(edit rng: random.Rng, now: F64) -> List<Waypoint> {
  var waypoints = any_waypoints(edit rng, now + 5.0)
  for _ in 0..rng.below(3) {
    last = waypoints[waypoints.size - 1]
    point = if rng.below(2) == 0 { last.point } else { waypoints[0].point }
    waypoints.push(Waypoint { time: last.time + 1m * (1 + rng.below(20)), point })
  }

  waypoints
}

test "no position ends a flight's service and warnings before its last delay in the air said"
    with Bookings = Ledger.new(List.filled(4, capacity)) {
  network = equator_beams(longitudes, capacity)
  var rng = random.new(1), checked = 0
  for _ in 0..100 {
    var now = 100.0
    var waypoints = any_waypoints_with_revisits(edit rng, now)
    var promised: Moment? = none
    var flight = Flight.open(network, "held", exactly(1), Route.new(copy waypoints), at(now))
    for _ in 0..20 {
      now += rng.float() * 3.0
      was = flight.told(network).route
      match rng.below(8) {
        0 => {
          waypoints = any_waypoints_with_revisits(edit rng, now)
          flight.revise(network, :diversion(copy waypoints), at(now))
          promised = none
        }
        1 | 2 => {
          delay = 1m * (1 + rng.below(30))
          flight.revise(network, :delay(delay), at(now))
          if was.start_time() <= at(now) { promised = was.arrival() + delay }
        }
        else => {
          // It's at one of its waypoints, where it's expected, or anywhere at all.
          points = waypoints.map(stop => stop.point)
            + [was.position(at(now)), any_waypoint(edit rng, now).point]
          point = rng.choice(points) else panic("no places")
          flight.revise(network, :position(Waypoint { time: at(now), point }), at(now))
        }
      }

      arrival = promised else continue
      told = flight.told(network)
      for minute in flight.minute() + 1..minutes.containing(arrival - 1us) + 1 {
        expect told.accounts_for(minute)
        checked += 1
      }
    }
  }

  expect checked > 10_000
}

test "a route is taken exactly if it ended no more than an hour ago, however long ago it began"
    with Bookings = Ledger.new(List.filled(4, capacity)) {
  network = equator_beams(longitudes, capacity)
  now = at(100.0)
  age = each(-30m, 0s, 59m, 1h, 1h + 1us, 1h + 1s, 24h, 24h * 365)
  end = Waypoint { ..waypoint(0.0, 9.0), time: now - age }
  waypoints = [Waypoint { ..waypoint(0.0, 0.0), time: end.time - each(1s, 1h, 100h) }, end]

  var is_opened = true
  _ = Flight.open(network, "new", exactly(1), Route.new(copy waypoints), now) catch _ {
    is_opened = false
  }

  expect is_opened == (age <= 1h)

  // This flight is in the air, or has yet to leave. Its call's time outlasts a clock that's set
  // back.
  route = Route.new([waypoint(each(90.0, 110.0), 0.0), waypoint(150.0, 9.0)])
  var flight = Flight.open(network, "diverted", exactly(1), route, now), is_diverted = true
  was = flight.told(network)
  flight.revise(network, :diversion(copy waypoints), now - each(0s, 2h)) catch _ {
    is_diverted = false
  }

  expect is_diverted == (age <= 1h)
  expect is_diverted or flight.told(network) == was
}

// Places and times at the edges of what the protocol accepts. The minutes reach from the year 0 to
// the year 9999, and the places include the poles, the date line, and opposite sides of the Earth.
const odd_places = [
  (0.0, 0.0),
  (1e-13, 0.0),
  (4.4966, 0.0),
  (180.0, 0.0),
  (-180.0, 1e-9),
  (179.8, 0.0),
  (0.0, 90.0),
  (77.0, 90.0),
  (0.0, -90.0),
]

const odd_offsets = [
  -1_036_120_000.0, -61.0, -60.0, -0.5, 0.0, 0.0001, 1.0, 30.0, 90.0, 4320.0, 4_223_370_000.0,
]

fn odd_waypoint(edit rng: random.Rng, now: F64) -> Waypoint {
  (longitude, latitude) = rng.choice(odd_places) else panic("no places")
  waypoint(now + (rng.choice(odd_offsets) else panic("no offsets")), longitude, latitude)
}

fn odd_news(edit rng: random.Rng, now: F64) -> News {
  match rng.below(4) {
    0 => :delay(1m * (rng.choice([1, 60, horizon_minutes]) else panic("no delays")))
    1 => :diversion(List.filled_by(rng.below(4), _ => odd_waypoint(edit rng, now)))
    else => :position(odd_waypoint(edit rng, now))
  }
}

test "odd news is either refused and changes nothing, or planned by the rules"
    with Bookings = Ledger.new(List.filled(4, capacity)) {
  network = equator_beams(longitudes, capacity)
  var rng = random.new(1), refused = 0, planned = 0
  for _ in 0..100 {
    var now = 100.0
    route = Route.new([waypoint(105.0, 0.0), waypoint(150.0, 9.0)])
    var flight = Flight.open(network, "odd", exactly(1), route, at(now))
    for _ in 0..20 {
      now += F64(rng.below(3))
      (was, course, stale_before) = (flight.booking(), copy flight.course, flight.stale_before)
      flight.revise(network, odd_news(edit rng, now), at(now)) catch _ {
        expect flight.booking() == was
          and flight.course == course
          and flight.stale_before == stale_before
        refused += 1
        continue
      }

      told = flight.told(network)
      expect told.booking.slots.size <= horizon_minutes
      expect_flyable(told.booking.slots, network.handover_minutes)
      expect_fair_revision(was, told, minutes.containing(at(now)))
      planned += 1
    }
  }

  expect refused > 500 and planned > 500
}

test "a demand doesn't make a booking grow past the horizon, however long the call has lasted"
    with Bookings = Ledger.new(List.filled(4, capacity)) {
  network = equator_beams(longitudes, capacity)
  route = Route.new([waypoint(105.0, 0.0), waypoint(150.0, 9.0)])
  var flight = Flight.open(network, "old", exactly(1), route, at(100.5))
  was = flight.booking()
  for age in [72h - 1us, 72h, 73h, 24h * 365] {
    flight.change_ask(network, exactly(2), at(100.5) + age)
    expect flight.booking().slots.size <= horizon_minutes
    expect flight.booking().slots[..was.slots.size] == was.slots
  }
}
