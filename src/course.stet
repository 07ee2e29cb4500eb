// Where a flight is expected to go, and how delays, diversions and reported positions change that.
import ./earth { Point }
import ./matching { Match, Track }
import ./route { Route, Waypoint }

// A flight that's this near to the start of its route before its time hasn't left yet.
const airport_km = 10.0

// The speed at which a flight that's off its route is taken to fly the extra distance, 900 km/h.
const detour_km_per_second = 0.25

// When a flight is to leave on its latest route. No position changes this.
pub type Departure {
  pub readonly time: Moment,  // A delay only adds to this until it's reached.
  route: Route,               // The route as it was given, moved by every delay.
} where route.start_time() >= time

fn Departure.new(take route: Route) -> Departure { Departure { time: route.start_time(), route } }

pub spec fn Departure.gate(self) -> Point { @route.waypoints[0].point }

fn Departure.delayed(self, delay: Duration, now: Moment) -> Departure {
  Departure { time: if now < @time { @time + delay } else { @time }, route: @route.shifted(delay) }
}

pub type Course {
  filed: Route,  // The route as it was given, moved in time by all that has happened since.
  pub readonly expected: Route,  // The latest position, if there is one, and what's left to fly.
  start: Size = 0,  // The waypoint of `filed` that the flight sets out from. See `diverted`.
  pub readonly departure: Departure? = none,  // A diversion to a single waypoint has none.
  track: Track? = none,  // There's none until the flight has reported a position on this route.

  // The arrival that the last delay in the air gave. A wait for it is in `expected`, and not in
  // `filed`, so it has no part in matching positions.
  pub readonly earliest_arrival: Moment? = none,
}
  claim if @earliest_arrival is some(earliest) { @expected.arrival() >= earliest }

pub fn Course.new(take route: Route) -> Course {
  Course { filed: route, expected: route, departure: Departure(route) }
}

pub spec fn Course.leaves_from(self, gate: Waypoint) -> Bool {
  @departure is some(departure)
    and departure.time == gate.time
    and identical(departure.gate(), gate.point)
}

// Whether the flight is to be at its gate at its departure time or later, and nowhere before that
// but where it's `parked`.
pub spec fn Course.stays_until(self, departure: Departure, parked: Point) -> Bool {
  stops = @expected.waypoints
  any i in 0..=1 {
    identical(stops[i].point, departure.gate())
      and stops[i].time >= departure.time
      and (i == 0 or identical(stops[0].point, parked))
  }
}

fn Course.has_started(self, now: Moment) -> Bool { @expected.start_time() <= now }

fn Course.is_at_airport(self, point: Point) -> Bool {
  point.km_to(@filed.waypoints[@start].point) <= airport_km
}

// Before departure, a delay moves the whole route. After that, the flight still needs service, so
// it's taken to have waited at its latest position, or at the start if it has reported none.
pub fn Course.delayed(self, delay: Duration, now: Moment) -> Course {
  var expected = @expected.shifted(delay), earliest_arrival: Moment? = none
  if @has_started(now) {
    expected = Route.new([@expected.waypoints[0]] + expected.waypoints)
    earliest_arrival = expected.arrival()
  }

  departure = @departure?.delayed(delay, now)
  Course { ..self, filed: @filed.shifted(delay), expected, departure, earliest_arrival }
}

// Replaces the route. If a flight has departed and its new route begins in the future, it flies
// there from where it is now.
pub fn Course.diverted(self, waypoints: [Waypoint], now: Moment) -> Course {
  if @has_started(now) and waypoints.first() is some(first) and first.time > now {
    here = Waypoint { time: now, point: @expected.position(now) }
    route = Route.new([here] + waypoints)

    // If the new route sets out from the same airport, the flight may never have left it.
    start = if waypoints.size >= 2 and @is_at_airport(first.point) { 1 } else { 0 }
    departure = if waypoints.size >= 2 { Departure(Route.new(copy waypoints)) } else { none }
    return Course { filed: route, expected: route, start, departure }
  }

  Course.new(Route.new(copy waypoints))
}

// A flight that a position brings in before its earliest arrival waits at its last waypoint.
pub fn Course.seen_at(self, report: Waypoint) -> Course {
  course = Course { ..(@at_gate(report) else @flown_from(report)), departure: @departure }
  earliest = @earliest_arrival else return course
  Course { ..course, expected: course.expected.waiting_until(earliest), earliest_arrival: earliest }
}

// Until its departure time, a position from its gate puts a flight there, whatever came before.
fn Course.at_gate(self, report: Waypoint) -> Course? {
  Departure { time, route } = try @departure
  if report.time >= time or report.point.km_to(route.waypoints[0].point) > airport_km {
    return none
  }

  if @expected.start_time() < route.start_time() { return Course.waiting(report, route) }
  Course { filed: route, expected: route, track: Track.at_start(route) }
}

// A flight that has service while it waits to leave needs it for exactly where it is.
fn Course.waiting(report: Waypoint, take route: Route) -> Course {
  expected = Route.new([report] + route.waypoints)
  Course { filed: route, expected, track: Track.at_start(route) }
}

fn Course.flown_from(self, report: Waypoint) -> Course {
  found = matching.find(@filed, report, @track, @expected.waypoints[0])
  if @is_yet_to_leave(report, found) {
    if not @has_started(report.time) { return self }

    // It's overdue, and is sitting out a delay.
    return Course.waiting(report, Route.new(copy @filed.waypoints[@start..]))
  }

  if found.is_in_hold { @holding(report, found) } else { @flying_on(report, found) }
}

// A flight that has come back round to its airport isn't waiting to leave it.
fn Course.is_yet_to_leave(self, report: Waypoint, found: Match) -> Bool {
  gate = @filed.waypoints[@start]
  km_flown = @filed.waypoints[0].point.km_to(gate.point)
  @is_at_airport(report.point)
    and report.time < gate.time
    and found.shares_pass(gate.point, km_flown)
}

// A position in a hold leaves the schedule as it is.
fn Course.holding(self, report: Waypoint, found: Match) -> Course {
  ahead = @filed.waypoints[found.next - 1..].filter(waypoint => waypoint.time > report.time)
  Course { filed: @filed, expected: Route.new([report] + ahead), start: @start, track: found.track }
}

// The flight goes from a reported position to its next waypoint, and on from there at its filed
// pace. So the position says how early or late it is, whatever was expected before.
fn Course.flying_on(self, report: Waypoint, found: Match) -> Course {
  (from, to) = (@filed.waypoints[found.next - 1], @filed.waypoints[found.next])

  // A waypoint has to be later than the one before, even if the flight is exactly there.
  reached = report.time + max(time_to_finish_leg(from, to, found.due, report.point), 1s)
  filed = @filed.shifted(reached - to.time)
  expected = Route.new([report] + filed.waypoints[found.next..])
  Course { filed, expected, start: @start, track: found.track }
}

// The flight is at `point`, which has been matched to `due` on the leg.
fn time_to_finish_leg(from: Waypoint, to: Waypoint, due: Waypoint, point: Point) -> Duration {
  km_left = point.km_to(to.point)
  if matching.is_hold(from, to) {
    max(to.time - due.time, time_to_fly(km_left))  // A hold has time to spare for a detour.
  } else {
    to.time - due.time + time_to_fly(max(km_left - due.point.km_to(to.point), 0.0))
  }
}

fn time_to_fly(km: F64) -> Duration { route.whole_seconds(km / detour_km_per_second) }
