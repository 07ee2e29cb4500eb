// Where a flight is expected to go, and how delays, diversions and reported positions change that.
import ./departure { Departure, is_near, is_waiting }
import ./earth { Point }
import ./matching { Match, Track }
import ./route { Route, Waypoint }

// The speed at which a flight that's off its route is taken to fly the extra distance, 900 km/h.
const detour_km_per_second = 0.25

pub type Course {
  // The latest route, moved in time by all that has happened since. After a diversion, it may begin
  // with one more waypoint, which is where the flight then was.
  filed: Route,

  pub readonly expected: Route,  // The latest position, if there is one, and what's left to fly.
  pub readonly departure: Departure?,  // A diversion to a single waypoint has none.
  track: Track? = none,  // There's none until the flight has reported a position on this route.

  // The arrival that the last delay in the air gave. A wait for it is in `expected`, and not in
  // `filed`, so it has no part in matching positions.
  pub readonly earliest_arrival: Moment? = none,
}
  claim if @earliest_arrival is some(earliest) { @expected.arrival() >= earliest }

pub fn Course.new(take route: Route) -> Course {
  Course { filed: route, expected: route, departure: Departure(route) }
}

pub spec fn Course.leaves_from(self, gate: Waypoint) -> Bool {
  @departure is some(departure)
    and departure.time == gate.time
    and identical(departure.gate(), gate.point)
}

// Whether the flight is to be at its gate at its departure time or later, and nowhere before that
// but where it's `parked`.
pub spec fn Course.stays_until(self, departure: Departure, parked: Point) -> Bool {
  stops = @expected.waypoints
  any i in 0..=1 {
    identical(stops[i].point, departure.gate())
      and stops[i].time >= departure.time
      and (i == 0 or identical(stops[0].point, parked))
  }
}

// A flight has started, and needs service, once it has been due to leave or has reported that it
// has left. It may still be at its gate, and may since have been given a later departure time.
fn Course.has_started(self, now: Moment) -> Bool { @expected.start_time() <= now }

// Returns the index in `filed` of the flight's *origin*, which is where it sets out from. That's
// its gate, unless it has none or has yet to fly there. Then it's the place where it was diverted.
fn Course.origin(self) -> Size {
  departure = @departure else return 0
  if departure.has_to_fly_to_gate { return 0 }
  @filed.waypoints.size - departure.route.waypoints.size  // `filed` ends with that route.
}

// A delay moves the whole route, unless the flight has started. Then it still needs service, so
// it's taken to have waited at its latest position, or at the route's start if it has reported
// none.
pub fn Course.delayed(self, delay: Duration, now: Moment) -> Course {
  var expected = @expected.shifted(delay), earliest_arrival: Moment? = none
  if @has_started(now) {
    expected = Route.new([@expected.waypoints[0]] + expected.waypoints)
    earliest_arrival = expected.arrival()
  }

  departure = @departure?.delayed(delay, now)
  Course { ..self, filed: @filed.shifted(delay), expected, departure, earliest_arrival }
}

// Replaces the route. If a flight has started and its new route begins in the future, it flies
// there from where it is now.
pub fn Course.diverted(self, waypoints: [Waypoint], now: Moment) -> Course {
  if @has_started(now) and waypoints.first() is some(first) and first.time > now {
    here = Waypoint { time: now, point: @expected.position(now) }
    route = Route.new([here] + waypoints)
    if waypoints.size < 2 {
      return Course { filed: route, expected: route, departure: none }
    }

    // If the new route sets out from the same place as the old, the flight may never have left it.
    has_to_fly_to_gate = not is_near(first.point, @filed.waypoints[@origin()].point)
    departure = Departure(Route.new(copy waypoints), has_to_fly_to_gate)
    return Course { filed: route, expected: route, departure }
  }

  Course.new(Route.new(copy waypoints))
}

// A position shows that the flight is waiting to set out, is in a hold, or is flying on.
pub fn Course.seen_at(self, report: Waypoint) -> Course {
  claim if succeeds and @departure is some(departure) and departure.is_awaited(report) {
    result.stays_until(departure, report.point)
  }

  // A flight that has started stays started.
  claim if succeeds {
    result.expected.start_time() <= max(@expected.start_time(), report.time)
  }

  // Until its departure time, a position from its gate puts a flight there, whatever came before.
  if @departure is some(departure) and departure.is_awaited(report) {
    return @waiting_to_fly(departure.route, report)
  }

  found = matching.find(@filed, report, @track, @expected.waypoints[0])

  // At any other time or place, it's only waiting if it's sitting out a delay at its origin.
  if @is_sitting_out_delay(report, found) {
    if not @has_started(report.time) { return self }  // It's from just before a diversion.
    return @waiting_to_fly(Route.new(copy @filed.waypoints[@origin()..]), report)
  }

  if found.is_in_hold { @holding(report, found) } else { @flying_on(report, found) }
}

// A flight that has come back round to its origin isn't waiting to leave it.
fn Course.is_sitting_out_delay(self, report: Waypoint, found: Match) -> Bool {
  origin = @filed.waypoints[@origin()]
  is_waiting(report, origin)
    and found.shares_pass(origin.point, @filed.waypoints[0].point.km_to(origin.point))
}

// The flight has yet to fly any of `route`. If its service was to begin before that route does, it
// keeps service meanwhile, for exactly where it is.
fn Course.waiting_to_fly(self, take route: Route, report: Waypoint) -> Course {
  keeps_service = @expected.start_time() < route.start_time()
  expected = if keeps_service { Route.new([report] + route.waypoints) } else { route }
  track = Track.at_start(route)
  @repositioned(route, expected, track)
}

// A position in a hold leaves the schedule as it is.
fn Course.holding(self, report: Waypoint, found: Match) -> Course {
  ahead = @filed.waypoints[found.next - 1..].filter(waypoint => waypoint.time > report.time)
  @repositioned(@filed, Route.new([report] + ahead), found.track)
}

// The flight goes from a reported position to its next waypoint, and on from there at its filed
// pace. So the position says how early or late it is, whatever was expected before.
fn Course.flying_on(self, report: Waypoint, found: Match) -> Course {
  (from, to) = (@filed.waypoints[found.next - 1], @filed.waypoints[found.next])

  // A waypoint has to be later than the one before, even if the flight is exactly there.
  reached = report.time + max(time_to_finish_leg(from, to, found.due, report.point), 1s)
  filed = @filed.shifted(reached - to.time)
  expected = Route.new([report] + filed.waypoints[found.next..])
  @repositioned(filed, expected, found.track)
}

// Changes all that a position may. A flight that it brings in before its earliest arrival waits at
// its last waypoint.
fn Course.repositioned(self, take filed: Route, take ahead: Route, track: Track) -> Course {
  expected = if @earliest_arrival is some(earliest) { ahead.waiting_until(earliest) } else { ahead }
  Course { ..self, filed, expected, track }
}

// The flight is at `point`, which has been matched to `due` on the leg.
fn time_to_finish_leg(from: Waypoint, to: Waypoint, due: Waypoint, point: Point) -> Duration {
  km_left = point.km_to(to.point)
  if matching.is_hold(from, to) {
    max(to.time - due.time, time_to_fly(km_left))  // A hold has time to spare for a detour.
  } else {
    to.time - due.time + time_to_fly(max(km_left - due.point.km_to(to.point), 0.0))
  }
}

fn time_to_fly(km: F64) -> Duration { route.whole_seconds(km / detour_km_per_second) }
