// Where a flight is expected to go, and how delays, diversions and reported positions change that.
import ./earth { Point }
import ./route { Route, Waypoint }

// A flight that's this near to the start of its route before its time hasn't left yet.
const airport_km = 10.0

// The speed at which a flight that's off its route is taken to fly the extra distance, 900 km/h.
const detour_km_per_second = 0.25

// In matching a position to a route, being a minute off schedule counts as this far off the route.
// It's far below a flight's speed, so it only decides in a hold, or at a place that's passed twice.
const km_per_minute_off_schedule = 1.0

// A flight that's this near to a hold is in it. That leaves room to circle, or to park at any gate.
// It may get that near some time before the hold begins.
const hold_km = 25.0
const hold_approach = 10m

pub type Course {
  filed: Route,  // The route as it was given, moved in time by all that has happened since.
  pub readonly expected: Route,  // The latest position, if there is one, and what's left to fly.
  start: Size = 0,  // The waypoint of `filed` that the flight sets out from. See `diverted`.

  // The arrival that the last delay in the air gave. A wait for it is in `expected`, and not in
  // `filed`, so it has no part in matching positions.
  pub readonly earliest_arrival: Moment? = none,
}
  claim if @earliest_arrival is some(earliest) { @expected.arrival() >= earliest }

pub fn Course.new(take route: Route) -> Course { Course { filed: route, expected: route } }

fn Course.has_departed(self, now: Moment) -> Bool { @expected.departure() <= now }

fn Course.is_at_airport(self, point: Point) -> Bool {
  point.km_to(@filed.waypoints[@start].point) <= airport_km
}

// Before departure, a delay moves the whole route. After that, the flight still needs service, so
// it's taken to have waited at its latest position, or at the start if it has reported none.
pub fn Course.delayed(self, delay: Duration, now: Moment) -> Course {
  var expected = @expected.shifted(delay), earliest_arrival: Moment? = none
  if @has_departed(now) {
    expected = Route.new([@expected.waypoints[0]] + expected.waypoints)
    earliest_arrival = expected.arrival()
  }

  Course { filed: @filed.shifted(delay), expected, start: @start, earliest_arrival }
}

// Replaces the route. If a flight has departed and its new route begins in the future, it flies
// there from where it is now.
pub fn Course.diverted(self, waypoints: [Waypoint], now: Moment) -> Course {
  if @has_departed(now) and waypoints.first() is some(first) and first.time > now {
    here = Waypoint { time: now, point: @expected.position(now) }
    route = Route.new([here] + waypoints)

    // If the new route sets out from the same airport, the flight may never have left it.
    start = if waypoints.size >= 2 and @is_at_airport(first.point) { 1 } else { 0 }
    return Course { filed: route, expected: route, start }
  }

  Course.new(Route.new(copy waypoints))
}

// A flight that a position brings in before its earliest arrival waits at its last waypoint.
pub fn Course.seen_at(self, report: Waypoint) -> Course {
  course = @flown_from(report)
  earliest = @earliest_arrival else return course
  Course { ..course, expected: course.expected.waiting_until(earliest), earliest_arrival: earliest }
}

// The flight goes from a reported position to its next waypoint, and on from there at its filed
// pace. So the position says how early or late it is, whatever was expected before.
fn Course.flown_from(self, report: Waypoint) -> Course {
  if @is_at_airport(report.point) and report.time < @filed.waypoints[@start].time {
    if not @has_departed(report.time) { return self }

    // It's sitting out a delay and has service, which depends on exactly where it is.
    filed = Route.new(copy @filed.waypoints[@start..])
    return Course { filed, expected: Route.new([report] + filed.waypoints) }
  }

  if hold_near(@filed, report) is some(hold) {
    ahead = @filed.waypoints[hold..].filter(waypoint => waypoint.time > report.time)
    return Course { filed: @filed, expected: Route.new([report] + ahead), start: @start }
  }

  (next, due) = place_on(@filed, report)
  target = @filed.waypoints[next]
  km_left = report.point.km_to(target.point)
  time_left = if is_hold(@filed.waypoints[next - 1], target) {
    max(target.time - due.time, time_to_fly(km_left))  // A hold has time to spare for a detour.
  } else {
    target.time - due.time + time_to_fly(max(km_left - due.point.km_to(target.point), 0.0))
  }

  // A waypoint has to be later than the one before, even if the flight is exactly there.
  reached = report.time + max(time_left, 1s)
  filed = @filed.shifted(reached - target.time)
  Course { filed, expected: Route.new([report] + filed.waypoints[next..]), start: @start }
}

// A hold is a leg that's so slow that a place says less than the time about how far along it is.
fn is_hold(from: Waypoint, to: Waypoint) -> Bool {
  from.point.km_to(to.point) <= minutes_apart(from, to) * km_per_minute_off_schedule
}

// If a report puts the flight in a hold, returns the index of the waypoint that begins it.
fn hold_near(route: Route, report: Waypoint) -> Size? {
  for i in 0..route.waypoints.size - 1 {
    (from, to) = (route.waypoints[i], route.waypoints[i + 1])
    if from.time - hold_approach <= report.time < to.time
        and is_hold(from, to)
        and scheduled_on_leg(from, to, report.time).point.km_to(report.point) <= hold_km {
      return i
    }
  }

  none
}

// Returns the place on the route that best matches a report, after the index of the next waypoint.
fn place_on(route: Route, report: Waypoint) -> (Size, Waypoint) {
  var places = List<(Size, Waypoint)>()
  for next in 1..route.waypoints.size {
    place = nearest_on_leg(route.waypoints[next - 1], route.waypoints[next], report)

    // The end of a leg is left to the following one, so that the flight isn't sent back to it.
    is_last = next == route.waypoints.size - 1
    if is_last or place.time < route.waypoints[next].time { places.push((next, place)) }
  }

  places.min_by(((_, place)) => mismatch_km(place, report)) else panic("the last leg has a place")
}

fn nearest_on_leg(from: Waypoint, to: Waypoint, report: Waypoint) -> Waypoint {
  if is_hold(from, to) { return scheduled_on_leg(from, to, report.time) }
  fraction = from.point.fraction_nearest(to.point, report.point)
    else return scheduled_on_leg(from, to, report.time)
  if fraction == 1.0 { return to }

  // It's the lateness that's rounded, since a leg may begin partway through a second.
  seconds_late =
    (report.time - from.time).float_seconds() - (to.time - from.time).float_seconds() * fraction
  Waypoint {
    time: report.time - from_seconds(seconds_late),
    point: from.point.toward(to.point, fraction),
  }
}

// Returns the place on a leg whose time is nearest to `time`.
fn scheduled_on_leg(from: Waypoint, to: Waypoint, time: Moment) -> Waypoint {
  if time <= from.time { return from }
  if time >= to.time { return to }
  fraction = (time - from.time).float_seconds() / (to.time - from.time).float_seconds()
  Waypoint { time, point: from.point.toward(to.point, fraction) }
}

fn mismatch_km(place: Waypoint, report: Waypoint) -> F64 {
  place.point.km_to(report.point) + minutes_apart(place, report) * km_per_minute_off_schedule
}

fn minutes_apart(one: Waypoint, other: Waypoint) -> F64 {
  (one.time - other.time).float_seconds().abs() / 60.0
}

fn time_to_fly(km: F64) -> Duration { from_seconds(km / detour_km_per_second) }

// Rounds to a whole second, so that a flight that's on time isn't moved by rounding errors.
fn from_seconds(seconds: F64) -> Duration {
  Duration.from_seconds(seconds.round().to_int() else panic("a route's times are finite"))
}
