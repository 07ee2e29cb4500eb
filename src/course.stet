// Where a flight is expected to go, and how delays, diversions and reported positions change that.
import ./earth { Point }
import ./passes { Place, Track }
import ./route { Route, Waypoint }

// A flight that's this near to the start of its route before its time hasn't left yet.
const airport_km = 10.0

// The speed at which a flight that's off its route is taken to fly the extra distance, 900 km/h.
const detour_km_per_second = 0.25

// In matching a position to a route, being a minute off schedule counts as this far off the route.
// It's far below a flight's speed, so it only decides in a hold, or at a place that's passed twice.
const km_per_minute_off_schedule = 1.0

// A flight that's this near to a hold is in it. That leaves room to circle, or to park at any gate.
// It may get that near some time before the hold begins.
const hold_km = 25.0
const hold_approach = 10m

// A flight has kept its pace if it has moved at all since its last position, and has gained or lost
// no more than half a minute and a tenth of the time between.
const standstill_km = 1.0
const pace_slack_minutes = 0.5
const max_pace_error = 0.1

// When a flight is to leave on its latest route. No position changes this.
pub type Departure {
  pub readonly time: Moment,  // A delay only adds to this until it's reached.
  route: Route,               // The route as it was given, moved by every delay.
} where route.departure() >= time

fn Departure.new(take route: Route) -> Departure { Departure { time: route.departure(), route } }

pub spec fn Departure.gate(self) -> Point { @route.waypoints[0].point }

fn Departure.delayed(self, delay: Duration, now: Moment) -> Departure {
  Departure { time: if now < @time { @time + delay } else { @time }, route: @route.shifted(delay) }
}

pub type Course {
  filed: Route,  // The route as it was given, moved in time by all that has happened since.
  pub readonly expected: Route,  // The latest position, if there is one, and what's left to fly.
  start: Size = 0,  // The waypoint of `filed` that the flight sets out from. See `diverted`.
  pub readonly departure: Departure? = none,  // A diversion to a single waypoint has none.
  track: Track? = none,  // There's none until the flight has reported a position on this route.

  // The arrival that the last delay in the air gave. A wait for it is in `expected`, and not in
  // `filed`, so it has no part in matching positions.
  pub readonly earliest_arrival: Moment? = none,
}
  claim if @earliest_arrival is some(earliest) { @expected.arrival() >= earliest }

pub fn Course.new(take route: Route) -> Course {
  Course { filed: route, expected: route, departure: Departure(route) }
}

pub spec fn Course.leaves_from(self, gate: Waypoint) -> Bool {
  @departure is some(departure)
    and departure.time == gate.time
    and identical(departure.gate(), gate.point)
}

// Whether the flight is to be at its gate at its departure time or later, and nowhere before that
// but where it's `parked`.
pub spec fn Course.stays_until(self, departure: Departure, parked: Point) -> Bool {
  stops = @expected.waypoints
  any i in 0..=1 {
    identical(stops[i].point, departure.gate())
      and stops[i].time >= departure.time
      and (i == 0 or identical(stops[0].point, parked))
  }
}

fn Course.has_departed(self, now: Moment) -> Bool { @expected.departure() <= now }

fn Course.is_at_airport(self, point: Point) -> Bool {
  point.km_to(@filed.waypoints[@start].point) <= airport_km
}

// Before departure, a delay moves the whole route. After that, the flight still needs service, so
// it's taken to have waited at its latest position, or at the start if it has reported none.
pub fn Course.delayed(self, delay: Duration, now: Moment) -> Course {
  var expected = @expected.shifted(delay), earliest_arrival: Moment? = none
  if @has_departed(now) {
    expected = Route.new([@expected.waypoints[0]] + expected.waypoints)
    earliest_arrival = expected.arrival()
  }

  departure = @departure?.delayed(delay, now)
  Course { ..self, filed: @filed.shifted(delay), expected, departure, earliest_arrival }
}

// Replaces the route. If a flight has departed and its new route begins in the future, it flies
// there from where it is now.
pub fn Course.diverted(self, waypoints: [Waypoint], now: Moment) -> Course {
  if @has_departed(now) and waypoints.first() is some(first) and first.time > now {
    here = Waypoint { time: now, point: @expected.position(now) }
    route = Route.new([here] + waypoints)

    // If the new route sets out from the same airport, the flight may never have left it.
    start = if waypoints.size >= 2 and @is_at_airport(first.point) { 1 } else { 0 }
    departure = if waypoints.size >= 2 { Departure(Route.new(copy waypoints)) } else { none }
    return Course { filed: route, expected: route, start, departure }
  }

  Course.new(Route.new(copy waypoints))
}

// A flight that a position brings in before its earliest arrival waits at its last waypoint.
pub fn Course.seen_at(self, report: Waypoint) -> Course {
  course = Course { ..(@at_gate(report) else @flown_from(report)), departure: @departure }
  earliest = @earliest_arrival else return course
  Course { ..course, expected: course.expected.waiting_until(earliest), earliest_arrival: earliest }
}

// Until its departure time, a position from its gate puts a flight there, whatever came before.
fn Course.at_gate(self, report: Waypoint) -> Course? {
  Departure { time, route } = try @departure
  if report.time >= time or report.point.km_to(route.waypoints[0].point) > airport_km {
    return none
  }

  if @expected.departure() < route.departure() { return Course.waiting(report, route) }
  Course { filed: route, expected: route, track: Track.at_start(route) }
}

// A flight that has service while it waits to leave needs it for exactly where it is.
fn Course.waiting(report: Waypoint, take route: Route) -> Course {
  expected = Route.new([report] + route.waypoints)
  Course { filed: route, expected, track: Track.at_start(route) }
}

// The flight goes from a reported position to its next waypoint, and on from there at its filed
// pace. So the position says how early or late it is, whatever was expected before.
fn Course.flown_from(self, report: Waypoint) -> Course {
  everywhere = places_on(@filed, report)
  places = @on_its_pass(everywhere, report)
  seen = passes.nearest(everywhere, report.point)
  if @is_yet_to_leave(places, report) {
    if not @has_departed(report.time) { return self }

    // It's overdue, and is sitting out a delay.
    return Course.waiting(report, Route.new(copy @filed.waypoints[@start..]))
  }

  if places.first_where(place => is_in_hold(@filed, place, report)) is some(hold) {
    ahead = @filed.waypoints[hold.next - 1..].filter(waypoint => waypoint.time > report.time)
    track = Track.after(@track, hold, seen)
    return Course { filed: @filed, expected: Route.new([report] + ahead), start: @start, track }
  }

  place = best_match(places, report)
  (next, due) = (place.next, place.due)
  target = @filed.waypoints[next]
  km_left = report.point.km_to(target.point)
  time_left = if is_hold(@filed.waypoints[next - 1], target) {
    max(target.time - due.time, time_to_fly(km_left))  // A hold has time to spare for a detour.
  } else {
    target.time - due.time + time_to_fly(max(km_left - due.point.km_to(target.point), 0.0))
  }

  // A waypoint has to be later than the one before, even if the flight is exactly there.
  reached = report.time + max(time_left, 1s)
  filed = @filed.shifted(reached - target.time)
  expected = Route.new([report] + filed.waypoints[next..])
  Course { filed, expected, start: @start, track: Track.after(@track, place, seen) }
}

// Where the route passes a place twice, the way that the flight has moved says which is meant.
fn Course.on_its_pass(self, places: [Place], report: Waypoint) -> List<Place> {
  track = @track else return copy places
  scheduled = best_match(places, report)

  // Two positions with a turn between them don't show the way.
  if scheduled.next > track.next and @has_kept_pace(scheduled, report) { return copy places }
  track.pass_among(places, scheduled, report.point)
}

fn Course.has_kept_pace(self, place: Place, report: Waypoint) -> Bool {
  last = @expected.waypoints[0]
  last.point.km_to(report.point) > standstill_km
    and minutes_apart(place.due, report)
      <= pace_slack_minutes + minutes_apart(last, report) * max_pace_error
}

// A flight that has come back round to its airport isn't waiting to leave it.
fn Course.is_yet_to_leave(self, places: [Place], report: Waypoint) -> Bool {
  gate = @filed.waypoints[@start]
  km_flown = @filed.waypoints[0].point.km_to(gate.point)
  @is_at_airport(report.point)
    and report.time < gate.time
    and places.any(place => place.shares_pass(gate.point, km_flown))
}

// A hold is a leg that's so slow that a place says less than the time about how far along it is.
fn is_hold(from: Waypoint, to: Waypoint) -> Bool {
  from.point.km_to(to.point) <= minutes_apart(from, to) * km_per_minute_off_schedule
}

fn is_in_hold(route: Route, place: Place, report: Waypoint) -> Bool {
  (from, to) = (route.waypoints[place.next - 1], route.waypoints[place.next])
  from.time - hold_approach <= report.time < to.time
    and is_hold(from, to)
    and place.due.point.km_to(report.point) <= hold_km
}

// Returns the place on each leg that best matches a report.
fn places_on(route: Route, report: Waypoint) -> List<Place> {
  var places = List<Place>(), km_before = 0.0
  for next in 1..route.waypoints.size {
    (from, to) = (route.waypoints[next - 1], route.waypoints[next])
    due = nearest_on_leg(from, to, report)

    // The end of a leg is left to the following one, so that the flight isn't sent back to it.
    if next == route.waypoints.size - 1 or due.time < to.time {
      way = if is_hold(from, to) { none } else { from.point.way_to(to.point) }
      places.push(Place { next, due, km_flown: km_before + from.point.km_to(due.point), way })
    }

    km_before += from.point.km_to(to.point)
  }

  places
}

fn best_match(places: [Place], report: Waypoint) -> Place {
  places.min_by(place => mismatch_km(place.due, report)) else panic("a route has a last leg")
}

fn nearest_on_leg(from: Waypoint, to: Waypoint, report: Waypoint) -> Waypoint {
  if is_hold(from, to) { return scheduled_on_leg(from, to, report.time) }
  fraction = from.point.fraction_nearest(to.point, report.point)
    else return scheduled_on_leg(from, to, report.time)
  if fraction == 1.0 { return to }

  // It's the lateness that's rounded, since a leg may begin partway through a second.
  seconds_late =
    (report.time - from.time).float_seconds() - (to.time - from.time).float_seconds() * fraction
  Waypoint {
    time: report.time - from_seconds(seconds_late),
    point: from.point.toward(to.point, fraction),
  }
}

// Returns the place on a leg whose time is nearest to `time`.
fn scheduled_on_leg(from: Waypoint, to: Waypoint, time: Moment) -> Waypoint {
  if time <= from.time { return from }
  if time >= to.time { return to }
  fraction = (time - from.time).float_seconds() / (to.time - from.time).float_seconds()
  Waypoint { time, point: from.point.toward(to.point, fraction) }
}

fn mismatch_km(place: Waypoint, report: Waypoint) -> F64 {
  place.point.km_to(report.point) + minutes_apart(place, report) * km_per_minute_off_schedule
}

fn minutes_apart(one: Waypoint, other: Waypoint) -> F64 {
  (one.time - other.time).float_seconds().abs() / 60.0
}

fn time_to_fly(km: F64) -> Duration { from_seconds(km / detour_km_per_second) }

// Rounds to a whole second, so that a flight that's on time isn't moved by rounding errors.
fn from_seconds(seconds: F64) -> Duration {
  Duration.from_seconds(seconds.round().to_int() else panic("a route's times are finite"))
}
