// Matches a reported position to a leg of the flight's route.
//
// A *place* is where a leg comes nearest to the position. A route that doubles back goes by the
// same ground more than once, and each of those is a *pass*. The flight's earlier positions choose
// the pass, and then distance and the schedule choose among the places on it.
import ./earth { Point, Direction }
import ./route { Route, Waypoint }

// Being a minute off schedule counts as this far off the route. That's far below a flight's speed,
// so the schedule only decides near a hold, or where the positions haven't chosen a pass.
const km_per_minute_off_schedule = 1.0

// A leg that's flown no faster than this, which is 60 km/h, is a hold.
const max_hold_km_per_minute = 1.0

// A flight that's this near to a hold is in it. That leaves room to circle, or to park anywhere at
// a stopover. It may get that near some time before the hold begins.
const hold_km = 25.0
const hold_approach = 10m

// A flight has kept its pace if it has moved at all since its last position, and has gained or lost
// no more than half a minute and a tenth of the time between.
const standstill_km = 1.0
const pace_slack_minutes = 0.5
const max_pace_error = 0.1

// A flight that has gone no farther than this back along its route may only have taxied or strayed.
const min_move_km = 10.0

// A leg passes a position too if it's at most this much farther off than the one that's due.
const same_place_km = 25.0

// These are cosines. A leg agrees with a flight's move if their directions are within 60 degrees,
// and one that's within about 25 degrees of the best is as good.
const min_agreement = 0.5
const agreement_margin = 0.1

// Where a position puts a flight on its route.
pub type Match {
  pub readonly next: Size,     // The index of the waypoint that ends its leg.
  pub readonly due: Waypoint,  // Its place on that leg, and when it was due there.
  pub readonly is_in_hold: Bool,
  pub readonly track: Track,  // This includes the position, and is for matching the next one.
  pass: List<Place>,
}

// `track` is none for the first position on a route. Otherwise `last` is the position before.
pub fn find(route: Route, report: Waypoint, track: Track?, last: Waypoint) -> Match {
  places = places_on(route, report)
  seen = nearest(places, report.point)
  pass = if track is some(known) { choose_pass(places, report, known, last) } else { places }
  hold = pass.first_where(place => is_in_hold(route, place, report))
  place = hold else best_match(pass, report)
  Match {
    next: place.next,
    due: place.due,
    is_in_hold: hold is not none,
    track: Track.after(track, place, seen),
    pass,
  }
}

// Whether the flight may be on the same pass as a point that's `km_flown` along the route.
pub fn Match.shares_pass(self, point: Point, km_flown: F64) -> Bool {
  @pass.any(place => place.shares_pass(point, km_flown))
}

// Returns the places on the flight's pass, or all of them if its positions can't show which that
// is.
fn choose_pass(places: [Place], report: Waypoint, track: Track, last: Waypoint) -> List<Place> {
  scheduled = best_match(places, report)

  // Two positions with a turn between them don't show its direction.
  if scheduled.next > track.next and has_kept_pace(last, report, scheduled) { return copy places }
  track.pass_among(places, scheduled, report.point)
}

fn has_kept_pace(last: Waypoint, report: Waypoint, place: Place) -> Bool {
  last.point.km_to(report.point) > standstill_km
    and minutes_apart(place.due, report)
      <= pace_slack_minutes + minutes_apart(last, report) * max_pace_error
}

// A hold is a leg that's so slow that a position says less than the time about how far along it is.
pub fn is_hold(from: Waypoint, to: Waypoint) -> Bool {
  from.point.km_to(to.point) <= minutes_apart(from, to) * max_hold_km_per_minute
}

fn is_in_hold(route: Route, place: Place, report: Waypoint) -> Bool {
  (from, to) = (route.waypoints[place.next - 1], route.waypoints[place.next])
  from.time - hold_approach <= report.time < to.time
    and is_hold(from, to)
    and place.due.point.km_to(report.point) <= hold_km
}

// The place on one leg that best matches a position.
data Place {
  next: Size,  // The index of the waypoint that ends the leg.
  due: Waypoint,
  km_flown: F64,          // How far along the route it is.
  direction: Direction?,  // A hold has none.
}

fn Place.km_to(self, point: Point) -> F64 { @due.point.km_to(point) }

// Two places are on different passes if the route doubles back between them.
fn Place.shares_pass(self, point: Point, km_flown: F64) -> Bool {
  (@km_flown - km_flown).abs() <= 2.0 * @km_to(point) + min_move_km
}

// Returns the place on each leg that best matches a report.
fn places_on(route: Route, report: Waypoint) -> List<Place> {
  var places = List<Place>(), km_before = 0.0
  for next in 1..route.waypoints.size {
    (from, to) = (route.waypoints[next - 1], route.waypoints[next])
    due = nearest_on_leg(from, to, report)

    // The end of a leg is left to the following one, so that the flight isn't sent back to it.
    if next == route.waypoints.size - 1 or due.time < to.time {
      direction = if is_hold(from, to) { none } else { from.point.direction_to(to.point) }
      km_flown = km_before + from.point.km_to(due.point)
      places.push(Place { next, due, km_flown, direction })
    }

    km_before += from.point.km_to(to.point)
  }

  places
}

fn best_match(places: [Place], report: Waypoint) -> Place {
  places.min_by(place => mismatch_km(place.due, report)) else panic("a route has a last leg")
}

fn nearest(places: [Place], point: Point) -> Point {
  (places.min_by(place => place.km_to(point)) else panic("a route has a last leg")).due.point
}

fn nearest_on_leg(from: Waypoint, to: Waypoint, report: Waypoint) -> Waypoint {
  if is_hold(from, to) { return scheduled_on_leg(from, to, report.time) }
  fraction = from.point.fraction_nearest(to.point, report.point)
    else return scheduled_on_leg(from, to, report.time)
  if fraction == 1.0 { return to }

  // It's the lateness that's rounded, since a leg may begin partway through a second.
  seconds_late =
    (report.time - from.time).float_seconds() - (to.time - from.time).float_seconds() * fraction
  Waypoint {
    time: report.time - route.whole_seconds(seconds_late),
    point: from.point.toward(to.point, fraction),
  }
}

// Returns the place on a leg whose time is nearest to `time`.
fn scheduled_on_leg(from: Waypoint, to: Waypoint, time: Moment) -> Waypoint {
  if time <= from.time { return from }
  if time >= to.time { return to }
  fraction = (time - from.time).float_seconds() / (to.time - from.time).float_seconds()
  Waypoint { time, point: from.point.toward(to.point, fraction) }
}

fn mismatch_km(place: Waypoint, report: Waypoint) -> F64 {
  place.point.km_to(report.point) + minutes_apart(place, report) * km_per_minute_off_schedule
}

fn minutes_apart(one: Waypoint, other: Waypoint) -> F64 {
  (one.time - other.time).float_seconds().abs() / 60.0
}

// What a flight's positions have shown so far.
pub type Track {
  next: Size,  // The index of the waypoint that ends its leg.

  // Its next move is measured from here. That stays put when it goes back a little, so that small
  // moves add up.
  since: Point,
  km_flown: F64,
}

pub fn Track.at_start(route: Route) -> Track {
  Track { next: 1, since: route.waypoints[0].point, km_flown: 0.0 }
}

// `seen` is the point of the route that the flight is nearest to, on any leg. Moves are measured
// between those, so that straying to one side of the route, or beyond its end, shows no direction.
fn Track.after(was: Track?, place: Place, seen: Point) -> Track {
  if was is some(track)
      and place.shares_pass(track.since, track.km_flown)
      and not track.has_left(seen)
      and not track.leads_to(place, seen) {
    return Track { ..track, next: place.next }
  }

  Track { next: place.next, since: seen, km_flown: place.km_flown }
}

fn Track.has_left(self, seen: Point) -> Bool { @since.km_to(seen) > min_move_km }

// Whether flying on along its route, round any corners, would have moved the flight as it has.
fn Track.leads_to(self, place: Place, seen: Point) -> Bool {
  km_moved = @since.km_to(seen)
  place.km_to(seen) <= km_moved
    and place.km_flown - @km_flown >= km_moved * (1.0 - agreement_margin)
    and place.shares_pass(@since, @km_flown)
}

// Returns the places that are near a flight at `point`, and on the pass that it's making.
// `scheduled` is the one that its schedule points to.
fn Track.pass_among(self, places: [Place], scheduled: Place, point: Point) -> List<Place> {
  reach = scheduled.km_to(point) + same_place_km
  near = places.filter(place => place.km_to(point) <= reach)
  possible = @allowed(near, nearest(places, point))

  // It keeps to its leg if it can, or else takes the soonest one ahead, or the latest one behind.
  chosen = possible.first_where(place => place.next >= @next) else possible.last() else scheduled
  near.filter(place => place.shares_pass(chosen.due.point, chosen.km_flown))
}

// Returns the places that a flight could be at, given how it has moved.
fn Track.allowed(self, near: [Place], seen: Point) -> List<Place> {
  is_holding = near.any(place => place.next == @next and place.direction is none)
  if is_holding or not @has_left(seen) { return copy near }

  ahead = near.filter(place => @leads_to(place, seen))
  if not ahead.is_empty() { return ahead }

  // If no leg agrees with its move, any will do that doesn't go against it.
  moved = @since.direction_to(seen) else return copy near
  best = near.map(place => place.agreement(moved)).max() else panic("a place is near")
  least = if best >= min_agreement { best - agreement_margin } else { -min_agreement }
  near.filter(place => place.agreement(moved) >= least)
}

fn Place.agreement(self, moved: Direction) -> F64 { @direction?.agreement(moved) else 0.0 }
