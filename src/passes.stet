// Where a route passes a place more than once, tells from a flight's positions which pass it's on.
import ./earth { Point, Way }
import ./route { Route, Waypoint }

// A flight that has gone no farther than this back along its route may only have taxied or strayed.
const min_move_km = 10.0

// A leg passes a position too if it's at most this much farther off than the one that's due.
const same_place_km = 25.0

// These are cosines. A leg goes the way that a flight has moved if it's within 60 degrees of that,
// and one that's within about 25 degrees of the best is as good.
const min_agreement = 0.5
const agreement_margin = 0.1

// The place on one leg that best matches a position.
pub data Place {
  next: Size,  // The index of the waypoint that ends the leg.
  due: Waypoint,
  km_flown: F64,  // How far along the route it is.
  way: Way?,      // A hold goes no way.
}

fn Place.km_to(self, point: Point) -> F64 { @due.point.km_to(point) }

// Two places are on different passes if the route doubles back between them.
pub fn Place.shares_pass(self, point: Point, km_flown: F64) -> Bool {
  (@km_flown - km_flown).abs() <= 2.0 * @km_to(point) + min_move_km
}

// What a flight's positions have shown so far.
pub data Track {
  next: Size,  // The index of the waypoint that ends its leg.

  // Its next move is measured from here. That stays put when it goes back a little, so that small
  // moves add up.
  since: Point,
  km_flown: F64,
}

pub fn Track.at_start(route: Route) -> Track {
  Track { next: 1, since: route.waypoints[0].point, km_flown: 0.0 }
}

// `seen` is the point of the route that the flight is nearest to, on any leg. Moves are measured
// between those, so that straying to one side of the route, or beyond its end, shows no way.
pub fn Track.after(was: Track?, place: Place, seen: Point) -> Track {
  if was is some(track)
      and place.shares_pass(track.since, track.km_flown)
      and not track.has_left(seen)
      and not track.leads_to(place, seen) {
    return Track { ..track, next: place.next }
  }

  Track { next: place.next, since: seen, km_flown: place.km_flown }
}

fn Track.has_left(self, seen: Point) -> Bool { @since.km_to(seen) > min_move_km }

// Whether flying on along its route, round any corners, would have moved the flight as it has.
fn Track.leads_to(self, place: Place, seen: Point) -> Bool {
  km_moved = @since.km_to(seen)
  place.km_to(seen) <= km_moved
    and place.km_flown - @km_flown >= km_moved * (1.0 - agreement_margin)
    and place.shares_pass(@since, @km_flown)
}

// Returns the places that are near a flight at `point`, and on the pass that it's making.
// `scheduled` is the one that its schedule points to.
pub fn Track.pass_among(self, places: [Place], scheduled: Place, point: Point) -> List<Place> {
  reach = scheduled.km_to(point) + same_place_km
  near = places.filter(place => place.km_to(point) <= reach)
  possible = @allowed(near, nearest(places, point))

  // It keeps to its leg if it can, or else takes the soonest one ahead, or the latest one behind.
  chosen = possible.first_where(place => place.next >= @next) else possible.last() else scheduled
  near.filter(place => place.shares_pass(chosen.due.point, chosen.km_flown))
}

// Returns the places that a flight could be at, given how it has moved.
fn Track.allowed(self, near: [Place], seen: Point) -> List<Place> {
  is_holding = near.any(place => place.next == @next and place.way is none)
  if is_holding or not @has_left(seen) { return copy near }

  ahead = near.filter(place => @leads_to(place, seen))
  if not ahead.is_empty() { return ahead }

  // If no leg goes its way, any will do that doesn't go against it.
  way = @since.way_to(seen) else return copy near
  best = near.map(place => place.agreement(way)).max() else panic("a place is near")
  least = if best >= min_agreement { best - agreement_margin } else { -min_agreement }
  near.filter(place => place.agreement(way) >= least)
}

fn Place.agreement(self, way: Way) -> F64 { @way?.agreement(way) else 0.0 }

pub fn nearest(places: [Place], point: Point) -> Point {
  (places.min_by(place => place.km_to(point)) else panic("a route has a last leg")).due.point
}
