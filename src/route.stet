// A timed route. The flight follows a great circle from each waypoint to the next, at a steady
// speed.
import ./earth { Point }
import ./minutes { Minute }

// No single great circle joins opposite places, which are 20,015 km apart.
const max_leg_km = 20_000.0

pub data Waypoint { time: Moment, point: Point }

pub type Route { pub readonly waypoints: List<Waypoint> } where waypoints.size >= 2

pub table BadRoute | message: Str {
  too_short        | "a route needs at least two waypoints"
  out_of_order     | "each waypoint has to be later than the one before"
  opposite         | "a leg can't join opposite sides of the Earth"
}

pub fn Route.new(take waypoints: List<Waypoint>) -> Route {
  if waypoints.size < 2 { fail BadRoute.too_short }
  for i in 1..waypoints.size {
    if waypoints[i].time <= waypoints[i - 1].time { fail BadRoute.out_of_order }
    if waypoints[i].point.km_to(waypoints[i - 1].point) > max_leg_km { fail BadRoute.opposite }
  }

  Route { waypoints }
}

pub fn Route.start_time(self) -> Moment { @waypoints[0].time }

pub fn Route.arrival(self) -> Moment { @waypoints[@waypoints.size - 1].time }

// The flight needs service in each minute from this one to `last_minute`.
pub fn Route.first_minute(self) -> Minute { minutes.containing(@start_time()) }

pub fn Route.last_minute(self) -> Minute { minutes.containing(@arrival() - 1us) }

pub fn Route.shifted(self, by: Duration) -> Route {
  Route.new(@waypoints.map(waypoint => Waypoint { ..waypoint, time: waypoint.time + by }))
}

// Returns this route with a wait at its last waypoint, if it would otherwise end before `time`.
pub fn Route.waiting_until(self, time: Moment) -> Route {
  last = @waypoints[@waypoints.size - 1]
  if last.time >= time { return self }
  Route { waypoints: @waypoints + [Waypoint { ..last, time }] }
}

fn Route.count_reached(self, time: Moment) -> Size {
  @waypoints.partition_point(waypoint => waypoint.time <= time)
}

// The flight stands at its first waypoint until the start time, and at its last once it has
// arrived.
pub fn Route.position(self, time: Moment) -> Point {
  reached = @count_reached(time)
  if reached == 0 { return @waypoints[0].point }
  from = @waypoints[reached - 1]
  to = @waypoints.get(reached) else return from.point
  fraction = (time - from.time).float_seconds() / (to.time - from.time).float_seconds()
  from.point.toward(to.point, fraction)
}

// Returns where the flight begins a minute, each place where it turns, and where it ends the
// minute.
pub fn Route.corners(self, minute: Int) -> List<Point> {
  claim result.size >= 2

  start = minutes.start_of(minute)
  end = start + 1m
  var corners: List<Point> = [@position(start)]
  for turn in @waypoints[@count_reached(start)..@count_reached(end)] { corners.push(turn.point) }
  corners.push(@position(end))
  corners
}

// Rounds to a whole second, so that a flight that's on time isn't moved by rounding errors.
pub fn whole_seconds(seconds: F64) -> Duration {
  Duration.from_seconds(seconds.round().to_int() else panic("a route's times are finite"))
}
