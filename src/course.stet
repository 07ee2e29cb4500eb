// Where a flight is expected to go, and how delays and diversions change that.
import ./route { Route, Waypoint }

pub type Course { pub readonly expected: Route }

pub fn Course.new(take route: Route) -> Course { Course { expected: route } }

fn Course.has_departed(self, now: Moment) -> Bool { @expected.departure() <= now }

// Before departure, a delay moves the whole route. After that, the flight still needs service, so
// it's taken to have waited at the start of its route.
pub fn Course.delayed(self, delay: Duration, now: Moment) -> Course {
  later = @expected.shifted(delay)
  if not @has_departed(now) { return Course { expected: later } }
  Course { expected: Route.new([@expected.waypoints[0]] + later.waypoints) }
}

// Replaces the route. If a flight has departed and its new route begins in the future, it flies
// there from where it is now.
pub fn Course.diverted(self, waypoints: [Waypoint], now: Moment) -> Course {
  if @has_departed(now) and waypoints.first() is some(first) and first.time > now {
    here = Waypoint { time: now, point: @expected.position(now) }
    return Course.new(Route.new([here] + waypoints))
  }

  Course.new(Route.new(copy waypoints))
}
