// When and where a flight leaves on its latest route. Its *gate* is that route's first waypoint,
// which needn't be at an airport.
import ./earth { Point }
import ./route { Route, Waypoint }

// A flight that's this near to its gate is at it.
const gate_km = 10.0

// No position changes any of this.
pub type Departure {
  // The *departure time*. A delay only adds to this until it's reached.
  pub readonly time: Moment,

  // The route as it was given, moved by every delay, even one that came after the departure time.
  pub readonly route: Route,

  // Whether the flight was already under way from somewhere else when it was given this route.
  pub readonly has_to_fly_to_gate: Bool,
} where route.start_time() >= time

pub fn Departure.new(take route: Route, has_to_fly_to_gate: Bool = false) -> Departure {
  Departure { time: route.start_time(), route, has_to_fly_to_gate }
}

pub spec fn Departure.gate(self) -> Point { @route.waypoints[0].point }

pub fn Departure.delayed(self, delay: Duration, now: Moment) -> Departure {
  time = if now < @time { @time + delay } else { @time }
  Departure { ..self, time, route: @route.shifted(delay) }
}

// Whether a position is from the gate, and from before the departure time.
pub fn Departure.is_awaited(self, report: Waypoint) -> Bool {
  is_waiting(report, Waypoint { ..@route.waypoints[0], time: @time })
}

// Whether a position finds a flight at a place that it's to set out from, before it's due to.
pub fn is_waiting(report: Waypoint, setting_out: Waypoint) -> Bool {
  report.time < setting_out.time and is_near(report.point, setting_out.point)
}

pub fn is_near(point: Point, gate: Point) -> Bool { point.km_to(gate) <= gate_km }
