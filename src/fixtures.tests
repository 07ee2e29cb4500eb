// Helpers that several modules' tests share. Most tests fly along the equator, where a degree of
// longitude is 111.2 km.
import ./booking { Ask }
import ./earth { Circle, Point }
import ./network { Beam, Network }
import ./route { Route, Waypoint }

// The time that's this many minutes after the start of minute 0.
pub fn at(minute: F64) -> Moment {
  Moment.epoch() + Duration.from_ms((minute * 60_000.0).round().to_int() else panic("not a time"))
}

pub fn waypoint(minute: F64, longitude: F64, latitude: F64 = 0.0) -> Waypoint {
  Waypoint { time: at(minute), point: Point.at(latitude, longitude) }
}

// Each stop is a minute and a longitude.
pub fn along_equator(stops: [(F64, F64)]) -> Route {
  Route.new(stops.map(((minute, longitude)) => waypoint(minute, longitude)))
}

// A beam at each longitude, reaching just under 4.5 degrees each way.
pub fn equator_beams(longitudes: [F64], capacity: Int, handover_minutes: Int = 2) -> Network {
  beams = longitudes.map(longitude => Beam {
    name: "{longitude}",
    footprint: Circle.new(Point.at(0.0, longitude), 500.0),
    capacity,
  })

  Network.new(beams, handover_minutes)
}

pub fn is_at(point: Point, longitude: F64, latitude: F64 = 0.0) -> Bool {
  point.km_to(Point.at(latitude, longitude)) < 0.01
}

// A flight that needs all of its demand.
pub fn exactly(units: Int) -> Ask { Ask { least: units, demand: units } }

// The model of sharing a beam. Each flight is a demand and a least, in the order that they opened.
pub fn one_unit_at_a_time(flights: [(Int, Int)], capacity: Int) -> List<Int> {
  var units = flights.map(flight => flight.1)
  for _ in units.sum()..capacity {
    var next: Int? = none
    for i, (demand, _) in flights {
      if units[i] < demand and (next is none or units[i] < units[next else i]) { next = i }
    }

    units[next else break] += 1
  }

  units
}
