import error
import random
import ./fixtures { along_equator, at, waypoint }

fn entry(name: Str, lon: F64, radius_km: F64 = 500.0, lat: F64 = 0.0) -> BeamEntry {
  BeamEntry { name, lat, lon, radius_km, capacity: 1 }
}

fn network_of(beams: [BeamEntry]) -> Network { from_file(BeamFile { beams: copy beams }) }

fn covering(network: Network, route: Route, minute: Int) -> List<BeamId> {
  network.covers(route, minute).map(cover => cover.beam)
}

test "a beam covers only the minutes that are wholly inside it" {
  network = network_of([entry("a", 0.0), entry("b", 7.0)])
  route = along_equator([(0.0, 0.0), (10.0, 10.0)])
  expect covering(network, route, 2) == [0]
  expect covering(network, route, 3) == [0, 1]
  expect covering(network, route, 4) == [1]
}

test "a turn that leaves a beam within a minute loses that minute" {
  route = along_equator([(0.0, 4.0), (0.5, 4.6), (1.0, 4.0), (2.0, 4.0)])
  expect covering(network_of([entry("a", 0.0)]), route, 0) == []
  expect covering(network_of([entry("a", 0.0)]), route, 1) == [0]
}

test "beams work across the date line and over a pole" {
  network = network_of([entry("pacific", 180.0), entry("pole", 0.0, lat: 90.0)])
  expect covering(network, along_equator([(0.0, 179.0), (1.0, -179.0)]), 0) == [0]

  polar = Route.new([waypoint(0.0, 10.0, 88.0), waypoint(1.0, -170.0, 88.0)])
  expect covering(network, polar, 0) == [1]
}

// Five waypoints may be anywhere, so these flights are far faster than real ones and turn sharply.
data Stop { seconds_later: u8, lat: i8, lon: i16 }

test "a beam covers a minute exactly when the flight is inside it at every second" (
  stops: [Stop; 5],
  center: Stop,
  radius: u16,
) {
  var second = 0, waypoints = List<route.Waypoint>()
  for stop in stops {
    waypoints.push(waypoint(F64(second) / 60.0, F64(stop.lon % 80), F64(stop.lat % 80)))
    second += Int(stop.seconds_later) + 1
  }

  route = Route.new(waypoints)
  radius_km = F64(radius % 10_000) + 1.0
  beam = entry("a", F64(center.lon % 180), radius_km, F64(center.lat % 90))
  middle = Point.at(beam.lat, beam.lon)
  for minute in route.first_minute()..=route.last_minute() {
    is_inside = every tick in 0..=60 {
      route.position(at(F64(minute) + F64(tick) / 60.0)).km_to(middle) <= radius_km
    }

    expect covering(network_of([beam]), route, minute).has(0) == is_inside
  }
}

test "looking only at nearby beams misses none" {
  var rng = random.new(1), entries = List<BeamEntry>()
  for i in 0..300 {
    radius_km = 1.0 + rng.float().powi(8) * 9999.0
    entries.push(entry("{i}", rng.float() * 360.0 - 180.0, radius_km, rng.float() * 180.0 - 90.0))
  }

  network = network_of(entries)
  for _ in 0..2000 {
    (lon, lat) = (rng.float() * 360.0 - 180.0, rng.float() * 180.0 - 90.0)
    route = Route.new([waypoint(0.0, lon, lat), waypoint(1.0, lon, lat)])
    inside =
      List.filled_by(300, id => u16(id)).filter(id => network.beams[id].holds_all(route.corners(0)))
    expect covering(network, route, 0) == inside
  }
}

test "a file with a repeated name or too many beams is refused" {
  expect network_of([entry("a", 0.0), entry("a", 50.0)]) fails error.Error { .. }
  expect network_of(List.filled_by(100, i => entry("b{i}", 0.0))).beams.size == 100
  expect network_of(List.filled_by(101, i => entry("b{i}", 0.0))) fails error.Error { .. }

  far_apart = List.filled_by(10_001, i => entry("b{i}", F64(i) / 100.0, radius_km: 1.0))
  expect network_of(far_apart) fails error.Error { .. }
}
