// These test matching.stet and departure.stet too, since a course is all that uses them.
import random
import ./earth { Point }
import ./fixtures { along_equator, at, is_at, waypoint }
import ./route { BadRoute }

// It flies a degree in ten minutes.
fn eastbound() -> Course {
  Course.new(along_equator([(100.0, 0.0), (150.0, 5.0), (200.0, 10.0)]))
}

fn Course.is_at(self, minute: F64, longitude: F64, latitude: F64 = 0.0) -> Bool {
  is_at(@expected.position(at(minute)), longitude, latitude)
}

test "a delay before departure moves the whole route" {
  course = eastbound().delayed(30m, at(90.0)).delayed(10m, at(120.0))
  expect course.expected.start_time() == at(140.0) and course.expected.arrival() == at(240.0)
}

test "a flight that's delayed in the air falls behind, and stays in the air" {
  course = eastbound().delayed(30m, at(110.0))
  expect course.expected.start_time() == at(100.0) and course.expected.arrival() == at(230.0)
  expect course.is_at(110.0, 0.0) and course.is_at(150.0, 2.0)
}

test "a diversion in the air sets out from where the flight is" {
  course = eastbound().diverted([waypoint(140.0, 2.0, 4.0)], at(120.0))
  expect course.is_at(120.0, 2.0) and course.is_at(130.0, 2.0, 2.0)
  expect course.expected.arrival() == at(140.0)
}

test "a diversion that says where the flight is, or comes before departure, is the whole route" {
  north = [waypoint(115.0, 3.0), waypoint(135.0, 3.0, 4.0)]
  expect eastbound().diverted(north, at(120.0)).is_at(120.0, 3.0, 1.0)
  expect eastbound().diverted(north, at(90.0)).expected.start_time() == at(115.0)
  expect eastbound().diverted(north[1..], at(90.0)) fails BadRoute.too_short
  expect eastbound().diverted([], at(120.0)) fails BadRoute.too_short
}

test "a flight that really does turn back to its airport is followed there, and may be early" {
  for_good = eastbound().diverted([waypoint(180.0, 0.0)], at(140.0))
  expect for_good.seen_at(waypoint(170.0, 0.0)).expected.arrival() == at(170.0) + 1s

  and_on = eastbound().diverted([waypoint(180.0, 0.0), waypoint(280.0, 10.0)], at(140.0))
  expect and_on.is_at(160.0, 2.0) and and_on.seen_at(waypoint(165.0, 2.0)).is_at(175.0, 1.0)
  expect and_on.seen_at(waypoint(170.0, 0.0)).expected.arrival() == at(280.0)
}

test "a position on the route shows how late or early the flight is" {
  expect eastbound().seen_at(waypoint(120.0, 2.0)).expected.arrival() == at(200.0)
  expect eastbound().seen_at(waypoint(120.0, 7.0)).expected.arrival() == at(150.0)

  // It should have passed its second waypoint by now, and still has to.
  late = eastbound().seen_at(waypoint(170.0, 2.0))
  expect late.is_at(170.0, 2.0) and late.is_at(200.0, 5.0) and late.expected.arrival() == at(250.0)
}

test "a flight that's off its route needs time to rejoin it at the next waypoint" {
  course = eastbound().seen_at(waypoint(140.0, 4.0, 3.0))
  expect course.is_at(140.0, 4.0, 3.0) and is_at(course.expected.waypoints[1].point, 5.0)
  expect course.expected.arrival() == at(216.0) + 2s  // It has 240.4 km more to fly.
  expect course.seen_at(waypoint(160.0, 6.0)).expected.arrival() == at(200.0)
}

test "a position at the gate changes nothing until the flight is overdue" {
  expect eastbound().seen_at(waypoint(60.0, 0.02)).expected.start_time() == at(100.0)
  expect eastbound().seen_at(waypoint(107.0, 0.0)).expected.arrival() == at(207.0)

  delayed = eastbound().delayed(30m, at(105.0)).seen_at(waypoint(107.0, 0.05))
  expect delayed.is_at(107.0, 0.05) and delayed.expected.arrival() == at(230.0)
}

test "the gate reaches 10 km from the route's start" {
  expect eastbound().seen_at(waypoint(60.0, 0.089)).expected.start_time() == at(100.0)
  expect eastbound().seen_at(waypoint(60.0, 0.091)).expected.start_time() == at(60.0)
}

test "a flight has started from the very moment that it's due to" {
  expect eastbound().delayed(30m, at(100.0) - 1us).expected.start_time() == at(130.0)
  expect eastbound().delayed(30m, at(100.0)).expected.start_time() == at(100.0)
}

test "a delay holds a flight at its latest position, until the next one" {
  held = eastbound().seen_at(waypoint(120.0, 2.0)).delayed(30m, at(121.0))
  expect held.is_at(149.0, 2.0) and held.expected.arrival() == at(230.0)

  moving = held.seen_at(waypoint(140.0, 3.0))
  expect moving.is_at(209.0, 9.9) and moving.is_at(210.0, 10.0)
  expect moving.expected.arrival() == at(230.0)
}

test "where a route passes a place twice, the time says which is meant by a first position" {
  there_and_back = Course.new(along_equator([(0.0, 0.0), (50.0, 5.0), (100.0, 0.0)]))
  expect there_and_back.seen_at(waypoint(25.0, 2.0)).expected.arrival() == at(105.0)
  expect there_and_back.seen_at(waypoint(75.0, 2.0)).expected.arrival() == at(95.0)
}

test "a position in a filed hold doesn't cut it short" {
  course = Course.new(along_equator([(0.0, 0.0), (10.0, 1.0), (40.0, 1.0), (50.0, 2.0)]))
  expect course.seen_at(waypoint(20.0, 1.0)).expected.arrival() == at(50.0)
}

test "a hold reaches 25 km, from ten minutes before it begins until it ends" {
  course = Course.new(along_equator([(0.0, 0.0), (30.0, 3.0), (60.0, 3.0), (70.0, 4.0)]))
  expect course.seen_at(waypoint(31.0, 2.78)).expected.arrival() == at(70.0)
  expect course.seen_at(waypoint(31.0, 2.77)).expected.arrival() == at(73.3)
  expect course.seen_at(waypoint(20.0, 3.0)).expected.arrival() == at(70.0)
  expect course.seen_at(waypoint(19.0, 3.0)).expected.arrival() == at(59.0)
  expect course.seen_at(waypoint(65.0, 3.0)).expected.arrival() == at(75.0)

  // From 44 km away, it takes 178 seconds to get back.
  expect course.seen_at(waypoint(57.0, 3.0, 0.4)).expected.arrival() == at(70.0)
  expect course.seen_at(waypoint(59.0, 3.0, 0.4)).expected.arrival() == at(69.0) + 178s
}

test "a flight that reaches its hold early isn't sent back to a waypoint that it has passed" {
  route = along_equator([(0.0, 0.0), (22.0, 2.2), (30.0, 3.0), (60.0, 3.0), (70.0, 4.0)])
  course = Course.new(route).seen_at(waypoint(21.0, 3.0))
  expect course.is_at(22.0, 3.0) and course.expected.arrival() == at(70.0)
}

// A place up to `km` from latitude 0, longitude 0, in any direction.
fn within_km(edit rng: random.Rng, km: F64) -> Point {
  (angle, degrees) = ((rng.float() * 360.0).to_radians(), rng.float() * km / 111.2)
  Point.at(angle.sin() * degrees, angle.cos() * degrees)
}

// It flies in from any side, waits around latitude 0, longitude 0 from minute 100 until `end`, and
// flies on. The wait is at one place, or between two that are up to 4 km apart.
fn any_route_with_hold(edit rng: random.Rng, end: F64) -> Route {
  spread_km = rng.choice([0.0, 0.1, 2.0]) else panic("no spreads")
  Route.new([
    Waypoint { time: at(70.0), point: within_km(edit rng, 500.0) },
    Waypoint { time: at(100.0), point: within_km(edit rng, spread_km) },
    Waypoint { time: at(end), point: within_km(edit rng, spread_km) },
    Waypoint { time: at(end + 30.0), point: within_km(edit rng, 500.0) },
  ])
}

test "a flight that keeps to its schedule is never moved, however it circles or parks in a hold" {
  var rng = random.new(1)
  for _ in 0..300 {
    end = 105.0 + F64(rng.below(90))
    route = any_route_with_hold(edit rng, end)
    interval = rng.choice([0.1, 1.0, 7.0]) else panic("no intervals")
    is_parked = rng.below(2) == 0
    var course = Course.new(route), minute = 70.0, spot = within_km(edit rng, 20.0)
    while minute < end + 29.0 {
      if not is_parked { spot = within_km(edit rng, 20.0) }
      time = at(minute)
      point = if at(100.0) <= time < at(end) { spot } else { route.position(time) }
      course = course.seen_at(Waypoint { time, point })
      expect course.expected.position(time).km_to(point) < 0.01
      expect course.expected.arrival() == route.arrival()
      minute += interval
    }
  }
}

test "a position that's on time moves nothing, wherever in a second it or a diversion falls" {
  var rng = random.new(1)
  for _ in 0..300 {
    var now = at(100.0) + 1ms * rng.below(600_000), course = eastbound()
    if rng.below(2) == 0 { course = course.diverted([waypoint(200.0, 12.0, 3.0)], now) }
    route = copy course.expected
    for _ in 0..8 {
      now = now + 1ms * rng.below(600_000)
      course = course.seen_at(Waypoint { time: now, point: route.position(now) })
      expect course.expected.arrival() == at(200.0)
    }
  }
}

test "a flight that waits at its gate leaves when it was last said to, whatever came before" {
  var rng = random.new(1)
  for _ in 0..300 {
    airport = Point.at(0.0, 0.0)
    var course = eastbound(), now = 90.0, due = 100.0
    for _ in 0..12 {
      now += F64(1 + rng.below(20))
      match rng.below(3) {
        0 => {
          delay = 1 + rng.below(60)
          course = course.delayed(1m * delay, at(now))
          due += F64(delay)
        }
        1 => {
          due = now + F64(1 + rng.below(60))
          destination = Waypoint { time: at(due + 100.0), point: within_km(edit rng, 1500.0) }
          course = course.diverted([waypoint(due, 0.0), destination], at(now))
        }
        else => if now < due {
          course = course.seen_at(Waypoint { time: at(now), point: within_km(edit rng, 9.0) })
          expect course.expected.position(at((now + due) / 2.0)).km_to(airport) < 9.0
        }
      }

      expect course.expected.arrival() == at(due + 100.0)
    }
  }
}

// The model is in whole minutes, for a flight along the equator at a degree in ten minutes.
test "a flight reaches its last waypoint when its news says, and waits for its earliest arrival" {
  var rng = random.new(1), waits = 0
  for _ in 0..300 {
    var course = eastbound(), now = 70, departure = 100, reached = 200, earliest: Int? = none
    for _ in 0..12 {
      now += 1 + rng.below(20)
      match rng.below(6) {
        0 => {
          (departure, reached, earliest) = (now, now + 100, none)
          route = [waypoint(F64(departure), 0.0), waypoint(F64(reached), 10.0)]
          course = course.diverted(route, at(F64(now)))
        }
        1 | 2 => {
          delay = 1 + rng.below(40)
          course = course.delayed(1m * delay, at(F64(now)))
          if now < departure {
            departure += delay
          } else {
            earliest = max(reached, earliest else reached) + delay
          }

          reached += delay
        }
        else => {
          flown = 1 + rng.below(99)
          course = course.seen_at(waypoint(F64(now), F64(flown) / 10.0))
          (departure, reached) = (now, now + 100 - flown)
        }
      }

      arrival = max(reached, earliest else reached)
      expect course.expected.arrival() == at(F64(arrival))
      expect course.is_at(F64(reached) - 0.5, 9.95) and course.is_at(F64(reached), 10.0)
      expect course.is_at(F64(reached + arrival) / 2.0, 10.0)
      if arrival > reached { waits += 1 }
    }
  }

  expect waits > 300
}

test "a flight may report from its destination, or from beyond it" {
  expect eastbound().seen_at(waypoint(190.0, 10.0)).expected.arrival() == at(190.0) + 1s
  expect eastbound().seen_at(waypoint(210.0, 11.0)).expected.arrival() == at(217.0) + 25s
}

// The corners of routes that pass places twice, as longitudes and latitudes.
const winding_shapes: List<List<(F64, F64)>> = [
  [(0.0, 0.0), (6.0, 0.0), (0.0, 0.0)],                          // It goes there and back.
  [(0.0, 0.0), (6.0, 0.0), (0.0, 0.4)],                          // It comes back a little aside.
  [(0.0, 0.0), (4.0, 0.0), (0.0, 0.0), (4.0, 0.0), (0.0, 0.0)],  // It does that twice.
  [(0.0, 0.0), (6.0, 0.0), (3.0, 3.0), (3.0, -3.0)],             // It crosses its own path.
  [(0.0, 0.0), (4.0, 0.0), (2.0, 3.0), (0.0, 0.0), (4.0, 0.0)],  // It goes round, and on.
]

// The route is anywhere on Earth. It's flown at 15 km a minute from minute 0, and may have many
// waypoints between its corners.
fn any_route_of_shape(edit rng: random.Rng, shape: [(F64, F64)]) -> Route {
  (east, north) = (rng.float() * 350.0 - 180.0, rng.float() * 120.0 - 60.0)
  corners = shape.map(((longitude, latitude)) => Point.at(north + latitude, east + longitude))
  pieces = rng.choice([1, 1, 3, 30]) else panic("no counts")
  var waypoints: List<Waypoint> = [Waypoint { time: at(0.0), point: corners[0] }], minute = 0.0
  for i in 1..corners.size {
    for piece in 1..=pieces {
      minute += corners[i - 1].km_to(corners[i]) / 15.0 / F64(pieces)
      point = corners[i - 1].toward(corners[i], F64(piece) / F64(pieces))
      waypoints.push(Waypoint { time: at(minute), point })
    }
  }

  Route.new(waypoints)
}

// The flight has got as far as its route has it at minute `flown`, so the rest of that lies ahead.
fn expect_rest_ahead(course: Course, now: F64, route: Route, flown: F64) {
  for ahead in [0.0, 5.0, 15.0, 40.0, 70.0, 120.0] {
    expect course.expected.position(at(now + ahead)).km_to(route.position(at(flown + ahead))) < 25.0
  }
}

test "a flight is expected to fly the rest of its route, however it stops, slows or is delayed" {
  var rng = random.new(1)
  shape = winding_shapes[each(0..winding_shapes.size)]
  for _ in 0..20 {
    route = any_route_of_shape(edit rng, shape)
    var flown = rng.float() * 50.0
    var now = flown, course = Course.new(copy route)
    while at(flown) < route.arrival() {
      point = route.position(at(flown))
      course = course.seen_at(Waypoint { time: at(now), point })
      expect_rest_ahead(course, now, route, flown)

      // It may not wait for as long as it said, or at all.
      if rng.below(10) == 0 { course = course.delayed(1m * (1 + rng.below(200)), at(now)) }
      if rng.below(5) == 0 {
        now += F64(1 + rng.below(90))
      } else {
        now += 1.0
        flown += 0.3 + rng.float()
      }
    }
  }
}

test "a flight that turns short, or is first matched to the wrong leg, is soon on the right one" {
  var rng = random.new(1)
  for _ in 0..200 {
    route = any_route_of_shape(edit rng, winding_shapes[0])
    turn = (route.arrival() - route.start_time()).float_seconds() / 120.0
    (short, step) =
      (rng.float() * turn / 2.0, rng.choice([0.1, 0.3, 1.0, 3.0]) else panic("no steps"))
    var flown = rng.float() * turn / 2.0, now = rng.float() * 200.0, course = Course.new(copy route)
    var straight = 0.0  // The minutes that it has flown since it first reported, or turned.
    while flown < 2.0 * turn {
      course = course.seen_at(Waypoint { time: at(now), point: route.position(at(flown)) })
      if straight >= 2.0 * max(step, 1.0) { expect_rest_ahead(course, now, route, flown) }
      (now, flown, straight) = (now + step, flown + step, straight + step)
      if turn - short <= flown < turn { (flown, straight) = (2.0 * turn - flown, 0.0) }
    }
  }
}

test "a flight that keeps to its schedule is never moved, even if it turns between two positions" {
  var rng = random.new(1)
  shape = winding_shapes[each(0..winding_shapes.size)]
  for _ in 0..100 {
    route = any_route_of_shape(edit rng, shape)
    longest = rng.choice([1.0, 10.0, 60.0]) else panic("no intervals")
    var course = Course.new(copy route), now = rng.float() * longest
    while at(now + 1.0) < route.arrival() {
      point = route.position(at(now))
      course = course.seen_at(Waypoint { time: at(now), point })

      // Lateness is rounded to a second, and it takes at least a second to reach a waypoint.
      expect route.arrival() - 500ms <= course.expected.arrival() <= route.arrival() + 1500ms

      // A flight that's just where it last was is taken not to have moved.
      while route.position(at(now)).km_to(point) < 1.5 and at(now) < route.arrival() {
        now += rng.float() * longest
      }
    }
  }
}

// It flies a degree in ten minutes, to longitude 10 and back.
fn round_trip() -> Course {
  Course.new(along_equator([(100.0, 0.0), (200.0, 10.0), (300.0, 0.0)]))
}

test "a flight hasn't turned until it has gone back over 10 km, in however many steps" {
  var course = round_trip().seen_at(waypoint(250.0, 5.0)).delayed(120m, at(250.0))
  for i, longitude in [5.03, 5.0, 5.04, 5.08] {
    course = course.seen_at(waypoint(251.0 + F64(i), longitude))
    expect course.is_at(261.0 + F64(i), longitude - 1.0)
  }

  expect course.seen_at(waypoint(255.0, 5.1)).is_at(265.0, 6.1)
}

test "a flight that strays to one side, or sets off the wrong way, stays on its leg" {
  homeward = round_trip().seen_at(waypoint(250.0, 5.0)).delayed(120m, at(250.0))
  aside = homeward.seen_at(waypoint(255.0, 5.01, 0.5))
  expect aside.expected.waypoints.all(stop => not is_at(stop.point, 10.0))

  var leaving = round_trip()
  for i, longitude in [0.0, -0.14, -0.28, -0.14] {
    leaving = leaving.seen_at(waypoint(110.0 + F64(i), longitude))
    expect leaving.expected.arrival() >= at(310.0)
  }
}

test "a round trip that has come home doesn't set out again, however long it was delayed" {
  var course = round_trip().seen_at(waypoint(290.0, 1.0)).delayed(each(5m, 150m, 400m), at(290.0))
  for i, longitude in [0.0, -0.2, 0.05, 0.0] {
    course = course.seen_at(waypoint(300.0 + F64(i), longitude))
    expect course.expected.waypoints[1..].all(stop => is_at(stop.point, 0.0))
  }
}

test "a flight that's delayed after a stopover at its turn isn't sent back to it" {
  route = along_equator([(0.0, 0.0), (100.0, 10.0), (140.0, 10.0), (240.0, 0.0)])
  course = Course.new(route).seen_at(waypoint(145.0, 9.5)).delayed(1m * each(30, 50, 90), at(145.0))
  expect course.seen_at(waypoint(146.0, 9.5)).is_at(156.0, 8.5)
}

test "a stopover that's flown over on the way home only holds the flight on its way out" {
  route = along_equator([(0.0, 0.0), (50.0, 5.0), (90.0, 5.0), (140.0, 10.0), (240.0, 0.0)])
  var circling = Course.new(copy route).seen_at(waypoint(45.0, 4.5))
  for i, longitude in [5.0, 5.2, 5.0, 4.8, 5.0] {
    circling = circling.seen_at(waypoint(50.0 + F64(i), longitude))
    expect circling.expected.arrival() == at(240.0)
  }

  homeward = Course.new(route).seen_at(waypoint(189.0, 5.1)).delayed(120m, at(189.0))
  expect homeward.seen_at(waypoint(190.0, 5.0)).is_at(200.0, 4.0)
}

test "the schedule decides the first position on a new route" {
  course = round_trip().seen_at(waypoint(150.0, 5.0))
  again = [waypoint(0.0, 0.0), waypoint(100.0, 10.0), waypoint(200.0, 0.0)]
  expect course.diverted(again, at(150.0)).seen_at(waypoint(151.0, 5.0)).is_at(161.0, 4.0)
}

test "on a route that never doubles back, the way that a flight has moved changes nothing" {
  var rng = random.new(1)
  for _ in 0..200 {
    // Each leg is a hold, or heads between northeast and southeast.
    var waypoints: List<Waypoint> = [waypoint(0.0, 0.0)], east = 0.0, north = 0.0
    for i in 1..=8 {
      degrees = rng.choice([0.0, 0.1, 2.0]) else panic("no lengths")
      (east, north) = (east + degrees, north + degrees * (rng.float() * 2.0 - 1.0))
      waypoints.push(waypoint(15.0 * F64(i), east, north))
    }

    var course = Course.new(Route.new(waypoints)), now = 0.0
    for _ in 0..20 {
      now += rng.float() * 10.0
      if rng.below(5) == 0 { course = course.delayed(1m * (1 + rng.below(60)), at(now)) }
      on_route = course.filed.position(at(now + rng.float() * 40.0 - 20.0))
      report = Waypoint { time: at(now), point: on_route.toward(within_km(edit rng, 900.0), 0.05) }
      first = Course { ..course, track: none }.seen_at(report)
      course = course.seen_at(report)
      expect course.expected == first.expected
    }
  }
}

// It leaves from the first airport or from anywhere, and may come back there.
fn any_new_route(edit rng: random.Rng, departure: Moment) -> Route {
  gate = if rng.below(2) == 0 { Point.at(0.0, 0.0) } else { within_km(edit rng, 1000.0) }
  points = [gate, within_km(edit rng, 1000.0), gate][..2 + rng.below(2)]
  Route.new(List.filled_by(points.size, i => Waypoint {
    time: departure + 1h * i,
    point: points[i],
  }))
}

// The model keeps the latest route, and moves it by the delays that come before its departure.
test "until its departure time, a position from the gate has a flight wait, whatever came before" {
  var rng = random.new(1), waits = 0
  for _ in 0..500 {
    var now = at(0.0), route = any_new_route(edit rng, now + 1m * (rng.below(200) - 100))
    var course = Course.new(copy route), has_service = false, is_overdue_and_delayed = false
    for _ in 0..15 {
      now = now + 1m * (1 + rng.below(10))
      has_service = has_service or now >= route.start_time()
      match rng.below(6) {
        0 => {
          delay = 1m * (1 + rng.below(60))
          course = course.delayed(delay, now)
          if now < route.start_time() {
            route = route.shifted(delay)
          } else {
            is_overdue_and_delayed = true
          }
        }
        1 => {
          if has_service and rng.below(2) == 0 {
            landing = Waypoint { time: now + 30m, point: within_km(edit rng, 1000.0) }
            course = course.diverted([landing], now)
          }

          route = any_new_route(edit rng, now + 1m * (1 + rng.below(100)))
          course = course.diverted(route.waypoints, now)
          is_overdue_and_delayed = false
        }
        2 => {
          point = within_km(edit rng, 1000.0)
          course = course.seen_at(Waypoint { time: now, point })
          has_service = has_service or point.km_to(route.waypoints[0].point) > 10.0
        }
        else => {}
      }

      // The position may be a little older than the last news.
      (time, gate) = (now - 1s * rng.below(60), route.waypoints[0])
      if time >= gate.time or rng.below(2) == 0 { continue }
      aside = within_km(edit rng, 2000.0)
      point = gate.point.toward(aside, rng.float() * 9.9 / gate.point.km_to(aside))
      course = course.seen_at(Waypoint { time, point })
      waits += 1

      expect (course.expected.start_time() <= now) == has_service
      for sample in [time, time + (gate.time - time) / 2, gate.time] {
        expect course.expected.position(sample).km_to(gate.point) < 10.0
      }

      if is_overdue_and_delayed { continue }
      for stop in route.waypoints {
        expect course.expected.position(stop.time).km_to(stop.point) < 0.01
      }
    }
  }

  expect waits > 1000
}
