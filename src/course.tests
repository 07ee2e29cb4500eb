import ./fixtures { along_equator, at, is_at, waypoint }
import ./route { BadRoute }

// It flies a degree in ten minutes.
fn eastbound() -> Course {
  Course.new(along_equator([(100.0, 0.0), (150.0, 5.0), (200.0, 10.0)]))
}

fn Course.is_at(self, minute: F64, longitude: F64, latitude: F64 = 0.0) -> Bool {
  is_at(@expected.position(at(minute)), longitude, latitude)
}

test "a delay before departure moves the whole route" {
  course = eastbound().delayed(30m, at(90.0)).delayed(10m, at(120.0))
  expect course.expected.departure() == at(140.0) and course.expected.arrival() == at(240.0)
}

test "a flight that's delayed in the air falls behind, and stays in the air" {
  course = eastbound().delayed(30m, at(110.0))
  expect course.expected.departure() == at(100.0) and course.expected.arrival() == at(230.0)
  expect course.is_at(110.0, 0.0) and course.is_at(150.0, 2.0)
}

test "a diversion in the air sets out from where the flight is" {
  course = eastbound().diverted([waypoint(140.0, 2.0, 4.0)], at(120.0))
  expect course.is_at(120.0, 2.0) and course.is_at(130.0, 2.0, 2.0)
  expect course.expected.arrival() == at(140.0)
}

test "a diversion that says where the flight is, or comes before departure, is the whole route" {
  north = [waypoint(115.0, 3.0), waypoint(135.0, 3.0, 4.0)]
  expect eastbound().diverted(north, at(120.0)).is_at(120.0, 3.0, 1.0)
  expect eastbound().diverted(north, at(90.0)).expected.departure() == at(115.0)
  expect eastbound().diverted(north[1..], at(90.0)) fails BadRoute.too_short
  expect eastbound().diverted([], at(120.0)) fails BadRoute.too_short
}
