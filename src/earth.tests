fn is_near(a: Point, b: Point) -> Bool { a.km_to(b) < 0.001 }

test "distances match published ones" {
  expect Point.at(51.47, -0.4543).km_to(Point.at(40.6413, -73.7781)).round() == 5540.0
  expect Point.at(0.0, 0.0).km_to(Point.at(90.0, 0.0)).round() == 10_008.0
}

test "a great circle takes the short way over the date line and the pole" {
  expect is_near(Point.at(0.0, 170.0).toward(Point.at(0.0, -170.0), 0.75), Point.at(0.0, -175.0))
  expect is_near(Point.at(80.0, 0.0).toward(Point.at(80.0, 180.0), 0.5), Point.at(90.0, 0.0))
}

test "going nowhere stays in place" {
  place = Point.at(51.47, -0.4543)
  expect is_near(place.toward(place, 0.5), place)
}

test "the nearest place on a leg is abeam, or else at an end" {
  (from, to) = (Point.at(0.0, 10.0), Point.at(0.0, 20.0))
  expect (from.fraction_nearest(to, Point.at(5.0, 14.0)) else panic("none")).to_fixed(6)
    == "0.400000"
  expect from.fraction_nearest(to, Point.at(5.0, 3.0)) == 0.0
  expect from.fraction_nearest(to, Point.at(0.0, -168.0)) == 1.0
  expect from.fraction_nearest(from, to) is none
}

test "the smallest and the largest circle end at their radius" {
  (radius, inside, outside) = each((1.0, 0.0089, 0.0091), (10_000.0, 89.9, 90.0))
  circle = Circle.new(Point.at(0.0, 0.0), radius)
  expect circle.holds(Point.at(inside, 0.0)) and not circle.holds(Point.at(outside, 0.0))
}
