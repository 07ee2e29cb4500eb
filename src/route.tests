import ./fixtures { along_equator, at, is_at }

test "a flight keeps a steady speed on each leg, and stands still outside its times" {
  route = along_equator([(10.0, 0.0), (20.0, 2.0), (30.0, 2.0), (40.0, 3.0)])
  expect is_at(route.position(at(0.0)), 0.0)
  expect is_at(route.position(at(15.0)), 1.0)
  expect is_at(route.position(at(27.0)), 2.0)
  expect is_at(route.position(at(35.0)), 2.5)
  expect is_at(route.position(at(99.0)), 3.0)
}

test "a flight needs each minute that it spends any time in" {
  exact = along_equator([(10.0, 0.0), (20.0, 2.0)])
  expect (exact.first_minute(), exact.last_minute()) == (10, 19)

  ragged = along_equator([(9.9, 0.0), (20.1, 2.0)])
  expect (ragged.first_minute(), ragged.last_minute()) == (9, 20)
}

test "a minute's corners include a turn in the middle of it" {
  corners = along_equator([(0.0, 0.0), (1.5, 3.0), (3.0, 0.0)]).corners(1)
  expect corners.size == 3
  expect is_at(corners[0], 2.0) and is_at(corners[1], 3.0) and is_at(corners[2], 2.0)
}

test "a route that can't be flown is refused" {
  expect along_equator([]) fails BadRoute.too_short
  expect along_equator([(0.0, 0.0)]) fails BadRoute.too_short
  expect along_equator([(5.0, 0.0), (5.0, 1.0)]) fails BadRoute.out_of_order
  expect along_equator([(5.0, 0.0), (9.0, 1.0), (8.0, 2.0)]) fails BadRoute.out_of_order
  expect along_equator([(0.0, -90.0), (999.0, 90.0)]) fails BadRoute.opposite
}
