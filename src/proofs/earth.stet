// Lemmas about rounding, which show that a circle's box of cells is wide enough.
part of earth

proof fn each_axis_is_near(x: F64, y: F64, z: F64, chord_squared: F64) {
  require x.abs() <= 5.0, y.abs() <= 5.0, z.abs() <= 5.0, 1e-8 <= chord_squared <= 4.0
  require (x * x + y * y + z * z) / chord_squared <= 1.0
  claim x * x <= chord_squared + 1e-14
  claim y * y <= chord_squared + 1e-14
  claim z * z <= chord_squared + 1e-14
}

proof fn is_within_reach(center: F64, place: F64, chord_squared: F64) {
  require center.abs() <= 2.0, place.abs() <= 2.0, 1e-8 <= chord_squared <= 4.0
  require (place - center) * (place - center) <= chord_squared + 1e-14

  reach = chord_squared.sqrt() + 1e-9
  claim cell_index(center - reach) <= cell_index(place) <= cell_index(center + reach)

  prove place <= center + reach
  cells_are_in_order(center - reach, place)
  cells_are_in_order(place, center + reach)
}

proof fn cells_are_in_order(low: F64, high: F64) {
  require -10.0 <= low <= high <= 10.0
  claim cell_index(low) <= cell_index(high)
}
