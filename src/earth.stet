// Places on the Earth, which is taken to be a sphere.
part proofs/earth

import vectors { Vec3 }

const radius_km = 6371.0

pub type Latitude = F64 where -90.0 <= it <= 90.0, "must be -90 to 90"
pub type Longitude = F64 where -180.0 <= it <= 180.0, "must be -180 to 180"

// A unit vector from the Earth's center, so the poles and the date line are nothing special.
// The loose bounds are for proofs about rounding.
pub type Point { vector: Vec3<F64> }
  where -2.0 <= vector.x <= 2.0 and -2.0 <= vector.y <= 2.0 and -2.0 <= vector.z <= 2.0

pub fn Point.at(latitude: Latitude, longitude: Longitude) -> Point {
  north = latitude.to_radians()
  east = longitude.to_radians()
  Point {
    vector: Vec3 { x: north.cos() * east.cos(), y: north.cos() * east.sin(), z: north.sin() },
  }
}

fn Point.angle_to(self, other: Point) -> F64 {
  @vector.cross(other.vector).length().atan2(@vector.dot(other.vector))
}

pub fn Point.km_to(self, other: Point) -> F64 { @angle_to(other) * radius_km }

// The direction in which the great circle to `other` sets out, or none if they're the same place.
fn Point.heading(self, other: Point) -> Vec3<F64>? {
  @vector.cross(other.vector).cross(@vector).normalize()
}

// Returns the place that's `fraction` of the way along the great circle to `other`.
pub fn Point.toward(self, other: Point, fraction: F64) -> Point {
  heading = @heading(other) else return self
  angle = @angle_to(other) * fraction
  Point { vector: @vector.scale(angle.cos()) + heading.scale(angle.sin()) }
}

// Returns the fraction of the way to `other` at which the great circle is nearest to `place`, or
// none if the two ends are the same place.
pub fn Point.fraction_nearest(self, other: Point, place: Point) -> F64? {
  heading = try @heading(other)
  along = place.vector.dot(heading).atan2(place.vector.dot(@vector))
  fraction = along / @angle_to(other)
  if 0.0 <= fraction <= 1.0 { return fraction }
  if place.km_to(self) <= place.km_to(other) { 0.0 } else { 1.0 }
}

// A great circle, and which of its two directions is meant.
pub type Direction { axis: Vec3<F64> }

// Returns none if they're the same place.
pub fn Point.direction_to(self, other: Point) -> Direction? {
  Direction { axis: try @vector.cross(other.vector).normalize() }
}

// The cosine of the angle at which two directions cross. It's 1 if they're the same, and -1 if
// opposite.
pub fn Direction.agreement(self, other: Direction) -> F64 { @axis.dot(other.axis) }

// A circle this small is less than a hemisphere. So it holds the whole of the great circle between
// any two places that it holds, which is what lets a path be judged by its corners.
pub type RadiusKm = F64 where 1.0 <= it <= 10_000.0, "must be 1 to 10000"

// `chord_squared` is the square of the straight distance from the center to the edge.
pub type Circle { pub readonly center: Point, chord_squared: F64 }
  where 1e-8 <= chord_squared <= 4.0

pub fn Circle.new(center: Point, radius: RadiusKm) -> Circle {
  Circle { center, chord_squared: (2.0 * (radius / radius_km / 2.0).sin()).powi(2) }
}

// Returns 0 at the center, 1 on the edge, and more than 1 outside.
pub fn Circle.off_center(self, point: Point) -> F64 {
  (point.vector - @center.vector).length_squared() / @chord_squared
}

pub fn Circle.holds(self, point: Point) -> Bool { @off_center(point) <= 1.0 }

// The cube around the Earth is cut into cells of about 400 km a side, for finding nearby circles.
const cells_per_side = 32

pub type Cell = (Int, Int, Int)

fn cell_index(coordinate: F64) -> Int {
  ((coordinate + 1.0) / 2.0 * F64(cells_per_side)).floor().to_int_clamped(0, cells_per_side - 1)
}

pub fn Point.cell(self) -> Cell {
  (cell_index(@vector.x), cell_index(@vector.y), cell_index(@vector.z))
}

// The first and the last corner of a box of cells that's around the circle.
fn Circle.box(self) -> (Cell, Cell) {
  reach = @chord_squared.sqrt() + 1e-9  // The margin is for rounding.
  Vec3 { x, y, z } = @center.vector
  (
    (cell_index(x - reach), cell_index(y - reach), cell_index(z - reach)),
    (cell_index(x + reach), cell_index(y + reach), cell_index(z + reach)),
  )
}

pub spec fn Circle.may_reach(self, cell: Cell) -> Bool {
  (low, high) = @box()
  low.0 <= cell.0 <= high.0 and low.1 <= cell.1 <= high.1 and low.2 <= cell.2 <= high.2
}

// However the numbers round, no point of a circle is outside its box.
pub proof fn box_holds_circle(circle: Circle, point: Point) {
  require circle.holds(point)
  claim circle.may_reach(point.cell())

  (center, place) = (circle.center.vector, point.vector)
  offset = place - center
  each_axis_is_near(offset.x, offset.y, offset.z, circle.chord_squared)
  is_within_reach(center.x, place.x, circle.chord_squared)
  is_within_reach(center.y, place.y, circle.chord_squared)
  is_within_reach(center.z, place.z, circle.chord_squared)
}

// Returns the cell of every point that the circle holds, and some others.
pub fn Circle.cells(self) -> List<Cell> {
  claim every cell: Cell {
    result.count_of(cell) == if @may_reach(cell) { 1 } else { 0 }
  }

  (low, high) = @box()
  var cells = List<Cell>()
  for x in low.0..high.0 + 1 {
    for y in low.1..high.1 + 1 {
      for z in low.2..high.2 + 1 {
        invariant every cell: Cell {
          cells.count_of(cell) == if @may_reach(cell) and cell < (x, y, z) { 1 } else { 0 }
        }

        cells.push((x, y, z))
      }
    }
  }

  cells
}
