// A triangle's corner as it was sent. Rounding moves it, and that counts against the tolerance.
import ./geometry { Coordinate, Distance, Point }
import ./number { Number, steps_per_millionth }

pub data Corner { x: Number, y: Number, z: Number }

pub fn Corner.rounded(self) -> Point { Point { x: @x.nearest, y: @y.nearest, z: @z.nearest } }

pub fn Corner.is_exact(self) -> Bool { @x.is_exact() and @y.is_exact() and @z.is_exact() }

// Whether a point is within the tolerance of the corner, both as it was sent and as it's rounded.
pub fn Corner.can_move_to(self, point: Point, tolerance: Distance) -> Bool {
  room = i128(tolerance) * tolerance - @rounded().squared_distance(point)
  room >= 0 and (@is_exact() or @added_by_remainders(point) <= room)
}

// The most that the remainders add to the squared distance, in square millionths and rounded up.
// The whole of that distance wouldn't fit an i128 in square steps.
fn Corner.added_by_remainders(self, point: Point) -> i128 {
  (x, y, z) = (added_along(@x, point.x), added_along(@y, point.y), added_along(@z, point.z))
  in_millionths(
    x.products + y.products + z.products + in_millionths(x.square + y.square + z.square)
  )
}

// (gap + remainder)² is gap² and these, where the gap is in millionths and the remainder in steps.
data Added { products: i128, square: i128 }

fn added_along(number: Number, to: Coordinate) -> Added {
  gap = i128(number.nearest - to)
  is_above = gap > 0 or (gap == 0 and number.low + number.high > 0)
  farthest = i128(if is_above { number.high } else { number.low })
  Added { products: 2 * gap * farthest, square: farthest * farthest }
}

// This rounds up.
fn in_millionths(steps: i128) -> i128 { -(-steps).floor_div(steps_per_millionth) }
