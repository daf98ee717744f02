// A triangle's corner as it was sent. Rounding moves it, and that counts against the tolerance.
part proofs/corner

import ./geometry { Coordinate, Distance, Point, exact_squared_distance, is_within }
import ./number { Number, steps_per_millionth }

pub data Corner { x: Number, y: Number, z: Number }

pub fn Corner.rounded(self) -> Point { Point { x: @x.nearest, y: @y.nearest, z: @z.nearest } }

pub fn Corner.is_exact(self) -> Bool { @x.is_exact() and @y.is_exact() and @z.is_exact() }

// Whether a point is within the tolerance of the corner, both as it was sent and as it's rounded.
pub spec fn Corner.reaches(self, point: Point, tolerance: Int) -> Bool {
  is_within(@rounded(), point, tolerance) and @was_sent_within(point, tolerance)
}

// Whether it's within the distance of a point, whatever its digits past the last step were.
pub spec fn Corner.was_sent_within(self, point: Point, distance: Int) -> Bool {
  @farthest_squared_distance(point) <= in_square_steps(distance * distance)
}

spec fn in_square_steps(square_millionths: Int) -> Int {
  square_millionths * steps_per_millionth * steps_per_millionth
}

// In square steps.
spec fn Corner.farthest_squared_distance(self, point: Point) -> Int {
  farthest_square(@x, point.x) + farthest_square(@y, point.y) + farthest_square(@z, point.z)
}

spec fn farthest_square(number: Number, to: Int) -> Int {
  gap = (number.nearest - to) * steps_per_millionth
  max((gap + number.low) * (gap + number.low), (gap + number.high) * (gap + number.high))
}

pub inline fn Corner.can_move_to(self, point: Point, tolerance: Distance) -> Bool {
  claim result == @reaches(point, tolerance)

  room = i128(tolerance) * tolerance - @rounded().squared_distance(point)
  room >= 0 and (@is_exact() or @added_by_remainders(point) <= room)
}

// The most that the remainders add to the squared distance, in square millionths and rounded up.
// The whole of that distance wouldn't fit an i128 in square steps.
fn Corner.added_by_remainders(self, point: Point) -> i128 {
  claim in_square_steps(result - 1)
    < @farthest_squared_distance(point) - in_square_steps(exact_squared_distance(@rounded(), point))
    <= in_square_steps(result)

  (x, y, z) = (added_along(@x, point.x), added_along(@y, point.y), added_along(@z, point.z))
  in_millionths(
    x.products + y.products + z.products + in_millionths(x.square + y.square + z.square)
  )
}

// (gap + remainder)² is gap² and these, where the gap is in millionths and the remainder in steps.
data Added { products: i128, square: i128 }

fn added_along(number: Number, to: Coordinate) -> Added {
  claim farthest_square(number, to)
    == in_square_steps((number.nearest - to) * (number.nearest - to))
      + result.products * steps_per_millionth
      + result.square

  gap = i128(number.nearest - to)
  is_above = gap > 0 or (gap == 0 and number.low + number.high > 0)
  farthest = i128(if is_above { number.high } else { number.low })
  spec gap_steps = gap * steps_per_millionth
  proof farther_end(gap_steps + number.low, gap_steps + number.high)
  Added { products: 2 * gap * farthest, square: farthest * farthest }
}

// This rounds up.
fn in_millionths(steps: i128) -> i128 { -(-steps).floor_div(steps_per_millionth) }
