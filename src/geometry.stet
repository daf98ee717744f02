// Lengths are whole millionths of the caller's unit, so every test of a distance is exact.

// A billion units, which in meters leaves room for any projection of the Earth.
pub const max_coordinate = 1_000_000_000_000_000

pub type Coordinate = Int where -max_coordinate <= it <= max_coordinate
pub type Distance = Int where 0 <= it <= max_coordinate

// A length as the protocol spells it.
pub type Length = Decimal(6)

// x grows to the east.
pub data Point { x: Coordinate, y: Coordinate, z: Coordinate }
pub data Triangle { a: Point, b: Point, c: Point }

pub fn Triangle.corners(self) -> [Point; 3] { [@a, @b, @c] }

// How many of the triangles have these corners in this order, or are that one turned over.
pub spec fn count_either_way(triangles: [Triangle], given: Triangle) -> Int {
  triangles.count_of(given) + triangles.count_of(given.turned_over())
}

pub fn Triangle.turned_over(self) -> Triangle { Triangle { a: @a, b: @c, c: @b } }

pub fn Point.squared_distance(self, other: Point) -> i128 {
  claim result == exact_squared_distance(self, other)

  (dx, dy, dz) = (i128(@x - other.x), i128(@y - other.y), i128(@z - other.z))
  dx * dx + dy * dy + dz * dz
}

pub spec fn exact_squared_distance(p: Point, q: Point) -> Int {
  (p.x - q.x) * (p.x - q.x) + (p.y - q.y) * (p.y - q.y) + (p.z - q.z) * (p.z - q.z)
}

// Whether the straight line between two points is no longer than `distance`.
pub spec fn is_within(p: Point, q: Point, distance: Int) -> Bool {
  exact_squared_distance(p, q) <= distance * distance
}
