// Lengths are whole millionths of the caller's unit, so every test of a distance is exact.

// A billion units, which in meters leaves room for any projection of the Earth.
pub const max_coordinate = 1_000_000_000_000_000

pub type Coordinate = Int where -max_coordinate <= it <= max_coordinate
pub type Distance = Int where 0 <= it <= max_coordinate

// A length as the protocol spells it.
pub type Length = Decimal(6)

// x grows to the east.
pub data Point { x: Coordinate, y: Coordinate, z: Coordinate }
pub data Triangle { a: Point, b: Point, c: Point }

pub fn Triangle.corners(self) -> [Point; 3] { [@a, @b, @c] }
