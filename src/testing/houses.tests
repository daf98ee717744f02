// Houses, walls and ground, drawn in meters.
import random { Rng }
import ../geometry { Point, Triangle }
import ./boxes { box, four_walls, lacking, sides_of, split_the_other_way }
import ./shapes { at, fan, moved, quad, tri }

pub const meter = 1_000_000

pub fn spot(x: Int, y: Int, z: Int = 0) -> Point { at(x * meter, y * meter, z * meter) }

pub fn spots(plan: [(Int, Int)], z: Int = 0) -> List<Point> { plan.map(((x, y)) => spot(x, y, z)) }

// A box that's 6 m wide, 10 m deep and 8 m high.
pub fn house(x: Int = 0, y: Int = 0) -> List<Triangle> { box(spot(x, y), spot(x + 6, y + 10, 8)) }

pub fn floorless(x: Int, y: Int = 0) -> List<Triangle> { lacking(house(x, y), [:floor]) }

// The same sides, with any of them split along the other diagonal.
pub fn resplit(edit rng: Rng, sides: [Triangle]) -> List<Triangle> {
  sides.chunks(2).list().flat_map(pair => {
    if rng.chance(0.5) { copy pair } else { split_the_other_way(pair) }
  })
}

pub type Roof = flat | ridge_along | ridge_across

// A floorless house. Each gable is one triangle.
pub fn roofed(x: Int, roof: Roof) -> List<Triangle> {
  eaves = spots([(x, 0), (x + 6, 0), (x + 6, 10), (x, 10)], 8)
  (around, ridge) = match roof {
    :flat => return floorless(x)
    :ridge_along => (eaves, spots([(x, 5), (x + 6, 5)], 12))
    :ridge_across => (eaves[1..] + eaves[..1], spots([(x + 3, 0), (x + 3, 10)], 12))
  }

  sides_of(house(x), four_walls)
    + quad(around[0], around[1], ridge[1], ridge[0])
    + quad(around[2], around[3], ridge[0], ridge[1])
    + [tri(around[1], around[2], ridge[1]), tri(around[3], around[0], ridge[0])]
}

// The strip between two loops that have as many corners.
pub fn band(one: [Point], other: [Point]) -> List<Triangle> {
  quads = List.filled_by(one.size, i => {
    next = (i + 1) % one.size
    quad(one[i], one[next], other[next], other[i])
  })

  quads.flat_map(halves => halves)
}

// They face outward if the plan runs counterclockwise.
pub fn walls_on(plan: [(Int, Int)], foot: Int = 0, top: Int = 8) -> List<Triangle> {
  band(spots(plan, foot), spots(plan, top))
}

// The same walls, without the one from the plan's last corner back to its first.
pub fn walls_along(plan: [(Int, Int)], foot: Int = 0, top: Int = 8) -> List<Triangle> {
  walls = walls_on(plan, foot, top)
  copy walls[..walls.size - 2]
}

// It looks up if the plan runs counterclockwise.
pub fn level(plan: [(Int, Int)], z: Int = 0) -> List<Triangle> { fan(spots(plan, z)) }

// A level ring that looks up.
pub fn apron(near: [(Int, Int)], far: [(Int, Int)], z: Int = 0) -> List<Triangle> {
  band(spots(far, z), spots(near, z))
}

pub fn square(from: Int, to: Int) -> List<(Int, Int)> {
  [(from, from), (to, from), (to, to), (from, to)]
}

// The ground around the houses at x = 0 and x = 6.
pub fn ground_round_pair() -> List<Triangle> {
  feet = [(0, 0), (6, 0), (12, 0), (12, 10), (6, 10), (0, 10)]
  apron(feet, [(-3, -3), (6, -3), (15, -3), (15, 13), (6, 13), (-3, 13)])
}

// One floorless house around a courtyard.
pub fn ring_house() -> List<Triangle> {
  (outer, inner) = (square(0, 30), square(10, 20))
  walls_on(outer) + walls_on(inner.reversed()) + apron(inner, outer, 8)
}

// A floorless house that's 10 m deep, with its roof in 1 m squares and its walls in 1 m strips.
pub fn hall(length: Int) -> List<Triangle> {
  plan: List<(Int, Int)> = List.filled_by(2 * length + 20, i => {
    along = i % (length + 10)
    (x, y) = (min(along, length), max(along - length, 0))
    if i == along { (x, y) } else { (length - x, 10 - y) }
  })

  roof = List.filled_by(10 * length, i => {
    (x, y) = (i / 10, i % 10)
    quad(spot(x, y, 8), spot(x + 1, y, 8), spot(x + 1, y + 1, 8), spot(x, y + 1, 8))
  })

  walls_on(plan) + roof.flat_map(halves => halves)
}

pub fn on_the_map(p: Point) -> Point {
  at((3 * p.x - 4 * p.y) / 5 + 391_000 * meter, (4 * p.x + 3 * p.y) / 5 + 5_820_000 * meter, p.z)
}

// The same, one story higher.
pub fn raised(triangles: [Triangle]) -> List<Triangle> {
  moved(triangles, p => at(p.x, p.y, p.z + 8 * meter))
}

// Floorless houses on these lots of a block of three by three.
pub fn floorless_block(lots: [Int]) -> List<Triangle> {
  lots.flat_map(i => floorless(i % 3 * 6, i / 3 * 10))
}

pub const around_a_yard = [0, 1, 2, 3, 5, 6, 7, 8]
