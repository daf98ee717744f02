// Whole houses with eaves, parapets, porches and the like. Some are fixed, and some are drawn.
import graph
import random { Rng }
import ../geometry { Point, Triangle }
import ./boxes { box }
import ./houses { apron, band, level, spot, spots, square, walls_along, walls_on }
import ./shapes { at, cone, fan, flipped, mesh_of, moved, quad, without }
import ./terraces { Terrace }

fn floor(plan: [(Int, Int)]) -> List<Triangle> { level(plan, 0).map(flipped) }

// Its eaves drop by this many millionths.
pub fn hipped(drop: Int = 0) -> List<Triangle> {
  edge = spots(square(-1, 11), 6).map(p => at(p.x, p.y, p.z - drop))
  floor(square(0, 10))
    + walls_on(square(0, 10), top: 6)
    + band(spots(square(0, 10), 6), edge)
    + cone(edge, spot(5, 5, 9))
}

pub fn with_parapet() -> List<Triangle> {
  (outer, inner) = (square(0, 20), square(1, 19))
  twice_as_wide = floor(outer)
    + walls_on(outer, top: 9)
    + apron(inner, outer, 9)
    + walls_on(inner.reversed(), foot: 8, top: 9)
    + level(inner, 8)
  moved(twice_as_wide, p => at(p.x / 2, p.y / 2, p.z))
}

// A wall from its corners' distances along it and heights, which all can be seen from the first.
fn wall(corners: [(Int, Int)], place: fn(Int, Int) -> Point) -> List<Triangle> {
  fan(corners.map(((along, z)) => place(along, z)))
}

// A lid for a plan that's 12 m deep, with a notch in the middle of its west side.
fn notched(width: Int, notch: Int, z: Int) -> List<Triangle> {
  level([(notch, 4), (0, 4), (0, 0), (width, 0), (width, 12), (notch, 8)], z)
    + level([(notch, 8), (width, 12), (0, 12), (0, 8)], z)
}

pub fn with_porch() -> List<Triangle> {
  side = [(5, 3), (10, 3), (10, 6), (0, 6), (0, 0), (5, 0)]
  notched(15, 5, 0).map(flipped)
    + notched(15, 10, 6)
    + walls_along([(0, 4), (0, 0), (15, 0), (15, 12), (0, 12), (0, 8)], top: 6)
    + wall(side, (x, z) => spot(x, 4, z))
    + wall(side, (x, z) => spot(x, 8, z)).map(flipped)
    + quad(spot(5, 8), spot(5, 4), spot(5, 4, 3), spot(5, 8, 3))
    + level([(5, 4), (10, 4), (10, 8), (5, 8)], 3)
    + quad(spot(10, 8, 3), spot(10, 4, 3), spot(10, 4, 6), spot(10, 8, 6))
}

pub fn with_balcony() -> List<Triangle> {
  (outer, inner) = ([(0, 0), (10, 0), (10, 12), (0, 12)], [(0, 4), (2, 4), (2, 8), (0, 8)])
  floor(outer)
    + notched(10, 2, 6)
    + walls_along(outer, top: 6)
    + walls_along(inner, foot: 3, top: 6).map(flipped)
    + level(inner, 3)
    + wall([(4, 3), (8, 3), (0, 0), (0, 6), (4, 6)], (y, z) => spot(0, y, z))
    + wall([(8, 3), (8, 6), (12, 6), (12, 0), (0, 0)], (y, z) => spot(0, y, z))
}

// Its steps make recesses, porches, balconies, wells, arches and courtyards. It has one flat wall
// all along x = 0.
pub fn stacked(edit rng: Rng) -> List<Triangle> {
  // Half of them are only cut down along their middle, since chance alone seldom makes a porch.
  is_notched = rng.chance(0.5)
  (depth, height) = if is_notched { (3, 2) } else { (rng.between(1, 3), rng.between(1, 3)) }
  loop {
    var cells = List<Triangle>()
    tops = List.filled_by(4, _ => rng.between(0, height))
    for i in 0..4 * depth * height {
      (x, y, z) = (i % 4, i / 4 % depth, i / 4 / depth)
      is_air = if is_notched { y == 1 and z >= tops[x] } else { rng.chance(0.25) }
      if x > 0 and is_air { continue }
      cells.extend(box(spot(4 * x, 4 * y, 3 * z), spot(4 * x + 4, 4 * y + 4, 3 * z + 3)))
    }

    outer = Terrace(cells).outer
    if mesh_of(outer).is_closed() and holds_together(outer) { return outer }
  }
}

pub fn holds_together(triangles: [Triangle]) -> Bool {
  var joined = graph.UnionFind.new()
  for _, on in mesh_of(triangles).edges { _ = joined.union(on.first, on.last) }
  Set.of(joined.labels(triangles.size)).size == 1
}

// How far each square ring is out from the walls, and how high, from the top of the walls on.
const profiles: List<List<(Int, Int)>> = [
  [],
  [(1, 6)],
  [(2, 5)],
  [(1, 6), (1, 7)],
  [(1, 7), (1, 9)],
  [(-1, 6), (-1, 4)],
  [(-1, 6), (-1, 8), (1, 8)],
  [(1, 6), (-1, 8), (-1, 9)],
  [(1, 6), (1, 8), (0, 8), (0, 7)],
]

// It stands on a square of 12 m. Its profile makes eaves, jetties, parapets and towers, and its top
// is a pyramid.
pub fn tiered(edit rng: Rng) -> List<Triangle> {
  profile = [(0, 0), (0, 6)] + profiles[rng.below(profiles.size)]
  rings = profile.map(((out, z)) => spots(square(-out, 12 + out), z))
  (foot, top) = (rings[0], rings[rings.size - 1])
  peak = spot(6, 6, profile[profile.size - 1].1 + rng.between(1, 4))
  quad(foot[0], foot[3], foot[2], foot[1])
    + List.filled_by(rings.size - 1, i => band(rings[i], rings[i + 1])).flat_map(faces => faces)
    + cone(top, peak)
}

// It has no upright wall.
pub fn tent(edit rng: Rng) -> List<Triangle> {
  foot = spots([(0, 0), (12, 0), (12, 12), (0, 12)][..rng.between(3, 4)])
  peak = spot(9, 3, rng.between(1, 9))
  cone(foot, peak) + fan(foot).map(flipped)
}

pub fn floor_of(whole: [Triangle]) -> List<Triangle> {
  whole.filter(one => one.corners().all(p => p.z == 0))
}

pub fn without_floor(whole: [Triangle]) -> List<Triangle> { without(whole, floor_of(whole)) }

// The two halves of each wall that stands on the ground, for a house that has just four.
pub fn outer_walls(whole: [Triangle]) -> List<List<Triangle>> {
  halves = without_floor(whole).filter(one => one.corners().any(p => p.z == 0))
  expect halves.size == 8
  halves.chunks(2).map(pair => copy pair)
}
