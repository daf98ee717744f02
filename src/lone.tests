// Drawn houses of any shape, which come back as they do when they're whole, whatever they lack.
import graph
import random { Rng }
import ./geometry { Point, Triangle }
import ./testing/boxes { box }
import ./testing/houses { apron, band, spot, spots, square }
import ./testing/returned { Returned, only, plan_area }
import ./testing/sending { sent, sent_anyhow }
import ./testing/shapes { at, cone, fan, flipped, mesh_of, moved, normalized, quad, tri }
import ./testing/terraces { Terrace }

// Its steps make recesses, porches, balconies, wells, arches and courtyards. It has one flat wall
// all along x = 0.
fn stacked(edit rng: Rng) -> List<Triangle> {
  // Half of them are only cut down along their middle, since chance alone seldom makes a porch.
  is_notched = rng.chance(0.5)
  (depth, height) = if is_notched { (3, 2) } else { (rng.between(1, 3), rng.between(1, 3)) }
  loop {
    var cells = List<Triangle>()
    tops = List.filled_by(4, _ => rng.between(0, height))
    for i in 0..4 * depth * height {
      (x, y, z) = (i % 4, i / 4 % depth, i / 4 / depth)
      is_air = if is_notched { y == 1 and z >= tops[x] } else { rng.chance(0.25) }
      if x > 0 and is_air { continue }
      cells.extend(box(spot(4 * x, 4 * y, 3 * z), spot(4 * x + 4, 4 * y + 4, 3 * z + 3)))
    }

    outer = Terrace(cells).outer
    if mesh_of(outer).is_closed() and holds_together(outer) { return outer }
  }
}

fn holds_together(triangles: [Triangle]) -> Bool {
  var joined = graph.UnionFind.new()
  for _, on in mesh_of(triangles).edges { _ = joined.union(on.first, on.last) }
  Set.of(joined.labels(triangles.size)).size == 1
}

// How far each square ring is out from the walls, and how high, from the top of the walls on.
const profiles: List<List<(Int, Int)>> = [
  [],
  [(1, 6)],
  [(2, 5)],
  [(1, 6), (1, 7)],
  [(1, 7), (1, 9)],
  [(-1, 6), (-1, 4)],
  [(-1, 6), (-1, 8), (1, 8)],
  [(1, 6), (-1, 8), (-1, 9)],
  [(1, 6), (1, 8), (0, 8), (0, 7)],
]

const plan = square(0, 12)

// Its profile makes eaves, jetties, parapets and towers, and its top is a pyramid.
fn turned(edit rng: Rng) -> List<Triangle> {
  profile = [(0, 0), (0, 6)] + profiles[rng.below(profiles.size)]
  rings = profile.map(((out, z)) => spots(square(-out, 12 + out), z))
  (foot, top) = (rings[0], rings[rings.size - 1])
  peak = spot(6, 6, profile[profile.size - 1].1 + rng.between(1, 4))
  quad(foot[0], foot[3], foot[2], foot[1])
    + List.filled_by(rings.size - 1, i => band(rings[i], rings[i + 1])).flat_map(faces => faces)
    + cone(top, peak)
}

// It has no upright wall.
fn tent(edit rng: Rng) -> List<Triangle> {
  foot = spots([(0, 0), (12, 0), (12, 12), (0, 12)][..rng.between(3, 4)])
  peak = spot(9, 3, rng.between(1, 9))
  cone(foot, peak) + fan(foot).map(flipped)
}

fn less_one(edit rng: Rng, triangles: [Triangle]) -> List<Triangle> {
  lost = triangles[rng.below(triangles.size)]
  triangles.filter(one => one != lost)
}

// Each face with the way that it looks, whichever corner it starts at.
fn outline(faces: [Triangle]) -> List<List<(Int, Int, Int)>> {
  normalized(faces.map(one => copy one.corners()[..]))
}

fn Returned.is_just(self, whole: [Triangle]) -> Bool {
  @says("closed twisted=0") and outline(@faces) == outline(whole)
}

test "any lone house that lacks a triangle is the same solid" (seed: u64) {
  var rng = random.new(seed)
  for whole in [stacked(edit rng), turned(edit rng), tent(edit rng)] {
    expect only(sent_anyhow(edit rng, less_one(edit rng, whole))).is_just(whole)
  }
}

test "so is any house on the ground" (seed: u64) {
  var rng = random.new(seed)
  (whole, ground) = (turned(edit rng), apron(plan, square(-10, 22)))
  parts = sent_anyhow(edit rng, less_one(edit rng, whole) + ground)
  expect parts.size == 2 and parts.any(one => one.is_just(whole))
}

test "so is any house that shares a wall with its mirror image" (seed: u64) {
  var rng = random.new(seed)
  whole = stacked(edit rng)
  mirrored = moved(whole, p => at(-p.x, p.y, p.z)).map(flipped)
  pair = Terrace(whole + mirrored)
  parts = sent_anyhow(edit rng, less_one(edit rng, pair.outer) + pair.party)
  expect parts.size == 2
  expect parts.any(one => one.is_just(whole)) and parts.any(one => one.is_just(mirrored))
}

fn floorless(whole: [Triangle]) -> List<Triangle> {
  whole.filter(one => one.corners().any(p => p.z > 0))
}

// The new floor may be split along other diagonals.
fn Returned.is_refloored(self, whole: [Triangle]) -> Bool {
  floor = whole.filter(one => one.corners().all(p => p.z == 0))
  @says("closed twisted=0")
    and outline(floorless(@faces)) == outline(floorless(whole))
    and @has_floor_of(-floor.sum(plan_area))
}

test "any lone house with upright walls that lacks its floor is the same solid" (seed: u64) {
  var rng = random.new(seed)
  for whole in [stacked(edit rng), turned(edit rng)] {
    parts = sent_anyhow(edit rng, floorless(whole))

    // A hollow that only the floor joined to the house is a second house, standing inside it.
    expect if holds_together(floorless(whole)) {
      only(parts).is_refloored(whole)
    } else {
      parts.size > 1 and parts.all(one => one.says("shared=0"))
    }
  }
}

test "so is any floorless house on the ground" (seed: u64) {
  var rng = random.new(seed)
  (whole, ground) = (turned(edit rng), apron(plan, square(-10, 22)))
  parts = sent_anyhow(edit rng, floorless(whole) + ground)
  expect parts.size == 2 and parts.any(one => one.is_refloored(whole))
}

test "so is any floorless house that shares a wall with its mirror image" (seed: u64) {
  var rng = random.new(seed), whole = stacked(edit rng)
  while not holds_together(floorless(whole)) { whole = stacked(edit rng) }
  mirrored = moved(whole, p => at(-p.x, p.y, p.z)).map(flipped)
  parts = sent_anyhow(edit rng, floorless(whole + mirrored))
  expect parts.size == 2
  expect parts.any(one => one.is_refloored(whole)) and parts.any(one => one.is_refloored(mirrored))
}

test "a crack doesn't keep a house from getting its floor or a triangle back" (seed: u64) {
  var rng = random.new(seed)
  whole = turned(edit rng)
  Triangle { a, b, c } = whole[whole.size - 1]
  middle = at((a.x + b.x) / 2, (a.y + b.y) / 2, a.z)
  cracked = whole[..whole.size - 1] + [tri(a, middle, c), tri(middle, b, c)]
  solid = only(sent_anyhow(edit rng, cracked[rng.below(3)..]))
  expect solid.says("closed twisted=0")
    and (solid.volume() - only(sent(whole)).volume()).abs() < 1e-6
}

test "any roof stays with a house that lacks a wall" (seed: u64) {
  var rng = random.new(seed)
  (whole, wall_at) = (turned(edit rng), 2 * rng.between(1, 4))
  solid = only(sent_anyhow(edit rng, whole[..wall_at] + whole[wall_at + 2..]))
  expect solid.says("closed filled=2")
    and (solid.volume() - only(sent(whole)).volume()).abs() < 1e-6
}
