// Where several loops of open edges meet in a row or block, which are holes and which are strays.
import random { Rng }
import ../building { Building }
import ../geometry { Point, Triangle }
import ../testing/boxes { BoxSide, lacking, lower_half, side_of, upper_half }
import ../testing/houses { floorless, house, meter, on_the_map, spot, spots }
import ../testing/jumble { each_rng, shuffled }
import ../testing/shapes { at, flipped, mesh_of, moved, normalized, quad, tri, without }

// The three roofs, then the south walls, and so on.
fn terrace() -> List<Triangle> {
  sides: List<BoxSide> = [:roof, :south, :north, :west, :east]
  sides.flat_map(side => [0, 6, 12].flat_map(x => side_of(house(x), side)))
}

fn terrace_foot() -> List<Point> {
  spots([(0, 0), (0, 10), (6, 10), (12, 10), (18, 10), (18, 0), (12, 0), (6, 0)])
}

fn party_edges(z: Int = 0) -> List<List<Point>> { [6, 12].map(x => spots([(x, 0), (x, 10)], z)) }

// The test is run once for each of this many orders.
fn built_each_way(triangles: [Triangle], ways: Int) -> Building {
  var rng = each_rng(ways)
  Building(mesh_of(shuffled(edit rng, triangles)))
}

fn expect_openings(report: Building, holes: [List<Point>], strays: [List<Point>]) {
  points = report.vertices
  expect normalized(report.holes.map(hole => hole.map(index => points[index]))) == normalized(holes)
  ends = report.strays.map(edge => [edge.low, edge.high].map(index => points[index]))
  expect normalized(ends) == normalized(strays)
}

fn sizes(report: Building) -> (Int, Int, Int) {
  (report.vertices.size, report.faces.size, report.crowded.size)
}

test "a floorless terrace has one hole, and the feet of its party walls are strays" {
  report = Building(mesh_of(terrace()))
  expect sizes(report) == (16, 26, 6) and report.twisted.is_empty() and report.flipped == 0
  expect_openings(report, [terrace_foot()], party_edges())
}

test "a terrace may arrive in any order, with its party walls once or twice" {
  once = [0, 6].flat_map(x => lacking(house(x), [:floor, :east])) + floorless(12)
  triangles = each(terrace(), once)
  expect_openings(built_each_way(triangles, ways: 50), [terrace_foot()], party_edges())
}

test "a terrace may stand at an angle, far from the origin" {
  triangles = moved(terrace(), on_the_map)
  strays = party_edges().map(ends => ends.map(on_the_map))
  expect_openings(built_each_way(triangles, ways: 50), [terrace_foot().map(on_the_map)], strays)
}

test "a row of 1,000 houses has one hole" {
  report = built_each_way(List.filled_by(1000, i => 6 * i).flat_map(x => floorless(x)), ways: 1)
  expect sizes(report) == (4004, 8002, 2997)
  north = List.filled_by(1001, i => spot(6 * i, 10))
  south = List.filled_by(1001, i => spot(6 * i, 0))
  strays = List.filled_by(999, i => spots([(6 * i + 6, 0), (6 * i + 6, 10)]))
  expect_openings(report, [north + south.reversed()], strays)
}

test "a block of four houses has one hole" {
  triangles = floorless(0, 0) + floorless(6, 0) + floorless(0, 10) + floorless(6, 10)
  report = built_each_way(triangles, ways: 50)
  expect sizes(report) == (18, 32, 9)
  foot = spots([(0, 0), (0, 10), (0, 20), (6, 20), (12, 20), (12, 10), (12, 0), (6, 0)])
  strays = [(0, 10), (12, 10), (6, 0), (6, 20)].map(end => spots([(6, 10), end]))
  expect_openings(report, [foot], strays)
}

test "a terrace with floors and no roofs has one hole" {
  report = built_each_way([0, 6, 12].flat_map(x => lacking(house(x), [:roof])), ways: 50)
  eaves = spots([(0, 0), (6, 0), (12, 0), (18, 0), (18, 10), (12, 10), (6, 10), (0, 10)], 8)
  expect_openings(report, [eaves], party_edges(8))
}

test "two missing triangles that touch are two holes" {
  gaps = [side_of(house(), :roof)[0], lower_half(house(), :south)]
  report = built_each_way(without(house(), gaps), ways: 50)
  expect_openings(report, gaps.map(gap => copy gap.corners()[..]), [])
}

test "a house's fin is two strays" {
  report = built_each_way(house() + [tri(spot(0, 0), spot(6, 0), spot(3, -4))], ways: 50)
  expect report.crowded.size == 1
  expect_openings(report, [], [spots([(0, 0), (3, -4)]), spots([(6, 0), (3, -4)])])
}

test "a gap in a wall that touches a terrace's foot is a hole of its own" {
  gap = upper_half(house(0), :south)
  holes = [terrace_foot(), copy gap.corners()[..]]
  expect_openings(built_each_way(without(terrace(), [gap]), ways: 20), holes, party_edges())
}

test "a gap beside a party wall is a hole, though two faces are left on their edge" {
  gap = upper_half(house(each(6, 12)), :south)
  holes = [terrace_foot(), copy gap.corners()[..]]
  expect_openings(built_each_way(without(terrace(), [gap]), ways: 20), holes, party_edges())
}

test "a low house's unwelded seam with its party wall doesn't hide its floor" {
  lowered = moved(lacking(house(12), [:floor, :west]), p => at(p.x, p.y, p.z / 2))
  triangles = floorless(0) + floorless(6) + lowered
  seam = [spot(12, 0), spot(12, 0, 4), spot(12, 10, 4), spot(12, 10)]
  strays = party_edges() + List.filled_by(3, i => copy seam[i..i + 2])
  expect_openings(built_each_way(triangles, ways: 50), [terrace_foot()], strays)
}

test "the hole under a ring of houses covers their courtyard" {
  ring = [(0, 0), (6, 0), (12, 0), (12, 10), (12, 20), (6, 20), (0, 20), (0, 10)]
  report = built_each_way(ring.flat_map(((x, y)) => floorless(x, y)), ways: 20)
  expect report.holes.map(hole => hole.size) == [12] and report.strays.size == 8 + 4
}

// A block is drawn on a grid. Each column of its cells covers the rows from `south` up to `north`,
// and all cover the middle one. Only some grid lines have party walls, so a house may be several
// cells.
const grid_size = 7

type Lids = roofs | floors | neither
type Block { cells: Set<(Int, Int)>, ground: Map<(Int, Int), Point> }

fn Block.new(edit rng: Rng, is_staggered: Bool, is_curved: Bool) -> Block {
  var cells = Set<(Int, Int)>(), south = 0, north = 0
  for column in 0..rng.between(1, grid_size) {
    if column == 0 or is_staggered {
      south = rng.between(0, 3)
      north = rng.between(4, grid_size)
    }

    for row in south..north { cells.add((column, row)) }
  }

  Block { cells, ground: drawn_ground(edit rng, is_curved) }
}

// The grid's corners, unevenly spaced, on any bearing and on rough ground, and each a few mm out.
fn drawn_ground(edit rng: Rng, is_curved: Bool) -> Map<(Int, Int), Point> {
  xs = List.filled_by(grid_size + 1, i => F64(20 * i + rng.below(18)))
  ys = List.filled_by(grid_size + 1, i => F64(30 + 20 * i + rng.below(18)))
  bearing = F64(if rng.chance(0.3) { 90 * rng.below(4) } else { rng.below(360) }).to_radians()
  origin = rng.between(-999_000_000, 999_000_000) * meter
  roughness = rng.below(2) * meter

  var ground = Map<(Int, Int), Point>()
  for column, along in xs {
    (x, angle) = if is_curved { (0.0, bearing - along / 40.0) } else { (along, bearing) }
    for row, y in ys {
      plan = [x * angle.cos() - y * angle.sin(), x * angle.sin() + y * angle.cos()].map(
        n => origin + rng.below(4000) + ((n * 1e6).round().to_int() else panic("it's small"))
      )
      ground[(column, row)] = at(plan[0], plan[1], rng.between(0, roughness))
    }
  }

  ground
}

fn above(p: Point) -> Point { at(p.x, p.y, p.z + 8 * meter) }

test "any row or block is open along its outer walls, and its party walls' edges are strays" (
  seed: u64,
  lids: Lids,
  is_staggered: Bool,
  is_curved: Bool,
) {
  var rng = random.new(seed), triangles = List<Triangle>()
  block = Block(edit rng, is_staggered, is_curved)
  has_wall = List.filled_by(2 * grid_size, _ => rng.chance(0.7))
  var clockwise = Map<Point, Point>(), party_feet = List<List<Point>>()
  for (x, y) in block.cells {
    feet = [(x, y), (x + 1, y), (x + 1, y + 1), (x, y + 1)].map(corner => block.ground[corner])
    tops = feet.map(above)
    if lids is :roofs { triangles.append(quad(tops[0], tops[1], tops[2], tops[3])) }
    if lids is :floors { triangles.append(quad(feet[3], feet[2], feet[1], feet[0])) }
    for i, neighbor in [(x, y - 1), (x + 1, y), (x, y + 1), (x - 1, y)] {
      (from, to) = (feet[i], feet[(i + 1) % 4])
      wall = quad(from, to, above(to), above(from))
      if not block.cells.has(neighbor) {
        triangles.append(wall)
        clockwise[to] = from
      } else if (i == 0 and has_wall[y]) or (i == 3 and has_wall[grid_size + x]) {
        versions = [wall, wall.map(flipped), wall + wall.map(flipped)]
        triangles.extend(versions[rng.below(3)])
        party_feet.push([from, to])
      }
    }
  }

  var foot: List<Point> = [clockwise.key_at(0)]
  while foot.size < clockwise.size { foot.push(clockwise[foot[foot.size - 1]]) }
  (eaves, party_tops) = (foot.reversed().map(above), party_feet.map(ends => ends.map(above)))

  report = Building(mesh_of(shuffled(edit rng, triangles)))
  match lids {
    :roofs => expect_openings(report, [foot], party_feet)
    :floors => expect_openings(report, [eaves], party_tops)
    :neither => expect_openings(report, [foot, eaves], party_feet + party_tops)
  }
}
