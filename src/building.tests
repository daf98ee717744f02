import random
import ./geometry { Triangle }
import ./testing/boxes { BoxSide, cube, four_walls, side_of, sides_of }
import ./testing/jumble { jumbled }
import ./testing/shapes { Scrap, at, flipped, mesh_of, moebius_strip, projective_plane, soup, tri }

fn built(triangles: [Triangle]) -> Building { Building(mesh_of(triangles)) }

test "a whole cube is closed, and says how many faces were turned" {
  box = built([flipped(cube()[0])] + cube()[1..])
  expect box.is_closed and box.flipped == 1
  expect box.holes.is_empty() and (box.strays + box.crowded + box.twisted).is_empty()
}

test "a hole is the face that's missing" {
  var triangles = cube()
  Triangle { a, b, c } = triangles.remove(each(0..12))
  box = built(triangles)
  expect not box.is_closed and box.holes.size == 1
  hole = box.holes[0].map(index => box.vertices[index])
  expect hole == [a, b, c] or hole == [b, c, a] or hole == [c, a, b]
}

test "walls with no floor or roof have two holes" {
  expect built(sides_of(cube(), four_walls)).holes.map(hole => hole.size) == [4, 4]
}

test "a cube has no strays, whichever of its faces are missing" {
  for bits in 1..1 << 12 {
    var left = List<Triangle>()
    for i, triangle in cube() {
      if ((bits >> i) & 1) == 1 { left.push(triangle) }
    }

    expect built(left).strays.is_empty()
  }
}

test "a fin makes no hole, but the cube isn't closed" {
  box = built(cube() + [tri(at(0, 0, 0), at(100, 0, 0), at(50, -90, 0))])
  expect not box.is_closed
  expect (box.holes.size, box.strays.size, box.crowded.size) == (0, 2, 1)
}

test "a Moebius strip has a twisted edge" {
  strip = built(soup(moebius_strip))
  expect strip.twisted.size == 1 and strip.holes.map(hole => hole.size) == [5]
}

// Whether an edge has just a party wall and one outer face.
fn is_seam_in(report: Building, edge: Edge) -> Bool {
  var kinds = List<Bool>()
  for at, each in report.faces {
    if each.sides().any(side => side.edge() == edge) { kinds.push(report.is_party[at]) }
  }

  kinds.sorted() == [false, true]
}

// How often the loops go straight from one vertex to the other.
fn steps(loops: [List<u32>], from: u32, to: u32) -> Int {
  loops.count(ring => ring.find(from) is some(i) and ring[(i + 1) % ring.size] == to)
}

// The edges along which a face that fills the hole would agree with its neighbor.
fn agreeing_edges(report: Building, hole: Hole) -> Int {
  report.faces.sum(each => each.sides().sum(side => steps([hole], side.to, side.from)))
}

test "a hole that doesn't branch agrees with most of its neighbors, and not just the first" {
  // A pyramid stands on the edge between the first two triangles, so they aren't made to agree.
  sheet = built(soup([(0, 2, 1), (0, 2, 3), (0, 3, 4), (0, 2, 5), (0, 5, 6), (0, 6, 2), (2, 6, 5)]))
  expect sheet.holes.map(hole => (hole.size, agreeing_edges(sheet, hole))) == [(5, 3)]
}

test "a floor that's filled in under a terrace doesn't face up into a house" {
  cubes = [0, 100, 200].map(x => cube(at(x, 0, 0)))
  sides: List<BoxSide> = [:roof, :south, :north, :west, :east]
  terrace = built(sides.flat_map(side => cubes.flat_map(whole => side_of(whole, side))))
  expect not terrace.holes.is_empty()
  for hole in terrace.holes { expect 2 * agreeing_edges(terrace, hole) >= hole.size }
}

test "the report on any soup matches a count of each edge's faces" (scraps: List<Scrap>) {
  report = built(soup(scraps))
  rings: List<List<u32>> = report.faces.map(each => [each.a, each.b, each.c])
  var is_closed = true
  for high in 0..u32(report.vertices.size) {
    for low in 0..high {
      edge = Edge { low, high }
      (up, down) = (steps(rings, low, high), steps(rings, high, low))
      in_holes = steps(report.holes, low, high) + steps(report.holes, high, low)
      closes_hole = in_holes == 1 and is_seam_in(report, edge)
      in_strays = report.strays.count(other => other == edge)
      expect in_holes - Int(closes_hole) + in_strays == Int(up + down == 1)
      expect report.crowded.count(other => other == edge) == Int(up + down > 2)
      expect report.twisted.count(other => other == edge) == Int(up + down == 2 and up != down)
      if up + down is not 0 | 2 { is_closed = false }
    }
  }

  expect report.is_closed == is_closed
}

test "any hole passes each vertex once, and its face agrees with at least half of its neighbors" (
  scraps: List<Scrap>,
) {
  report = built(soup(scraps))
  for hole in report.holes {
    expect hole.size >= 3 and Set.of(hole).size == hole.size
    expect 2 * agreeing_edges(report, hole) >= hole.size
  }
}

// The edges that two faces alone share and run along in the same direction, once the faces whose
// bits are set have been turned over.
fn clashes_after(faces: [Face], bits: Int) -> Set<(u32, u32)> {
  var uses = Map<(u32, u32), Int>()
  for i, each in faces {
    (a, b, c) = if ((bits >> i) & 1) == 1 {
      (each.a, each.c, each.b)
    } else {
      (each.a, each.b, each.c)
    }

    for side in [(a, b), (b, c), (c, a)] { uses.increment(side) }
  }

  clashes = uses.filter(((from, to), count) => count == 2 and not uses.has((to, from))).keys()
  Set.of(clashes.map(((from, to)) => (min(from, to), max(from, to))))
}

// Few soups are one-sided by chance, so some start from part of a surface that is.
test "no turning of any soup mends a twisted edge without twisting another" (
  kept: u16,
  scraps: List<Scrap>,
  seed: u64,
) {
  var rng = random.new(seed), triangles = List<Triangle>()
  for i, triangle in soup(projective_plane) {
    if ((kept >> i) & 1) == 0 { triangles.push(triangle) }
  }

  triangles.append(soup(scraps))
  triangles.truncate(10)
  report = built(jumbled(edit rng, triangles))

  told = Set.of(report.twisted.map(edge => (edge.low, edge.high)))
  outer_bits = List.filled_by(report.faces.size, i => Int(not report.is_party[i]) << i).sum()
  for bits in 0..1 << report.faces.size {
    left = clashes_after(report.faces, bits)
    if not told.has_all(left) { continue }

    // A seam may be twisted to spare an outer face.
    expect told.difference(left).all(((low, high)) => {
      (bits & outer_bits) != 0 and is_seam_in(report, Edge { low, high })
    })
  }
}
