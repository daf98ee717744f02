import random
import ../geometry { Point, Triangle, max_coordinate }
import ../testing/boxes { cube, lacking, lower_half, side_of, split_the_other_way }
import ../testing/jumble { each_rng, jumbled, shuffled }
import ../testing/shapes {
  at, flipped, mesh_of, projective_plane, quad, soup, tetrahedron, tri, without,
}

fn turned_triangles(triangles: [Triangle]) -> List<Triangle> {
  building = mesh_of(triangles)
  turned_faces(building, PartyWalls(building)).map(each => building.triangle(each))
}

// Flips the triangles whose bits are set.
fn with_flips(triangles: [Triangle], bits: Int) -> List<Triangle> {
  List.filled_by(triangles.size, i => if ((bits >> i) & 1) == 1 {
    flipped(triangles[i])
  } else {
    triangles[i]
  })
}

test "a cube faces outward, whichever of its faces arrive flipped" {
  var rng = random.new(1), box = cube(at(-50, 700, -900))
  for bits in 0..1 << 12 {
    rng.shuffle(edit box)
    expect turned_triangles(with_flips(box, bits)) == box
  }
}

test "the largest cube and the smallest, far away, face outward" {
  far = max_coordinate
  box = each(cube(at(-far, -far, -far), 2 * far), cube(at(far - 1, far - 1, far - 1), 1))
  expect turned_triangles(with_flips(box, each(0, 0xfff))) == box
}

test "a cube with no floor goes with most of its faces, and in a tie with its first" {
  walls = lacking(cube(), [:floor])
  expect turned_triangles(with_flips(walls, 0b00000_01111)) == walls
  expect turned_triangles(with_flips(walls, 0b11111_00000)) == walls
  expect turned_triangles(with_flips(walls, 0b00000_11111)) == walls.map(flipped)
  expect turned_triangles(with_flips(walls, 0b11111_10000)) == walls.map(flipped)
}

test "cubes that touch at a corner or along an edge each face outward" {
  pair = cube() + cube(at(100, 100, each(0, 100)))
  expect turned_triangles(with_flips(pair, each(0xfff_000, 0x000_fff, 0xbad_cab))) == pair
}

test "a fin doesn't stop a cube from facing outward" {
  finned = cube() + [tri(at(0, 0, 0), at(100, 0, 0), at(50, -90, 0))]
  expect turned_triangles(with_flips(finned, 0xfff)) == finned
}

test "houses with a party wall keep their outsides out" {
  (first, second) = (cube(), cube(at(100, 0, 0)))
  expect turned_triangles(with_flips(first + second, 0x411_083)) == first + lacking(second, [:west])
}

// Leans and stretches a triangle so that no edge is along an axis. It doesn't mirror it.
fn skewed(triangle: Triangle) -> Triangle {
  moved =
    triangle.corners().map(p => at(9 * p.x + 2 * p.y - p.z, 7 * p.y - 3 * p.x + p.z, 5 * p.z + p.x))
  tri(moved[0], moved[1], moved[2])
}

test "any block of rooms faces outward, however its faces arrive" (
  rooms: u8,
  seed: u64,
  is_skewed: Bool,
) {
  var walls = List<Triangle>(), rng = random.new(seed)
  for i in 0..8 {
    if ((rooms >> i) & 1) == 1 {
      walls.append(cube(at(i % 2 * 100, i / 2 % 2 * 100, i / 4 * 100)))
    }
  }

  if is_skewed { walls = walls.map(skewed) }

  // A wall between two rooms is in the list both ways round, and an outer wall only outward.
  expect turned_triangles(jumbled(edit rng, walls)).all(wall => walls.has(wall))
}

test "a party wall may be split along a different diagonal by each house" {
  outer = lacking(cube(), [:east]) + lacking(cube(at(100, 0, 0)), [:west])
  party = side_of(cube(), :east) + split_the_other_way(side_of(cube(), :east))
  expect turned_triangles(
    with_flips(outer + party, each(0, 0x3ff, 0xfffff, 0x5a5a5a))
  )[..outer.size] == outer
}

test "solids on one edge each face outward, even if one cuts through the other" {
  (foot, top) = (at(0, 0, 0), at(0, 0, 100))
  pair = tetrahedron(foot, at(100, 0, 0), at(0, 100, 0), top)
    + tetrahedron(foot, at(90, 90, 0), each(at(-90, 90, 0), at(40, 90, 0)), top)
  expect turned_triangles(with_flips(pair, each(0..1 << 8))) == pair
}

test "a closed surface with only one side goes with most of its faces" {
  given = with_flips(soup(projective_plane).map(skewed), each(0..1 << 10))
  expect 2 * turned_triangles(given).count(one => given.has(one)) >= given.size
}

test "one twisted edge doesn't turn over the good faces around it" {
  // Two floorless houses have lost three triangles. What's left of their party wall is joined to
  // the first house's roof and to the second's front, so one of those edges has to be twisted.
  (first, second) = (cube(), cube(at(100, 0, 0)))
  pair = lacking(first, [:floor]) + lacking(second, [:floor, :west])
  lost = [lower_half(first, :south), lower_half(first, :east), side_of(second, :roof)[1]]
  var rng = each_rng(20)
  given = shuffled(edit rng, without(pair, lost))
  expect turned_triangles(given) == given
}

test "a twisted strip doesn't turn over the terrain that it's tied to" {
  ground = List.filled_by(400, i => (i % 20, i / 20)).flat_map(((x, y)) => {
    quad(at(x, y, 0), at(x + 1, y, 0), at(x + 1, y + 1, 0), at(x, y + 1, 0))
  })

  strip = quad(at(0, 0, 0), at(1, 0, 0), at(1, 0, 5), at(0, 0, 5))
    + quad(at(0, 0, 5), at(1, 0, 5), at(19, 20, 5), at(20, 20, 5))
    + quad(at(20, 20, 5), at(19, 20, 5), at(19, 20, 0), at(20, 20, 0))
  expect turned_triangles(ground + strip).count(one => ground.has(one)) == ground.size
}
