import random
import ./geometry { max_coordinate }
import ./shapes { at, cube, flipped, mesh_of, tri }

fn turned_triangles(triangles: [Triangle]) -> List<Triangle> {
  building = mesh_of(triangles)
  turned_faces(building).map(each => building.triangle(each))
}

// Flips the triangles whose bits are set.
fn with_flips(triangles: [Triangle], bits: Int) -> List<Triangle> {
  List.filled_by(triangles.size, i => if ((bits >> i) & 1) == 1 {
    flipped(triangles[i])
  } else {
    triangles[i]
  })
}

test "a cube faces outward, whichever of its faces arrive flipped" {
  var rng = random.new(1), box = cube(at(-50, 700, -900))
  for bits in 0..1 << 12 {
    rng.shuffle(edit box)
    expect turned_triangles(with_flips(box, bits)) == box
  }
}

test "the largest cube and the smallest, far away, face outward" {
  far = max_coordinate
  box = each(cube(at(-far, -far, -far), 2 * far), cube(at(far - 1, far - 1, far - 1), 1))
  expect turned_triangles(with_flips(box, each(0, 0xfff))) == box
}

test "a cube with no floor goes with most of its faces, and in a tie with its first" {
  walls = cube()[2..]
  expect turned_triangles(with_flips(walls, 0b00000_01111)) == walls
  expect turned_triangles(with_flips(walls, 0b11111_00000)) == walls
  expect turned_triangles(with_flips(walls, 0b00000_11111)) == walls.map(flipped)
  expect turned_triangles(with_flips(walls, 0b11111_10000)) == walls.map(flipped)
}

test "cubes that touch at a corner or along an edge each face outward" {
  pair = cube() + cube(at(100, 100, each(0, 100)))
  expect turned_triangles(with_flips(pair, each(0xfff_000, 0x000_fff, 0xbad_cab))) == pair
}

test "a fin doesn't stop a cube from facing outward" {
  finned = cube() + [tri(at(0, 0, 0), at(100, 0, 0), at(50, -90, 0))]
  expect turned_triangles(with_flips(finned, 0xfff)) == finned
}

test "houses with a party wall keep their outsides out" {
  terrace = cube() + cube(at(100, 0, 0))
  expect turned_triangles(with_flips(terrace, 0x411_083)) == terrace[..20] + terrace[22..]
}
