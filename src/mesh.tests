import ./testing/boxes { cube }
import ./testing/shapes { at, flipped, mesh_of, tri }

test "a cube's edges wait until its last face arrives" {
  var box = mesh_of(cube()[..11])
  expect box.waiting_edges == 3 and not box.is_closed()

  expect box.add(cube()[11])
  expect box.waiting_edges == 0 and box.is_closed()
  expect (box.vertices.size, box.edges.size, box.faces.size, box.east) == (8, 18, 12, 100)
}

test "a face is a duplicate in any order of its corners" {
  var box = mesh_of(cube())
  Triangle { a, b, c } = cube()[each(0..12)]
  again = each(tri(a, b, c), tri(b, c, a), tri(c, a, b))
  expect not box.add(again)
  expect not box.add(flipped(again))
  expect box.faces.size == 12 and box.is_closed()
}

test "two cubes that share an edge aren't closed, though no edge is waiting" {
  pair = mesh_of(cube() + cube(at(100, 100, 0)))
  expect pair.waiting_edges == 0 and not pair.is_closed()
}
