import ../geometry { Point, Triangle }
import ../testing/houses { floorless, house, meter, spot }
import ../testing/jumble { each_rng, jumbled }
import ../testing/shapes { at, mesh_of, moved, tri }

// The wedges around the edge between two points, each with the heights of its two faces.
fn wedges_on(given: [Triangle], ends: [Point]) -> List<(Text, List<Int>)> {
  var rng = each_rng(10)
  group = mesh_of(jumbled(edit rng, given))
  on_edge = Wedges(group, 10_000.0).all.filter(wedge => {
    [wedge.edge.low, wedge.edge.high].all(end => ends.has(group.vertices.key_at(end)))
  })

  on_edge
    .map(wedge => ("{wedge.bend.name}", wedge.skins().map(skin => height(group, skin)).sorted()))
    .sorted()
}

fn height(group: Mesh, skin: Skin) -> Int {
  Triangle { a, b, c } = group.triangle(group.faces[face_of(skin)])
  max(a.z, max(b.z, c.z)) / meter
}

fn taller(triangles: [Triangle]) -> List<Triangle> { moved(triangles, p => at(p.x, p.y, 2 * p.z)) }

const foot = [spot(6, 0), spot(6, 10)]

test "a party wall faces a floor on each side" {
  expect wedges_on(house(0) + house(6), foot)
    == [("sharp", [0, 8]), ("sharp", [0, 8]), ("straight", [0, 0])]
}

test "walls that lie against each other each face one floor" {
  expect wedges_on(house(0) + taller(house(6)), foot)
    == [("sharp", [0, 8]), ("sharp", [0, 16]), ("straight", [0, 0])]
}

test "a floor faces its own house's wall, and not the one that lies against it" {
  expect wedges_on(floorless(0) + taller(house(6)), foot)
    == [("outside", [0, 8]), ("sharp", [0, 16])]
}

test "a long, thin wall's corners are told from a straight angle" {
  hall = moved(house(), p => at(200 * p.x, p.y, p.z))
  expect wedges_on(hall, [spot(0, 0), spot(1200, 0)]) == [("outside", [0, 8]), ("sharp", [0, 8])]
}

test "nothing is made of a crowded edge that has a sliver" {
  expect wedges_on(house() + [tri(foot[0], foot[1], spot(6, 5))], foot).is_empty()
}
