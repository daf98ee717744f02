// What holds of a group's parts, whichever faces make its houses.
import ../reply
import ../testing/boxes { cube, side_of }
import ../testing/houses { house, spot, spots, square }
import ../testing/sending { sent }
import ../testing/shapes { Scrap, cone, flipped, mesh_of, moved, soup }

test "a row of whole houses is cut into boxes, from the west" {
  parts = sent(house(12) + house(0) + house(6))
  expect parts.all(one => one.is_box() and one.says("flipped=0 group=1 filled=0"))
  expect parts.map(one => one.report.shared) == [2, 4, 2]
}

test "what has no house comes back as it does without solids" {
  var given = each(cone(spots(square(0, 20)), spot(10, 10, 1)), side_of(house(), :south))
  for i in 0..each(0, 1, 2) { given[i] = flipped(given[i]) }
  group = mesh_of(given)
  var plain = "", cut_up = "", totals = reply.Totals {}, other_totals = reply.Totals {}
  reply.write_buildings(edit plain, edit totals, [Building(group)])
  reply.write_buildings(edit cut_up, edit other_totals, parts_of(group, 1, 10_000))
  expect cut_up.lines()[0] == "{plain.lines()[0]} group=1 shared=0 filled=0"
  expect cut_up.lines()[1..] == plain.lines()[1..]
}

test "any soup comes back whole, and no new face is on a crowded or twisted edge" (
  kept: u16,
  scraps: List<Scrap>,
) {
  var triangles = soup(scraps)
  for i, one in cube(size: 1) {
    if ((kept >> i) & 1) == 0 { triangles.push(one) }
  }

  for one in sent(moved(triangles, p => spot(p.x, p.y, p.z))) {
    new_faces = one.report.faces[one.faces.size - one.report.filled..]
    for edge in one.report.crowded + one.report.twisted {
      expect not new_faces.any(face => face.has(edge[0]) and face.has(edge[1]))
    }
  }
}
