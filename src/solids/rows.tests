// Which way a house faces if it stays open.
import random
import ../geometry { Triangle }
import ../testing/boxes { lacking }
import ../testing/houses { floorless, house }
import ../testing/jumble { shuffled }
import ../testing/returned { Returned }
import ../testing/sending { sent }
import ../testing/shapes { at, flipped, mesh_of, moved, tri }
import ../testing/terraces { block }
import ./parts { parts_of }

// Its gap runs from the floor up into the south wall, so it isn't filled.
fn ruin(x: Int, y: Int = 0) -> List<Triangle> { lacking(house(x, y), [:floor, :south]) }

fn faces_outward(solid: Returned, outward: [Triangle]) -> Bool {
  agreeing = solid.own().count(one => outward.has(one))
  expect solid.says("twisted=0") and (agreeing == 0 or agreeing == solid.own().size)
  agreeing > 0
}

test "an open row goes the way that most of its own faces arrived, or else its first" (seed: u64) {
  var rng = random.new(seed)
  count = rng.between(1, 3)
  terrace = block(count, 1, (x, _) => ruin(x))
  turned = terrace.outer.size / 2 + rng.between(-1, 1)
  outer = shuffled(edit rng, terrace.outer)
  given = shuffled(edit rng, outer[..turned].map(flipped) + outer[turned..])
  is_outward = 2 * turned < outer.size or (2 * turned == outer.size and outer.has(given[0]))

  // This goes round the welder, which needn't list faces in the order that they arrived.
  parts = parts_of(mesh_of(terrace.party + given), 1, 10_000)
  expect parts.size == count and parts.all(one => one.holes.size == 1 and one.twisted.is_empty())
  faces = parts.flat_map(one => {
    one.faces.map(each => tri(one.vertices[each.a], one.vertices[each.b], one.vertices[each.c]))
  })

  expect outer.all(one => faces.has(one) == is_outward)
}

test "a house that closes turns its open neighbors outward, whatever its height" {
  stretch = each(1, 2)
  outward = ruin(0) + ruin(6) + moved(floorless(12), p => at(p.x, p.y, stretch * p.z))
  parts = sent(outward.map(flipped))
  expect parts.map(one => one.report.is_closed) == [false, false, true]
  expect parts.all(one => faces_outward(one, outward))
}

test "a house that only touches a row at an edge doesn't turn it" {
  outward = ruin(0) + floorless(6, 10)
  expect sent(outward.map(flipped)).map(one => faces_outward(one, outward)) == [false, true]
}
