import random
import ../geometry { Triangle }
import ../testing/houses { apron, floorless, house, ring_house, spot }
import ../testing/jumble { shuffled, some_flipped }
import ../testing/shapes { mesh_of, quad, tri }
import ../testing/terraces { Terrace, drawn_terrace }

// Sends the triangles in any order and turned either way.
fn expect_roles(terrace: Terrace, ground: [Triangle] = [], seed: u64? = none) {
  var rng = random.new(seed else u64(each(0..10)))
  given = shuffled(edit rng, terrace.outer + terrace.party + ground)
  group = mesh_of(some_flipped(edit rng, given))
  expect RoomGuess(group, Wedges(group, 10_000.0)).roles == given.map(one => {
    if ground.has(one) { return Role.ground }
    if terrace.party.has(one) { Role.party } else { Role.outer }
  })
}

fn paving(west: Int, south: Int, east: Int, north: Int) -> List<Triangle> {
  quad(spot(west, south), spot(east, south), spot(east, north), spot(west, north))
}

test "any row or block has its party walls and no ground, whatever it lacks" (seed: u64) {
  var rng = random.new(seed)
  expect_roles(drawn_terrace(edit rng), [], seed)
}

test "what lies around a house's foot is ground, with or without a floor" {
  ground = each(apron([(0, 0), (6, 0), (6, 10), (0, 10)], [(-3, -3), (9, -3), (9, 13), (-3, 13)]), [
    tri(spot(0, 0), spot(6, 0), spot(3, -4)),
  ])
  expect_roles(Terrace(each(house(), floorless(0))), ground)
}

test "a paved corner, street or recess is ground" {
  lots = [(0, 10), (0, 0), (6, 0), (12, 0), (12, 10)]
  chosen = each(copy lots[..3], copy lots[..], [lots[0], lots[4]])
  has_floors = each(true, false)
  triangles = chosen.flat_map(((x, y)) => if has_floors { house(x, y) } else { floorless(x, y) })
  expect_roles(Terrace(triangles), paving(6, 10, 12, 20))
}

test "the walls around a paved yard are party walls" {
  inner = ring_house().filter(one => one.corners().all(p => p.x % spot(30, 0).x != 0))
  outer = ring_house().filter(one => not inner.has(one)) + paving(10, 10, 20, 20)
  expect_roles(Terrace { outer, party: inner })
}
