import random
import ../geometry { Triangle }
import ../testing/boxes { four_walls, side_of, sides_of, split_the_other_way }
import ../testing/houses { floorless, house, meter, spot, spots }
import ../testing/jumble { shuffled, some_flipped }
import ../testing/shapes { at, mesh_of, moved, quad, tetrahedron, tri }
import ../testing/terraces { Terrace, drawn_terrace, row }

// Sends the triangles in any order and turned either way.
fn expect_party_walls(others: [Triangle], party: [Triangle], seed: u64? = none) {
  var rng = random.new(seed else u64(each(0..10)))
  given = shuffled(edit rng, others + party)
  building = mesh_of(some_flipped(edit rng, given))
  expect building.faces.size == given.size
  expect PartyWalls(building).is_party == given.map(one => party.has(one))
}

fn expect_found(terrace: Terrace) { expect_party_walls(terrace.outer, terrace.party) }

test "the party walls of any row or block are found, whatever it lacks" (seed: u64) {
  var rng = random.new(seed)
  terrace = drawn_terrace(edit rng)
  expect_party_walls(terrace.outer, terrace.party, seed)
}

fn ring(houses: fn(Int, Int) -> List<Triangle>) -> Terrace {
  lots = [(0, 0), (6, 0), (12, 0), (12, 10), (12, 20), (6, 20), (0, 20), (0, 10)]
  Terrace(lots[each(0, 1, 2)..].flat_map(((x, y)) => houses(x, y)))
}

test "the walls of a courtyard or a recess aren't party walls" {
  expect_found(each(ring((x, y) => house(x, y)), ring((x, y) => floorless(x, y))))
}

test "a house with neither roof nor floor is taken for a yard" {
  terrace = Terrace(house(0) + sides_of(house(6), four_walls))
  expect_party_walls(terrace.outer + terrace.party, [])
}

test "a fin doesn't make a party wall, even in an inside corner" {
  terrace = Terrace(house(0, 0) + house(6, 0) + house(0, 10))
  z = each(0, 8)
  fin = tri(spot(6, 10, z), spot(12, 10, z), spot(9, 14, z))
  expect_party_walls(terrace.outer + [fin], terrace.party)
}

test "eaves and the ground don't make party walls, even in an inside corner" {
  terrace = Terrace(house(0, 0) + house(6, 0) + house(0, 10))
  z = each(0, 8)
  near = spots([(0, 0), (6, 0), (12, 0), (12, 10), (6, 10), (6, 20), (0, 20), (0, 10)], z)
  far = spots([(-1, -1), (6, -1), (13, -1), (13, 11), (7, 11), (7, 21), (-1, 21), (-1, 10)], z)
  apron = List.filled_by(8, i => quad(near[i], far[i], far[(i + 1) % 8], near[(i + 1) % 8]))
  expect_party_walls(terrace.outer + apron.flat_map(halves => halves), terrace.party)
}

test "a crescent's party walls are found, and its concave front isn't one" {
  straight = Terrace([0, 6, 12, 18].flat_map(x => floorless(x)))
  bent = [straight.outer, straight.party].map(triangles => moved(triangles, p => {
    (radius, angle) = (F64(p.y + 4 * meter), F64(p.x / meter) / 5.0)
    plan = [angle.sin(), angle.cos()].map(n => (n * radius).to_int() else panic("it's small"))
    at(plan[0], plan[1], p.z)
  }))

  expect_party_walls(bent[0], bent[1])
}

test "a narrow annex shares a party wall with its house, and its own walls are outer" {
  // The house is three lots deep, with no walls between them.
  deep = Terrace([0, 10, 20].flat_map(y => floorless(0, y))).outer
  expect_found(Terrace(deep + floorless(6, 10)))
}

test "a party wall may be split along a different diagonal by each house" {
  terrace = row(2)
  other_copy = split_the_other_way(side_of(house(0), :east))
  expect_party_walls(terrace.outer, terrace.party + other_copy)
}

test "walls that lie against each other aren't a party wall unless all of their corners match" {
  taller = moved(house(6), p => at(p.x, p.y, 2 * p.z))
  expect_party_walls(house(0) + taller, [])
}

test "solids that cut through each other have no party wall" {
  (foot, top) = (spot(0, 0), spot(0, 0, 9))
  pair =
    tetrahedron(foot, spot(9, 0), spot(0, 9), top) + tetrahedron(foot, spot(8, 8), spot(-8, 8), top)
  expect_party_walls(pair, [])
}

test "a floor between two stories isn't a party wall" {
  stories = Terrace(house() + moved(house(), p => at(p.x, p.y, p.z + 8 * meter)))
  expect stories.party.size == 2
  expect_party_walls(stories.outer + stories.party, [])
}

test "a sliver that seals a T-junction in a party wall is part of it" {
  terrace = row(2)
  middle = at(6 * meter + each(-2000, 0, 2000), 5 * meter, 4 * meter)
  (foot, top) = (spot(6, 0), spot(6, 10, 8))
  halves = [tri(foot, spot(6, 10), middle), tri(spot(6, 10), top, middle)]
  expect_party_walls(
    terrace.outer,
    [tri(foot, top, spot(6, 0, 8)), tri(foot, middle, top)] + halves,
  )
}
