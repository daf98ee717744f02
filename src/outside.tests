// Which way whole houses face, when their neighbors aren't just like them.
import random
import ./geometry { Point }
import ./orient
import ./shapes { at, flipped, mesh_of, tri }

const meter = 1_000_000

// Its corners run counterclockwise as seen from outside.
type Polygon = List<Point>

// It's 6 m wide and 10 m deep, and its ridge runs east. A roof that doesn't rise is flat.
data House { column: Int = 0, row: Int = 0, eaves: Int = 8, rise: Int = 0 }

// The west, east, south and north walls, then the floor and the roof.
fn House.polygons(self) -> List<Polygon> {
  (south, north) = (10 * @row, 10 * @row + 10)
  var profile: List<(Int, Int)> = [(south, @eaves), (south, 0), (north, 0), (north, @eaves)]
  if @rise > 0 { profile.push((south + 5, @eaves + @rise)) }
  var west = profile.map(((y, z)) => at(6 * @column * meter, y * meter, z * meter))
  east = west.map(p => at(p.x + 6 * meter, p.y, p.z))
  var around: List<Polygon> = List.filled_by(profile.size, i => {
    next = (i + 1) % profile.size
    [west[i], west[next], east[next], east[i]]
  })

  around.swap(1, 2)
  west[1..].reverse()
  [west, east] + around
}

fn fan(polygon: Polygon, from: Int = 0) -> List<Triangle> {
  ring = polygon[from..] + polygon[..from]
  List.filled_by(ring.size - 2, i => tri(ring[0], ring[i + 1], ring[i + 2]))
}

fn House.triangles(self) -> List<Triangle> { @polygons().flat_map(polygon => fan(polygon)) }

// Those that no neighbor in its row can hide.
fn House.exposed(self) -> List<Triangle> { @polygons()[2..].flat_map(polygon => fan(polygon)) }

// How many of the expected triangles come back the wrong way round.
fn inward_count(given: [Triangle], expected: [Triangle]) -> Int {
  building = mesh_of(given)
  sent = Set.of(orient.turned_faces(building).map(each => building.triangle(each)))
  expected.count(one => not sent.has_any(Set.of(spellings(one))))
}

fn spellings(one: Triangle) -> [Triangle; 3] {
  [one, tri(one.b, one.c, one.a), tri(one.c, one.a, one.b)]
}

fn expect_mended(take triangles: List<Triangle>, expected: [Triangle]) {
  var rng = random.new(u64(each(0..20)))
  rng.shuffle(edit triangles)
  expect inward_count(triangles.map(flipped), expected) == 0
}

fn expect_row_mended(houses: [House]) {
  expect_mended(
    houses.flat_map(house => house.triangles()),
    houses.flat_map(house => house.exposed()),
  )
}

test "a terrace faces outward though one house is taller" {
  expect_row_mended([House {}, House { column: 1 }, House { column: 2, eaves: 11 }])
}

test "a terrace faces outward though one ridge is higher" {
  expect_row_mended([House { rise: 3 }, House { column: 1, rise: 4 }])
}

test "a house faces outward though a wall is sent again along its other diagonal" {
  house = House {}
  expect_mended(house.triangles() + fan(house.polygons()[0], 1), house.exposed())
}
