// Which way whole houses face, when their neighbors aren't just like them.
import random { Rng }
import ../geometry { Point }
import ../testing/boxes { BoxSide, box, four_walls, lacking, sides_of }
import ../testing/houses { meter }
import ../testing/jumble { each_rng, flipped_anyhow, shuffled }
import ../testing/shapes { at, fan, flipped, mesh_of, tri }
import ./orient
import ./party_walls { PartyWalls }

// Its corners run counterclockwise as seen from outside.
type Polygon = List<Point>

// It's 6 m wide and 10 m deep, and its ridge runs east. A roof that doesn't rise is flat.
data House { column: Int = 0, row: Int = 0, eaves: Int = 8, rise: Int = 0 }

// Each side is one polygon, except for a pitched roof.
fn House.polygons(self, side: BoxSide) -> List<Polygon> {
  (south, north) = (10 * @row, 10 * @row + 10)
  var profile: List<(Int, Int)> = [(south, @eaves), (south, 0), (north, 0), (north, @eaves)]
  if @rise > 0 { profile.push((south + 5, @eaves + @rise)) }
  var west = profile.map(((y, z)) => at(6 * @column * meter, y * meter, z * meter))
  east = west.map(p => at(p.x + 6 * meter, p.y, p.z))
  strips: List<Polygon> = List.filled_by(profile.size, i => {
    next = (i + 1) % profile.size
    [west[i], west[next], east[next], east[i]]
  })

  west[1..].reverse()
  match side {
    :south => [strips[0]]
    :floor => [strips[1]]
    :north => [strips[2]]
    :roof => copy strips[3..]
    :west => [west]
    :east => [east]
  }
}

// Each polygon is split from the corner with this number.
fn House.sides(self, chosen: [BoxSide], from: Int = 0) -> List<Triangle> {
  chosen.flat_map(side => @polygons(side)).flat_map(polygon => fan(polygon, from))
}

fn House.triangles(self) -> List<Triangle> { @sides(BoxSide.all) }

// Those that no neighbor in its row can hide.
fn House.exposed(self) -> List<Triangle> { @sides([:floor, :roof, :south, :north]) }

// How many of the expected triangles come back the wrong way round.
fn inward_count(given: [Triangle], expected: [Triangle]) -> Int {
  building = mesh_of(given)
  sent =
    Set.of(orient.turned_faces(building, PartyWalls(building)).map(each => building.triangle(each)))
  expected.count(one => not sent.has_any(Set.of(spellings(one))))
}

fn spellings(one: Triangle) -> [Triangle; 3] {
  [one, tri(one.b, one.c, one.a), tri(one.c, one.a, one.b)]
}

fn expect_mended(triangles: [Triangle], expected: [Triangle]) {
  var rng = each_rng(20)
  expect inward_count(shuffled(edit rng, triangles).map(flipped), expected) == 0
}

fn expect_row_mended(houses: [House]) {
  expect_mended(
    houses.flat_map(house => house.triangles()),
    houses.flat_map(house => house.exposed()),
  )
}

test "a terrace faces outward though one house is taller" {
  expect_row_mended([House {}, House { column: 1 }, House { column: 2, eaves: 11 }])
}

test "a terrace faces outward though one ridge is higher" {
  expect_row_mended([House { rise: 3 }, House { column: 1, rise: 4 }])
}

test "a house faces outward though a wall is sent again along its other diagonal" {
  house = House {}
  expect_mended(house.triangles() + house.sides([:west], from: 1), house.exposed())
}

// A box that's 20 m square, between two heights in cm.
fn slab(west: Int, bottom: Int, top: Int) -> List<Triangle> {
  box(
    at(west * meter, 0, bottom * meter / 100),
    at((west + 20) * meter, 20 * meter, top * meter / 100),
  )
}

test "a thin slab between two stories faces outward, and so does its balcony" {
  (floor, balcony) = (slab(0, 300, 310), slab(20, 300, 310))
  exposed = sides_of(floor, [:south, :north, :west]) + lacking(balcony, [:west])
  expect_mended(slab(0, 0, 300) + floor + balcony + slab(0, 310, 600), exposed)
}

test "a floorless house is left as it arrived, even if a wall is sent twice" {
  walls = House {}.sides(four_walls + [:roof])
  given = walls + House {}.sides([each(BoxSide.west, BoxSide.south, BoxSide.roof)], from: 1)
  expect inward_count(given, walls) == 0
  expect inward_count(given.map(flipped), walls.map(flipped)) == 0
}

// Splits a triangle at the middle of one side, and seals the T-junction there with a sliver.
fn with_sliver(edit rng: Rng, edit triangles: List<Triangle>) -> Triangle {
  Triangle { a, b, c } = spellings(triangles.remove(rng.below(triangles.size)))[rng.below(3)]
  middle = at((a.x + b.x) / 2, (a.y + b.y) / 2, (a.z + b.z) / 2)
  triangles.extend([tri(a, middle, c), tri(middle, b, c)])
  tri(a, b, middle)
}

// `exposed` has the faces of whole houses that have the open air in front of them.
data Block { triangles: List<Triangle> = [], exposed: List<Triangle> = [] }

type Flaw = nothing | gaps | slivers | doubled_walls

fn Block.add(edit self, edit rng: Rng, house: House, hidden: [BoxSide], flaw: Flaw) {
  is_flawed = rng.chance(0.4)
  polygons = BoxSide.all.flat_map(side => house.polygons(side).map(polygon => (side, polygon)))
  for (side, polygon) in polygons {
    from = rng.below(polygon.size)
    var triangles = fan(polygon, from)
    if is_flawed and rng.chance(0.3) {
      match flaw {
        :nothing => {}
        :gaps => triangles.retain(_ => rng.chance(0.5))
        :slivers => @triangles.push(with_sliver(edit rng, edit triangles))
        :doubled_walls => {
          // Either copy may be taken for the inner one, so neither has to face outward.
          @triangles.append(triangles + fan(polygon, (from + 1) % polygon.size))
          continue
        }
      }
    }

    is_whole = not (is_flawed and flaw is :gaps)
    if is_whole and not hidden.has(side) { @exposed.extend(triangles) }
    @triangles.append(triangles)
  }
}

// Puts the block anywhere and on any bearing, with each vertex up to `slack` out along each axis.
fn Block.placed(self, edit rng: Rng, slack: Int) -> Block {
  bearing = F64(if rng.chance(0.3) { 0 } else { rng.below(360) }).to_radians()
  origin = rng.between(-999_000_000, 999_000_000) * meter
  var places = Map<Point, Point>()
  for p in @triangles.flat_map(one => copy one.corners()[..]) {
    (x, y) = (F64(p.x), F64(p.y))
    moved = [
      x * bearing.cos() - y * bearing.sin(),
      x * bearing.sin() + y * bearing.cos(),
      F64(p.z),
    ].map(n => origin + rng.between(0, slack) + (n.round().to_int() else panic("it's small")))
    places[p] = at(moved[0], moved[1], moved[2])
  }

  Block {
    triangles: @triangles.map(one => tri(places[one.a], places[one.b], places[one.c])),
    exposed: @exposed.map(one => tri(places[one.a], places[one.b], places[one.c])),
  }
}

test "any whole house faces outward, whatever its neighbors are like" (seed: u64, flaw: Flaw) {
  var rng = random.new(seed), block = Block {}
  (columns, rows) = (rng.between(1, 5), rng.between(1, 3))
  for column in 0..columns {
    for row in 0..rows {
      house = House {
        column,
        row,
        eaves: [8, 8, 11][rng.below(3)],
        rise: [0, 3, 3, 4][rng.below(4)],
      }

      hidden = four_walls.filter(wall => match wall {
        :west => column > 0
        :east => column < columns - 1
        :south => row > 0
        else => row < rows - 1
      })

      block.add(edit rng, house, hidden, flaw)
    }
  }

  block = block.placed(edit rng, slack: [0, 10_000][rng.below(2)])
  given = shuffled(edit rng, block.triangles)
  expect inward_count(flipped_anyhow(edit rng, given), block.exposed) == 0
}
