// Rows and blocks of houses that share party walls.
import random { Rng }
import ../geometry { Point, Triangle }
import ./boxes { BoxSide, side_of, sides_of }
import ./houses { floorless, house }
import ./jumble { shuffled, some_flipped }
import ./returned { Returned, only }
import ./sending { sent_near_or_far }
import ./shapes { corner_set, flipped, without }

// A triangle that two houses both have is in `party`, once, and any other is in `outer`.
pub data Terrace { outer: List<Triangle>, party: List<Triangle> }

pub fn Terrace.new(triangles: [Triangle]) -> Terrace {
  copies = triangles.group_by(corner_set).values()
  Terrace {
    outer: copies.filter(same => same.size == 1).map(same => same[0]),
    party: copies.filter(same => same.size == 2).map(same => same[0]),
  }
}

pub fn block(columns: Int, rows: Int, each_house: fn(Int, Int) -> List<Triangle>) -> Terrace {
  houses = List.filled_by(columns * rows, i => each_house(6 * (i % columns), 10 * (i / columns)))
  Terrace(houses.flat_map(triangles => triangles))
}

pub fn row(count: Int) -> Terrace { block(count, 1, (x, y) => house(x, y)) }

// A row in which only the houses with these numbers, from 1, have floors.
pub fn row_with_floors(count: Int, floored: [Int]) -> Terrace {
  block(count, 1, (x, _) => if floored.has(x / 6 + 1) { house(x) } else { floorless(x) })
}

pub fn Terrace.without(self, gaps: [Triangle]) -> Terrace {
  Terrace { ..self, outer: without(@outer, gaps) }
}

// Up to five by three houses, each of which may lack one of its outer sides or half of one. In
// some, all of the floors are missing as well, but no house lacks the whole of both floor and roof.
pub fn drawn_terrace(edit rng: Rng) -> Terrace {
  (columns, rows) = (rng.between(2, 5), rng.between(1, 3))
  (has_floors, flaw_chance) = (rng.chance(0.6), [0.2, 0.6, 1.0][rng.below(3)])
  sides = BoxSide.all.filter(side => has_floors or side is not :floor)
  var triangles = List<Triangle>(), gaps = List<Triangle>()
  for i in 0..columns * rows {
    (x, y) = (6 * (i % columns), 10 * (i / columns))
    triangles.append(sides_of(house(x, y), sides))
    if not rng.chance(flaw_chance) { continue }
    flawed = sides[rng.below(sides.size)]
    halves = side_of(house(x, y), flawed)
    is_all_lost = (has_floors or flawed is not :roof) and rng.chance(0.5)
    if is_all_lost { gaps.append(halves) } else { gaps.push(halves[rng.below(2)]) }
  }

  Terrace(triangles).without(gaps)
}

pub fn edges_of(one: Triangle) -> List<List<Point>> {
  [[one.a, one.b], [one.b, one.c], [one.c, one.a]]
}

pub fn faces_on(triangles: [Triangle], ends: [Point]) -> Int {
  triangles.count(one => ends.all(end => one.corners().has(end)))
}

// Whether the edge has just a party wall and one outer face.
pub fn Terrace.is_seam(self, ends: [Point]) -> Bool {
  faces_on(@party, ends) == 1 and faces_on(@outer, ends) == 1
}

// Sends it without solids, in any order, with its party walls once or twice and turned either way.
pub fn Terrace.sent(self, edit rng: Rng, turned_over: [Triangle] = []) -> Returned {
  var triangles = @outer.map(one => if turned_over.has(one) { flipped(one) } else { one })
  for _ in 0..rng.between(1, 2) { triangles.append(some_flipped(edit rng, @party)) }
  triangles = shuffled(edit rng, triangles)
  only(sent_near_or_far(edit rng, triangles, :plain))
}
