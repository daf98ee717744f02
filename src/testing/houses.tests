// Rows and blocks of houses, and what the server makes of them.
import random { Rng }
import ../geometry { Length, Point, Triangle }
import ../session { Session }
import ./caller { read_reply }
import ./jumble { some_flipped }
import ./shapes { at, fan, flipped, quad, tri }

pub const meter = 1_000_000

pub fn spot(x: Int, y: Int, z: Int = 0) -> Point { at(x * meter, y * meter, z * meter) }

pub fn spots(plan: [(Int, Int)], z: Int = 0) -> List<Point> { plan.map(((x, y)) => spot(x, y, z)) }

// In pairs: the roof, the south, north, west and east walls, and the floor.
pub fn house(x: Int = 0, y: Int = 0) -> List<Triangle> { box(spot(x, y), spot(x + 6, y + 10, 8)) }

pub fn box(low: Point, high: Point) -> List<Triangle> {
  ends = [low, high]
  corners = List.filled_by(8, i => at(ends[i % 2].x, ends[i / 2 % 2].y, ends[i / 4].z))
  walls = [(4, 5, 7, 6), (0, 1, 5, 4), (2, 6, 7, 3), (0, 4, 6, 2), (1, 3, 7, 5), (0, 2, 3, 1)]
  walls.flat_map(((a, b, c, d)) => quad(corners[a], corners[b], corners[c], corners[d]))
}

pub fn floorless(x: Int, y: Int = 0) -> List<Triangle> { copy house(x, y)[..10] }

// The same sides, with any of them split along the other diagonal.
pub fn resplit(edit rng: Rng, sides: [Triangle]) -> List<Triangle> {
  sides.chunks(2).list().flat_map(pair => {
    if rng.chance(0.5) { copy pair } else { quad(pair[0].b, pair[0].c, pair[1].c, pair[0].a) }
  })
}

pub type Roof = flat | ridge_along | ridge_across

// A floorless house. Each gable is one triangle.
pub fn roofed(x: Int, roof: Roof) -> List<Triangle> {
  eaves = spots([(x, 0), (x + 6, 0), (x + 6, 10), (x, 10)], 8)
  (around, ridge) = match roof {
    :flat => return floorless(x)
    :ridge_along => (eaves, spots([(x, 5), (x + 6, 5)], 12))
    :ridge_across => (eaves[1..] + eaves[..1], spots([(x + 3, 0), (x + 3, 10)], 12))
  }

  floorless(x)[2..]
    + quad(around[0], around[1], ridge[1], ridge[0])
    + quad(around[2], around[3], ridge[0], ridge[1])
    + [tri(around[1], around[2], ridge[1]), tri(around[3], around[0], ridge[0])]
}

// The strip between two loops that have as many corners.
pub fn band(one: [Point], other: [Point]) -> List<Triangle> {
  quads = List.filled_by(one.size, i => {
    next = (i + 1) % one.size
    quad(one[i], one[next], other[next], other[i])
  })

  quads.flat_map(halves => halves)
}

// They face outward if the plan runs counterclockwise.
pub fn walls_on(plan: [(Int, Int)], foot: Int = 0, top: Int = 8) -> List<Triangle> {
  band(spots(plan, foot), spots(plan, top))
}

// It looks up if the plan runs counterclockwise.
pub fn level(plan: [(Int, Int)], z: Int = 0) -> List<Triangle> { fan(spots(plan, z)) }

// A level ring that looks up.
pub fn apron(near: [(Int, Int)], far: [(Int, Int)], z: Int = 0) -> List<Triangle> {
  band(spots(far, z), spots(near, z))
}

pub fn square(from: Int, to: Int) -> List<(Int, Int)> {
  [(from, from), (to, from), (to, to), (from, to)]
}

// The ground around the houses at x = 0 and x = 6.
pub fn ground_round_pair() -> List<Triangle> {
  feet = [(0, 0), (6, 0), (12, 0), (12, 10), (6, 10), (0, 10)]
  apron(feet, [(-3, -3), (6, -3), (15, -3), (15, 13), (6, 13), (-3, 13)])
}

// One floorless house around a courtyard.
pub fn ring_house() -> List<Triangle> {
  (outer, inner) = (square(0, 30), square(10, 20))
  walls_on(outer) + walls_on(inner.reversed()) + apron(inner, outer, 8)
}

// A floorless house that's 10 m deep, with its roof in 1 m squares and its walls in 1 m strips.
pub fn hall(length: Int) -> List<Triangle> {
  plan: List<(Int, Int)> = List.filled_by(2 * length + 20, i => {
    along = i % (length + 10)
    (x, y) = (min(along, length), max(along - length, 0))
    if i == along { (x, y) } else { (length - x, 10 - y) }
  })

  roof = List.filled_by(10 * length, i => {
    (x, y) = (i / 10, i % 10)
    quad(spot(x, y, 8), spot(x + 1, y, 8), spot(x + 1, y + 1, 8), spot(x, y + 1, 8))
  })

  walls_on(plan) + roof.flat_map(halves => halves)
}

pub fn on_the_map(p: Point) -> Point {
  at((3 * p.x - 4 * p.y) / 5 + 391_000 * meter, (4 * p.x + 3 * p.y) / 5 + 5_820_000 * meter, p.z)
}

// Two lists of loops give the same result if they differ only in order and in where each starts.
pub fn normalized(loops: [List<Point>]) -> List<List<(Int, Int, Int)>> {
  loops
    .map(ring => {
      keys: List<(Int, Int, Int)> = ring.map(p => (p.x, p.y, p.z))
      start = keys.find_min_by(key => key) else panic("a loop has vertices")
      keys[start..] + keys[..start]
    })
    .sorted()
}

// A triangle that two houses both have is in `party`, once, and any other is in `outer`.
pub data Terrace { outer: List<Triangle>, party: List<Triangle> }

pub fn Terrace.new(triangles: [Triangle]) -> Terrace {
  copies = triangles.group_by(one => one.corners().map(p => (p.x, p.y, p.z)).sorted()).values()
  Terrace {
    outer: copies.filter(same => same.size == 1).map(same => same[0]),
    party: copies.filter(same => same.size == 2).map(same => same[0]),
  }
}

pub fn block(columns: Int, rows: Int, each_house: fn(Int, Int) -> List<Triangle>) -> Terrace {
  houses = List.filled_by(columns * rows, i => each_house(6 * (i % columns), 10 * (i / columns)))
  Terrace(houses.flat_map(triangles => triangles))
}

pub fn row(count: Int) -> Terrace { block(count, 1, (x, y) => house(x, y)) }

// A row in which only the houses with these numbers, from 1, have floors.
pub fn row_with_floors(count: Int, floored: [Int]) -> Terrace {
  block(count, 1, (x, _) => if floored.has(x / 6 + 1) { house(x) } else { floorless(x) })
}

pub fn Terrace.without(self, gaps: [Triangle]) -> Terrace {
  Terrace { ..self, outer: @outer.filter(one => not gaps.has(one)) }
}

// A building that came back, with its vertices put back where they were drawn.
pub data Outcome {
  header: Text,
  faces: List<Triangle>,
  holes: List<List<Point>>,
  strays: List<List<Point>>,
  twisted: List<List<Point>>,
}

// Sends it in any order, with its party walls once or twice and turned either way. Half of the time
// it's far away and at an angle, with each coordinate up to 2 mm out.
pub fn Terrace.sent(self, edit rng: Rng, turned_over: [Triangle] = []) -> Outcome {
  var triangles = @outer.map(one => if turned_over.has(one) { flipped(one) } else { one })
  for _ in 0..rng.between(1, 2) { triangles.append(some_flipped(edit rng, @party)) }

  rng.shuffle(edit triangles)
  is_far = rng.chance(0.5)
  var conversation = Session(10_000), output = "", drawn = Map<Point, Point>()
  conversation.answer("weld 0.01", edit output)
  for one in triangles {
    var line = "tri"
    for corner in one.corners() {
      p = if is_far { jogged(edit rng, on_the_map(corner)) } else { corner }
      drawn[p] = corner
      for n in [p.x, p.y, p.z] { line.add(" {Length.units(n).text()}") }
    }

    conversation.answer(line, edit output)
  }

  output.clear()
  conversation.answer("end", edit output)
  [report] = read_reply(output).reports else panic("a terrace is one building")
  report.expect_true_to_its_faces()
  points = report.vertices.map(vertex => drawn[vertex])
  Outcome {
    header: copy output.lines()[0],
    faces: placed(report.faces, points).map(corners => tri(corners[0], corners[1], corners[2])),
    holes: placed(report.holes, points),
    strays: placed(report.strays, points),
    twisted: placed(report.twisted, points),
  }
}

pub fn jogged(edit rng: Rng, p: Point) -> Point {
  [x, y, z] = [p.x, p.y, p.z].map(n => n + rng.between(-2000, 2000)) else panic("there are three")
  at(x, y, z)
}

fn placed(rings: [List<Int>], points: [Point]) -> List<List<Point>> {
  rings.map(ring => ring.map(number => points[number - 1]))
}

pub fn Outcome.says(self, words: Str) -> Bool {
  words.words().all(word => @header.words().has(word))
}

// How many of these came back turned over, or not at all.
pub fn Outcome.inward_count(self, outward: [Triangle]) -> Int {
  outward.count(one => not @faces.has(one))
}

// Up to five by three houses, each of which may lack one of its outer sides or half of one. In
// some, all of the floors are missing as well, but no house lacks the whole of both floor and roof.
pub fn drawn_terrace(edit rng: Rng) -> Terrace {
  (columns, rows) = (rng.between(2, 5), rng.between(1, 3))
  (has_floors, flaw_chance) = (rng.chance(0.6), [0.2, 0.6, 1.0][rng.below(3)])
  var triangles = List<Triangle>(), gaps = List<Triangle>()
  for i in 0..columns * rows {
    (x, y) = (6 * (i % columns), 10 * (i / columns))
    sides = if has_floors { house(x, y) } else { floorless(x, y) }
    triangles.extend(sides)
    if not rng.chance(flaw_chance) { continue }
    lost = rng.below(sides.size)
    gaps.push(sides[lost])
    if (has_floors or lost >= 2) and rng.chance(0.5) { gaps.push(sides[lost ^ 1]) }
  }

  Terrace(triangles).without(gaps)
}

pub fn edges_of(one: Triangle) -> List<List<Point>> {
  [[one.a, one.b], [one.b, one.c], [one.c, one.a]]
}

pub fn faces_on(triangles: [Triangle], ends: [Point]) -> Int {
  triangles.count(one => ends.all(end => one.corners().has(end)))
}

// Whether the edge has just a party wall and one outer face.
pub fn Terrace.is_seam(self, ends: [Point]) -> Bool {
  faces_on(@party, ends) == 1 and faces_on(@outer, ends) == 1
}

pub fn Outcome.expect_openings(self, holes: [List<Point>], strays: [List<Point>]) {
  expect normalized(@holes) == normalized(holes)
  expect normalized(@strays) == normalized(strays)
}
