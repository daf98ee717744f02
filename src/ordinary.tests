// Houses with eaves, parapets, porches and balconies, when they lack some of their faces.
import random
import ./geometry { Point, Triangle }
import ./testing/houses { apron, band, level, meter, spot, spots, square, walls_along, walls_on }
import ./testing/returned { Returned, only }
import ./testing/sending { sent_anyhow }
import ./testing/shapes { at, cone, corner_set, fan, flipped, moved, quad, without }
import ./testing/terraces { Terrace }

fn floor(plan: [(Int, Int)]) -> List<Triangle> { level(plan, 0).map(flipped) }

// Its eaves drop by this many millionths. The four sides of its roof come last.
fn hipped(drop: Int = 0) -> List<Triangle> {
  edge = spots(square(-1, 11), 6).map(p => at(p.x, p.y, p.z - drop))
  floor(square(0, 10))
    + walls_on(square(0, 10), top: 6)
    + band(spots(square(0, 10), 6), edge)
    + cone(edge, spot(5, 5, 9))
}

fn with_parapet() -> List<Triangle> {
  (outer, inner) = (square(0, 20), square(1, 19))
  twice_as_wide = floor(outer)
    + walls_on(outer, top: 9)
    + apron(inner, outer, 9)
    + walls_on(inner.reversed(), foot: 8, top: 9)
    + level(inner, 8)
  moved(twice_as_wide, p => at(p.x / 2, p.y / 2, p.z))
}

// A wall from its corners' distances along it and heights, which all can be seen from the first.
fn wall(corners: [(Int, Int)], place: fn(Int, Int) -> Point) -> List<Triangle> {
  fan(corners.map(((along, z)) => place(along, z)))
}

// A lid for a plan that's 12 m deep, with a notch in the middle of its west side.
fn notched(width: Int, notch: Int, z: Int) -> List<Triangle> {
  level([(notch, 4), (0, 4), (0, 0), (width, 0), (width, 12), (notch, 8)], z)
    + level([(notch, 8), (width, 12), (0, 12), (0, 8)], z)
}

fn with_porch() -> List<Triangle> {
  side = [(5, 3), (10, 3), (10, 6), (0, 6), (0, 0), (5, 0)]
  notched(15, 5, 0).map(flipped)
    + notched(15, 10, 6)
    + walls_along([(0, 4), (0, 0), (15, 0), (15, 12), (0, 12), (0, 8)], top: 6)
    + wall(side, (x, z) => spot(x, 4, z))
    + wall(side, (x, z) => spot(x, 8, z)).map(flipped)
    + quad(spot(5, 8), spot(5, 4), spot(5, 4, 3), spot(5, 8, 3))
    + level([(5, 4), (10, 4), (10, 8), (5, 8)], 3)
    + quad(spot(10, 8, 3), spot(10, 4, 3), spot(10, 4, 6), spot(10, 8, 6))
}

fn with_balcony() -> List<Triangle> {
  (outer, inner) = ([(0, 0), (10, 0), (10, 12), (0, 12)], [(0, 4), (2, 4), (2, 8), (0, 8)])
  floor(outer)
    + notched(10, 2, 6)
    + walls_along(outer, top: 6)
    + walls_along(inner, foot: 3, top: 6).map(flipped)
    + level(inner, 3)
    + wall([(4, 3), (8, 3), (0, 0), (0, 6), (4, 6)], (y, z) => spot(0, y, z))
    + wall([(8, 3), (8, 6), (12, 6), (12, 0), (0, 0)], (y, z) => spot(0, y, z))
}

// The test is run for each of a few ways.
fn sent_less(whole: [Triangle], lost: [Triangle]) -> List<Returned> {
  var rng = random.new(u64(each(0..4) + 4 * (whole.find(lost[0]) else panic("it had the face"))))
  sent_anyhow(edit rng, without(whole, lost))
}

fn expect_any_triangle_back(whole: [Triangle], counts: Str, volume: Int) {
  solid = only(sent_less(whole, [whole[each(0..whole.size)]]))
  expect solid.holds(volume) and solid.says("{counts} shared=0 filled=1")
}

test "a house with eaves gets any one triangle back" {
  expect_any_triangle_back(hipped(), "vertices=13 faces=22", 744)
}

test "a house with a parapet gets any one triangle back" {
  expect_any_triangle_back(with_parapet(), "vertices=16 faces=28", 819)
}

test "a house with a porch gets any one triangle back" {
  expect_any_triangle_back(with_porch(), "vertices=20 faces=36", 900)
}

test "a house with a balcony gets any one triangle back" {
  expect_any_triangle_back(with_balcony(), "vertices=16 faces=28", 696)
}

test "two houses with parapets and a party wall get any other triangle back" {
  pair = Terrace(with_parapet() + moved(with_parapet(), p => at(20 * meter - p.x, p.y, p.z)))
  expect pair.outer.size == 52
  lost = pair.outer[each(0..52)]
  parts = sent_less(pair.outer + pair.party, [lost])
  expect parts.size == 2 and parts.all(one => one.holds(819) and one.says("faces=28 shared=2"))
  expect parts.all(one => one.report.filled == Int(one.faces.any(face => is_same(face, lost))))
  expect parts.sum(one => one.report.filled) == 1
}

fn is_same(one: Triangle, other: Triangle) -> Bool { corner_set(one) == corner_set(other) }

fn floor_of(whole: [Triangle]) -> List<Triangle> {
  whole.filter(one => one.corners().all(p => p.z == 0))
}

test "a house with eaves gets its floor back, whether they're level or slope" {
  (whole, volume) = each((hipped(), 744.0), (hipped(meter / 2), 707.0 + 1.0 / 3.0))
  solid = only(sent_less(whole, floor_of(whole)))
  expect solid.says("closed faces=22 filled=2") and (solid.volume() - volume).abs() < 1e-6
}

test "a floorless house with eaves is cut from the ground" {
  parts = sent_less(hipped() + apron(square(0, 10), square(-10, 20)), floor_of(hipped()))
  expect parts.size == 2 and parts[0].holds(744) and parts[0].says("faces=22 filled=2")
  expect parts[1].says("open faces=8 filled=0")
}

test "a house with a porch gets its floor back" {
  solid = only(sent_less(with_porch(), floor_of(with_porch())))
  expect solid.holds(900) and solid.says("vertices=20 faces=36 shared=0 filled=6")
}

test "a house with eaves or a parapet gets a whole wall back" {
  (whole, volume) = each((hipped(), 744), (with_parapet(), 819))
  wall_at = 2 * each(1..5)
  expect only(sent_less(whole, whole[wall_at..wall_at + 2])).holds(volume)
}

test "two houses with porches and a party wall get their floors back" {
  pair = with_porch() + moved(with_porch(), p => at(30 * meter - p.x, p.y, p.z))
  parts = sent_less(pair, floor_of(pair))
  expect parts.size == 2 and parts.all(one => one.holds(900) and one.says("shared=2 filled=6"))
}
