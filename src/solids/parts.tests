// What a caller gets for rows and blocks.
import random
import ../geometry { Point }
import ../reply
import ../testing/boxes { cube, lacking, side_of, split_the_other_way }
import ../testing/houses {
  apron, band, floorless, ground_round_pair, house, meter, resplit, roofed, spot, spots, square,
  walls_on,
}
import ../testing/jumble { each_rng }
import ../testing/returned { Returned, only }
import ../testing/sending { sent, sent_anyhow, sent_each_way }
import ../testing/shapes {
  Scrap, at, cone, corner_set, flipped, mesh_of, moved, quad, soup, tri, without,
}
import ../testing/terraces { Terrace, drawn_terrace }

// A row of three, with or without its floors.
fn row_of(each_house: fn(Int) -> List<Triangle>) -> List<Returned> {
  has_floors = each(true, false)
  parts = sent_each_way([0, 6, 12].flat_map(x => {
    if has_floors { each_house(x) + side_of(house(x), :floor) } else { each_house(x) }
  }))

  expect parts.size == 3 and parts.all(one => one.report.filled == if has_floors { 0 } else { 2 })
  parts
}

test "neighbors that split their wall along different diagonals share nothing" {
  parts = row_of(x => {
    lacking(house(x), [:floor, :east]) + split_the_other_way(side_of(house(x), :east))
  })

  expect parts.all(one => one.is_box() and one.says("shared=0"))
}

test "a taller house keeps its own wall" {
  parts =
    row_of(x => moved(floorless(x), p => if x == 12 { at(p.x, p.y, p.z / 8 * 11) } else { p }))
  expect parts.map(one => one.report.shared) == [2, 2, 0]
  expect parts[0].holds(480) and parts[1].holds(480) and parts[2].holds(660)
}

test "gables are shared too" {
  parts = row_of(x => roofed(x, :ridge_along))
  expect parts.all(one => one.holds(600) and one.says("vertices=10 faces=16"))
  expect parts.map(one => one.report.shared) == [3, 6, 3]
}

fn floorless_block(lots: [Int]) -> List<Triangle> {
  lots.flat_map(i => floorless(i % 3 * 6, i / 3 * 10))
}

test "a floorless block gives a box for each house" {
  parts = sent_each_way(floorless_block([0, 1, 2, 3, 4, 5, 6, 7, 8]))
  expect parts.all(one => one.is_box() and one.says("filled=2"))
  expect parts.map(one => one.report.shared).sorted() == [4, 4, 4, 4, 6, 6, 6, 6, 8]
}

const around_a_yard = [0, 1, 2, 3, 5, 6, 7, 8]

test "an open courtyard is no house" {
  parts = sent_each_way(floorless_block(around_a_yard))
  expect parts.size == 8 and parts.all(one => one.is_box() and one.says("shared=4 filled=2"))
}

test "a paved yard is taken for a house, and gets a roof" {
  parts = sent_each_way(floorless_block(around_a_yard) + side_of(house(6, 10), :floor))
  expect parts.size == 9 and parts.all(one => one.is_box() and one.says("filled=2"))
}

test "floorless houses that meet along an edge are cut apart" {
  parts = sent_each_way(floorless_block([0, 4]))
  expect parts.size == 2
    and parts.all(one => one.is_box() and one.says("group=1 shared=0 filled=2"))
}

test "any outer triangle of three houses around an inside corner is put back" {
  var rng = each_rng(8)
  whole = house(0, 0) + house(6, 0) + house(0, 10)
  lost = Terrace(whole).outer[each(0..28)]
  parts = sent_anyhow(edit rng, without(whole, [lost]))
  expect parts.size == 3 and parts.all(one => one.is_box())
  expect parts.flat_map(one => one.filled().map(corner_set)) == [corner_set(lost)]
}

test "the ground is cut from a row's feet, and isn't filled" {
  parts = sent_each_way(floorless(0) + each(house(6), floorless(6)) + ground_round_pair())
  expect parts.size == 3 and parts[0].is_box() and parts[1].is_box()
  expect parts[2].says("open faces=12 holes=2 shared=0 filled=0")
}

test "what has no house comes back as it does without solids" {
  var given = each(cone(spots(square(0, 20)), spot(10, 10, 1)), side_of(house(), :south))
  for i in 0..each(0, 1, 2) { given[i] = flipped(given[i]) }
  group = mesh_of(given)
  var plain = "", cut_up = "", totals = reply.Totals {}, other_totals = reply.Totals {}
  reply.write_buildings(edit plain, edit totals, [Building(group)])
  reply.write_buildings(edit cut_up, edit other_totals, parts_of(group, 1, 10_000))
  expect cut_up.lines()[0] == "{plain.lines()[0]} group=1 shared=0 filled=0"
  expect cut_up.lines()[1..] == plain.lines()[1..]
}

test "each house of any row or block is a part, whatever it lacks" (seed: u64) {
  var rng = random.new(seed)
  terrace = drawn_terrace(edit rng)
  given = Set.of((terrace.outer + terrace.party).map(corner_set))
  lots = List.filled_by(15, i => house(i % 5 * 6, i / 5 * 10).map(corner_set))
  drawn = lots.map(lot => lot.filter(face => given.has(face)).sorted()).filter(lot => lot.size > 4)
  parts = sent_anyhow(edit rng, terrace.outer + terrace.party)
  expect parts.map(one => (one.own() + one.shared()).map(corner_set).sorted()).sorted()
    == drawn.sorted()

  // All that's left open is a gap that runs from the floor up into a wall.
  for one in parts {
    expect one.is_box() or (one.report.holes is [hole] and hole.size > 4 and one.says("filled=0"))
  }
}

test "any block gives solids, whatever its heights, diagonals, floors and empty lots" (seed: u64) {
  var rng = random.new(seed), triangles = List<Triangle>(), heights = Map<Point, Int>()
  for i in 0..16 {
    if rng.chance(0.2) { continue }
    (x, y) = (i % 4 * 6, i / 4 * 10)
    (foot, top) = ([0, 0, 1][rng.below(3)], [8, 8, 11, 14][rng.below(4)])
    sides = resplit(edit rng, if rng.chance(0.5) { house(x, y) } else { floorless(x, y) })
    triangles.append(moved(sides, p => at(p.x, p.y, meter * if p.z == 0 { foot } else { top })))
    heights[spot(x, y, foot)] = top - foot
  }

  parts = sent_anyhow(edit rng, triangles)
  expect parts.size == heights.size
  for one in parts {
    corner = one.faces.flat_map(face => copy face.corners()[..]).min_by(p => (p.x, p.y, p.z))
    expect one.says("faces=12") and one.holds(60 * heights[corner else panic("it has corners")])
  }
}

test "any soup comes back whole, and no new face is on a crowded or twisted edge" (
  kept: u16,
  scraps: List<Scrap>,
) {
  var triangles = soup(scraps)
  for i, one in cube(size: 1) {
    if ((kept >> i) & 1) == 0 { triangles.push(one) }
  }

  for one in sent(moved(triangles, p => spot(p.x, p.y, p.z))) {
    new_faces = one.report.faces[one.faces.size - one.report.filled..]
    for edge in one.report.crowded + one.report.twisted {
      expect not new_faces.any(face => face.has(edge[0]) and face.has(edge[1]))
    }
  }
}

test "ground with three edges isn't a house that lacks its floor, whether it's level or not" {
  (feet, far) = ([(0, 0), (6, 0), (0, 8)], spots([(-9, -9), (30, -9), (-9, 30)], each(0, -2)))
  lids = [8, 0].map(z => tri(spot(0, 0, z), spot(6, 0, z), spot(0, 8, z)))
  given = walls_on(feet) + lids[..each(1, 2)] + band(far, spots(feet))
  parts = sent_each_way(given)
  expect parts.size == 2 and parts.any(one => one.holds(192))
  expect parts.any(one => one.says("open faces=6 shared=0 filled=0"))
}

test "an open courtyard with three walls isn't paved" {
  (outer, inner) = ([(-9, -9), (30, -9), (-9, 30)], [(0, 0), (6, 0), (0, 8)])
  walls = walls_on(outer) + walls_on(inner.reversed())
  expect only(sent_each_way(walls + apron(inner, outer, 8))).holds(5892)
}

test "two loose slivers aren't a house with a crack" {
  slivers = quad(spot(0, 0), at(3 * meter, -3000, 0), spot(9, 0), at(6 * meter, 3000, 2000))
  expect only(sent(slivers)).says("open faces=2 filled=0")
}
