// Plain houses in rows, blocks and stories are cut apart, and each gets the right walls.
import random
import ../geometry { Point, Triangle }
import ../testing/boxes {
  BoxSide, four_walls, lacking, side_of, sides_of, split_the_other_way, upper_half,
}
import ../testing/houses { floorless, floorless_block, house, meter, raised, resplit, roofed, spot }
import ../testing/jumble { each_rng }
import ../testing/returned { Returned }
import ../testing/sending { sent, sent_anyhow, sent_each_way }
import ../testing/shapes { at, corner_set, moved, without }
import ../testing/terraces { Terrace, drawn_terrace }

// A row of three, with or without its floors.
fn row_of(each_house: fn(Int) -> List<Triangle>) -> List<Returned> {
  has_floors = each(true, false)
  parts = sent_each_way([0, 6, 12].flat_map(x => {
    if has_floors { each_house(x) + side_of(house(x), :floor) } else { each_house(x) }
  }))

  expect parts.size == 3 and parts.all(one => one.report.filled == if has_floors { 0 } else { 2 })
  parts
}

test "neighbors that split their wall along different diagonals share nothing" {
  parts = row_of(x => {
    lacking(house(x), [:floor, :east]) + split_the_other_way(side_of(house(x), :east))
  })

  expect parts.all(one => one.is_box() and one.says("shared=0"))
}

test "a taller house keeps its own wall" {
  parts =
    row_of(x => moved(floorless(x), p => if x == 12 { at(p.x, p.y, p.z / 8 * 11) } else { p }))
  expect parts.map(one => one.report.shared) == [2, 2, 0]
  expect parts[0].holds(480) and parts[1].holds(480) and parts[2].holds(660)
}

test "neighbors with pitched roofs share their gables" {
  parts = row_of(x => roofed(x, :ridge_along))
  expect parts.all(one => one.holds(600) and one.says("vertices=10 faces=16"))
  expect parts.map(one => one.report.shared) == [3, 6, 3]
}

test "a floorless block gives a box for each house" {
  parts = sent_each_way(floorless_block([0, 1, 2, 3, 4, 5, 6, 7, 8]))
  expect parts.all(one => one.is_box() and one.says("filled=2"))
  expect parts.map(one => one.report.shared).sorted() == [4, 4, 4, 4, 6, 6, 6, 6, 8]
}

test "floorless houses that meet along an edge are cut apart" {
  parts = sent_each_way(floorless_block([0, 4]))
  expect parts.size == 2
    and parts.all(one => one.is_box() and one.says("group=1 shared=0 filled=2"))
}

test "two stories share the floor between them" {
  parts = sent_each_way(house() + raised(house()))
  expect parts.size == 2 and parts.all(one => one.is_box() and one.says("shared=2"))
}

test "a house with a gap in its own wall doesn't take its neighbor's" {
  height = each(5, 11)
  whole = moved(house(6), p => at(p.x, p.y, p.z / 8 * height))
  gapped = without(whole, [each(side_of(whole, :west))])
  neighbor = each(house(0), floorless(0), without(house(0), side_of(house(0), :roof)[..1]))
  parts = sent_each_way(gapped + neighbor)
  expect parts.size == 2 and parts.all(one => one.says("shared=0"))
  expect parts[0].is_box() and parts[1].holds(60 * height)
}

test "a party wall may go on up as an outer wall, even beside a gap in the lower roof" {
  upstairs = raised(floorless(6))
  low = without(house(0), [each(side_of(house(0), :roof))])
  downstairs = each(sides_of(house(6), four_walls), lacking(house(6), [:roof]))
  parts = sent_each_way(low + downstairs + upstairs)
  expect parts.size == 2 and parts.all(one => one.says("shared=2"))
  expect parts[0].is_box() and parts[1].holds(960)
}

test "a gap is put back however the sides around it are split" {
  (bits, lost) = (each(0..16), each(0..8))
  var sides = List<Triangle>()
  for i, side in [BoxSide.roof, :south, :north, :floor] {
    halves = side_of(house(), side)
    sides.append(if ((bits >> i) & 1) == 0 { halves } else { split_the_other_way(halves) })
  }

  _ = sides.remove(lost)
  parts = sent(house(-6) + sides + house(6))
  expect parts.size == 3 and parts.all(one => one.is_box())
}

test "a floorless house shares the middle of its wall with a low annex that has a floor" {
  lots = [0, 10, 20].flat_map(y => sides_of(house(0, y), four_walls) + raised(floorless(0, y)))
  parts = sent_each_way(Terrace(lots).outer + house(6, 10))
  expect parts.size == 2 and parts.all(one => one.says("shared=2"))
  expect parts.any(one => one.holds(2880)) and parts.any(one => one.is_box())
}

test "a floorless house doesn't take the wall of one whose eaves it stands on" {
  parts = sent_each_way(house() + raised(floorless(6)))
  expect parts.size == 2 and parts.all(one => one.is_box() and one.says("shared=0"))
}

test "a deep house that lacks part of its roof still shares its walls with shallow ones" {
  whole = Terrace(floorless(0, 0) + floorless(0, 10)).outer
  deep = without(whole, side_of(house(0, 10), :roof)[..1])
  parts = sent_each_way(deep + floorless(6, 10) + floorless(-6, 10))
  expect parts.size == 3 and parts.any(one => one.holds(960) and one.says("shared=4"))
  expect parts.count(one => one.is_box()) == 2
}

test "an annex that lacks part of its side doesn't take the outer wall beside its party wall" {
  deep = Terrace(floorless(0, 0) + floorless(0, 10)).outer
  parts = sent_each_way(deep + without(floorless(6, 10), [upper_half(house(6, 10), :south)]))
  expect parts.size == 2 and parts.any(one => one.holds(960)) and parts.any(one => one.is_box())
}

test "any outer triangle of three houses around an inside corner is put back" {
  var rng = each_rng(8)
  whole = house(0, 0) + house(6, 0) + house(0, 10)
  lost = Terrace(whole).outer[each(0..28)]
  parts = sent_anyhow(edit rng, without(whole, [lost]))
  expect parts.size == 3 and parts.all(one => one.is_box())
  expect parts.flat_map(one => one.filled().map(corner_set)) == [corner_set(lost)]
}

test "each house of any row or block is a part, whatever it lacks" (seed: u64) {
  var rng = random.new(seed)
  terrace = drawn_terrace(edit rng)
  given = Set.of((terrace.outer + terrace.party).map(corner_set))
  lots = List.filled_by(15, i => house(i % 5 * 6, i / 5 * 10).map(corner_set))
  drawn = lots.map(lot => lot.filter(face => given.has(face)).sorted()).filter(lot => lot.size > 4)
  parts = sent_anyhow(edit rng, terrace.outer + terrace.party)
  expect parts.map(one => (one.own() + one.shared()).map(corner_set).sorted()).sorted()
    == drawn.sorted()

  // All that's left open is a gap that runs from the floor up into a wall.
  for one in parts {
    expect one.is_box() or (one.report.holes is [hole] and hole.size > 4 and one.says("filled=0"))
  }
}

test "any block gives solids, whatever its heights, diagonals, floors and empty lots" (seed: u64) {
  var rng = random.new(seed), triangles = List<Triangle>(), heights = Map<Point, Int>()
  for i in 0..16 {
    if rng.chance(0.2) { continue }
    (x, y) = (i % 4 * 6, i / 4 * 10)
    (foot, top) = ([0, 0, 1][rng.below(3)], [8, 8, 11, 14][rng.below(4)])
    sides = resplit(edit rng, if rng.chance(0.5) { house(x, y) } else { floorless(x, y) })
    triangles.append(moved(sides, p => at(p.x, p.y, meter * if p.z == 0 { foot } else { top })))
    heights[spot(x, y, foot)] = top - foot
  }

  parts = sent_anyhow(edit rng, triangles)
  expect parts.size == heights.size
  for one in parts {
    corner = one.faces.flat_map(face => copy face.corners()[..]).min_by(p => (p.x, p.y, p.z))
    expect one.says("faces=12") and one.holds(60 * heights[corner else panic("it has corners")])
  }
}
