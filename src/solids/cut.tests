import ../geometry { Triangle }
import ../testing/boxes {
  BoxSide, four_walls, lacking, side_of, sides_of, split_the_other_way, upper_half,
}
import ../testing/houses { floorless, ground_round_pair, house, meter, spot }
import ../testing/sending { sent, sent_each_way }
import ../testing/shapes { at, moved, tetrahedron, tri, without }
import ../testing/terraces { Terrace }

test "a row of whole houses is cut into boxes, from the west" {
  parts = sent(house(12) + house(0) + house(6))
  expect parts.all(one => one.is_box() and one.says("flipped=0 group=1 filled=0"))
  expect parts.map(one => one.report.shared) == [2, 4, 2]
}

test "whole houses that meet at an edge or a corner are cut apart" {
  (x, y, z) = each((6, 10, 0), (6, 10, 8), (6, 0, 8))
  parts = sent_each_way(house() + moved(house(x, y), p => at(p.x, p.y, p.z + z * meter)))
  expect parts.size == 2 and parts.all(one => one.is_box() and one.says("group=1 shared=0"))
}

test "a fin is a part by itself, whether it's outside a house or inside" {
  fin = tri(spot(6, 0), spot(12, 0), each(spot(9, -4), spot(9, 4, 4), spot(9, 0, -4), spot(9, 0)))
  parts = sent_each_way(house(0) + house(6) + house(12) + [fin])
  expect parts.size == 4 and parts.count(one => one.is_box() and one.says("group=1")) == 3
  expect parts.any(one => {
    one.says("open vertices=3 faces=1 holes=1 strays=0 group=1 shared=0 filled=0")
  })
}

test "solids that cut through each other are cut apart" {
  (foot, top) = (spot(0, 0), spot(0, 0, 9))
  pair =
    tetrahedron(foot, spot(8, 0), spot(0, 8), top) + tetrahedron(foot, spot(8, 8), spot(-8, 0), top)
  parts = sent_each_way(pair)
  expect parts.size == 2 and parts.all(one => one.holds(96))
}

test "two stories share the floor between them" {
  parts = sent_each_way(house() + raised(house()))
  expect parts.size == 2 and parts.all(one => one.is_box() and one.says("shared=2"))
}

test "a second copy of an outer wall is left over" {
  parts = sent_each_way(house() + split_the_other_way(side_of(house(), :east)))
  expect parts.size == 2 and parts.any(one => one.is_box())
  expect parts.any(one => one.says("open faces=2 shared=0"))
}

test "a house with a gap in its own wall doesn't take its neighbor's" {
  height = each(5, 11)
  whole = moved(house(6), p => at(p.x, p.y, p.z / 8 * height))
  gapped = without(whole, [each(side_of(whole, :west))])
  neighbor = each(house(0), floorless(0), without(house(0), side_of(house(0), :roof)[..1]))
  parts = sent_each_way(gapped + neighbor)
  expect parts.size == 2 and parts.all(one => one.says("shared=0"))
  expect parts[0].is_box() and parts[1].holds(60 * height)
}

test "a floor isn't lost to the ground where a wall lacks a triangle" {
  gapped = without(house(), [each(sides_of(house(), [:south, :north, :west]))])
  parts = sent_each_way(gapped + house(6) + ground_round_pair())
  expect parts.size == 3 and parts[0].is_box() and parts[1].is_box()
  expect parts[2].says("faces=12 filled=0")
}

test "a party wall may go on up as an outer wall, even beside a gap in the lower roof" {
  upstairs = raised(floorless(6))
  low = without(house(0), [each(side_of(house(0), :roof))])
  downstairs = each(sides_of(house(6), four_walls), lacking(house(6), [:roof]))
  parts = sent_each_way(low + downstairs + upstairs)
  expect parts.size == 2 and parts.all(one => one.says("shared=2"))
  expect parts[0].is_box() and parts[1].holds(960)
}

test "a gap is put back however the sides around it are split" {
  (bits, lost) = (each(0..16), each(0..8))
  var sides = List<Triangle>()
  for i, side in [BoxSide.roof, :south, :north, :floor] {
    halves = side_of(house(), side)
    sides.append(if ((bits >> i) & 1) == 0 { halves } else { split_the_other_way(halves) })
  }

  _ = sides.remove(lost)
  parts = sent(house(-6) + sides + house(6))
  expect parts.size == 3 and parts.all(one => one.is_box())
}

fn raised(triangles: [Triangle]) -> List<Triangle> {
  moved(triangles, p => at(p.x, p.y, p.z + 8 * meter))
}

test "a floorless house shares the middle of its wall with a low annex that has a floor" {
  lots = [0, 10, 20].flat_map(y => sides_of(house(0, y), four_walls) + raised(floorless(0, y)))
  parts = sent_each_way(Terrace(lots).outer + house(6, 10))
  expect parts.size == 2 and parts.all(one => one.says("shared=2"))
  expect parts.any(one => one.holds(2880)) and parts.any(one => one.is_box())
}

test "a floorless house doesn't take the wall of one whose eaves it stands on" {
  parts = sent_each_way(house() + raised(floorless(6)))
  expect parts.size == 2 and parts.all(one => one.is_box() and one.says("shared=0"))
}

test "a deep house that lacks part of its roof still shares its walls with shallow ones" {
  whole = Terrace(floorless(0, 0) + floorless(0, 10)).outer
  deep = without(whole, side_of(house(0, 10), :roof)[..1])
  parts = sent_each_way(deep + floorless(6, 10) + floorless(-6, 10))
  expect parts.size == 3 and parts.any(one => one.holds(960) and one.says("shared=4"))
  expect parts.count(one => one.is_box()) == 2
}

test "the well above a low house among taller ones is no house" {
  ring = [0, 1, 2, 3, 5, 6, 7, 8].map(i => house(i % 3 * 6, i / 3 * 10))
  taller = ring.flat_map(low => sides_of(low, four_walls) + raised(lacking(low, [:floor])))
  parts = sent_each_way(taller + floorless(6, 10))
  expect parts.size == 9 and parts.count(one => one.holds(960)) == 8
  expect parts.any(one => one.is_box() and one.says("shared=8"))
}

test "an annex that lacks part of its side doesn't take the outer wall beside its party wall" {
  deep = Terrace(floorless(0, 0) + floorless(0, 10)).outer
  parts = sent_each_way(deep + without(floorless(6, 10), [upper_half(house(6, 10), :south)]))
  expect parts.size == 2 and parts.any(one => one.holds(960)) and parts.any(one => one.is_box())
}
