// What is no house, though it may look like one: fins, the ground, courtyards, wells and slivers.
// A house beside it still has to be cut out.
import ../geometry { Triangle }
import ../testing/boxes { four_walls, lacking, side_of, sides_of, split_the_other_way }
import ../testing/houses {
  apron, around_a_yard, band, floorless, floorless_block, ground_round_pair, house, meter, raised,
  spot, spots, walls_on,
}
import ../testing/returned { only }
import ../testing/sending { sent, sent_each_way }
import ../testing/shapes { at, quad, tri, without }

test "a fin is a part by itself, whether it's outside a house or inside" {
  fin = tri(spot(6, 0), spot(12, 0), each(spot(9, -4), spot(9, 4, 4), spot(9, 0, -4), spot(9, 0)))
  parts = sent_each_way(house(0) + house(6) + house(12) + [fin])
  expect parts.size == 4 and parts.count(one => one.is_box() and one.says("group=1")) == 3
  expect parts.any(one => {
    one.says("open vertices=3 faces=1 holes=1 strays=0 group=1 shared=0 filled=0")
  })
}

test "a second copy of an outer wall is left over" {
  parts = sent_each_way(house() + split_the_other_way(side_of(house(), :east)))
  expect parts.size == 2 and parts.any(one => one.is_box())
  expect parts.any(one => one.says("open faces=2 shared=0"))
}

test "the ground is cut from a row's feet, and isn't filled" {
  parts = sent_each_way(floorless(0) + each(house(6), floorless(6)) + ground_round_pair())
  expect parts.size == 3 and parts[0].is_box() and parts[1].is_box()
  expect parts[2].says("open faces=12 holes=2 shared=0 filled=0")
}

test "a floor isn't lost to the ground where a wall lacks a triangle" {
  gapped = without(house(), [each(sides_of(house(), [:south, :north, :west]))])
  parts = sent_each_way(gapped + house(6) + ground_round_pair())
  expect parts.size == 3 and parts[0].is_box() and parts[1].is_box()
  expect parts[2].says("faces=12 filled=0")
}

test "ground with three edges isn't a house that lacks its floor, whether it's level or not" {
  (feet, far) = ([(0, 0), (6, 0), (0, 8)], spots([(-9, -9), (30, -9), (-9, 30)], each(0, -2)))
  lids = [8, 0].map(z => tri(spot(0, 0, z), spot(6, 0, z), spot(0, 8, z)))
  given = walls_on(feet) + lids[..each(1, 2)] + band(far, spots(feet))
  parts = sent_each_way(given)
  expect parts.size == 2 and parts.any(one => one.holds(192))
  expect parts.any(one => one.says("open faces=6 shared=0 filled=0"))
}

test "an open courtyard is no house" {
  parts = sent_each_way(floorless_block(around_a_yard))
  expect parts.size == 8 and parts.all(one => one.is_box() and one.says("shared=4 filled=2"))
}

test "a paved yard is taken for a house, and gets a roof" {
  parts = sent_each_way(floorless_block(around_a_yard) + side_of(house(6, 10), :floor))
  expect parts.size == 9 and parts.all(one => one.is_box() and one.says("filled=2"))
}

test "an open courtyard with three walls isn't paved" {
  (outer, inner) = ([(-9, -9), (30, -9), (-9, 30)], [(0, 0), (6, 0), (0, 8)])
  walls = walls_on(outer) + walls_on(inner.reversed())
  expect only(sent_each_way(walls + apron(inner, outer, 8))).holds(5892)
}

test "the well above a low house among taller ones is no house" {
  ring = [0, 1, 2, 3, 5, 6, 7, 8].map(i => house(i % 3 * 6, i / 3 * 10))
  taller = ring.flat_map(low => sides_of(low, four_walls) + raised(lacking(low, [:floor])))
  parts = sent_each_way(taller + floorless(6, 10))
  expect parts.size == 9 and parts.count(one => one.holds(960)) == 8
  expect parts.any(one => one.is_box() and one.says("shared=8"))
}

test "two loose slivers aren't a house with a crack" {
  slivers = quad(spot(0, 0), at(3 * meter, -3000, 0), spot(9, 0), at(6 * meter, 3000, 2000))
  expect only(sent(slivers)).says("open faces=2 filled=0")
}
