// Which gaps of a house are filled, and with what.
import ../geometry { Triangle }
import ../testing/boxes { BoxSide, lacking, lower_half, side_of }
import ../testing/houses { floorless, hall, house, level, meter, spot, walls_on }
import ../testing/returned { only }
import ../testing/sending { sent, sent_each_way }
import ../testing/shapes { at, corner_set, flipped, mesh_of, moved, quad, tri, without }

test "a floorless house that arrives inside out gets a floor, and faces outward" {
  box = only(sent(floorless(0).map(flipped)))
  expect box.report.header
    == "1 closed vertices=8 faces=12 holes=0 strays=0 crowded=0 twisted=0 flipped=10"
      + " group=1 shared=0 filled=2"
  expect box.is_box() and box.has_floor_of(60.0)
}

test "any side of a house is filled, and so are two that are opposite" {
  choices: List<List<BoxSide>> = [
    [:roof, :floor],
    [:south, :north],
    [:north],
    [:west],
    [:east, :west],
    [:roof],
  ]
  lost = each(choices)
  rest = only(sent_each_way(lacking(house(), lost)))

  // Walls alone are no house.
  expect if lost.has(:floor) { rest.says("open holes=2 filled=0") } else { rest.is_box() }
}

test "a crack at a T-junction is filled with faces that have no area, with or without a floor" {
  stops: List<Int> = each([0, 3, 6], [0, 1, 3, 4, 6])
  roof = List.filled_by(stops.size - 1, i => {
    tri(spot(stops[i], 0, 8), spot(stops[i + 1], 0, 8), spot(6, 10, 8))
  })

  rest = without(each(house(), floorless(0)), side_of(house(), :roof)[..1])
  (lost, extra) = (11 - rest.size, stops.size - 2)
  solid = only(sent_each_way(roof + rest))
  expect solid.holds(480)
  expect solid.says("vertices={8 + extra} faces={12 + 2 * extra} filled={lost + extra}")
}

test "a concave foot is covered once" {
  plan = [(0, 0), (12, 0), (12, 4), (4, 4), (4, 10), (0, 10)]
  solid = only(sent_each_way(walls_on(plan) + level(plan, 8)))
  expect solid.holds(576) and solid.says("vertices=12 faces=20 filled=4")
  expect solid.has_floor_of(72.0)
}

test "a foot on uneven ground is filled" {
  raised = moved(floorless(0), p => if p == spot(6, 10) { spot(6, 10, 1) } else { p })
  solid = only(sent_each_way(raised))
  expect (solid.holds(460) or solid.holds(470)) and solid.says("vertices=8 faces=12 filled=2")
  expect solid.has_floor_of(60.0)
}

test "a gap that goes round a corner is left, though the house's others are filled" {
  skylight = side_of(house(), :roof)[0]
  rest = only(sent_each_way(without(floorless(0), [skylight, lower_half(house(), :south)])))
  expect rest.says("open holes=1 strays=0 filled=1") and rest.report.holes[0].size == 5
  expect corner_set(rest.filled()[0]) == corner_set(skylight)
}

test "a foot that crosses itself is left" {
  crossed = moved(floorless(0), p => if p == spot(6, 10) { spot(-3, 9) } else { p })
  expect only(sent_each_way(crossed)).says("open holes=1 filled=0")
}

test "a foot may have 2,000 edges" {
  solid = only(sent(hall(990)))
  expect solid.holds(79_200) and solid.says("vertices=12901 faces=25798 filled=1998")
  expect solid.has_floor_of(9900.0)
}

test "a foot with more than 2,000 edges is left" {
  expect only(sent(hall(991))).says("open holes=1 filled=0")
}

test "corners that are almost in a line don't make slivers" {
  expect only(sent_each_way(hall(12))).has_floor_of(120.0)
}

test "a house as large as the coordinates allow is filled" {
  far = geometry.max_coordinate
  huge = moved(floorless(0), p => {
    ends = [p.x, p.y, p.z].map(n => if n > meter { far } else { -far })
    at(ends[0], ends[1], ends[2])
  })

  expect only(sent(huge)).says("closed twisted=0 flipped=0 filled=2")
}

test "a filling doesn't fit if it repeats a face, or crowds or twists an edge" {
  sheet = mesh_of(quad(spot(0, 0), spot(1, 0), spot(1, 1), spot(0, 1)))
  lid = [Face { a: 1, b: 0, c: 3 }, Face { a: 3, b: 2, c: 1 }]
  expect fits(sheet, lid)
  expect not fits(sheet, [lid[0].flipped()]) and not fits(sheet, [lid[0], lid[0]])
  expect not fits(sheet, [Face { a: 0, b: 2, c: 4 }])
  expect not fits(mesh_of(side_of(house(), :roof)[..1]), [Face { a: 0, b: 2, c: 1 }])
}
