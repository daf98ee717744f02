// Gaps that go round a courtyard, and loops that only look like one.
import ../testing/houses { apron, level, meter, ring_house, spot, square, walls_on }
import ../testing/returned { only }
import ../testing/sending { sent, sent_each_way }
import ../testing/shapes { at, flipped, moved, tri, without }

test "a floor goes between the two loops of a house around a courtyard" {
  solid = only(sent_each_way(ring_house()))
  expect solid.holds(6400) and solid.says("vertices=16 faces=32 filled=8")
  expect solid.has_floor_of(800.0)
}

test "a roof goes between the two loops around a courtyard, and a wall around a tunnel" {
  turned =
    each(moved(ring_house(), p => at(p.y, p.x, -p.z)), moved(ring_house(), p => at(p.z, p.x, p.y)))
  solid = only(sent_each_way(turned))
  expect solid.holds(6400) and solid.says("filled=8")
}

test "a courtyard may be on uneven ground" {
  solid = only(sent_each_way(moved(ring_house(), p => {
    if p == spot(10, 10) or p == spot(30, 0) { at(p.x, p.y, meter) } else { p }
  })))

  expect solid.says("closed twisted=0 filled=8") and solid.has_floor_of(800.0)
}

test "one house's paved yard is taken for another house" {
  parts = sent_each_way(ring_house() + level(square(10, 20), 0))
  expect parts.size == 2 and parts[0].holds(800) and parts[1].holds(6400)
}

test "a gap in the roof isn't taken for a courtyard" {
  roof = apron(square(10, 20), square(0, 30), 8)
  solid = only(sent_each_way(without(ring_house(), [each(roof)])))
  expect solid.holds(6400) and solid.says("filled=9")
}

test "what's left of a floor may touch both loops" {
  floor = apron(square(10, 20), square(0, 30))
  left: List<Int> = each([0], [1], [0, 1], [0, 4], [1, 5])
  solid = only(sent_each_way(ring_house() + left.map(i => floor[i])))
  expect solid.holds(6400) and solid.says("faces=32")
}

test "a roof inside a parapet is no courtyard, and no house" {
  (outer, inner) = (square(0, 10), square(1, 9))
  shell = walls_on(outer) + apron(inner, outer, 8) + walls_on(inner.reversed(), foot: 7)
  rest = each(level(inner, 7), copy level(inner, 7)[..1], level(outer, 0).map(flipped))
  expect only(sent_each_way(shell + rest)).holds(736)
}

test "a courtyard's edges count toward the limit, and it stays uncovered if the floor is left" {
  // The south wall's lower triangle is cut into this many.
  count = each(1993, 1994, 2100)
  foot = List.filled_by(count + 1, i => at(30 * meter * i / count, 0, 0))
  strips = List.filled_by(count, i => tri(foot[i], foot[i + 1], spot(30, 0, 8)))
  solid = only(sent(strips + without(ring_house(), [tri(spot(0, 0), spot(30, 0), spot(30, 0, 8))])))
  expect if count == 1993 { solid.holds(6400) } else { solid.says("open holes=2 filled=0") }
}
