import math { tau }
import random

type Plan = List<(Int, Int)>

// Corners in the same place are one vertex.
fn border_of(loops: [Plan]) -> List<Stretch> {
  places = Set.of(loops.flat_map(plan => plan))
  loops.flat_map(plan => {
    spots = plan.map(((x, y)) => {
      Spot { vertex: VertexIndex(places.position((x, y)) else panic("it's a corner")), x, y }
    })

    List.filled_by(spots.size, i => Stretch { from: spots[i], to: spots[(i + 1) % spots.size] })
  })
}

// If the faces all run counterclockwise, and their sides cancel out to leave the border, they cover
// each point as often as the border winds round it.
fn expect_covered(loops: [Plan]) {
  border = border_of(loops)
  faces = cover(border, _ => false) else panic("it wasn't covered")
  places = Map.of(border, stretch => (stretch.from.vertex, stretch.from))
  for each in faces {
    (a, b, c) = (places[each.a], places[each.b], places[each.c])
    expect (b.x - a.x) * (c.y - a.y) > (b.y - a.y) * (c.x - a.x)
  }

  sides = faces.flat_map(each => each.sides().map(side => (side.from, side.to)))
    + border.map(stretch => (stretch.to.vertex, stretch.from.vertex))
  expect Set.of(sides).size == sides.size
  expect Set.of(sides) == Set.of(sides.map(((from, to)) => (to, from)))
}

test "any set of squares is covered, whatever its holes, pinches and islands" (bits: u64) {
  var sides = Set<((Int, Int), (Int, Int))>()
  for i in 0..64 {
    if ((bits >> i) & 1) == 1 { continue }
    (x, y) = (i % 8, i / 8)
    corners = [(x, y), (x + 1, y), (x + 1, y + 1), (x, y + 1)]
    for k, from in corners {
      to = corners[(k + 1) % 4]
      if not sides.swap_remove((to, from)) { sides.add((from, to)) }
    }
  }

  var loops = List<Plan>()
  while not sides.is_empty() {
    var plan: Plan = [], here = sides.key_at(0).0
    while sides.keys().first_where(side => side.0 == here) is some(side) {
      plan.push(here)
      here = side.1
      sides.swap_remove(side)
    }

    loops.push(plan)
  }

  expect_covered(loops)
}

test "any star is covered" (seed: u64) {
  var rng = random.new(seed)
  count = rng.between(3, 60)
  expect_covered([
    List.filled_by(count, i => {
      (radius, angle) = (F64(rng.between(1000, 100_000)), tau * F64(i) / F64(count))
      place = [angle.cos(), angle.sin()].map(n => (n * radius).to_int() else panic("it's small"))
      (place[0], place[1])
    }),
  ])
}

test "a border that meets itself, or doesn't go round a region, is refused" {
  loops: List<Plan> = each(
    [[(0, 0), (9, 0), (0, 4), (2, 4)]],
    [[(0, 0), (4, 0), (4, 4), (2, 0), (0, 4)]],
    [[(0, 0), (4, 0), (2, 0), (0, 4)]],
    [[(10, 0), (-8, 6), (3, -9), (3, 9), (-8, -6)]],
    [[(0, 0), (0, 4), (4, 0)]],
    [[(0, 0), (4, 0), (0, 4)], [(9, 0), (9, 4), (13, 0)]],
  )
  expect cover(border_of(loops), _ => false) is none
}

test "a diagonal that's taken is avoided" {
  taken = each(Edge { low: 0, high: 2 }, Edge { low: 1, high: 3 })
  border = border_of([[(0, 0), (4, 0), (5, 4), (0, 4)]])
  faces = cover(border, edge => edge == taken) else panic("there's another diagonal")
  expect faces.size == 2 and faces.all(each => each.sides().all(side => side.edge() != taken))
  expect cover(border, _ => true) is none
}
