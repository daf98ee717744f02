import random
import ./testing/boxes { cube }
import ./testing/model { Model }
import ./testing/shapes { at, exact_corners, flipped, tri }

fn welded(tolerance: Distance, triangles: [Triangle]) -> Welder {
  var stream = Welder(tolerance)
  for triangle in triangles { stream.add(exact_corners(triangle)) }
  stream
}

fn Welder.only_building(edit self) -> Mesh {
  @sweep_to_end()
  building = @release() else panic("there's no building")
  if @release() is not none { panic("there's a second building") }
  building
}

test "corners that almost meet are welded to the first of them" {
  var stream = welded(5, [
    tri(at(0, 0, 0), at(100, 0, 0), at(0, 100, 0)),
    tri(at(103, 4, 0), at(100, 100, 0), at(0, 100, -5)),
  ])

  expect stream.waiting_edges == 4
  expect stream.only_building().vertices.keys()
    == [at(0, 0, 0), at(100, 0, 0), at(0, 100, 0), at(100, 100, 0)]
}

test "a chain of near corners doesn't drag its far end" {
  var stream =
    welded(5, [0, 4, 8].map(x => tri(at(x, 0, 0), at(0, 100, 0), at(0, 50, 100 + 10 * x))))
  building = stream.only_building()
  expect building.faces.map(face => building.triangle(face).a.x) == [0, 0, 8]
}

test "collapsed and duplicate triangles are counted, and leave nothing behind" {
  speck = tri(at(500, 0, 0), at(501, 0, 0), at(600, 0, 0))
  pinched = tri(at(-4, 0, 0), at(4, 0, 0), at(700, 0, 0))
  var stream = welded(5, cube() + [speck, pinched, flipped(cube()[3])])
  expect stream.tally == Tally { triangles: 15, collapsed: 2, duplicates: 1, held: 12 }
  expect stream.only_building().vertices.size == 8
}

test "a sliver whose corners are in a line is kept" {
  expect welded(5, [tri(at(0, 0, 0), at(50, 0, 0), at(100, 0, 0))]).tally.held == 1
}

test "even a closed building is held until the line is more than the tolerance past it" {
  var stream = welded(5, cube())
  stream.sweep(105)
  expect stream.release() is none

  stream.add(exact_corners(tri(at(105, 0, 0), at(200, 0, 0), at(200, 50, 0))))
  stream.sweep(205)
  expect stream.release() is none

  stream.sweep(206)
  expect stream.release() is some(building) and building.faces.size == 13
}

test "one triangle joins three buildings" {
  var stream = welded(5, cube() + cube(at(200, 0, 0)) + cube(at(0, 200, 0)))
  expect stream.buildings.size == 3
  stream.add(exact_corners(tri(at(100, 100, 0), at(200, 100, 0), at(100, 200, 0))))
  expect stream.only_building().faces.size == 37
}

test "a corner behind the line is refused, even after a marker that goes back" {
  var stream = Welder(5)
  stream.sweep(10)
  stream.sweep(0)
  expect stream.add(
    exact_corners(tri(at(50, 0, 0), at(50, 50, 0), at(9, 0, 0)))
  ) fails BehindLine {}
  stream.add(exact_corners(tri(at(50, 0, 0), at(50, 50, 0), at(10, 0, 0))))
}

test "the end releases a building at the edge of the world" {
  far = max_coordinate
  var stream = welded(far, cube(at(-far, -far, -far), 2 * far))
  expect stream.only_building().is_closed()
}

// Corners come from a small window east of the line, so they often tie, chain and collapse.
test "the welder agrees with the model after every step" (seed: u64) {
  var rng = random.new(seed)
  (tolerance, window) = (rng.below(4), 2 + rng.below(20))
  var real = Welder(tolerance), plain = Model { tolerance }, line = -30
  for steps_left in reverse 0..60 {
    if steps_left > 0 and rng.below(4) > 0 {
      points = List.filled_by(3, _ => at(line + rng.below(window), rng.below(window), rng.below(3)))
      real.add(exact_corners(tri(points[0], points[1], points[2])))
      plain.add(tri(points[0], points[1], points[2]))
    } else {
      line += if steps_left == 0 { 100 } else { rng.below(window) }
      real.sweep(line)
    }

    var released = List<Set<Triangle>>(), east_ends = List<Int>()
    while real.release() is some(building) {
      released.push(Set.of(building.faces.map(face => building.triangle(face))))
      east_ends.push(building.east)
    }

    expected = plain.release(line)
    expect released.size == expected.size and expected.all(group => released.has(group))
    expect east_ends.is_sorted()
    expect (real.tally.collapsed, real.tally.duplicates) == (plain.collapsed, plain.duplicates)
    expect (real.tally.held, real.waiting_edges) == (plain.held.size, plain.waiting_edges())
  }

  expect real.buildings.is_empty() and real.queue.is_empty()
}
