import ./geometry { max_coordinate }
import ./testing/shapes { at, exactly }

fn grid_of(tolerance: Distance, points: [Point]) -> Grid {
  require Set.of(points).size == points.size

  var built = Grid(tolerance)
  for building, point in points { built.add(Vertex { point, building }) }
  built
}

test "the tolerance is a ball that includes its surface, wherever the cells' walls are" {
  for shift in -20..=20 {
    one = grid_of(3, [at(shift, -shift, shift + 1)])
    for offset in 0..9 * 9 * 9 {
      (x, y, z) = (offset % 9 - 4, offset / 9 % 9 - 4, offset / 81 - 4)
      found = one.nearest(exactly(at(shift + x, y - shift, shift + 1 + z)))
      expect (found is not none) == (x * x + y * y + z * z <= 9)
    }
  }
}

test "the nearest vertex wins, and a tie goes to the west" {
  points = [at(4, 0, 0), at(-4, 0, 0)]
  pair = grid_of(5, if each(false, true) { points.reversed() } else { copy points[..] })
  expect pair.nearest(exactly(at(1, 0, 0)))?.point == at(4, 0, 0)
  expect pair.nearest(exactly(at(0, 0, 0)))?.point == at(-4, 0, 0)
}

test "with no tolerance, only the same point is found" {
  one = grid_of(0, [at(7, 7, 7)])
  expect one.nearest(exactly(at(7, 7, 7))) is not none
  expect one.nearest(exactly(at(7, 7, 8))) is none
}

test "the largest numbers are compared exactly" {
  far = max_coordinate
  one = grid_of(far, [at(far, far, far)])
  expect one.nearest(exactly(at(0, far, far))) is not none
  expect one.nearest(exactly(at(0, far, far - 1))) is none
  expect one.nearest(exactly(at(-far, -far, -far))) is none
}

test "a vertex can change its building, and leaves no cell behind" {
  var pair = grid_of(5, [at(0, 0, 0), at(6, 0, 0)])
  pair.set_building(at(6, 0, 0), 9)
  expect pair.nearest(exactly(at(0, 0, 0)))?.building == 0

  pair.remove(at(0, 0, 0))
  expect pair.nearest(exactly(at(1, 0, 0))) == Vertex { point: at(6, 0, 0), building: 9 }

  pair.remove(at(6, 0, 0))
  expect pair.cells.is_empty()
}
