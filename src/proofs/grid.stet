// Why a search of the cells around a corner misses no vertex.
part of grid

// Whether each vertex belongs in this cell, and none is there twice.
spec fn fits_cell(vertices: [Vertex], cell: Cell, tolerance: Distance) -> Bool {
  vertices.all_distinct(vertex => vertex.point)
    and every vertex in vertices { cell_of(vertex.point, tolerance) == cell }
}

spec fn owner_among(vertices: [Vertex], point: Point) -> BuildingId? {
  vertices.first_where(vertex => vertex.point == point)?.building
}

proof fn pushing_adds_one(vertices: [Vertex], added: Vertex, cell: Cell, tolerance: Distance) {
  require fits_cell(vertices, cell, tolerance), cell_of(added.point, tolerance) == cell
  require owner_among(vertices, added.point) is none
  claim fits_cell(vertices + [added], cell, tolerance)
  claim every point: Point {
    owner_among(vertices + [added], point)
      == if point == added.point { some(added.building) } else { owner_among(vertices, point) }
  }
}

spec fn Grid.is_searched(self, cell: Cell, best: Vertex?, corner: Corner) -> Bool {
  vertices = @cells.get(cell) else return true
  every vertex in vertices {
    if corner.reaches(vertex.point, @tolerance) { is_as_near(best, vertex.point, corner) }
  }
}

spec fn Grid.can_take(self, vertex: Vertex, corner: Corner) -> Bool {
  @owner(vertex.point) == vertex.building and corner.reaches(vertex.point, @tolerance)
}

// Whether `best` is a vertex that none beats, in the cells of the box that come before `next`.
spec fn Grid.is_best_before(
  self,
  next: Cell,
  box: (Cell, Cell),
  best: Vertex?,
  corner: Corner,
) -> Bool {
  (low, high) = box
  (if best is some(found) { @can_take(found, corner) } else { true }) and every cell: Cell {
    if cell < next and low.0 <= cell.0 and low.1 <= cell.1 <= high.1 and low.2 <= cell.2 <= high.2 {
      @is_searched(cell, best, corner)
    }
  }
}

proof fn layers_rise(low: Int, high: Int, tolerance: Distance) {
  require -2 * max_coordinate <= low <= high <= 2 * max_coordinate
  claim layer(low, tolerance) <= layer(high, tolerance)
}

proof fn near_points_are_in_near_cells(corner: Point, point: Point, reach: Distance) {
  require is_within(corner, point, reach)
  claim layer(corner.x - reach, reach) <= layer(point.x, reach) <= layer(corner.x + reach, reach)
  claim layer(corner.y - reach, reach) <= layer(point.y, reach) <= layer(corner.y + reach, reach)
  claim layer(corner.z - reach, reach) <= layer(point.z, reach) <= layer(corner.z + reach, reach)

  prove corner.y - reach <= point.y <= corner.y + reach
  prove corner.z - reach <= point.z <= corner.z + reach

  layers_rise(corner.x - reach, point.x, reach)
  layers_rise(point.x, corner.x + reach, reach)
  layers_rise(corner.y - reach, point.y, reach)
  layers_rise(point.y, corner.y + reach, reach)
  layers_rise(corner.z - reach, point.z, reach)
  layers_rise(point.z, corner.z + reach, reach)
}
