// The vertices of the buildings that are being held, in cubic cells, so that a corner can find the
// one to weld to.
part proofs/grid

import ./geometry { Distance, Point, exact_squared_distance, is_within, max_coordinate }

// With wider cells a search visits fewer of them, but each holds more vertices. Vertices are more
// than a tolerance apart, so no input can put more than a few hundred in one.
const tolerances_per_cell = 6

pub type BuildingId = Int
pub data Vertex { point: Point, building: BuildingId }

type Cell = (Int, Int, Int)

pub type Grid { pub readonly tolerance: Distance, cells: Map<Cell, List<Vertex>> = Map() }
  claim every cell: Cell {
    if @cells.get(cell) is some(vertices) { fits_cell(vertices, cell, @tolerance) }
  }

// The building that has a vertex at just this point.
pub spec fn Grid.owner(self, point: Point) -> BuildingId? {
  owner_among(try @cells.get(cell_of(point, @tolerance)), point)
}

pub fn Grid.new(tolerance: Distance) -> Grid {
  claim result.tolerance == tolerance and every point: Point { result.owner(point) is none }

  Grid { tolerance }
}

// Which layer of cells a coordinate is in, along any axis. 0 is in the middle of a layer, since
// many models stand on it.
fn layer(coordinate: Int, tolerance: Distance) -> Int {
  width = tolerances_per_cell * tolerance + 1
  (coordinate + width / 2).floor_div(width)
}

fn cell_of(point: Point, tolerance: Distance) -> Cell {
  (layer(point.x, tolerance), layer(point.y, tolerance), layer(point.z, tolerance))
}

pub fn Grid.add(edit self, vertex: Vertex) {
  proved require @owner(vertex.point) is none
  claim @is_only_changed_at(vertex.point, old self) and @owner(vertex.point) == vertex.building

  cell = cell_of(vertex.point, @tolerance)
  edit vertices = @cells.get_or_insert(cell, [])
  proof pushing_adds_one(vertices, vertex, cell, @tolerance)
  vertices.push(vertex)
}

pub fn Grid.set_building(edit self, point: Point, building: BuildingId) {
  claim @is_only_changed_at(point, old self) and @owner(point) == building

  edit vertex = @cells[cell_of(point, @tolerance)].first_where(each => each.point == point)
    else panic("a held vertex is in the grid")
  vertex.building = building
}

pub fn Grid.remove(edit self, point: Point) {
  claim @is_only_changed_at(point, old self) and @owner(point) is none

  cell = cell_of(point, @tolerance)
  edit vertices = @cells[cell]
  vertices.retain(vertex => vertex.point != point)
  if vertices.is_empty() { @cells.swap_remove(cell) }
}

pub spec fn Grid.is_only_changed_at(self, point: Point, before: Grid) -> Bool {
  @tolerance == before.tolerance
    and every other: Point { other == point or @owner(other) == before.owner(other) }
}

// Returns the nearest vertex that's within the tolerance of a corner.
pub fn Grid.nearest(self, corner: Point) -> Vertex? {
  claim if result is some(found) {
    @owner(found.point) == found.building and is_within(corner, found.point, @tolerance)
  }

  claim every point: Point {
    if @owner(point) is not none and is_within(corner, point, @tolerance) {
      is_as_near(result, point, corner)
    }
  }

  reach = @tolerance
  (west, east) = (layer(corner.x - reach, reach), layer(corner.x + reach, reach))
  (south, north) = (layer(corner.y - reach, reach), layer(corner.y + reach, reach))
  (bottom, top) = (layer(corner.z - reach, reach), layer(corner.z + reach, reach))
  spec box = ((west, south, bottom), (east, north, top))

  var best: Vertex? = none
  for x in west..east + 1 {
    // No vertex in the cells that have been passed beats the best.
    invariant @is_best_before((x, south, bottom), box, best, corner)

    for y in south..north + 1 {
      // The same, within this layer.
      invariant @is_best_before((x, y, bottom), box, best, corner)

      for z in bottom..top + 1 {
        invariant @is_best_before((x, y, z), box, best, corner)

        @search((x, y, z), corner, edit best)
      }
    }
  }

  prove every point: Point {
    if @owner(point) is not none and is_within(corner, point, reach) {
      is_as_near(best, point, corner)
    }
  } by {
    near_points_are_in_near_cells(corner, point, reach)
  }

  if corner.is_near((try best).point, reach) { best } else { none }
}

pub spec fn is_as_near(found: Vertex?, other: Point, corner: Point) -> Bool {
  found is some(vertex)
    and exact_squared_distance(corner, vertex.point) <= exact_squared_distance(corner, other)
}

fn Grid.search(self, cell: Cell, corner: Point, edit best: Vertex?) {
  claim best == old best or (best is some(found) and @owner(found.point) == found.building)
  claim @is_searched(cell, best, corner)
  claim if old best is some(rival) { is_as_near(best, rival.point, corner) }

  vertices = @cells.get(cell) else return
  for at, vertex in vertices {
    invariant every seen in vertices[..at] { is_as_near(best, seen.point, corner) }

    if best is some(rival) and rank(rival.point, corner) < rank(vertex.point, corner) { continue }
    best = vertex
  }
}

// A tie goes to the west, then to the south, and then down.
fn rank(point: Point, corner: Point) -> (i128, Int, Int, Int) {
  (corner.squared_distance(point), point.x, point.y, point.z)
}
