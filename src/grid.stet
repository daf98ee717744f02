// The vertices of the buildings that are being held, in cubic cells, so that a corner can find the
// one to weld to.
part proofs/grid

import ./corner { Corner }
import ./geometry { Distance, Point, exact_squared_distance, is_within, max_coordinate }

// With wider cells a search visits fewer of them, but each holds more vertices. Vertices are more
// than a tolerance apart, give or take their rounding, so no input can put more than about a
// thousand in one.
const tolerances_per_cell = 6

pub type BuildingId = Int
pub data Vertex { point: Point, building: BuildingId }

type Cell = (Int, Int, Int)

pub type Grid { pub readonly tolerance: Distance, cells: Map<Cell, List<Vertex>> = Map() }
  claim every cell: Cell {
    if @cells.get(cell) is some(vertices) { fits_cell(vertices, cell, @tolerance) }
  }

// The building that has a vertex at just this point.
pub spec fn Grid.owner(self, point: Point) -> BuildingId? {
  owner_among(try @cells.get(cell_of(point, @tolerance)), point)
}

pub fn Grid.new(tolerance: Distance) -> Grid {
  claim result.tolerance == tolerance and every point: Point { result.owner(point) is none }

  Grid { tolerance }
}

// Which layer of cells a coordinate is in, along any axis. 0 is in the middle of a layer, since
// many models stand on it.
fn layer(coordinate: Int, tolerance: Distance) -> Int {
  width = tolerances_per_cell * tolerance + 1
  (coordinate + width / 2).floor_div(width)
}

fn cell_of(point: Point, tolerance: Distance) -> Cell {
  (layer(point.x, tolerance), layer(point.y, tolerance), layer(point.z, tolerance))
}

pub fn Grid.add(edit self, vertex: Vertex) {
  proved require @owner(vertex.point) is none
  claim @is_only_changed_at(vertex.point, old self) and @owner(vertex.point) == vertex.building

  cell = cell_of(vertex.point, @tolerance)
  edit vertices = @cells.get_or_insert(cell, [])
  proof pushing_adds_one(vertices, vertex, cell, @tolerance)
  vertices.push(vertex)
}

pub fn Grid.set_building(edit self, point: Point, building: BuildingId) {
  claim @is_only_changed_at(point, old self) and @owner(point) == building

  edit vertex = @cells[cell_of(point, @tolerance)].first_where(each => each.point == point)
    else panic("a held vertex is in the grid")
  vertex.building = building
}

pub fn Grid.remove(edit self, point: Point) {
  claim @is_only_changed_at(point, old self) and @owner(point) is none

  cell = cell_of(point, @tolerance)
  edit vertices = @cells[cell]
  vertices.retain(vertex => vertex.point != point)
  if vertices.is_empty() { @cells.swap_remove(cell) }
}

pub spec fn Grid.is_only_changed_at(self, point: Point, before: Grid) -> Bool {
  @tolerance == before.tolerance
    and every other: Point { other == point or @owner(other) == before.owner(other) }
}

// Of the vertices that a corner can move to, returns the nearest to where it's rounded to.
pub fn Grid.nearest(self, corner: Corner) -> Vertex? {
  claim if result is some(found) {
    @owner(found.point) == found.building and corner.reaches(found.point, @tolerance)
  }

  claim every point: Point {
    if @owner(point) is not none and corner.reaches(point, @tolerance) {
      is_as_near(result, point, corner)
    }
  }

  (center, reach) = (corner.rounded(), @tolerance)
  (west, east) = (layer(center.x - reach, reach), layer(center.x + reach, reach))
  (south, north) = (layer(center.y - reach, reach), layer(center.y + reach, reach))
  (bottom, top) = (layer(center.z - reach, reach), layer(center.z + reach, reach))
  spec box = ((west, south, bottom), (east, north, top))

  var best: Vertex? = none
  for x in west..east + 1 {
    // No vertex in the cells that have been passed beats the best.
    invariant @is_best_before((x, south, bottom), box, best, corner)

    for y in south..north + 1 {
      // The same, within this layer.
      invariant @is_best_before((x, y, bottom), box, best, corner)

      for z in bottom..top + 1 {
        invariant @is_best_before((x, y, z), box, best, corner)

        @search((x, y, z), corner, edit best)
      }
    }
  }

  prove every point: Point {
    if @owner(point) is not none and corner.reaches(point, reach) {
      is_as_near(best, point, corner)
    }
  } by {
    near_points_are_in_near_cells(center, point, reach)
  }

  best
}

pub spec fn is_as_near(found: Vertex?, other: Point, corner: Corner) -> Bool {
  center = corner.rounded()
  found is some(vertex)
    and exact_squared_distance(center, vertex.point) <= exact_squared_distance(center, other)
}

fn Grid.search(self, cell: Cell, corner: Corner, edit best: Vertex?) {
  claim best == old best or (best is some(found) and @can_take(found, corner))
  claim @is_searched(cell, best, corner)
  claim if old best is some(rival) { is_as_near(best, rival.point, corner) }

  vertices = @cells.get(cell) else return
  for at, vertex in vertices {
    invariant every seen in vertices[..at] {
      if corner.reaches(seen.point, @tolerance) { is_as_near(best, seen.point, corner) }
    }

    if not corner.can_move_to(vertex.point, @tolerance) { continue }
    if best is some(rival) and rank(rival.point, corner) < rank(vertex.point, corner) { continue }
    best = vertex
  }
}

// A tie goes to the west, then to the south, and then down.
fn rank(point: Point, corner: Corner) -> (i128, Int, Int, Int) {
  (corner.rounded().squared_distance(point), point.x, point.y, point.z)
}
