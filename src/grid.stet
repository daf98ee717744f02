// The vertices of the buildings that are being held, in cubic cells, so that a corner can find the
// one to weld to.
import ./geometry { Distance, Point, is_within }

// With wider cells a search visits fewer of them, but each holds more vertices. Vertices are more
// than a tolerance apart, so no input can put more than a few hundred in one.
const tolerances_per_cell = 6

pub type BuildingId = Int
pub data Vertex { point: Point, building: BuildingId }

type Cell = (Int, Int, Int)

pub type Grid { pub readonly tolerance: Distance, cells: Map<Cell, List<Vertex>> = Map() }

pub fn Grid.new(tolerance: Distance) -> Grid { Grid { tolerance } }

// Which layer of cells a coordinate is in, along any axis. 0 is in the middle of a layer, since
// many models stand on it.
fn layer(coordinate: Int, tolerance: Distance) -> Int {
  width = tolerances_per_cell * tolerance + 1
  (coordinate + width / 2).floor_div(width)
}

fn cell_of(point: Point, tolerance: Distance) -> Cell {
  (layer(point.x, tolerance), layer(point.y, tolerance), layer(point.z, tolerance))
}

pub fn Grid.add(edit self, vertex: Vertex) {
  @cells.get_or_insert(cell_of(vertex.point, @tolerance), []).push(vertex)
}

pub fn Grid.set_building(edit self, point: Point, building: BuildingId) {
  edit vertex = @cells[cell_of(point, @tolerance)].first_where(each => each.point == point)
    else panic("a held vertex is in the grid")
  vertex.building = building
}

pub fn Grid.remove(edit self, point: Point) {
  cell = cell_of(point, @tolerance)
  edit vertices = @cells[cell]
  vertices.retain(vertex => vertex.point != point)
  if vertices.is_empty() { @cells.swap_remove(cell) }
}

// Returns the nearest vertex that's within the tolerance of a corner.
pub fn Grid.nearest(self, corner: Point) -> Vertex? {
  claim if result is some(found) { is_within(corner, found.point, @tolerance) }

  reach = @tolerance
  (west, east) = (layer(corner.x - reach, reach), layer(corner.x + reach, reach))
  (south, north) = (layer(corner.y - reach, reach), layer(corner.y + reach, reach))
  (bottom, top) = (layer(corner.z - reach, reach), layer(corner.z + reach, reach))

  var best: Vertex? = none
  for x in west..=east {
    for y in south..=north {
      for z in bottom..=top {
        vertices = @cells.get((x, y, z)) else continue
        for vertex in vertices {
          if best is some(rival) and rank(rival.point, corner) < rank(vertex.point, corner) {
            continue
          }

          best = vertex
        }
      }
    }
  }

  if corner.is_near((try best).point, reach) { best } else { none }
}

// A tie goes to the west, then to the south, and then down.
fn rank(point: Point, corner: Point) -> (i128, Int, Int, Int) {
  (corner.squared_distance(point), point.x, point.y, point.z)
}
