// Welds one stream's triangles into buildings, and holds each until the sweep has passed it.
import ./geometry { Distance, Point, Triangle, is_within, max_coordinate }
import ./grid { BuildingId, Grid, Vertex }
import ./mesh { Mesh }

// What has become of the triangles so far.
pub data Tally {
  triangles: Int = 0,
  collapsed: Int = 0,
  duplicates: Int = 0,
  held: Int = 0,
  released: Int = 0,
}

pub type Welder {
  // The caller has promised that no more corners will come west of this.
  pub readonly line: Int = -max_coordinate,
  pub readonly grid: Grid,
  pub readonly buildings: Map<BuildingId, Mesh> = Map(),
  pub readonly waiting_edges: Int = 0,
  pub readonly tally: Tally = Tally {},
  // Each building, by how far east it reached when it was queued. An entry isn't updated when its
  // building grows or is absorbed, but only when it comes to the front.
  queue: Heap<(Int, BuildingId)> = Heap(),
}
  // Every triangle is accounted for.
  claim @tally.triangles == @tally.collapsed + @tally.duplicates + @tally.held + @tally.released
  claim @tally.held == face_total(@buildings)

  // The sweep never goes back, and the tolerance never changes.
  claim every method {
    @line >= old @line and @grid.tolerance == old @grid.tolerance
  }

spec fn face_total(buildings: Map<BuildingId, Mesh>) -> Int {
  buildings.values().sum(building => building.faces.size)
}

pub data BehindLine {}

// Where a corner ends up, and the building that already has a vertex there.
data Landing { point: Point, building: BuildingId? }

pub fn Welder.new(tolerance: Distance) -> Welder {
  claim result.grid.tolerance == tolerance

  Welder { grid: Grid(tolerance) }
}

pub fn Welder.add(edit self, triangle: Triangle) fails BehindLine {
  claim fails == (triangle.a.x < old @line or triangle.b.x < old @line or triangle.c.x < old @line)
  claim if fails { identical(self, old self) }

  // If the triangle is kept, none of its corners has moved farther than the tolerance.
  claim if @tally.held > old @tally.held {
    any _, building in @buildings { ends_near(building, triangle, @grid.tolerance) }
  }

  if triangle.corners().any(corner => corner.x < @line) { fail BehindLine {} }
  @tally.triangles += 1

  landings = [land(@grid, triangle.a), land(@grid, triangle.b), land(@grid, triangle.c)]
  welded = Triangle { a: landings[0].point, b: landings[1].point, c: landings[2].point }
  if is_collapsed(welded, @grid.tolerance) {
    @tally.collapsed += 1
    return
  }

  // A new building's id is the number of its first triangle.
  id = join_all(edit @buildings, edit @grid, landings) else @tally.triangles
  edit building = @buildings.get_or_insert_by(id, () => Mesh.new())
  waiting_before = building.waiting_edges
  if not building.add(welded) {
    @tally.duplicates += 1
    return
  }

  @tally.held += 1
  @waiting_edges += building.waiting_edges - waiting_before
  if building.faces.size == 1 { @queue.push((building.east, id), is_before) }
  for landing in landings {
    if landing.building is none { @grid.add(Vertex { point: landing.point, building: id }) }
  }
}

// Whether each corner of a mesh's newest face is near the triangle's corner of the same name.
spec fn ends_near(building: Mesh, triangle: Triangle, tolerance: Int) -> Bool {
  face = building.faces.last() else return false
  welded = building.triangle(face)
  is_within(triangle.a, welded.a, tolerance)
    and is_within(triangle.b, welded.b, tolerance)
    and is_within(triangle.c, welded.c, tolerance)
}

// A corner goes to a vertex and the vertex stays put, so a chain of near corners can't drift.
fn land(vertices: Grid, corner: Point) -> Landing {
  claim is_within(corner, result.point, vertices.tolerance)

  vertex = vertices.nearest(corner) else return Landing { point: corner, building: none }
  Landing { point: vertex.point, building: vertex.building }
}

// Two corners that landed this close are on one vertex, or would be once the first was added.
// Asking before any is added keeps a collapsed triangle from leaving vertices behind.
fn is_collapsed(welded: Triangle, tolerance: Distance) -> Bool {
  Triangle { a, b, c } = welded
  a.is_near(b, tolerance) or b.is_near(c, tolerance) or c.is_near(a, tolerance)
}

// Makes one building of all those that a triangle touches. The largest absorbs the others, so a
// face's building at least doubles each time that the face is copied.
fn join_all(
  edit buildings: Map<BuildingId, Mesh>,
  edit vertices: Grid,
  landings: [Landing; 3],
) -> BuildingId? {
  claim face_total(buildings) == face_total(old buildings)
  claim vertices.tolerance == old vertices.tolerance

  touched = landings.filter_map(landing => landing.building)
  largest = try touched.max_by(id => buildings[id].faces.size)
  for id in touched {
    if id == largest { continue }
    smaller = buildings.swap_remove(id) else continue  // Two corners may be on one building.
    for point in smaller.vertices { vertices.set_building(point, largest) }
    buildings[largest].absorb(smaller)
  }

  largest
}

// A marker that's behind an earlier one promises nothing new.
pub fn Welder.sweep(edit self, line: Int) {
  claim @line == max(old @line, line)

  @line = max(@line, line)
}

// Moves the line out of reach of every vertex, whatever the tolerance.
pub fn Welder.sweep_to_end(edit self) { @sweep(2 * max_coordinate + 1) }

// Returns the next building that the sweep has passed, in the order of their east ends.
pub fn Welder.release(edit self) -> Mesh? {
  // No corner that can still arrive is near enough to be welded to it.
  claim if result is some(building) {
    every vertex in building.vertices {
      every corner: Point {
        corner.x < @line or not is_within(corner, vertex, @grid.tolerance)
      }
    }
  }

  claim @tally.released == old @tally.released + (result?.faces.size else 0)

  while @queue.peek() is some((east, id)) and east + @grid.tolerance < @line {
    @queue.pop(is_before)
    east_now = @buildings.get(id)?.east else continue
    if east_now > east {
      @queue.push((east_now, id), is_before)
      continue
    }

    building = @buildings.swap_remove(id) else panic("the building was just found")
    proof out_of_reach(@line, @grid.tolerance)
    for point in building.vertices { @grid.remove(point) }
    @waiting_edges -= building.waiting_edges
    @tally.held -= building.faces.size
    @tally.released += building.faces.size
    return building
  }

  none
}

proof fn out_of_reach(line: Int, tolerance: Distance) {
  claim every vertex: Point {
    every corner: Point {
      if vertex.x + tolerance < line <= corner.x { not is_within(corner, vertex, tolerance) }
    }
  }
}

fn is_before(a: (Int, BuildingId), b: (Int, BuildingId)) -> Bool { a < b }
