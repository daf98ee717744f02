// Welds one stream's triangles into buildings, and holds each until the sweep has passed it.
part proofs/welder

import ./corner { Corner }
import ./geometry { Distance, Point, Triangle, exact_squared_distance, is_within, max_coordinate }
import ./grid { BuildingId, Grid, Vertex }
import ./mesh { Mesh, has_corners, is_corner }

// What has become of the triangles so far.
pub data Tally {
  triangles: Int = 0,
  collapsed: Int = 0,
  duplicates: Int = 0,
  held: Int = 0,
  released: Int = 0,
}

pub type Welder {
  // The caller has promised that no more corners will come west of this.
  pub readonly line: Int = -max_coordinate,
  pub readonly grid: Grid,
  pub readonly buildings: Map<BuildingId, Mesh> = Map(),
  pub readonly waiting_edges: Int = 0,
  pub readonly tally: Tally = Tally {},
  // Each building, by how far east it reached when it was queued. An entry isn't updated when its
  // building grows or is absorbed, but only when it comes to the front.
  queue: Heap<(Int, BuildingId)> = Heap(),
}
  // Every triangle is accounted for.
  claim @tally.triangles == @tally.collapsed + @tally.duplicates + @tally.held + @tally.released
  claim @tally.held == face_total(@buildings)

  // The grid has just the held vertices, each with its building. So faces that share a vertex are
  // held as one building.
  claim is_index_of(@grid, @buildings)

  // No building is forgotten.
  claim is_heap(@queue.items(), is_before) and are_queued(@buildings, @queue.items())

  // The sweep never goes back, and the tolerance never changes.
  claim every method {
    @line >= old @line and @grid.tolerance == old @grid.tolerance
  }

  // A vertex that's out of reach stays so, whatever arrives later.
  claim every method {
    every vertex: Point {
      if (old self).is_out_of_reach(vertex) { @is_out_of_reach(vertex) }
    }
  }

// Whether no held face has this vertex, and no corner that can still arrive is near it.
pub spec fn Welder.is_out_of_reach(self, vertex: Point) -> Bool {
  @grid.owner(vertex) is none and every corner: Point {
    corner.x < @line or not is_within(corner, vertex, @grid.tolerance)
  }
}

// Whether each building that's held has a vertex that the line hasn't cleared.
pub spec fn Welder.holds_nothing_finished(self) -> Bool {
  every _, held in @buildings {
    any vertex in held.vertices { vertex.x + @grid.tolerance >= @line }
  }
}

spec fn face_total(buildings: Map<BuildingId, Mesh>) -> Int {
  buildings.values().sum(building => building.faces.size)
}

// How many held faces have just these corners, in this order.
pub spec fn copies(buildings: Map<BuildingId, Mesh>, triangle: Triangle) -> Int {
  buildings.values().sum(building => building.triangles().count_of(triangle))
}

pub data BehindLine {}

// The tolerance is 0, so even rounding would move a corner too far.
pub data CannotRound {}

// Where a corner ends up, and the building that already has a vertex there.
data Landing { point: Point, building: BuildingId? }

pub fn Welder.new(tolerance: Distance) -> Welder {
  claim result.grid.tolerance == tolerance

  Welder { grid: Grid(tolerance) }
}

pub fn Welder.add(edit self, corners: [Corner; 3]) fails BehindLine | CannotRound {
  claim fails == corners.any(corner => (old self).must_refuse(corner))
  claim if fails BehindLine(_) { corners.any(corner => corner.x.nearest < @line) }
  claim if fails { identical(self, old self) }

  // If the triangle is kept, none of its corners has moved farther than the tolerance.
  // `has_welded` doesn't cover this, since it doesn't say that the face is its building's newest.
  claim if @tally.held > old @tally.held {
    any _, building in @buildings { ends_near(building, corners, @grid.tolerance) }
  }

  claim if succeeds { @has_welded(corners, old self) }

  if @grid.tolerance == 0 and not corners.all(corner => corner.is_exact()) { fail CannotRound {} }
  if corners.any(corner => corner.x.nearest < @line) { fail BehindLine {} }
  @tally.triangles += 1

  landings = [land(@grid, corners[0]), land(@grid, corners[1]), land(@grid, corners[2])]
  welded = Triangle { a: landings[0].point, b: landings[1].point, c: landings[2].point }
  if is_collapsed(corners, landings, @grid.tolerance) {
    @tally.collapsed += 1
    return
  }

  // A new building's id is the number of its first triangle.
  id = join_all(edit @buildings, edit @grid, landings) else @tally.triangles
  if not add_face(edit @buildings, edit @queue, edit @waiting_edges, id, welded) {
    @tally.duplicates += 1
    return
  }

  @tally.held += 1
  add_new_vertices(edit @grid, landings, id)

  // This is the building that the claim says there is.
  prove ends_near(@buildings[id], corners, @grid.tolerance)
  prove @has_taken(corners, welded, old self)
}

pub spec fn Welder.must_refuse(self, corner: Corner) -> Bool {
  corner.x.nearest < @line or (@grid.tolerance == 0 and not corner.is_exact())
}

// Adds a face to a building, which may be a new one. Returns false if it's a duplicate.
fn add_face(
  edit buildings: Map<BuildingId, Mesh>,
  edit queue: Heap<(Int, BuildingId)>,
  edit waiting_edges: Int,
  id: BuildingId,
  welded: Triangle,
) -> Bool {
  proved require is_heap(queue.items(), is_before) and are_queued(buildings, queue.items())
  claim is_heap(queue.items(), is_before) and are_queued(buildings, queue.items())
  claim face_total(buildings) == face_total(old buildings) + Int(result)
  claim every other: Triangle {
    copies(buildings, other) == copies(old buildings, other) + Int(result and other == welded)
  }

  claim result or has_duplicate(old buildings, welded)
  claim result or every point: Point {
    if is_corner(point, welded) { has_vertex(old buildings, id, point) }
  }

  claim if result {
    buildings.get(id) is some(building)
      and building.faces.last() is some(face)
      and building.triangle(face) == welded
  }

  claim every point: Point {
    every other: BuildingId {
      has_vertex(buildings, other, point)
        == (has_vertex(old buildings, other, point) or (other == id and is_corner(point, welded)))
    }
  }

  edit building = buildings.get_or_insert_by(id, () => Mesh.new())
  waiting_before = building.waiting_edges
  if not building.add(welded) {
    proof duplicate_is_held(old buildings, id, welded)
    return false
  }

  waiting_edges += building.waiting_edges - waiting_before
  if building.faces.size == 1 { queue.push((building.east, id), is_before) }
  true
}

spec fn has_duplicate(buildings: Map<BuildingId, Mesh>, welded: Triangle) -> Bool {
  any other: Triangle { copies(buildings, other) > 0 and has_corners(other, welded) }
}

fn add_new_vertices(edit vertices: Grid, landings: [Landing; 3], id: BuildingId) {
  proved require landings.all_distinct(landing => landing.point)
  proved require every landing in landings {
    vertices.owner(landing.point) == if landing.building is none { none } else { some(id) }
  }

  claim vertices.tolerance == old vertices.tolerance
  claim every landing in landings { vertices.owner(landing.point) == id }
  claim every point: Point {
    landings.any(each => each.point == point)
      or vertices.owner(point) == (old vertices).owner(point)
  }

  for landing in landings {
    if landing.building is none { vertices.add(Vertex { point: landing.point, building: id }) }
  }
}

// Whether each corner has gone to its nearest vertex, and the triangle has been taken from there.
pub spec fn Welder.has_welded(self, given: [Corner; 3], before: Welder) -> Bool {
  any welded: Triangle {
    lands_at(before.grid, given[0], welded.a)
      and lands_at(before.grid, given[1], welded.b)
      and lands_at(before.grid, given[2], welded.c)
      and @has_taken(given, welded, before)
  }
}

// Whether a triangle has been kept, or dropped for a true reason, and no other face has changed.
spec fn Welder.has_taken(self, given: [Corner; 3], welded: Triangle, before: Welder) -> Bool {
  Triangle { a, b, c } = welded
  is_flat = joins(before.grid, given[1], b, a)
    or joins(before.grid, given[2], c, a)
    or joins(before.grid, given[2], c, b)
  is_kept = @tally.held > before.tally.held
  @tally.triangles == before.tally.triangles + 1
    and @tally.collapsed == before.tally.collapsed + Int(is_flat)
    and @tally.duplicates == before.tally.duplicates + Int(not is_flat and not is_kept)
    and @tally.held == before.tally.held + Int(is_kept)
    and (is_flat or is_kept or has_duplicate(before.buildings, welded))
    and every other: Triangle {
      copies(@buildings, other)
        == copies(before.buildings, other) + Int(is_kept and other == welded)
    }
}

// Whether a corner has landed where an earlier one of its triangle did, or has found no vertex and
// is within the tolerance of there.
spec fn joins(vertices: Grid, corner: Corner, landed: Point, earlier: Point) -> Bool {
  landed == earlier
    or (vertices.owner(landed) is none and corner.reaches(earlier, vertices.tolerance))
}

// Whether a corner has gone to the nearest vertex within the tolerance, or only been rounded if
// there's none.
spec fn lands_at(vertices: Grid, corner: Corner, point: Point) -> Bool {
  center = corner.rounded()
  corner.reaches(point, vertices.tolerance)
    and (point == center or vertices.owner(point) is not none)
    and every other: Point {
      if vertices.owner(other) is not none and corner.reaches(other, vertices.tolerance) {
        vertices.owner(point) is not none
          and exact_squared_distance(center, point) <= exact_squared_distance(center, other)
      }
    }
}

// Whether each corner of a mesh's newest face is near where that corner was sent.
spec fn ends_near(building: Mesh, corners: [Corner; 3], tolerance: Int) -> Bool {
  face = building.faces.last() else return false
  welded = building.triangle(face)
  corners[0].was_sent_within(welded.a, tolerance)
    and corners[1].was_sent_within(welded.b, tolerance)
    and corners[2].was_sent_within(welded.c, tolerance)
}

// A corner goes to a vertex and the vertex stays put, so a chain of near corners can't drift.
fn land(vertices: Grid, corner: Corner) -> Landing {
  proved require vertices.tolerance > 0 or corner.is_exact()
  claim lands_at(vertices, corner, result.point)
  claim result.building == vertices.owner(result.point)
  claim result.building is not none or result.point == corner.rounded()

  vertex = vertices.nearest(corner) else return Landing { point: corner.rounded(), building: none }
  Landing { point: vertex.point, building: vertex.building }
}

// Whether two corners are on one vertex, or would be once the first was added. Asking before any is
// added keeps a collapsed triangle from leaving vertices behind.
fn is_collapsed(corners: [Corner; 3], landings: [Landing; 3], tolerance: Distance) -> Bool {
  claim result or landings.all_distinct(landing => landing.point)

  [a, b, c] = landings
  b.falls_on(a, corners[1], tolerance)
    or c.falls_on(a, corners[2], tolerance)
    or c.falls_on(b, corners[2], tolerance)
}

// It isn't enough for the two to be near, since rounding can leave two vertices within the
// tolerance of each other.
fn Landing.falls_on(self, earlier: Landing, corner: Corner, tolerance: Distance) -> Bool {
  @point == earlier.point or (@building is none and corner.can_move_to(earlier.point, tolerance))
}

// Makes one building of all those that a triangle touches. The largest absorbs the others, so a
// face's building at least doubles each time that the face is copied.
fn join_all(
  edit buildings: Map<BuildingId, Mesh>,
  edit vertices: Grid,
  landings: [Landing; 3],
) -> BuildingId? {
  proved require is_index_of(vertices, buildings)
  proved require every landing in landings { landing.building == vertices.owner(landing.point) }
  claim are_regrouped(buildings, old buildings)
  claim vertices.tolerance == old vertices.tolerance and is_index_of(vertices, buildings)
  claim every point: Point {
    (vertices.owner(point) is none) == ((old vertices).owner(point) is none)
  }

  claim every landing in landings {
    landing.building is none or vertices.owner(landing.point) == result
  }

  // Most triangles touch no more than one, so there's nothing to join.
  first = landings[0].building else landings[1].building else landings[2].building
  if landings.all(landing => landing.building is none or landing.building == first) { return first }

  touched = landings.filter_map(landing => landing.building)
  largest = try touched.max_by(id => buildings[id].faces.size)
  for at, id in touched {
    invariant every point: Point {
      vertices.owner(point)
        == if (old vertices).owner(point) is some(was) and touched[..at].has(was) {
          some(largest)
        } else {
          (old vertices).owner(point)
        }
    }

    if id != largest { join(edit buildings, edit vertices, id, largest) }
  }

  largest
}

fn join(
  edit buildings: Map<BuildingId, Mesh>,
  edit vertices: Grid,
  id: BuildingId,
  largest: BuildingId,
) {
  proved require is_index_of(vertices, buildings) and id != largest
  claim are_regrouped(buildings, old buildings)
  claim vertices.tolerance == old vertices.tolerance and is_index_of(vertices, buildings)
  claim every point: Point {
    vertices.owner(point)
      == if (old vertices).owner(point) == id { some(largest) } else { (old vertices).owner(point) }
  }

  smaller = buildings.swap_remove(id) else return  // Two corners may be on one building.
  hand_over(edit vertices, smaller.vertices, largest)
  buildings[largest].absorb(smaller)
}

fn hand_over(edit vertices: Grid, points: Set<Point>, id: BuildingId) {
  claim vertices.tolerance == old vertices.tolerance
  claim every point: Point {
    vertices.owner(point) == if points.has(point) { some(id) } else { (old vertices).owner(point) }
  }

  for point in points { vertices.set_building(point, id) }
}

// A marker that's behind an earlier one promises nothing new.
pub fn Welder.sweep(edit self, line: Int) {
  claim @line == max(old @line, line)

  @line = max(@line, line)
}

// Moves the line out of reach of every vertex, whatever the tolerance.
pub fn Welder.sweep_to_end(edit self) { @sweep(2 * max_coordinate + 1) }

// Returns the next building that the sweep has passed, in the order of their east ends.
pub fn Welder.release(edit self) -> Mesh? {
  // No corner that can still arrive is near enough to be welded to it. Nor does it share a vertex
  // with a building that's still held, and could still grow.
  claim if result is some(building) {
    every vertex in building.vertices { @is_out_of_reach(vertex) }
  }

  claim if result is none { @holds_nothing_finished() }

  // Its faces are those that stop being held.
  claim every triangle: Triangle {
    copies(old @buildings, triangle)
      == copies(@buildings, triangle)
        + if result is some(building) { building.triangles().count_of(triangle) } else { 0 }
  }

  claim @line == old @line
  claim @tally.released == old @tally.released + (result?.faces.size else 0)
  claim @tally.triangles == old @tally.triangles
    and @tally.collapsed == old @tally.collapsed
    and @tally.duplicates == old @tally.duplicates

  while @queue.peek() is some((east, id)) and east + @grid.tolerance < @line {
    invariant is_heap(@queue.items(), is_before) and are_queued(@buildings, @queue.items())

    @queue.pop(is_before)
    east_now = @buildings.get(id)?.east else continue
    if east_now > east {
      @queue.push((east_now, id), is_before)
      continue
    }

    building = @buildings.swap_remove(id) else panic("the building was just found")
    proof out_of_reach(@line, @grid.tolerance)
    forget(edit @grid, building.vertices)
    @waiting_edges -= building.waiting_edges
    @tally.held -= building.faces.size
    @tally.released += building.faces.size
    return building
  }

  none
}

fn forget(edit vertices: Grid, points: Set<Point>) {
  claim vertices.tolerance == old vertices.tolerance
  claim every point: Point {
    vertices.owner(point) == if points.has(point) { none } else { (old vertices).owner(point) }
  }

  for point in points { vertices.remove(point) }
}

fn is_before(a: (Int, BuildingId), b: (Int, BuildingId)) -> Bool { a < b }
