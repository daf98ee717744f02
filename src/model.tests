// A slow welder, written from the rules alone, that keeps a plain list of triangles. It shares
// only the types of points and triangles with the real one.
import ./geometry { Point, Triangle }

pub data Model {
  tolerance: Int,
  held: List<Triangle> = [],
  collapsed: Int = 0,
  duplicates: Int = 0,
}

fn corners(triangle: Triangle) -> List<Point> { [triangle.a, triangle.b, triangle.c] }

fn gap(p: Point, q: Point) -> Int { (p.x - q.x).pow(2) + (p.y - q.y).pow(2) + (p.z - q.z).pow(2) }

fn shared_corners(one: Triangle, other: Triangle) -> Int {
  corners(one).count(corner => corners(other).has(corner))
}

fn nearest(vertices: [Point], corner: Point, tolerance: Int) -> Point? {
  near = vertices.filter(vertex => gap(vertex, corner) <= tolerance * tolerance)
  near.min_by(vertex => (gap(vertex, corner), vertex.x, vertex.y, vertex.z))
}

pub fn Model.add(edit self, triangle: Triangle) {
  vertices = @held.flat_map(corners)
  var welded = List<Point>()
  for corner in corners(triangle) {
    vertex = nearest(vertices, corner, @tolerance) else nearest(welded, corner, @tolerance)
    welded.push(vertex else corner)
  }

  face = Triangle { a: welded[0], b: welded[1], c: welded[2] }
  if Set.of(welded).size < 3 {
    @collapsed += 1
  } else if @held.any(other => shared_corners(face, other) == 3) {
    @duplicates += 1
  } else {
    @held.push(face)
  }
}

pub fn Model.waiting_edges(self) -> Int {
  sides = @held.flat_map(face => [(face.a, face.b), (face.b, face.c), (face.c, face.a)])
  sides.count(((p, q)) => @held.count(face => corners(face).has(p) and corners(face).has(q)) == 1)
}

pub fn Model.buildings(self) -> List<List<Triangle>> {
  var groups = List<List<Triangle>>()
  for face in @held {
    var joined: List<Triangle> = [face], apart = List<List<Triangle>>()
    for group in groups {
      if group.any(other => shared_corners(face, other) > 0) {
        joined.extend(group)
      } else {
        apart.push(group)
      }
    }

    groups = apart + [joined]
  }

  groups
}

// Removes and returns the buildings that no corner on or east of the line could reach.
pub fn Model.release(edit self, line: Int) -> List<Set<Triangle>> {
  var groups = @buildings()
  groups.retain(group => group.flat_map(corners).all(vertex => line - vertex.x > @tolerance))
  @held.retain(face => not groups.any(group => group.has(face)))
  groups.map(group => Set.of(group))
}
