// A slow welder, written from the rules alone, that keeps a plain list of triangles. It shares
// only the types of points and triangles with the real one.
import big { Integer }
import ../geometry { Point, Triangle }
import ./spelling { exact, is_within, nearest_millionth }

pub data Model {
  tolerance: Int,
  held: List<Triangle> = [],
  collapsed: Int = 0,
  duplicates: Int = 0,
}

fn corners(triangle: Triangle) -> List<Point> { [triangle.a, triangle.b, triangle.c] }

fn gap(p: Point, q: Point) -> Int { (p.x - q.x).pow(2) + (p.y - q.y).pow(2) + (p.z - q.z).pow(2) }

fn shared_corners(one: Triangle, other: Triangle) -> Int {
  corners(one).count(corner => corners(other).has(corner))
}

// A corner's exact x, y and z.
pub type Sent = List<Integer>

fn rounded(sent: Sent) -> Point {
  [x, y, z] = sent.map(nearest_millionth) else panic("a corner has three numbers")
  Point { x, y, z }
}

pub fn is_near_as_sent(sent: Sent, p: Point, tolerance: Int) -> Bool {
  is_within([sent[0].sub(exact(p.x)), sent[1].sub(exact(p.y)), sent[2].sub(exact(p.z))], tolerance)
}

fn nearest(vertices: [Point], sent: Sent, tolerance: Int) -> Point? {
  corner = rounded(sent)
  near = vertices.filter(vertex => {
    gap(vertex, corner) <= tolerance * tolerance and is_near_as_sent(sent, vertex, tolerance)
  })

  near.min_by(vertex => (gap(vertex, corner), vertex.x, vertex.y, vertex.z))
}

pub fn Model.add(edit self, triangle: Triangle) {
  @add_sent(corners(triangle).map(p => [p.x, p.y, p.z].map(exact)))
}

pub fn Model.add_sent(edit self, triangle: [Sent]) {
  vertices = @held.flat_map(corners)
  var welded = List<Point>()
  for corner in triangle {
    vertex = nearest(vertices, corner, @tolerance) else nearest(welded, corner, @tolerance)
    welded.push(vertex else rounded(corner))
  }

  face = Triangle { a: welded[0], b: welded[1], c: welded[2] }
  if Set.of(welded).size < 3 {
    @collapsed += 1
  } else if @held.any(other => shared_corners(face, other) == 3) {
    @duplicates += 1
  } else {
    @held.push(face)
  }
}

pub fn Model.waiting_edges(self) -> Int {
  sides = @held.flat_map(face => [(face.a, face.b), (face.b, face.c), (face.c, face.a)])
  sides.count(((p, q)) => @held.count(face => corners(face).has(p) and corners(face).has(q)) == 1)
}

pub fn Model.buildings(self) -> List<List<Triangle>> {
  var groups = List<List<Triangle>>()
  for face in @held {
    var joined: List<Triangle> = [face], apart = List<List<Triangle>>()
    for group in groups {
      if group.any(other => shared_corners(face, other) > 0) {
        joined.extend(group)
      } else {
        apart.push(group)
      }
    }

    groups = apart + [joined]
  }

  groups
}

// Removes and returns the buildings that no corner on or east of the line could reach.
pub fn Model.release(edit self, line: Int) -> List<Set<Triangle>> {
  var groups = @buildings()
  groups.retain(group => group.flat_map(corners).all(vertex => line - vertex.x > @tolerance))
  @held.retain(face => not groups.any(group => group.has(face)))
  groups.map(group => Set.of(group))
}
