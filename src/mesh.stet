// Faces on shared vertices, with a count of the faces on each edge. The welder grows one for each
// building, with its faces as they arrived. With solids, each part is turned and filled in another.
import vectors { Vec3 }
import ./face { Edge, Face, FaceIndex, VertexIndex, faces_on }
import ./geometry { Coordinate, Point, Triangle, max_coordinate }

// How many faces an edge belongs to, and the first and last of them.
pub data EdgeFaces { count: u32, first: FaceIndex, last: FaceIndex } where count >= 1

pub type Mesh {
  pub readonly vertices: Set<Point> = Set(),
  pub readonly faces: List<Face> = [],
  pub readonly edges: Map<Edge, EdgeFaces> = Map(),
  pub readonly waiting_edges: Int = 0,
  pub readonly east: Coordinate = -max_coordinate,
  sorted_faces: Set<Face> = Set(),
}
  claim every face in @faces { face.is_among(@vertices.size) }
  claim every vertex in @vertices { vertex.x <= @east }
  claim if @vertices.is_empty() {
    @east == -max_coordinate
  } else {
    any vertex in @vertices { vertex.x == @east }
  }
  claim every at in 0..@vertices.size {
    any face in @faces { face.a == at or face.b == at or face.c == at }
  }
  claim every edge: Edge { counted_faces(@edges, edge) == faces_on(@faces, edge) }
  claim every edge: Edge {
    if @edges.get(edge) is some(on) { names_its_faces(on, edge, @faces) }
  }
  claim every key: Face {
    @sorted_faces.has(key) == any face in @faces { face.sorted() == key }
  }
  // An edge is waiting for a neighbor while it has just one face.
  claim @waiting_edges == single_edges(@edges)

pub spec fn counted_faces(edges: Map<Edge, EdgeFaces>, edge: Edge) -> Int {
  if edges.get(edge) is some(faces) { faces.count } else { 0 }
}

// Whether `first` and `last` are on the edge, and are its only faces unless it has more than two.
pub spec fn names_its_faces(on: EdgeFaces, edge: Edge, faces: [Face]) -> Bool {
  on.first <= on.last < faces.size
    and (on.first == on.last) == (on.count == 1)
    and faces[on.first].has_edge(edge)
    and faces[on.last].has_edge(edge)
    and every at, face in faces {
      if on.count <= 2 and face.has_edge(edge) { at == on.first or at == on.last }
    }
}

// Whether these two faces, and no others, are on the edge.
pub spec fn are_paired(building: Mesh, edge: Edge, one: Int, other: Int) -> Bool {
  building.edges.get(edge) is some(on)
    and on.count == 2
    and ((on.first == one and on.last == other) or (on.first == other and on.last == one))
}

spec fn single_edges(edges: Map<Edge, EdgeFaces>) -> Int {
  edges.values().count(faces => faces.count == 1)
}

pub fn Mesh.new() -> Mesh { Mesh {} }

pub fn Mesh.triangle(self, face: Face) -> Triangle {
  require face.a < @vertices.size, face.b < @vertices.size, face.c < @vertices.size
  claim never panics

  Triangle { a: @vertices.key_at(face.a), b: @vertices.key_at(face.b), c: @vertices.key_at(face.c) }
}

pub spec fn Mesh.triangles(self) -> [Triangle] { @faces.map(face => @triangle(face)) }

pub fn Mesh.offset(self, from: VertexIndex, to: VertexIndex) -> Vec3<F64> {
  (start, end) = (@vertices.key_at(from), @vertices.key_at(to))
  Vec3 { x: F64(end.x - start.x), y: F64(end.y - start.y), z: F64(end.z - start.z) }
}

// Returns false, and adds nothing, if a face already has these three corners.
pub fn Mesh.add(edit self, triangle: Triangle) -> Bool {
  require triangle.a != triangle.b, triangle.b != triangle.c, triangle.c != triangle.a

  // A triangle is only dropped if a face has all of its corners.
  claim result or any other in (old self).triangles() { has_corners(other, triangle) }

  // The new face is just where the triangle was, and no earlier face moves.
  claim @triangles()
    == if result { (old self).triangles() + [triangle] } else { (old self).triangles() }
  claim every point: Point {
    @vertices.has(point) == ((old @vertices).has(point) or is_corner(point, triangle))
  }

  claim @east >= old @east
  claim result or every point: Point { @vertices.has(point) == (old @vertices).has(point) }

  face = Face {
    a: index_of(edit @vertices, triangle.a),
    b: index_of(edit @vertices, triangle.b),
    c: index_of(edit @vertices, triangle.c),
  }

  @east = max(max(@east, triangle.a.x), max(triangle.b.x, triangle.c.x))
  if not @sorted_faces.add(face.sorted()) { return false }

  @waiting_edges += attach_sides(edit @edges, face, FaceIndex(@faces.size))
  @faces.push(face)
  true
}

pub fn Mesh.has_face(self, face: Face) -> Bool {
  claim result == any other in @faces { other.sorted() == face.sorted() }

  @sorted_faces.has(face.sorted())
}

// Adds a new face on vertices that it already has.
pub fn Mesh.add_face(edit self, face: Face) {
  require face.a < @vertices.size, face.b < @vertices.size, face.c < @vertices.size
  claim @faces == old @faces + [face] and identical(@vertices, old @vertices)

  @sorted_faces.add(face.sorted())
  @waiting_edges += attach_sides(edit @edges, face, FaceIndex(@faces.size))
  @faces.push(face)
}

pub fn Mesh.turn_over(edit self) {
  claim @faces == (old @faces).map(face => face.flipped()) and identical(@vertices, old @vertices)

  @faces = @faces.map(face => face.flipped())
}

pub spec fn is_corner(point: Point, triangle: Triangle) -> Bool {
  point == triangle.a or point == triangle.b or point == triangle.c
}

pub spec fn has_corners(one: Triangle, other: Triangle) -> Bool {
  is_corner(other.a, one) and is_corner(other.b, one) and is_corner(other.c, one)
}

// Adds all the faces of a mesh that has no vertex in common with this one.
pub fn Mesh.absorb(edit self, other: Mesh) {
  // No face of either mesh is lost or moved.
  claim @triangles() == (old self).triangles() + other.triangles()
  claim every point: Point {
    @vertices.has(point) == ((old @vertices).has(point) or other.vertices.has(point))
  }

  claim @east >= old @east

  for done, face in other.faces {
    invariant @faces.size == old @faces.size + done and @east >= old @east
    invariant every at in 0..done {
      @triangle(@faces[old @faces.size + at]) == other.triangle(other.faces[at])
    }

    invariant every point: Point {
      @vertices.has(point)
        == ((old @vertices).has(point)
          or any at in 0..done { is_corner(point, other.triangle(other.faces[at])) })
    }

    if not @add(other.triangle(face)) { panic("meshes with no common vertex have no common face") }
  }

  proof vertices_are_corners(other)
}

proof fn vertices_are_corners(building: Mesh) {
  claim every point: Point {
    building.vertices.has(point) == any at in 0..building.faces.size {
      is_corner(point, building.triangle(building.faces[at]))
    }
  }

  prove every point: Point {
    if building.vertices.position(point) is some(at) {
      building.vertices.key_at(at) == point
        and any face in building.faces { face.a == at or face.b == at or face.c == at }
    }
  }
}

// Adds the point if it's new.
fn index_of(edit vertices: Set<Point>, point: Point) -> VertexIndex {
  claim result < vertices.size and vertices.key_at(result) == point
  claim vertices.size >= old vertices.size
  claim every at in 0..old vertices.size { vertices.key_at(at) == (old vertices).key_at(at) }
  claim every other: Point {
    vertices.has(other) == (other == point or (old vertices).has(other))
  }

  if vertices.position(point) is some(index) { return VertexIndex(index) }
  vertices.add(point)
  VertexIndex(vertices.size - 1)
}

// Records a new face on each of its edges, and returns the change in the number of waiting edges.
fn attach_sides(edit edges: Map<Edge, EdgeFaces>, face: Face, index: FaceIndex) -> Int {
  claim every edge: Edge {
    if face.has_edge(edge) {
      has_gained(edges.get(edge), (old edges).get(edge), index)
    } else {
      edges.get(edge) == (old edges).get(edge)
    }
  }

  claim single_edges(edges) == single_edges(old edges) + result

  var change = 0
  for side in face.sides() { change += attach(edit edges, side.edge(), index) }
  change
}

spec fn has_gained(now: EdgeFaces?, before: EdgeFaces?, face: FaceIndex) -> Bool {
  now is some(on)
    and on.count == (before?.count else 0) + 1
    and on.first == (before?.first else face)
    and on.last == face
}

fn attach(edit edges: Map<Edge, EdgeFaces>, edge: Edge, face: FaceIndex) -> Int {
  claim has_gained(edges.get(edge), (old edges).get(edge), face)
  claim every other: Edge { other == edge or edges.get(other) == (old edges).get(other) }
  claim single_edges(edges) == single_edges(old edges) + result

  edit faces = edges.get(edge) else {
    edges[edge] = EdgeFaces { count: 1, first: face, last: face }
    return 1
  }

  faces.count += 1
  faces.last = face
  if faces.count == 2 { -1 } else { 0 }
}

pub fn Mesh.is_closed(self) -> Bool {
  claim result == every edge: Edge { faces_on(@faces, edge) == 0 or faces_on(@faces, edge) == 2 }

  @edges.all((_, faces) => faces.count == 2)
}
