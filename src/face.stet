// Faces and edges, which name vertices by their place in a mesh's list.

pub type VertexIndex = u32
pub type FaceIndex = u32

// Seen from its front, a face's vertices run counterclockwise.
pub data Face { a: VertexIndex, b: VertexIndex, c: VertexIndex } where a != b, b != c, c != a

// A side has the direction in which its face runs, and an edge has none.
pub data Side { from: VertexIndex, to: VertexIndex }
pub data Edge { low: VertexIndex, high: VertexIndex }

pub fn Side.edge(self) -> Edge { Edge { low: min(@from, @to), high: max(@from, @to) } }

pub fn Side.reversed(self) -> Side {
  claim result.from == @to and result.to == @from

  Side { from: @to, to: @from }
}

pub fn Face.flipped(self) -> Face {
  claim every vertex: VertexIndex { result.has_vertex(vertex) == @has_vertex(vertex) }
  claim every side: Side { result.runs(side.from, side.to) == @runs(side.to, side.from) }

  Face { a: @a, b: @c, c: @b }
}

pub fn Face.sides(self) -> [Side; 3] {
  [Side { from: @a, to: @b }, Side { from: @b, to: @c }, Side { from: @c, to: @a }]
}

pub fn Face.side_on(self, edge: Edge) -> Side {
  claim result.edge() == edge and @runs(result.from, result.to)

  @sides().first_where(side => side.edge() == edge) else panic("the face has the edge")
}

// Two faces on an edge are turned the same way if they run along it in opposite directions.
pub fn Face.agrees_with(self, neighbor: Face, edge: Edge) -> Bool {
  claim if @has_edge(edge) and neighbor.has_edge(edge) {
    result == not @clashes_with(neighbor, edge)
  }

  upward = Side { from: edge.low, to: edge.high }
  @sides().has(upward) != neighbor.sides().has(upward)
}

// The same for any two faces on the same three vertices, however they're turned.
pub fn Face.sorted(self) -> Face {
  claim every vertex: VertexIndex { result.has_vertex(vertex) == @has_vertex(vertex) }
  claim result.a < result.b < result.c

  (low, high) = (min(@a, @b), max(@a, @b))
  Face { a: min(low, @c), b: max(low, min(high, @c)), c: max(high, @c) }
}

// The edges that some faces run along more often in one direction than in the other, and by how
// much.
pub fn rim_of(faces: [Face]) -> Map<Edge, Int> {
  var unbalanced = Map<Edge, Int>()
  for each in faces {
    for side in each.sides() {
      edit balance = unbalanced.get_or_insert(side.edge(), 0)
      balance += if side.from < side.to { 1 } else { -1 }
      if balance == 0 { unbalanced.swap_remove(side.edge()) }
    }
  }

  unbalanced
}

pub spec fn Face.has_vertex(self, vertex: VertexIndex) -> Bool {
  @a == vertex or @b == vertex or @c == vertex
}

pub spec fn Face.has_edge(self, edge: Edge) -> Bool {
  edge.low < edge.high and @has_vertex(edge.low) and @has_vertex(edge.high)
}

pub spec fn Face.is_among(self, vertex_count: Int) -> Bool {
  @a < vertex_count and @b < vertex_count and @c < vertex_count
}

pub spec fn faces_on(faces: [Face], edge: Edge) -> Int { faces.count(face => face.has_edge(edge)) }

// Whether it goes straight from one vertex to the other.
pub spec fn Face.runs(self, from: VertexIndex, to: VertexIndex) -> Bool {
  (@a == from and @b == to) or (@b == from and @c == to) or (@c == from and @a == to)
}

// Two faces that run the same way along an edge have their fronts on opposite sides.
pub spec fn Face.clashes_with(self, other: Face, edge: Edge) -> Bool {
  (@runs(edge.low, edge.high) and other.runs(edge.low, edge.high))
    or (@runs(edge.high, edge.low) and other.runs(edge.high, edge.low))
}

// Whether just two faces share an edge, and they aren't turned the same way.
pub spec fn is_twisted(faces: [Face], edge: Edge) -> Bool {
  faces_on(faces, edge) == 2 and any j in 0..faces.size {
    any i in 0..j { faces[i].clashes_with(faces[j], edge) }
  }
}

// Whether two lists have the same faces in the same order, though some may be turned over.
pub spec fn is_turning_of(faces: [Face], given: [Face]) -> Bool {
  faces.size == given.size
    and every at in 0..given.size { faces[at] == given[at] or faces[at] == given[at].flipped() }
}

// Whether an edge has just a party wall and one outer face, as it does beside a gap.
pub spec fn is_seam(faces: [Face], is_party: [Bool], edge: Edge) -> Bool {
  faces_on(faces, edge) == 2
    and (any at, each in faces { each.has_edge(edge) and is_party.get(at) == true })
    and (any at, each in faces { each.has_edge(edge) and is_party.get(at) != true })
}

// No other way of turning the faces mends a twisted edge without twisting one that isn't, unless
// that edge is a seam and it turns an outer face.
pub spec fn has_only_forced_twists(faces: [Face], is_party: [Bool]) -> Bool {
  every rival: List<Face> {
    every edge: Edge {
      if is_turning_of(rival, faces)
          and twists_only_where(rival, faces)
          and is_twisted(faces, edge) {
        is_twisted(rival, edge)
          or (is_seam(faces, is_party, edge) and not keeps_outer_faces(rival, faces, is_party))
      }
    }
  }
}

pub spec fn keeps_outer_faces(rival: [Face], faces: [Face], is_party: [Bool]) -> Bool {
  every at, each in faces { is_party.get(at) == true or rival.get(at) == each }
}

pub spec fn twists_only_where(faces: [Face], others: [Face]) -> Bool {
  every edge: Edge {
    if is_twisted(faces, edge) { is_twisted(others, edge) }
  }
}

// Whether two faces that arrived agreeing still do, unless their edge is a seam.
pub spec fn twists_only_seams(faces: [Face], given: [Face], is_party: [Bool]) -> Bool {
  every edge: Edge {
    if is_twisted(faces, edge) { is_twisted(given, edge) or is_seam(faces, is_party, edge) }
  }
}
