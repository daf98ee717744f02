// A finished building, as it's sent to the caller.
import ./face { Edge, Face, faces_on, has_only_forced_twists, is_turning_of, is_twisted }
import ./geometry { Point }
import ./holes { Hole, trace_holes }
import ./mesh { Mesh }
import ./orient { turned_faces }
import ./outline { inner_edges }

pub type Building {
  pub readonly vertices: List<Point>,
  pub readonly faces: List<Face>,
  pub readonly is_closed: Bool,
  // How many faces were turned over.
  pub readonly flipped: Int,
  // Each runs as a face would that fills it and agrees with at least half of its neighbors.
  pub readonly holes: List<Hole>,
  // Edges with one face that are in no hole.
  pub readonly strays: List<Edge>,
  // Edges with three or more faces.
  pub readonly crowded: List<Edge>,
  // Edges whose two faces still disagree, since the surface has only one side.
  pub readonly twisted: List<Edge>,
}
  // Every face refers only to the building's own vertices.
  claim every each in @faces { each.is_among(@vertices.size) }
  // It's called closed just when each of its edges belongs to exactly two faces.
  claim @is_closed
    == every edge: Edge { faces_on(@faces, edge) == 0 or faces_on(@faces, edge) == 2 }
  // The crowded and the twisted edges are each listed once, and no others are.
  claim every edge: Edge { @crowded.count_of(edge) == Int(faces_on(@faces, edge) > 2) }
  claim every edge: Edge { @twisted.count_of(edge) == Int(is_twisted(@faces, edge)) }
  claim has_only_forced_twists(@faces)

pub fn Building.new(welded: Mesh) -> Building {
  // It has the welded mesh's vertices and faces, though a face may be turned over.
  claim result.vertices.size == welded.vertices.size
  claim every at, vertex in result.vertices { vertex == welded.vertices.key_at(at) }
  claim is_turning_of(result.faces, welded.faces)

  faces = turned_faces(welded)
  prove every edge: Edge { faces_on(faces, edge) == faces_on(welded.faces, edge) }
  rim = faces.flat_map(each => each.sides().filter(side => welded.edges[side.edge()].count == 1))
  crowded = crowded_edges(welded)

  // With no crowded edge there's no party wall, and every open edge belongs in a hole.
  inner = if crowded.is_empty() {
    Set<Edge>()
  } else {
    inner_edges(welded, rim.map(side => side.edge()))
  }

  tracing = trace_holes(rim.filter(side => not inner.has(side.edge())).map(side => side.reversed()))
  twisted = twisted_edges(welded, faces)

  var flipped = 0
  for at, given in welded.faces { flipped += Int(faces[at] != given) }

  Building {
    vertices: welded.vertices.keys(),
    faces,
    is_closed: welded.is_closed(),
    flipped,
    holes: tracing.holes,
    strays: tracing.strays + inner.keys(),
    crowded,
    twisted,
  }
}

fn crowded_edges(welded: Mesh) -> List<Edge> {
  claim every edge: Edge {
    result.count_of(edge) == Int(faces_on(welded.faces, edge) > 2)
  }

  welded.edges.filter((_, on) => on.count > 2).keys()
}

fn twisted_edges(welded: Mesh, faces: [Face]) -> List<Edge> {
  proved require is_turning_of(faces, welded.faces)
  claim every edge: Edge { result.count_of(edge) == Int(is_twisted(faces, edge)) }

  prove every edge: Edge { faces_on(faces, edge) == faces_on(welded.faces, edge) }
  welded.edges
    .filter((edge, on) => on.count == 2 and not faces[on.first].agrees_with(faces[on.last], edge))
    .keys()
}
