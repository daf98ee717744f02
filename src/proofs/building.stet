// Lemmas that carry what's proved of a mesh and its holes over to the building that's sent.
part of building

pub proof fn has_the_welded_faces(finished: Building, welded: Mesh) {
  require finished.vertices == welded.vertices.keys(), is_turning_of(finished.faces, welded.faces)
  claim every given: Triangle {
    count_either_way(finished.triangles(), given) == count_either_way(welded.triangles(), given)
  }

  prove every given: Triangle {
    count_either_way(finished.triangles(), given) == count_either_way(welded.triangles(), given)
  } by {
    turning_keeps_counts(finished.triangles(), welded.triangles(), given)
  }
}

pub proof fn turning_keeps_counts(turned: [Triangle], triangles: [Triangle], given: Triangle) {
  require turned.size == triangles.size
  require every at, one in triangles { turned[at] == one or turned[at] == one.turned_over() }
  claim count_either_way(turned, given) == count_either_way(triangles, given)
  decreases triangles.size

  if triangles.size > 0 {
    turning_keeps_counts(turned[..turned.size - 1], triangles[..turned.size - 1], given)
  }
}

proof fn fills_agree(hole: Hole, sides: [Side], faces: [Face], is_party: [Bool]) {
  require mostly_follows(hole, sides)
  require every side in sides { has_neighbor(faces, is_party, side.reversed()) }
  claim 2 * agreeing_neighbors(hole, faces, is_party) >= hole.size
}

proof fn twist_is_in_its_faces(welded: Mesh, faces: [Face], edge: Edge) {
  require is_turning_of(faces, welded.faces)
  claim is_twisted(faces, edge)
    == (welded.edges.get(edge) is some(on)
      and on.count == 2
      and not faces[on.first].agrees_with(faces[on.last], edge))

  prove faces_on(faces, edge) == faces_on(welded.faces, edge)
}
