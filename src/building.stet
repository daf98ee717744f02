// A finished building, as it's sent to the caller. The code in whole/ turns its faces and chooses
// its holes. With solids, each part goes through here too, once it has been cut out and filled.
part proofs/building

import ./face {
  Edge, Face, Side, faces_on, has_only_forced_twists, is_seam, is_turning_of, is_twisted,
  twists_only_seams, twists_only_where,
}
import ./geometry { Point, Triangle, count_either_way }
import ./holes {
  Hole, Openings, covers, is_simple, mostly_follows, side_at, times_listed, trace_holes,
}
import ./mesh { Mesh }
import ./whole/orient { turned_faces }
import ./whole/outline { inner_edges }
import ./whole/party_walls { PartyWalls }

// A part's own faces come first, then those that it shares with a neighbor, and then the new ones.
pub data Part { group: Int, shared: Size, filled: Size }

pub type Building {
  pub readonly vertices: List<Point>,
  pub readonly faces: List<Face>,
  pub readonly is_closed: Bool,
  // How many faces were turned over.
  pub readonly flipped: Int,
  // Each runs as a face would that fills it and agrees with at least half of its neighbors.
  pub readonly holes: List<Hole>,
  // Edges with one face that are in no hole.
  pub readonly strays: List<Edge>,
  // Edges with three or more faces.
  pub readonly crowded: List<Edge>,
  // Edges whose two faces still disagree, on a one-sided surface or at a party wall's seam.
  pub readonly twisted: List<Edge>,
  // For each face, whether it was taken for part of a party wall.
  pub readonly is_party: List<Bool>,
  // It's none unless the caller asked for solids.
  pub readonly as_part: Part? = none,
}
  claim if @as_part is some(counts) { counts.shared + counts.filled <= @faces.size }
  // Every face refers only to the building's own vertices.
  claim every each in @faces { each.is_among(@vertices.size) }
  // It's called closed just when each of its edges belongs to exactly two faces.
  claim @is_closed
    == every edge: Edge { faces_on(@faces, edge) == 0 or faces_on(@faces, edge) == 2 }
  // The crowded and the twisted edges are each listed once, and no others are.
  claim every edge: Edge { @crowded.count_of(edge) == Int(faces_on(@faces, edge) > 2) }
  claim every edge: Edge { @twisted.count_of(edge) == Int(is_twisted(@faces, edge)) }
  // No other turning would mend a twisted edge without twisting another, except by turning an outer
  // face for the sake of a party wall. Without a crowded edge, there's no such wall.
  claim has_only_forced_twists(@faces, @is_party)
  claim @is_party.all(is_party => not is_party) or not @crowded.is_empty()
  claim every edge: Edge { is_listed_rightly(@holes, @strays, @faces, @is_party, edge) }
  // No hole passes a vertex twice, and filling it agrees with at least half of its neighbors.
  claim every hole in @holes { is_simple(hole) }
  claim every hole in @holes { 2 * agreeing_neighbors(hole, @faces, @is_party) >= hole.size }

// An edge that has one face is in one hole or is one stray. A seam may be in one hole, and no other
// edge is listed.
spec fn is_listed_rightly(
  holes: [Hole],
  strays: [Edge],
  faces: [Face],
  is_party: [Bool],
  edge: Edge,
) -> Bool {
  times = times_listed(holes, strays, edge)
  if faces_on(faces, edge) == 1 {
    times == 1
  } else {
    times <= Int(is_seam(faces, is_party, edge)) and not strays.has(edge)
  }
}

// Along how many of its edges a face that fills the hole would agree with its neighbor.
spec fn agreeing_neighbors(hole: Hole, faces: [Face], is_party: [Bool]) -> Int {
  range_list(0, hole.size).count(i => has_neighbor(faces, is_party, side_at(hole, i).reversed()))
}

// A hole's neighbor is the only face on an open edge, and the outer face on a seam.
spec fn has_neighbor(faces: [Face], is_party: [Bool], side: Side) -> Bool {
  (faces_on(faces, side.edge()) == 1 and has_side(faces, side))
    or has_outer_side(faces, is_party, side)
}

spec fn has_outer_side(faces: [Face], is_party: [Bool], side: Side) -> Bool {
  any at, each in faces { each.runs(side.from, side.to) and is_party.get(at) != true }
}

spec fn has_side(faces: [Face], side: Side) -> Bool {
  any each in faces { each.runs(side.from, side.to) }
}

pub spec fn Building.triangles(self) -> [Triangle] {
  @faces.map(each => Triangle { a: @vertices[each.a], b: @vertices[each.b], c: @vertices[each.c] })
}

pub spec fn Building.shared_count(self) -> Int { @as_part?.shared else 0 }

pub spec fn Building.filled_count(self) -> Int { @as_part?.filled else 0 }

pub spec fn Building.own_count(self) -> Int { @faces.size - @shared_count() - @filled_count() }

// How much of a triangle it gives back: two halves if it's an own face, and one if it's shared.
pub spec fn Building.halves_of(self, given: Triangle) -> Int {
  2 * count_either_way(@triangles()[..@own_count()], given)
    + count_either_way(@triangles()[@own_count()..@own_count() + @shared_count()], given)
}

pub spec fn Building.halves(self) -> Int { 2 * @own_count() + @shared_count() }

// Whether these buildings give back just a group's faces, and have no other vertices.
pub spec fn make_up(batch: [Building], group: Mesh) -> Bool {
  batch.sum(each => each.halves()) == 2 * group.faces.size
    and (every each in batch {
      every vertex in each.vertices { group.vertices.has(vertex) }
    })
    and every given: Triangle {
      batch.sum(each => each.halves_of(given)) == 2 * count_either_way(group.triangles(), given)
    }
}

pub fn Building.new(welded: Mesh) -> Building {
  Building.with_party_walls(welded, PartyWalls(welded))
}

fn Building.with_party_walls(welded: Mesh, take walls: PartyWalls) -> Building {
  proved require walls.is_party.size == welded.faces.size
  proved require walls.is_party.all(is_party => not is_party)
    or any edge: Edge { faces_on(welded.faces, edge) > 2 }
  claim result.as_part is none

  // It has the welded mesh's vertices and faces, though a face may be turned over.
  claim result.vertices.size == welded.vertices.size
  claim every at, vertex in result.vertices { vertex == welded.vertices.key_at(at) }
  claim is_turning_of(result.faces, welded.faces)

  // An edge is only twisted if it arrived so, or is a seam.
  claim twists_only_seams(result.faces, welded.faces, result.is_party)

  faces = turned_faces(welded, walls)
  crowded = crowded_edges(welded)
  listed = openings(welded, faces, walls.is_party, has_crowded_edge: not crowded.is_empty())
  twisted = twisted_edges(welded, faces)

  var flipped = 0
  for at, given in welded.faces { flipped += Int(faces[at] != given) }

  Building {
    vertices: welded.vertices.keys(),
    faces,
    is_closed: welded.is_closed(),
    flipped,
    holes: listed.holes,
    strays: listed.strays,
    crowded,
    twisted,
    is_party: walls.is_party,
  }
}

// For each of the part's own faces, `is_turned` says whether it has already been turned over.
pub fn Building.new_part(welded: Mesh, as_part: Part, is_turned: [Bool]) -> Building {
  require as_part.shared + as_part.filled <= welded.faces.size
  claim result.as_part == as_part and result.vertices == welded.vertices.keys()
  claim is_turning_of(result.faces, welded.faces)
  claim twists_only_seams(result.faces, welded.faces, result.is_party)
  claim as_part.filled == 0 or twists_only_where(result.faces, welded.faces)

  // A house that touches itself mustn't be read as having a party wall, or a new face could make a
  // seam with it, and that could be twisted.
  walls = if as_part.filled > 0 { PartyWalls.absent(welded) } else { PartyWalls(welded) }
  whole = Building.with_party_walls(welded, walls)
  var flipped = 0
  for at, was_turned in is_turned {
    flipped += Int((whole.faces[at] != welded.faces[at]) != was_turned)
  }

  Building { ..whole, flipped, as_part }
}

// The sides that have no neighbor.
fn open_sides(welded: Mesh, faces: [Face]) -> List<Side> {
  proved require every edge: Edge { faces_on(faces, edge) == faces_on(welded.faces, edge) }
  claim every side in result { has_side(faces, side) }
  claim every edge: Edge { covers(result, edge) == (faces_on(faces, edge) == 1) }

  var open = List<Side>()
  for at, each in faces {
    invariant every edge: Edge {
      covers(open, edge) == (faces_on(faces, edge) == 1 and faces_on(faces[..at], edge) > 0)
    }

    add_open_sides(edit open, welded, each)
  }

  open
}

fn add_open_sides(edit open: List<Side>, welded: Mesh, given: Face) {
  claim every side in open { (old open).has(side) or given.runs(side.from, side.to) }
  claim every edge: Edge {
    covers(open, edge)
      == (covers(old open, edge) or (given.has_edge(edge) and faces_on(welded.faces, edge) == 1))
  }

  for side in given.sides() {
    if welded.edges[side.edge()].count == 1 { open.push(side) }
  }
}

// The outer faces' sides along the seams.
fn seam_sides(welded: Mesh, faces: [Face], is_party: [Bool]) -> List<Side> {
  proved require is_turning_of(faces, welded.faces)
  proved require every edge: Edge { faces_on(faces, edge) == faces_on(welded.faces, edge) }
  claim every side in result {
    is_seam(faces, is_party, side.edge()) and has_outer_side(faces, is_party, side)
  }

  party_walls.seams(welded, is_party).map(seam => faces[seam.outer].side_on(seam.edge))
}

fn openings(welded: Mesh, faces: [Face], is_party: [Bool], has_crowded_edge: Bool) -> Openings {
  proved require is_turning_of(faces, welded.faces)
  proved require every edge: Edge { faces_on(faces, edge) == faces_on(welded.faces, edge) }
  claim every edge: Edge {
    is_listed_rightly(result.holes, result.strays, faces, is_party, edge)
  }

  claim every hole in result.holes { is_simple(hole) }
  claim every hole in result.holes { 2 * agreeing_neighbors(hole, faces, is_party) >= hole.size }

  rim = open_sides(welded, faces) + seam_sides(welded, faces, is_party)

  // With no crowded edge there's no party wall, and every open edge belongs in a hole.
  inner = if has_crowded_edge {
    inner_edges(welded, is_party, rim.map(side => side.edge()))
  } else {
    Set<Edge>()
  }

  outer = rim.filter(side => not inner.has(side.edge())).map(side => side.reversed())
  prove every edge: Edge {
    Int(covers(outer, edge)) + Int(inner.has(edge)) == Int(covers(rim, edge))
  }

  prove every edge: Edge { inner.keys().count_of(edge) == Int(inner.has(edge)) }
  prove every side in outer { has_neighbor(faces, is_party, side.reversed()) }
  var found = trace_holes(outer)
  prove every hole in found.holes {
    2 * agreeing_neighbors(hole, faces, is_party) >= hole.size
  } by {
    fills_agree(hole, outer, faces, is_party)
  }

  // A seam that closes no hole isn't listed.
  found.strays.append(inner.keys())
  found.strays.retain(edge => welded.edges[edge].count == 1)
  found
}

fn crowded_edges(welded: Mesh) -> List<Edge> {
  claim every edge: Edge {
    result.count_of(edge) == Int(faces_on(welded.faces, edge) > 2)
  }

  welded.edges.filter((_, on) => on.count > 2).keys()
}

fn twisted_edges(welded: Mesh, faces: [Face]) -> List<Edge> {
  proved require is_turning_of(faces, welded.faces)
  claim every edge: Edge { result.count_of(edge) == Int(is_twisted(faces, edge)) }

  twisted = welded.edges.filter(
    (edge, on) => on.count == 2 and not faces[on.first].agrees_with(faces[on.last], edge)
  )
  prove every edge: Edge { twisted.has(edge) == is_twisted(faces, edge) } by {
    twist_is_in_its_faces(welded, faces, edge)
  }

  prove every edge: Edge { twisted.keys().count_of(edge) == Int(twisted.has(edge)) }
  twisted.keys()
}
