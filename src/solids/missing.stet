// Finds where a group lacks single triangles. There are two ways, since the signs differ in
// strength.
//
// A triangle that has left two or three open edges can be named, so `missing_triangles` returns it,
// and the group is cut as if it had it. But one that stood between a party wall and the ground
// leaves only one open edge, and several triangles may fit that. Adding the wrong one could join or
// split houses. So for the gaps that are left, `doubtful_edges` only says where a triangle may have
// stood, and the guess at the rooms doesn't let a surface run straight on there.
import math { pi }
import ../book { least_blur }
import ../face { Edge, Face, Side, VertexIndex }
import ../measures { Slack, is_foot, is_wall, leaf, normal }
import ../mesh { Mesh }
import ./gap { is_sliver }

// Each has three open edges, or two that come to a dead end at a party wall or the ground.
pub fn missing_triangles(group: Mesh, slack: Slack) -> List<Face> {
  var found = Set<Face>()
  ends_at = far_ends(group)
  for b, ends in ends_at {
    [a, c] = ends else continue
    third = group.edges.get(Side { from: a, to: c }.edge()) else continue
    if third.count > 1 and ends_at[a].size > 1 and ends_at[c].size > 1 { continue }
    missing = Face { a, b, c }.sorted()
    if not group.has_face(missing) and is_gap(group, missing, slack) { found.add(missing) }
  }

  found.keys()
}

// Three open edges may also be the outline of the ground or the feet of a courtyard's walls, and
// two may be of different gaps.
fn is_gap(group: Mesh, missing: Face, slack: Slack) -> Bool {
  // A crack's face could look any way, and would mislead the guess at the rooms.
  if is_sliver(group, missing, slack) { return false }

  open = missing.sides().map(side => side.edge()).filter(edge => group.edges[edge].count == 1)
  widest = open.map(edge => angle_at(group, missing, edge)).max() else panic("it has open edges")
  if open.size == 2 { return widest > pi - flat }

  // If they're the only ones, it's a house that lacks a face, unless it lies there like the ground.
  if group.waiting_edges == 3 {
    return widest > if may_carry_house(group) { steepest_ground } else { flat }
  }

  is_courtyard = open.all(edge => is_foot(group, group.edges[edge].first, edge))
  widest > steepest_ground and not is_courtyard
}

// Within 5 degrees, two faces are taken to be in one plane.
const flat = pi / 36.0

// Ground may slope away from its outline by up to 30 degrees.
const steepest_ground = pi / 6.0

// The angle between a missing face and its neighbor, which is 0 if that lies against it.
fn angle_at(group: Mesh, missing: Face, edge: Edge) -> F64 {
  neighbor = group.faces[group.edges[edge].first]
  (one, other) = (leaf(group, missing, edge), leaf(group, neighbor, edge))
  one.cross(other).length().atan2(one.dot(other))
}

fn may_carry_house(group: Mesh) -> Bool {
  group.edges.any((edge, on) => {
    on.count > 2 or [(on.first, on.last), (on.last, on.first)].any(((wall, lid)) => {
      is_foot(group, wall, edge) and not is_wall(group, lid)
    })
  })
}

// Where open edges come to a dead end, the gap goes on along edges that have other faces. If it's a
// triangle that's missing from a flat side, these are the edges where it would meet other sides.
pub fn doubtful_edges(group: Mesh) -> Set<Edge> {
  var dead_ends = far_ends(group)
  dead_ends.retain((_, ends) => ends.size == 1)
  var found = Set<Edge>()
  for edge, on in group.edges {
    if on.count == 1 { continue }
    for (a, c) in [(edge.low, edge.high), (edge.high, edge.low)] {
      ends = dead_ends.get(a) else continue
      missing = Face { a, b: ends[0], c }
      edges = missing.sides().map(side => side.edge())
      if not group.edges.has(edges[1]) or group.has_face(missing) { continue }
      if edges.any(each => group.edges[each].count == 1 and continues(group, missing, each)) {
        found.extend(edges.filter(each => not continues(group, missing, each)))
      }
    }
  }

  found
}

// For each vertex that has open edges, where they lead.
fn far_ends(group: Mesh) -> Map<VertexIndex, List<VertexIndex>> {
  var found = Map<VertexIndex, List<VertexIndex>>()
  for edge, on in group.edges {
    if on.count != 1 { continue }
    found.get_or_insert(edge.low, []).push(edge.high)
    found.get_or_insert(edge.high, []).push(edge.low)
  }

  found
}

// Whether a face would be in the plane of the first face on one of its edges.
fn continues(group: Mesh, missing: Face, edge: Edge) -> Bool {
  (one, other) = (normal(group, missing), normal(group, group.faces[group.edges[edge].first]))
  one.cross(other).length() < least_blur * one.length() * other.length()
}
