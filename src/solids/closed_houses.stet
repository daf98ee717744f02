// Finds the houses that show in how a group's faces are joined, without guessing at its rooms.
import graph { UnionFind }
import ../book { Skin, back, face_of, front, has_sliver, lies_against_next, other_side, pages_on }
import ../face { Edge, FaceIndex }
import ../measures { Slack, is_wall }
import ../mesh { Mesh }
import ./enclosure { Enclosure }
import ./house { House, HouseIndex }
import ./surfaces { Crossing, Surfaces }

// Each house that's sealed by faces of its own, or lacks only its floor. Its walls may stand on
// the faces that are known to be `ground`.
pub fn closed_houses(group: Mesh, ground: Set<FaceIndex>, slack: Slack) -> List<House> {
  var followed = Surfaces(group, ground, slack)
  var houses = inner_sides(group, followed)
  if followed.crossings.is_empty() or houses.is_empty() { return houses }

  index = HouseIndex(group, houses)
  for edge, crossings in followed.crossings.group_by(each => each.edge) {
    walls = followed.ends_on(edge).filter(at => is_wall(group, at))
    for at in doubtful_faces(group, edge, crossings, walls, index, slack) { followed.give_up(at) }
  }

  is_closed = followed.closed_faces()
  houses.retain(house => is_closed[face_of(house.skins[0])])
  houses
}

// This leaves out a surface that has only one side, holds nothing, or may go on into a paved yard.
fn inner_sides(group: Mesh, followed: Surfaces) -> List<House> {
  is_closed = followed.closed_faces()
  if not is_closed.has(true) { return [] }
  var joined = UnionFind.new()
  for edge, on in group.edges {
    if on.count != 2 or not is_closed[on.first] or followed.feet.has(edge) { continue }
    join_skins(edit joined, group, edge, [on.first, on.last])
  }

  for each in followed.crossings { join_skins(edit joined, group, each.edge, each.faces) }
  side_of = joined.labels(2 * group.faces.size)
  var sides = Map<Skin, List<Skin>>()
  for skin, side in side_of {
    if is_closed[face_of(skin)] and side < side_of[other_side(skin)] {
      sides.get_or_insert(side, []).push(skin)
    }
  }

  sides.filter_map((_, skins) => {
    Enclosure { is_sealed, volume } = Enclosure(group, skins)
    if volume == 0.0 or (not is_sealed and has_paving(group, skins, followed)) { return none }

    House { skins: if volume > 0.0 { copy skins } else { skins.map(other_side) } }
  })
}

// Whether any of its lids is as low as the lowest of its feet.
fn has_paving(group: Mesh, skins: [Skin], followed: Surfaces) -> Bool {
  var foot_heights = List<Int>(), lid_heights = List<Int>()
  for at in skins.map(face_of) {
    is_lid = not is_wall(group, at)
    for side in group.faces[at].sides() {
      height = group.vertices.key_at(side.from).z
      if is_lid { lid_heights.push(height) }
      if followed.feet.has(side.edge()) {
        foot_heights.push(min(height, group.vertices.key_at(side.to).z))
      }
    }
  }

  foot_heights.min() is some(foot)
    and lid_heights.any(height => F64(height - foot) <= followed.slack)
}

fn join_skins(edit joined: UnionFind, group: Mesh, edge: Edge, faces: [FaceIndex; 2]) {
  [one, other] = faces
  agree = group.faces[one].agrees_with(group.faces[other], edge)
  _ = joined.union(front(one), if agree { front(other) } else { back(other) })
  _ = joined.union(back(one), if agree { back(other) } else { front(other) })
}

// The faces on a crowded edge whose surfaces may not be one house, though they close. `walls` end
// on that edge.
fn doubtful_faces(
  group: Mesh,
  edge: Edge,
  crossings: [Crossing],
  walls: [FaceIndex],
  houses: HouseIndex,
  slack: Slack,
) -> List<FaceIndex> {
  // Two walls that lie against each other are no house, and one that's here twice may be two.
  var found = List<FaceIndex>(), seen = Set<Size>(), faces = copy walls
  for each in crossings {
    at = each.faces[0]
    house = houses.at_either_side(front(at)) else continue
    pages = pages_on(group, edge, each.faces, slack)
    is_fold = not has_sliver(pages) and [0, 1].any(i => lies_against_next(pages, i))
    if not seen.add(house) or is_fold { found.push(at) }
    faces.extend(each.faces)
  }

  // A wall that ends inside a house, or against it, may be what's left of one between two.
  if walls.is_empty() { return found }
  (pages, is_end) = (pages_on(group, edge, faces, slack), Set.of(walls))
  for i, page in pages {
    next = pages[(i + 1) % pages.size]
    for (skin, opposite) in [(page.ahead, next.behind), (next.behind, page.ahead)] {
      is_close = houses.has(skin) or lies_against_next(pages, i)
      if is_close and is_end.has(face_of(opposite)) { found.push(face_of(skin)) }
    }
  }

  found
}
