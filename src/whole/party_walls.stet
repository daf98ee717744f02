// Finds the party walls of a building that's sent whole. They have a house on both sides.
// solids/room_guess.stet does a like job for a group that's to be cut, and its answers differ.
//
// A house may have gaps, so it can't be told by what it encloses. Instead, skins that meet in an
// inside corner are taken to face one space, and each space is judged by what's around it.
import graph { UnionFind }
import math { pi }
import ../book { Page, Skin, back, face_of, front, opening_after }
import ../face { Edge, Face, FaceIndex, faces_on }
import ../measures { tilt }
import ../mesh { Mesh, are_paired }

// The space in a house. It goes by the number of one of its skins.
pub type Room = u32

pub type PartyWalls {
  // For each face, whether it's in a party wall.
  pub readonly is_party: List<Bool>,
  // It's empty if there's no crowded edge.
  by_skin: List<Room?> = [],
}

pub fn PartyWalls.new(building: Mesh) -> PartyWalls {
  claim result.is_party.size == building.faces.size

  // A building with no crowded edge has no party wall.
  claim result.is_party.all(is_party => not is_party)
    or any edge: Edge { faces_on(building.faces, edge) > 2 }

  if building.edges.all((_, on) => on.count <= 2) { return PartyWalls.absent(building) }

  var survey = Survey(building)
  room_of = survey.rooms()
  var is_party = survey.shareable_faces(building), has_party_wall = Set<Room?>()
  for at in 0..is_party.size {
    sides = [room_of[front(at)], room_of[back(at)]]
    is_party[at] = is_party[at] and are_two(sides[0], sides[1])
    if is_party[at] { has_party_wall.extend(sides) }
  }

  PartyWalls {
    is_party,
    by_skin: room_of.map(room => if has_party_wall.has(room) { room } else { none }),
  }
}

pub fn PartyWalls.absent(building: Mesh) -> PartyWalls {
  PartyWalls { is_party: List.filled(building.faces.size, false) }
}

// The room that one side of a face looks into, if that room has a party wall.
pub fn PartyWalls.room_at(self, skin: Skin) -> Room? {
  if @by_skin.is_empty() { none } else { @by_skin[skin] }
}

// An edge that has just a party wall and one outer face.
pub data Seam { edge: Edge, wall: FaceIndex, outer: FaceIndex }

pub spec fn Seam.is_in(self, building: Mesh, is_party: [Bool]) -> Bool {
  are_paired(building, @edge, @wall, @outer)
    and is_party.get(@wall) == true
    and is_party.get(@outer) == false
}

pub fn seams(building: Mesh, is_party: [Bool]) -> List<Seam> {
  claim every seam: Seam { result.has(seam) == seam.is_in(building, is_party) }

  var found = List<Seam>()
  if not is_party.has(true) { return found }
  for edge, on in building.edges {
    invariant every seam: Seam {
      found.has(seam) == (seam.is_in(building, is_party) and not _rest.has(seam.edge))
    }

    if on.count != 2 or is_party[on.first] == is_party[on.last] { continue }
    (wall, outer) = if is_party[on.first] { (on.first, on.last) } else { (on.last, on.first) }
    found.push(Seam { edge, wall, outer })
  }

  found
}

// Solids that cut through each other have one room on both sides of a wall.
fn are_two(one: Room?, other: Room?) -> Bool {
  one is not none and other is not none and one != other
}

// `pieces` joins faces into walls, which are upright and flat, and lids, which are roofs or floors
// of any shape. A piece ends at a crowded edge. `spaces` joins the skins that face one space.
type Survey {
  tilts: List<F64>,
  pieces: UnionFind = UnionFind.new(),
  spaces: UnionFind = UnionFind.new(),
  joints: List<Joint> = [],
  // Faces that have a crowded edge, and faces that lie against another.
  crowded: List<FaceIndex> = [],
  doubled: List<FaceIndex> = [],
}

// Two skins that meet along an edge, at less than a straight angle or at more.
data Joint { one: Skin, other: Skin, is_inside: Bool }

fn Survey.new(building: Mesh) -> Survey {
  var survey = Survey { tilts: building.faces.map(each => tilt(building, each)) }
  for edge, on in building.edges {
    if on.count == 2 { survey.read(building, edge, [on.first, on.last]) }
  }

  for edge, faces in book.crowded_books(building) {
    survey.read(building, edge, faces)
    survey.crowded.extend(faces)
  }

  survey
}

fn Survey.is_upright(self, skin: Skin) -> Bool { @tilts[face_of(skin)] <= 0.0 }

// Notes how each of the faces on an edge meets the next.
fn Survey.read(edit self, building: Mesh, edge: Edge, faces: [FaceIndex]) {
  var pages = faces.map(at => Page(building, building.faces[at], edge, at))
  pages.sort_by(page => page.angle)
  for i, page in pages {
    next = pages[(i + 1) % pages.size]
    (opening, blur) = (opening_after(pages, i), page.blur + next.blur)
    is_straight = (opening - pi).abs() <= blur
    is_lid = not @is_upright(page.ahead) and not @is_upright(next.behind)
    if faces.size == 2 and (is_straight or is_lid) {
      @join(page.ahead, next.behind)
    } else if is_straight {
      continue
    } else if opening <= blur {
      // Each house may have its own copy of a wall, and the two may be in either order.
      @join(page.ahead, next.ahead)
      @join(page.behind, next.behind)
      @doubled.push(face_of(page.ahead))
    } else {
      @joints.push(Joint { one: page.ahead, other: next.behind, is_inside: opening < pi })
      if opening < pi { _ = @spaces.union(page.ahead, next.behind) }
    }
  }
}

fn Survey.join(edit self, one: Skin, other: Skin) {
  _ = @pieces.union(face_of(one), face_of(other))
  _ = @spaces.union(one, other)
}

// For each skin, the room that it faces, if any. A yard has no lid, and a fin touches only one
// wall. Eaves and the ground touch several, but from outside, where most of their corners are
// outside ones.
fn Survey.rooms(edit self) -> List<Room?> {
  space_of = List.filled_by(2 * @tilts.size, skin => @spaces.find(skin))
  var inward_turns = List.filled(space_of.size, 0), has_lid = List.filled(space_of.size, false)
  var first_walls = Map<(Size, Size), Size>()
  for joint in @joints {
    Joint { one, other, is_inside } = joint
    space = space_of[one]
    if space != space_of[other] { continue }
    if @is_upright(one) and @is_upright(other) {
      inward_turns[space] += if is_inside { 1 } else { -1 }
    } else if is_inside and not has_lid[space] and @is_upright(one) != @is_upright(other) {
      ends = if @is_upright(one) { [one, other] } else { [other, one] }
      (wall, lid) = (@pieces.find(face_of(ends[0])), @pieces.find(face_of(ends[1])))
      has_lid[space] = first_walls.get_or_insert((space, lid), wall) != wall
    }
  }

  space_of.map(space => if has_lid[space] and inward_turns[space] > 0 { Room(space) } else { none })
}

// For each face, whether it's in a wall that has a crowded edge. Two walls that lie against each
// other only count if they match corner for corner, so that neither has a roof or wall to itself.
fn Survey.shareable_faces(edit self, building: Mesh) -> List<Bool> {
  piece_of = List.filled_by(@tilts.size, at => @pieces.find(at))
  var tilts = List.filled(piece_of.size, 0.0), is_shareable = List.filled(piece_of.size, false)
  for at, piece in piece_of { tilts[piece] += @tilts[at] }
  for at in @crowded { is_shareable[piece_of[at]] = tilts[piece_of[at]] <= 0.0 }

  doubled = Set.of(@doubled.map(at => piece_of[at]))
  for _, on in building.edges {
    ends = [piece_of[on.first], piece_of[on.last]]
    if on.count != 2 or ends[0] == ends[1] { continue }
    for piece in ends {
      if doubled.has(piece) { is_shareable[piece] = false }
    }
  }

  piece_of.map(piece => is_shareable[piece])
}
