// Guesses the rooms of a group that's to be cut, and from them its party walls and its ground.
//
// whole/party_walls.stet does a like job for a building that's sent whole, by the simpler rule that
// README.md gives under "Party walls". That can't serve here: it finds no room in a house around a
// courtyard, and doesn't say whose wall is whose.
import graph { UnionFind }
import vectors { Vec2 }
import ../book { Skin, back, face_of, front, other_side, skin_normal }
import ../face { FaceIndex, VertexIndex }
import ../geometry { max_coordinate }
import ../measures { Slack, is_foot, is_steep }
import ../mesh { Mesh }
import ./wedges { Wedge, Wedges }

// A fin that isn't upright counts as ground.
pub type Role = outer | party | ground

// `roles` goes by face, and the others by skin. No house may take a skin that's left out.
pub data RoomGuess { roles: List<Role>, faces_room: List<Bool>, is_left_out: List<Bool> }

pub fn RoomGuess.role(self, skin: Skin) -> Role { @roles[face_of(skin)] }

pub fn RoomGuess.ground(self) -> Set<FaceIndex> {
  var found = Set<FaceIndex>()
  for at, role in @roles {
    if role is :ground { found.add(FaceIndex(at)) }
  }

  found
}

pub fn RoomGuess.new(group: Mesh, around: Wedges) -> RoomGuess {
  layout = Layout(group, around)
  kinds = layout.kinds(group, around)
  faces_room = layout.space_of.map(space => kinds[space] is not :air)
  misfits = layout.misfits(group, around, kinds)
  var is_party = layout.party_pieces(group, around, kinds)
  for (_, piece) in misfits { is_party[piece] = true }
  may_be_ground = layout.loose_pieces(group, around)
  roles = List.filled_by(group.faces.size, at => {
    piece = layout.piece_of[at]
    is_loose = may_be_ground[piece] and not faces_room[front(at)] and not faces_room[back(at)]
    if is_loose and not around.is_wall(front(at)) { return Role.ground }
    if is_party[piece] { Role.party } else { Role.outer }
  })

  is_left_out = List.filled_by(faces_room.size, skin => {
    roles[face_of(skin)] is :ground or misfits.has(layout.panel(skin))
  })

  RoomGuess { roles, faces_room, is_left_out }
}

// A piece is a flat wall, or a lid of any shape, and goes by the number of one of its faces.
type Piece = Size

// Skins that meet in an inside corner face one space, which goes by the number of one of them.
type Space = Size

// Each face's piece, and each skin's space.
type Layout { piece_of: List<Piece>, space_of: List<Space> }

fn Layout.new(group: Mesh, around: Wedges) -> Layout {
  var pieces = UnionFind.new(), spaces = UnionFind.new()
  for wedge in around.all {
    is_lid = not wedge.skins().any(skin => around.is_wall(skin))
    runs_on = wedge.is_hinge and (wedge.bend is :straight or is_lid)
    if runs_on { _ = pieces.union(face_of(wedge.one), face_of(wedge.other)) }
    if runs_on or is_one_space(group, around, wedge) { _ = spaces.union(wedge.one, wedge.other) }
  }

  Layout {
    piece_of: pieces.labels(group.faces.size),
    space_of: spaces.labels(2 * group.faces.size),
  }
}

// A wide wedge on a crowded edge may be two, with a gap where a face should part them.
fn is_one_space(group: Mesh, around: Wedges, wedge: Wedge) -> Bool {
  match wedge.bend {
    :sharp => true
    :blunt => wedge.is_hinge or around.joins_wall_to_lid(wedge)
    // A wall goes on up past a neighbor's roof.
    :straight => wedge.skins().all(skin => around.is_wall(skin))
      and not is_steep(group.offset(wedge.edge.low, wedge.edge.high))
    :fold | :outside => false
  }
}

fn Layout.piece(self, skin: Skin) -> Piece { @piece_of[face_of(skin)] }

// Those that have an open edge, except a roof that turns back under itself to sit on its walls.
fn Layout.loose_pieces(self, group: Mesh, around: Wedges) -> List<Bool> {
  var is_loose = List.filled(@piece_of.size, false)
  for _, on in group.edges {
    if on.count == 1 { is_loose[@piece_of[on.first]] = true }
  }

  var overhanging = Set<Piece>(), on_walls = Set<Piece>()
  for wedge in around.all {
    if not wedge.is_hinge or not wedge.is_inside() { continue }
    for (lid, next) in [(wedge.one, wedge.other), (wedge.other, wedge.one)] {
      if around.is_wall(lid) or not is_loose[@piece(lid)] { continue }
      if around.is_wall(next) {
        if not is_foot(group, face_of(next), wedge.edge) { on_walls.add(@piece(lid)) }
      } else if around.is_ceiling(group, next) != around.is_ceiling(group, lid) {
        overhanging.add(@piece(lid))
      }
    }
  }

  for piece in overhanging.intersection(on_walls) { is_loose[piece] = false }
  is_loose
}

// Any space but the air is a room.
type Kind = air | roofed | roofless

// A space is a room if its walls go round a roof or floor. Around the ground or under eaves, they
// go the other way.
fn Layout.kinds(self, group: Mesh, around: Wedges) -> List<Kind> {
  var areas = List.filled(@space_of.size, 0.0), has_roof = List.filled(@space_of.size, false)
  for lid, border in @borders(group, around) {
    area = border.area(around.slack)
    areas[lid.space] += area
    if lid.is_roof and area > 0.0 { has_roof[lid.space] = true }
  }

  // The ground in a street or a recess has only other rooms' walls, and they don't go all round it.
  var has_own_wall = List.filled(areas.size, false), has_open_side = List.filled(areas.size, false)
  for skin, space in @space_of {
    if around.is_wall(skin) and areas[@space_of[other_side(skin)]] <= 0.0 {
      has_own_wall[space] = true
    }
  }

  for wedge in around.all {
    if @space_of[wedge.one] == @space_of[wedge.other] { continue }
    if not is_steep(group.offset(wedge.edge.low, wedge.edge.high)) { continue }
    for skin in wedge.skins() { has_open_side[@space_of[skin]] = true }
  }

  List.filled_by(areas.size, space => {
    if areas[space] <= 0.0 { return Kind.air }
    if has_roof[space] { return Kind.roofed }
    if has_own_wall[space] or not has_open_side[space] { Kind.roofless } else { Kind.air }
  })
}

data Lid { space: Space, piece: Piece, is_roof: Bool }

// Sums over the edges along which a lid meets walls, as seen from above. An edge's normal is as
// long as the edge, and points the way that its wall faces.
data Border {
  count: F64 = 0.0,
  length: F64 = 0.0,
  middles: Vec2<F64> = Vec2.zero(),
  normals: Vec2<F64> = Vec2.zero(),
  flux: F64 = 0.0,
}

fn Layout.borders(self, group: Mesh, around: Wedges) -> Map<Lid, Border> {
  var borders = Map<Lid, Border>()
  for wedge in around.all {
    if not around.joins_wall_to_lid(wedge) { continue }
    [wall, lid] = if around.is_wall(wedge.one) { wedge.skins() } else { [wedge.other, wedge.one] }
    (from, to) = (group.offset(0, wedge.edge.low).xy(), group.offset(0, wedge.edge.high).xy())
    (middle, across) = ((from + to).scale(0.5), Vec2 { x: from.y - to.y, y: to.x - from.x })
    normal = across.scale(if across.dot(skin_normal(group, wall).xy()) < 0.0 { -1.0 } else { 1.0 })
    key = Lid { space: @space_of[lid], piece: @piece(lid), is_roof: around.is_ceiling(group, lid) }
    edit border = borders.get_or_insert(key, Border {})
    border.count += 1.0
    border.length += normal.length()
    border.middles += middle
    border.normals += normal
    border.flux += middle.dot(normal)
  }

  borders
}

// Edges are only in a line if they're this many times as long as they're spread. Otherwise a coarse
// tolerance would make any small roof a fin.
const least_line_ratio = 1000.0

// The area between the edges and their middle, which is negative if the walls face away from it.
// It's 0 if they're in a line, as a fin's are.
fn Border.area(self, slack: Slack) -> F64 {
  area = (@middles.dot(@normals) / @count - @flux) / 2.0
  if area.abs() > @length * min(slack, @length / least_line_ratio) { area } else { 0.0 }
}

// A party wall has a different room on each side. So have the walls of a porch, or of a well in a
// roof, so it also needs a crowded edge, or to stand between a house and a yard at its foot.
fn Layout.party_pieces(self, group: Mesh, around: Wedges, kinds: [Kind]) -> List<Bool> {
  var is_crowded = List.filled(@piece_of.size, false)
  for wedge in around.all {
    if wedge.is_hinge { continue }
    for skin in wedge.skins() { is_crowded[@piece(skin)] = true }
  }

  // The lowest point of each space's walls, and of its lids.
  var feet: List<Int> = List.filled(@space_of.size, max_coordinate), paving = copy feet
  for skin, space in @space_of {
    edit lowest = if around.is_wall(skin) { feet[space] } else { paving[space] }
    for corner in group.triangle(group.faces[face_of(skin)]).corners() {
      lowest = min(lowest, corner.z)
    }
  }

  var is_party = List.filled(@piece_of.size, false)
  for skin, space in @space_of {
    if not @is_between_rooms(kinds, skin) { continue }
    behind = @space_of[other_side(skin)]

    // A porch's roof isn't low enough to be paving, and a house goes down past a well in its roof.
    is_yard = kinds[space] is :roofless
      and F64(paving[space] - feet[behind]) <= around.slack
      and F64(feet[behind] - feet[space]) <= around.slack
    if is_yard or is_crowded[@piece(skin)] { is_party[@piece(skin)] = true }
  }

  is_party
}

fn Layout.is_between_rooms(self, kinds: [Kind], skin: Skin) -> Bool {
  (ahead, behind) = (@space_of[skin], @space_of[other_side(skin)])
  ahead != behind and kinds[ahead] is not :air and kinds[behind] is not :air
}

// One side of a piece.
type Panel = (Space, Piece)

fn Layout.panel(self, skin: Skin) -> Panel { (@space_of[skin], @piece(skin)) }

// A house with a gap in its own wall sees its neighbor's through it. That wall doesn't fit it,
// since it only touches the house where it meets one piece, though it meets several of the
// neighbor's.
fn Layout.misfits(self, group: Mesh, around: Wedges, kinds: [Kind]) -> Set<Panel> {
  var first_met = Map<Panel, Piece>(), meets_several = Set<Panel>()
  for wedge in around.all {
    if @piece(wedge.one) == @piece(wedge.other) { continue }
    for (skin, next) in [(wedge.one, wedge.other), (wedge.other, wedge.one)] {
      if not @is_between_rooms(kinds, skin) { continue }
      meets_another = if is_one_space(group, around, wedge) {
        first_met.get_or_insert(@panel(skin), @piece(next)) != @piece(next)
      } else {
        wedge.bend is :straight and kinds[@space_of[next]] is not :air
      }

      if meets_another { meets_several.add(@panel(skin)) }
    }
  }

  var suspects = List<Skin>(), pieces_at = Map<(Space, VertexIndex), Set<Piece>>()
  for skin, space in @space_of {
    if not first_met.has(@panel(skin)) or meets_several.has(@panel(skin)) { continue }
    if not meets_several.has(@panel(other_side(skin))) { continue }
    suspects.push(skin)
    for side in group.faces[face_of(skin)].sides() { pieces_at[(space, side.from)] = Set() }
  }

  if suspects.is_empty() { return Set() }
  for skin, space in @space_of {
    for side in group.faces[face_of(skin)].sides() {
      if edit pieces_at.get((space, side.from)) is some(pieces) { pieces.add(@piece(skin)) }
    }
  }

  var found = Set.of(suspects.map(skin => @panel(skin)))
  for skin in suspects {
    for side in group.faces[face_of(skin)].sides() {
      pieces = pieces_at[(@space_of[skin], side.from)]
      if pieces.size > 1 and not pieces.has(first_met[@panel(skin)]) {
        found.swap_remove(@panel(skin))
      }
    }
  }

  found
}
