// Works out which skins face each other around each edge of a group.
//
// Where two houses each bring their own wall, the walls lie against each other, and their angles
// can't say which comes first. So each is put on the side of the house that it's joined to.
import graph { UnionFind }
import math { pi }
import ../book {
  Skin, blur_after, face_of, has_sliver, lies_against_next, opening_after, other_side, pages_on,
  skin_normal,
}
import ../face { Edge, Face, FaceIndex, Side, VertexIndex }
import ../measures { Slack, is_wall }
import ../mesh { Mesh }
import ./missing { doubtful_edges }

// From the narrowest to the widest. A fold is the crack between faces that lie against each other.
pub type Bend = fold | sharp | blunt | straight | outside

// The space between one face on an edge and the next. A hinge is an edge where one surface goes on
// and no other meets it.
pub data Wedge { edge: Edge, one: Skin, other: Skin, bend: Bend, is_hinge: Bool }

pub fn Wedge.is_inside(self) -> Bool { @bend is :sharp | :blunt }

pub fn Wedge.skins(self) -> [Skin; 2] { [@one, @other] }

pub type Wedges {
  // These leave out the folds, and every skin that lies against another face.
  pub readonly all: List<Wedge>,
  pub readonly folds: List<Wedge> = [],
  // For each face, whether it's a wall.
  walls: List<Bool>,
  pub readonly slack: Slack,
}

pub fn Wedges.new(group: Mesh, slack: Slack) -> Wedges {
  walls = List.filled_by(group.faces.size, at => is_wall(group, at))
  var found = Wedges { all: [], walls, slack }
  for edge, on in group.edges {
    if on.count == 2 { found.read(group, edge, [on.first, on.last]) }
  }

  for edge, faces in book.crowded_books(group) { found.read(group, edge, faces) }

  // A missing triangle may have stood between a floor and the ground, or between two walls.
  doubtful = doubtful_edges(group)
  found.all.retain(wedge => wedge.bend is not :straight or not doubtful.has(wedge.edge))
  if not found.folds.is_empty() { found.unfold(group) }
  found
}

pub fn Wedges.is_wall(self, skin: Skin) -> Bool { @walls[face_of(skin)] }

pub fn Wedges.is_ceiling(self, group: Mesh, skin: Skin) -> Bool {
  not @is_wall(skin) and skin_normal(group, skin).z < 0.0
}

pub fn Wedges.joins_wall_to_lid(self, wedge: Wedge) -> Bool {
  wedge.is_inside() and @is_wall(wedge.one) != @is_wall(wedge.other)
}

fn Wedges.read(edit self, group: Mesh, edge: Edge, faces: [FaceIndex]) {
  pages = pages_on(group, edge, faces, @slack)
  is_blurred = has_sliver(pages)
  if is_blurred and pages.size > 2 { return }

  // Two walls alone on an edge may be the feet of two houses. Two lids are one's sharp eaves.
  can_fold = pages.size > 2 or pages.all(page => @is_wall(page.ahead))
  openings = List.filled_by(pages.size, i => opening_after(pages, i))
  widest = openings.find_max_by(opening => opening)
  bends = List.filled_by(pages.size, i => {
    if is_blurred { return Bend.straight }
    if can_fold and i != widest and lies_against_next(pages, i) { return Bend.fold }
    bend_of(openings[i], blur_after(pages, i))
  })

  is_hinge = pages.size == 2 and not bends.has(:fold)
  for i, bend in bends {
    other = pages[(i + 1) % pages.size].behind
    wedge = Wedge { edge, one: pages[i].ahead, other, bend, is_hinge }
    if bend is :fold { @folds.push(wedge) } else { @all.push(wedge) }
  }
}

// This is halfway between a house's square corner and a straight wall.
const widest_sharp = 0.75 * pi

fn bend_of(opening: F64, blur: F64) -> Bend {
  if (opening - pi).abs() <= blur { return :straight }
  if opening > pi { :outside } else if opening > widest_sharp { :blunt } else { :sharp }
}

// Takes out the hidden skins. If one was on the outside of a fold, the fold's faces were in the
// wrong order, and the skin behind it takes its place.
fn Wedges.unfold(edit self, group: Mesh) {
  var behind = Map<(Edge, Skin), Skin>()
  for wedge in @folds {
    behind[(wedge.edge, other_side(wedge.one))] = wedge.other
    behind[(wedge.edge, other_side(wedge.other))] = wedge.one
  }

  is_hidden = @hidden_skins(group, behind)
  for edit wedge in @all {
    wedge.one = uncovered(wedge.edge, wedge.one, behind, is_hidden)
    wedge.other = uncovered(wedge.edge, wedge.other, behind, is_hidden)
  }

  @all.retain(wedge => not wedge.skins().any(skin => is_hidden[skin]))
}

// This ends, since an edge's widest wedge is never a fold.
fn uncovered(edge: Edge, first: Skin, behind: Map<(Edge, Skin), Skin>, is_hidden: [Bool]) -> Skin {
  var skin = first
  while is_hidden[skin] and behind.get((edge, skin)) is some(next) { skin = next }
  skin
}

// A corner with a roof or floor is the best sign of whose wall it is. It counts this many times, so
// that corners with other walls only decide when those with lids don't.
const lid_weight = 1000.0

// Two flat walls that lie against each other show opposite sides. Each shows the side on which it
// makes corners of its own, above all with a roof or floor. If neither has any, either way will do.
fn Wedges.hidden_skins(self, group: Mesh, behind: Map<(Edge, Skin), Skin>) -> List<Bool> {
  var alike = UnionFind.new()
  for wedge in @all {
    if wedge.is_hinge and wedge.bend is :straight { _ = alike.union(wedge.one, wedge.other) }
  }

  for fold in @folds {
    _ = alike.union(fold.one, fold.other)
    _ = alike.union(other_side(fold.one), other_side(fold.other))
  }

  sides = List.filled_by(2 * group.faces.size, skin => alike.find(skin))
  var votes = List.filled(sides.size, 0.0), is_folded = List.filled(sides.size, false)
  for fold in @folds { is_folded[sides[fold.one]] = true }
  for wedge in @all {
    if not wedge.is_inside() { continue }
    weight = if @joins_wall_to_lid(wedge) { lid_weight } else { 1.0 }
    for skin in wedge.skins() {
      if behind.has((wedge.edge, skin)) { continue }
      votes[sides[skin]] += weight * group.offset(wedge.edge.low, wedge.edge.high).length()
    }
  }

  List.filled_by(sides.size, skin => {
    (side, rival) = (sides[skin], sides[other_side(skin)])
    (is_folded[side] or is_folded[rival]) and (votes[side], side) < (votes[rival], rival)
  })
}
