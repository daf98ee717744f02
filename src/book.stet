// The faces on an edge stand around it like the pages of a book.
import math { pi, tau }
import vectors { Vec3 }
import ./face { Edge, Face, FaceIndex, VertexIndex }
import ./measures { Slack, normal }
import ./mesh { Mesh }

// A skin is one side of a surface, which may be a single face or a patch of them.
pub type Skin = Size

pub fn front(surface: Size) -> Skin { 2 * surface }

pub fn back(surface: Size) -> Skin { 2 * surface + 1 }

pub fn face_of(skin: Skin) -> FaceIndex { FaceIndex(skin / 2) }

pub fn other_side(skin: Skin) -> Skin { skin ^ 1 }

// The way that one side of a face looks. It's twice as long as the face's area.
pub fn skin_normal(building: Mesh, skin: Skin) -> Vec3<F64> {
  ahead = normal(building, building.faces[face_of(skin)])
  if skin == front(face_of(skin)) { ahead } else { ahead.scale(-1.0) }
}

// The faces on each edge that has three or more.
pub fn crowded_books(building: Mesh) -> Map<Edge, List<FaceIndex>> {
  var books = Map<Edge, List<FaceIndex>>()
  for edge, on in building.edges {
    if on.count > 2 { books[edge] = [] }
  }

  for at, each in building.faces {
    for side in each.sides() {
      if edit books.get(side.edge()) is some(faces) { faces.push(FaceIndex(at)) }
    }
  }

  books
}

// `ahead` is the skin that faces the way in which the angle grows, and the angle may be out by as
// much as `blur`.
pub data Page { angle: F64, blur: F64, ahead: Skin, behind: Skin }

// How far a corner may be out of place, as a part of its face's size.
const looseness = 0.01

pub fn Page.new(building: Mesh, given: Face, edge: Edge, surface: Size) -> Page {
  sides = given.sides()
  i = sides.find_where(side => side.edge() == edge) else panic("the face is on the edge")
  (angle, blur) = angle_around(building, edge, sides[(i + 1) % 3].to)
  if sides[i].from == edge.low {
    Page { angle, blur, ahead: front(surface), behind: back(surface) }
  } else {
    Page { angle, blur, ahead: back(surface), behind: front(surface) }
  }
}

// The same page, if its corners are known to be out by at most this part of its edge's length.
fn Page.sharpened(self, known_looseness: F64) -> Page {
  Page { ..self, blur: @blur * min(known_looseness / looseness, 1.0) }
}

// The angle from a page to the next, among pages that are sorted by their angles.
pub fn opening_after(pages: [Page], i: Int) -> F64 {
  next_angle = if i + 1 < pages.size { pages[i + 1].angle } else { pages[0].angle + tau }
  next_angle - pages[i].angle
}

// The angle of a vertex around an edge, counterclockwise as seen from the edge's high end, and how
// far it may be out. If the three make a sliver, it could be anything.
fn angle_around(building: Mesh, edge: Edge, vertex: VertexIndex) -> (F64, F64) {
  (axis, arm) = (building.offset(edge.low, edge.high), building.offset(edge.low, vertex))
  is_upright = axis.x == 0.0 and axis.y == 0.0
  across = Vec3 { x: if is_upright { 1.0 } else { -axis.y }, y: axis.x, z: 0.0 }
  angle = arm.dot(axis.cross(across)).atan2(arm.dot(across) * axis.length())
  distance = arm.cross(axis).length() / axis.length()
  (angle, looseness * (axis.length() + arm.length()) / distance)
}

// Two degrees, for models that were rounded more coarsely than their tolerance.
pub const least_blur = pi / 90.0

// A face with more blur than this is a sliver, which may look any way.
const most_blur = pi / 5.0

// These faces in their order around an edge.
pub fn pages_on(group: Mesh, edge: Edge, faces: [FaceIndex], slack: Slack) -> List<Page> {
  length = group.offset(edge.low, edge.high).length()
  var pages = faces.map(at => Page(group, group.faces[at], edge, at).sharpened(slack / length))
  pages.sort_by(page => page.angle)
  pages
}

// Whether the order of these pages is in doubt.
pub fn has_sliver(pages: [Page]) -> Bool { pages.any(page => page.blur > most_blur) }

// How far the angle from a page to the next may be out.
pub fn blur_after(pages: [Page], i: Int) -> F64 {
  least_blur + pages[i].blur + pages[(i + 1) % pages.size].blur
}

pub fn lies_against_next(pages: [Page], i: Int) -> Bool {
  opening_after(pages, i) <= blur_after(pages, i)
}
