// Finds which side of each patch of a mesh is in the open air.
import big { Integer }
import graph { UnionFind }
import vectors { Vec3 }
import ./face { Edge, Face, VertexIndex }
import ./geometry { Triangle }
import ./mesh { Mesh }

// Faces that have been turned to agree with each other.
pub type Patch { faces: List<Face>, rim: List<Edge>, volume: Integer }

pub fn Patch.new(building: Mesh, take faces: List<Face>) -> Patch {
  var volume = Integer.from_int(0)
  for each in faces { volume = volume.add(volume_below(building.triangle(each))) }
  Patch { rim: rim_of(faces), volume, faces }
}

pub type Facing = outward | inward | unknown

pub fn facings(building: Mesh, patches: [Patch]) -> List<Facing> {
  is_outside = outer_skins(building, patches)
  List.filled_by(patches.size, at => {
    // A patch that's a solid by itself needs no others, which may even cut through it.
    sign = if patches[at].rim.is_empty() {
      patches[at].volume.sign()
    } else {
      Int(is_outside[front(at)]) - Int(is_outside[back(at)])
    }

    if sign > 0 { Facing.outward } else if sign < 0 { Facing.inward } else { Facing.unknown }
  })
}

// A skin is one side of a patch.
type Skin = Size

fn front(patch: Size) -> Skin { 2 * patch }

fn back(patch: Size) -> Skin { 2 * patch + 1 }

// The skins that face one space make a closed shell. Its volume is positive if that space is the
// air around a solid, negative if it's a room, and 0 around a sheet that encloses nothing.
fn outer_skins(building: Mesh, patches: [Patch]) -> List<Bool> {
  var shells = join_skins(building, patches)
  var enclosed = List.filled(2 * patches.size, Integer.from_int(0))
  for at, patch in patches {
    (ahead, behind) = (shells.find(front(at)), shells.find(back(at)))
    enclosed[ahead] = enclosed[ahead].add(patch.volume)
    enclosed[behind] = enclosed[behind].sub(patch.volume)
  }

  List.filled_by(enclosed.size, skin => enclosed[shells.find(skin)].sign() > 0)
}

// One of the faces that stand around a crowded edge like the pages of a book. `ahead` is the skin
// that faces the way in which the angle grows.
data Page { angle: F64, ahead: Skin, behind: Skin }

// Joins the skins that face the same space.
fn join_skins(building: Mesh, patches: [Patch]) -> UnionFind {
  var shells = UnionFind.new(), books = Map<Edge, List<Page>>()
  for at, patch in patches {
    for edge in patch.rim {
      // The air gets from the front to the back around an open edge, or along a twist.
      if building.edges[edge].count <= 2 { _ = shells.union(front(at), back(at)) }
    }

    for each in patch.faces {
      for i, side in each.sides() {
        if building.edges[side.edge()].count <= 2 { continue }
        angle = angle_around(building, side.edge(), each.sides()[(i + 1) % 3].to)
        (ahead, behind) = if side.from < side.to {
          (front(at), back(at))
        } else {
          (back(at), front(at))
        }

        books.get_or_insert(side.edge(), []).push(Page { angle, ahead, behind })
      }
    }
  }

  for _, book in books {
    pages = book.sorted_by(page => page.angle)
    for i, page in pages {
      _ = shells.union(page.ahead, pages[(i + 1) % pages.size].behind)
    }
  }

  shells
}

// The angle of a vertex around an edge, counterclockwise as seen from the edge's high end.
fn angle_around(building: Mesh, edge: Edge, vertex: VertexIndex) -> F64 {
  (axis, arm) = (building.offset(edge.low, edge.high), building.offset(edge.low, vertex))
  is_upright = axis.x == 0.0 and axis.y == 0.0
  across = Vec3 { x: if is_upright { 1.0 } else { -axis.y }, y: axis.x, z: 0.0 }
  arm.dot(axis.cross(across)).atan2(arm.dot(across) * axis.length())
}

// The edges that a patch runs along more often in one direction than in the other.
fn rim_of(faces: [Face]) -> List<Edge> {
  var unbalanced = Map<Edge, Int>()
  for each in faces {
    for side in each.sides() {
      edit balance = unbalanced.get_or_insert(side.edge(), 0)
      balance += if side.from < side.to { 1 } else { -1 }
      if balance == 0 { unbalanced.swap_remove(side.edge()) }
    }
  }

  unbalanced.keys()
}

// Six times the signed volume between a triangle and the plane z = 0. It may not fit in an i128.
fn volume_below(triangle: Triangle) -> Integer {
  Triangle { a, b, c } = triangle
  shadow = product(b.x - a.x, c.y - a.y).sub(product(b.y - a.y, c.x - a.x))
  shadow.mul_int(a.z + b.z + c.z)
}

fn product(a: Int, b: Int) -> Integer { Integer.from_int(a).mul_int(b) }
