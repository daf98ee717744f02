// Finds which side of each patch of a mesh is in the open air.
//
// The sides that plainly face one space are joined into a shell. If a shell is closed, its volume
// says whether that space is the air or a room. If not, rays are sent out from it.
import big { Integer }
import graph { UnionFind }
import vectors { Vec3 }
import ../book { Page, back, front, opening_after }
import ../face { Edge, Face, rim_of }
import ../geometry { Triangle }
import ../mesh { Mesh }
import ./rays { Facet, Obstacles, Ray }

// Faces that have been turned to agree with each other.
pub type Patch { faces: List<Face>, rim: Map<Edge, Int>, volume: Integer }

pub fn Patch.new(building: Mesh, take faces: List<Face>) -> Patch {
  var volume = Integer.from_int(0)
  for each in faces { volume = volume.add(volume_below(building.triangle(each))) }
  Patch { rim: rim_of(faces), volume, faces }
}

pub type Facing = outward | inward | unknown

pub fn facings(building: Mesh, patches: [Patch]) -> List<Facing> {
  shells = Shells(building, patches)

  // A closed shell's volume is positive if it faces the air around a solid, negative if it faces a
  // room, and 0 around a sheet that encloses nothing.
  var is_outside = List.filled_by(
    shells.volumes.size,
    shell => not shells.unclosed.has(shell) and shells.volumes[shell].sign() > 0,
  )
  if not shells.unclosed.is_empty() { look_outside(building, patches, shells, edit is_outside) }

  List.filled_by(patches.size, at => {
    sign = Int(is_outside[shells.of[front(at)]]) - Int(is_outside[shells.of[back(at)]])
    if sign > 0 { Facing.outward } else if sign < 0 { Facing.inward } else { Facing.unknown }
  })
}

// A shell goes by the number of one of its skins.
type Shell = Size

// `of` has each skin's shell. One that's unclosed ends where it isn't clear which skin comes next.
type Shells { of: List<Shell>, volumes: List<Integer>, unclosed: Set<Shell> }

fn Shells.new(building: Mesh, patches: [Patch]) -> Shells {
  var joined = UnionFind.new(), books = Map<Edge, List<Page>>()
  for at, patch in patches {
    // The air gets from the front to the back around an open edge, or along a twist.
    if patch.rim.any((edge, surplus) => is_exposed(building.edges[edge].count, surplus)) {
      _ = joined.union(front(at), back(at))
    } else {
      add_pages(edit books, building, patch, at)
    }
  }

  for _, pages in books { join_pages(edit joined, pages) }

  of = List.filled_by(2 * patches.size, skin => joined.find(skin))
  var volumes = List.filled(of.size, Integer.from_int(0)), unclosed = Set<Shell>()
  for at, patch in patches {
    (ahead, behind) = (of[front(at)], of[back(at)])
    volumes[ahead] = volumes[ahead].add(patch.volume)
    volumes[behind] = volumes[behind].sub(patch.volume)
  }

  for _, pages in books { unclosed.extend(shells_ending_at(pages, of)) }
  Shells { of, volumes, unclosed }
}

// Whether an edge of a patch's rim has one or two faces, and they're all the patch's own.
fn is_exposed(face_count: Int, surplus: Int) -> Bool {
  face_count <= 2 and surplus.abs() == face_count
}

// Away from its rim, a patch only touches the others, and may even cut through them.
fn add_pages(edit books: Map<Edge, List<Page>>, building: Mesh, patch: Patch, at: Size) {
  for each in patch.faces {
    for side in each.sides() {
      if not patch.rim.has(side.edge()) { continue }
      books.get_or_insert(side.edge(), []).push(Page(building, each, side.edge(), at))
    }
  }
}

// Joins the skins that face each other, unless the order of their pages is in doubt. Walls that lie
// against each other may be in either order, and a wrong guess would let the air into a room.
fn join_pages(edit joined: UnionFind, given: [Page]) {
  pages = given.sorted_by(page => page.angle)
  blur = pages.map(page => page.blur).max() else panic("a book has a page")
  is_apart = List.filled_by(pages.size, i => opening_after(pages, i) > 2.0 * blur)
  for i, page in pages {
    if [i - 1, i, i + 1].all(gap => is_apart[gap.floor_mod(pages.size)]) {
      _ = joined.union(page.ahead, pages[(i + 1) % pages.size].behind)
    }
  }
}

// A shell that goes on across an edge has as many skins there that look ahead as behind.
fn shells_ending_at(pages: [Page], shell_of: [Shell]) -> List<Shell> {
  var balance = Map<Shell, Int>()
  for page in pages {
    balance.get_or_insert(shell_of[page.ahead], 0) += 1
    balance.get_or_insert(shell_of[page.behind], 0) -= 1
  }

  balance.filter((_, surplus) => surplus != 0).keys()
}

// Marks the unclosed shells from which a ray gets away. None can from a room.
fn look_outside(building: Mesh, patches: [Patch], shells: Shells, edit is_outside: [Bool]) {
  var walls = List<Facet>(), doubtful = List<Size>()
  for at, patch in patches {
    sides = [shells.of[front(at)], shells.of[back(at)]]
    if sides[0] == sides[1] { continue }
    for each in patch.faces { walls.push(facet_of(building, each)) }
    if not sides.any(shell => is_outside[shell]) { doubtful.push(at) }
  }

  if doubtful.is_empty() { return }
  var obstacles = Obstacles(walls)
  for at in doubtful {
    faces = broad_faces(building, patches[at])
    for (skin, way) in [(front(at), 1.0), (back(at), -1.0)] {
      shell = shells.of[skin]
      if is_outside[shell] or not shells.unclosed.has(shell) { continue }
      is_outside[shell] =
        faces.any(facet => rays_from(facet, way).any(ray => not obstacles.stop(ray)))
    }
  }
}

fn facet_of(building: Mesh, given: Face) -> Facet {
  [building.offset(0, given.a), building.offset(0, given.b), building.offset(0, given.c)]
}

// A face counts as a sliver if its patch has one that's this many times as broad.
const sliver_ratio = 10.0

// This leaves out a patch's slivers, whose fronts may look any way.
fn broad_faces(building: Mesh, patch: Patch) -> List<Facet> {
  faces = patch.faces.map(each => facet_of(building, each))
  broadest = faces.map(breadth).max() else panic("a patch has a face")
  faces.filter(facet => breadth(facet) > broadest / sliver_ratio)
}

// A triangle's height above its longest side.
fn breadth(facet: Facet) -> F64 {
  [a, b, c] = facet
  (b - a).cross(c - a).length() / max((b - a).length(), max((c - b).length(), (a - c).length()))
}

// A ray starts this part of a face's breadth off it, so that neither the face nor a second copy of
// its wall is in the way.
const ray_head_start = 1e-5

// A ray that rises this many times as far as it runs can clear a neighbor across a narrow alley.
const steep_climb = 20.0

// Straight out from a face's front (1) or back (-1), and steeply up and down.
fn rays_from(facet: Facet, way: F64) -> List<Ray> {
  [a, b, c] = facet
  out = (b - a).cross(c - a).normalize_or_zero().scale(way)
  from = (a + b + c).scale(1.0 / 3.0) + out.scale(breadth(facet) * ray_head_start)
  climbs = [0.0, steep_climb, -steep_climb]
  climbs.map(climb => Ray { from, direction: Vec3 { ..out, z: out.z + climb } })
}

// Six times the signed volume between a triangle and the plane z = 0. It may not fit in an i128.
fn volume_below(triangle: Triangle) -> Integer {
  Triangle { a, b, c } = triangle
  shadow = product(b.x - a.x, c.y - a.y).sub(product(b.y - a.y, c.x - a.x))
  shadow.mul_int(a.z + b.z + c.z)
}

fn product(a: Int, b: Int) -> Integer { Integer.from_int(a).mul_int(b) }
