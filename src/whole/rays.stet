// Whether a ray gets away, or is stopped by one of many triangles.
import vectors { Vec3 }

// A triangle's three corners, as floats.
pub type Facet = [Vec3<F64>; 3]

pub data Ray { from: Vec3<F64>, direction: Vec3<F64> }

type Bounds { low: Vec3<F64>, high: Vec3<F64> }

pub type Obstacles { tree: Tree, tries_left: Int }

// A block of houses needs a small part of this. Without a limit, thousands of triangles that
// overlap would have each ray try most of them.
const tries_per_triangle = 1000

pub fn Obstacles.new(take triangles: List<Facet>) -> Obstacles {
  require not triangles.is_empty()

  Obstacles { tries_left: tries_per_triangle * triangles.size, tree: Tree(edit triangles) }
}

// Once the tries are used up, every ray counts as stopped.
pub fn Obstacles.stop(edit self, ray: Ray) -> Bool {
  @tries_left <= 0 or @tree.stops(ray, edit @tries_left)
}

// Boxes within boxes, so that a ray only has to try the triangles that are near its way.
type Tree { bounds: Bounds, triangles: List<Facet> = [], halves: List<Tree> = [] }

const leaf_size = 8

fn Tree.new(edit triangles: [Facet]) -> Tree {
  claim terminates

  var bounds = Bounds { low: triangles[0][0], high: triangles[0][0] }
  for [a, b, c] in triangles {
    bounds.low = bounds.low.min(a).min(b).min(c)
    bounds.high = bounds.high.max(a).max(b).max(c)
  }

  if triangles.size <= leaf_size { return Tree { bounds, triangles: copy triangles } }

  axis = (bounds.high - bounds.low).dominant_axis()
  triangles.sort_by(([a, b, c]) => (a + b + c).component(axis))
  middle = triangles.size / 2

  // allow(deep-input): Each level halves the triangles.
  Tree { bounds, halves: [Tree(edit triangles[..middle]), Tree(edit triangles[middle..])] }
}

fn Tree.stops(self, ray: Ray, edit tries_left: Int) -> Bool {
  tries_left -= 1
  if not ray.enters(@bounds) { return false }

  tries_left -= @triangles.size
  @triangles.any(facet => ray.hits(facet)) or @halves.any(half => half.stops(ray, edit tries_left))
}

// The box is taken to be a little larger, so that a ray along one of its sides is inside it.
fn Ray.enters(self, bounds: Bounds) -> Bool {
  padding = Vec3 { x: 1.0, y: 1.0, z: 1.0 }
  one = (bounds.low - padding - @from).over(@direction)
  other = (bounds.high + padding - @from).over(@direction)
  (near, far) = (one.min(other), one.max(other))
  max(max(near.x, near.y), max(near.z, 0.0)) <= min(min(far.x, far.y), far.z)
}

// Rounding mustn't let a ray slip between two triangles, so a near miss is a hit.
const margin = 1e-9

// It hits if its direction is a mix of those to the three corners.
fn Ray.hits(self, facet: Facet) -> Bool {
  (a, b, c) = (facet[0] - @from, facet[1] - @from, facet[2] - @from)
  toward = if a.cross(b).dot(c) > 0.0 { @direction } else { @direction.scale(-1.0) }
  shares = [b.cross(c).dot(toward), c.cross(a).dot(toward), a.cross(b).dot(toward)]
  total = shares[0] + shares[1] + shares[2]
  total > 0.0 and shares.all(share => share >= -margin * total)
}
