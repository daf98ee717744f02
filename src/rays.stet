// Whether a ray gets away, or is stopped by one of many triangles.
import vectors { Vec3 }

pub type Corners = [Vec3<F64>; 3]

pub data Ray { from: Vec3<F64>, direction: Vec3<F64> }

type Bounds { low: Vec3<F64>, high: Vec3<F64> }

// A tree of boxes, so that a ray only has to try the triangles that are near its way.
pub type Obstacles { bounds: Bounds, triangles: List<Corners> = [], halves: List<Obstacles> = [] }

const leaf_size = 8

pub fn Obstacles.new(edit triangles: [Corners]) -> Obstacles {
  require not triangles.is_empty()

  var bounds = Bounds { low: triangles[0][0], high: triangles[0][0] }
  for [a, b, c] in triangles {
    bounds.low = bounds.low.min(a).min(b).min(c)
    bounds.high = bounds.high.max(a).max(b).max(c)
  }

  if triangles.size <= leaf_size { return Obstacles { bounds, triangles: copy triangles } }

  axis = (bounds.high - bounds.low).dominant_axis()
  triangles.sort_by(([a, b, c]) => (a + b + c).component(axis))
  middle = triangles.size / 2
  Obstacles {
    bounds,
    halves: [Obstacles(edit triangles[..middle]), Obstacles(edit triangles[middle..])],
  }
}

pub fn Obstacles.stop(self, ray: Ray) -> Bool {
  ray.enters(@bounds)
    and (@triangles.any(corners => ray.hits(corners)) or @halves.any(half => half.stop(ray)))
}

// The box is taken to be a little larger, so that a ray along one of its sides is inside it.
fn Ray.enters(self, bounds: Bounds) -> Bool {
  padding = Vec3 { x: 1.0, y: 1.0, z: 1.0 }
  one = (bounds.low - padding - @from).over(@direction)
  other = (bounds.high + padding - @from).over(@direction)
  (near, far) = (one.min(other), one.max(other))
  max(max(near.x, near.y), max(near.z, 0.0)) <= min(min(far.x, far.y), far.z)
}

// Rounding mustn't let a ray slip between two triangles, so a near miss is a hit.
const margin = 1e-9

// It hits if its direction is a mix of those to the three corners.
fn Ray.hits(self, corners: Corners) -> Bool {
  (a, b, c) = (corners[0] - @from, corners[1] - @from, corners[2] - @from)
  toward = if a.cross(b).dot(c) > 0.0 { @direction } else { @direction.scale(-1.0) }
  shares = [b.cross(c).dot(toward), c.cross(a).dot(toward), a.cross(b).dot(toward)]
  total = shares[0] + shares[1] + shares[2]
  total > 0.0 and shares.all(share => share >= -margin * total)
}
