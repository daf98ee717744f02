// Which way a mesh's faces and edges look, and what counts as a wall.
//
// These are floats, and only guide choices. Whatever has to be exact is in geometry.stet.
import vectors { Vec3 }
import ./face { Edge, Face, FaceIndex }
import ./mesh { Mesh }

// The way that a face's front looks. It's twice as long as the face's area.
pub fn normal(building: Mesh, given: Face) -> Vec3<F64> {
  building.offset(given.a, given.b).cross(building.offset(given.a, given.c))
}

// The way that a face runs out from one of its edges, at a right angle. It's 0 if it has no area.
pub fn leaf(building: Mesh, given: Face, edge: Edge) -> Vec3<F64> {
  side = given.side_on(edge)
  normal(building, given).cross(building.offset(side.from, side.to))
}

// The sine of 5 degrees.
const max_lean = 0.087

// It's positive unless the face is upright. It grows with the face's area, so that a sliver, which
// may look any way, counts for nothing in a sum.
pub fn tilt(building: Mesh, given: Face) -> F64 {
  ahead = normal(building, given)
  ahead.z.abs() - max_lean * ahead.length()
}

// A wall is an upright face. Any other is a lid, such as a roof or a floor.
pub fn is_wall(building: Mesh, at: Size) -> Bool { tilt(building, building.faces[at]) <= 0.0 }

// Whether a step goes farther up or down than along.
pub fn is_steep(step: Vec3<F64>) -> Bool { step.z.abs() > step.x.hypot(step.y) }

// Whether a face is a wall that rises from this edge.
pub fn is_foot(building: Mesh, at: FaceIndex, edge: Edge) -> Bool {
  not is_steep(building.offset(edge.low, edge.high))
    and leaf(building, building.faces[at], edge).z > 0.0
    and is_wall(building, at)
}
