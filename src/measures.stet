// Which way a mesh's faces and edges look, and what counts as a wall.
//
// These are floats, and only guide choices. Whatever has to be exact is in geometry.stet.
import vectors { Vec3 }
import ./face { Edge, Face, FaceIndex }
import ./geometry { Distance }
import ./mesh { Mesh }

// How far a vertex may be from its true place, in millionths. The corners of a flat wall or a level
// floor only almost meet, so the code for solids allows this much when it asks whether vertices are
// in a plane, in a line or equally high, and how sure an angle is.
pub type Slack = F64

// Even with no tolerance, the model's coordinates were rounded to millionths.
pub fn slack_for(tolerance: Distance) -> Slack { F64(tolerance + 2) }

// The way that a face's front looks. It's twice as long as the face's area.
pub fn normal(building: Mesh, given: Face) -> Vec3<F64> {
  building.offset(given.a, given.b).cross(building.offset(given.a, given.c))
}

// The way that a face runs out from one of its edges, at a right angle. It's 0 if it has no area.
pub fn leaf(building: Mesh, given: Face, edge: Edge) -> Vec3<F64> {
  side = given.side_on(edge)
  normal(building, given).cross(building.offset(side.from, side.to))
}

// The sine of 5 degrees.
const max_lean = 0.087

// It's positive unless the face is upright. It grows with the face's area, so that a sliver, which
// may look any way, counts for nothing in a sum.
pub fn tilt(building: Mesh, given: Face) -> F64 {
  ahead = normal(building, given)
  ahead.z.abs() - max_lean * ahead.length()
}

// A wall is an upright face. Any other is a lid, such as a roof or a floor.
pub fn is_wall(building: Mesh, at: Size) -> Bool { tilt(building, building.faces[at]) <= 0.0 }

// Whether a step goes farther up or down than along.
pub fn is_steep(step: Vec3<F64>) -> Bool { step.z.abs() > step.x.hypot(step.y) }

// Whether a face is a wall that rises from this edge.
pub fn is_foot(building: Mesh, at: FaceIndex, edge: Edge) -> Bool {
  not is_steep(building.offset(edge.low, edge.high))
    and leaf(building, building.faces[at], edge).z > 0.0
    and is_wall(building, at)
}
