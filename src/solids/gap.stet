// The shape of a gap in a house, and the faces that would cover it.
import vectors { Axis, Vec3 }
import ../face { Face, Side, VertexIndex }
import ../holes { Hole, trace_holes }
import ../measures { Slack }
import ../mesh { Mesh }
import ./cover { Spot, Stretch }

// `rim` runs as a face would that fills it, and `normal` is twice as long as that face's area. An
// island, such as a courtyard, stays uncovered.
pub data Gap { rim: Hole, normal: Vec3<F64>, slack: Slack, islands: List<Hole> = [] }

pub fn Gap.new(house: Mesh, take rim: Hole, slack: Slack) -> Gap {
  var normal = Vec3<F64>.zero()
  for side in sides_of(rim) {
    normal += house.offset(rim[0], side.from).cross(house.offset(side.from, side.to))
  }

  Gap { rim, normal, slack }
}

// Each loop of a mesh's open edges, as a gap with no islands.
pub fn loops_in(house: Mesh, slack: Slack) -> List<Gap> {
  var sides = List<Side>()
  for edge, on in house.edges {
    if on.count == 1 { sides.push(house.faces[on.first].side_on(edge).reversed()) }
  }

  trace_holes(sides).holes.map(rim => Gap(house, rim, slack))
}

pub fn Gap.sides(self) -> List<Side> { sides_of(@rim) + @islands.flat_map(sides_of) }

fn sides_of(ring: Hole) -> List<Side> {
  List.filled_by(ring.size, i => Side { from: ring[i], to: ring[(i + 1) % ring.size] })
}

// The time to cover a gap grows with the square of its edges.
const max_edges = 2000

pub fn Gap.filling(self, house: Mesh) -> List<Face>? {
  sides = @sides()
  if sides.size > max_edges { return none }
  if sides.size == 3 { return fan(@rim, 0) }

  if @is_level_with(house, sides.map(side => side.from)) {
    if @covered(house, sides, @view()) is some(faces) { return faces }
  } else if not sides.any(side => @is_upright(house.offset(side.from, side.to))) {
    if @covered(house, sides, from_above) is some(faces) { return faces }
  }

  if @islands.is_empty() { fan(@rim, try @crack_end(house)) } else { none }
}

// Whether another loop runs the other way inside this one, in its plane or as seen from above.
pub fn Gap.surrounds(self, house: Mesh, inner: Gap) -> Bool {
  view = @view()
  if @normal.component(view) * inner.normal.component(view) >= 0.0 { return false }
  are_lids = view == from_above and inner.view() == from_above
  if not are_lids and not @is_level_with(house, inner.rim) { return false }

  // A rim that's too long to fill would be too slow to try against each of many courtyards.
  @rim.size > max_edges
    or cover.surrounds(
      sides_of(@rim).map(side => @stretch(house, side, view)),
      @stretch(house, Side { from: inner.rim[0], to: inner.rim[1] }, view),
    )
}

const from_above: Axis = 2

// A gap is seen from above unless it's almost upright, which this takes as within about 14 degrees.
const favor_for_above = 4.0

// The axis to look along.
fn Gap.view(self) -> Axis {
  Vec3 { ..@normal, z: favor_for_above * @normal.z }.dominant_axis()
}

// The tolerance may be finer than the model's rounding, or as coarse as the gap itself. So whatever
// the slack, a gap is flat if it's this many times as wide as it's thick.
const always_flat_ratio = 1000.0

// And it's never flat unless it's this many times as wide.
const least_flat_ratio = 10.0

// Whether the vertices are in one plane that looks the way that the gap does.
fn Gap.is_level_with(self, house: Mesh, vertices: [VertexIndex]) -> Bool {
  (ahead, size) = (@normal.normalize_or_zero(), @normal.length().sqrt())
  var low = 0.0, high = 0.0
  for vertex in vertices {
    height = house.offset(@rim[0], vertex).dot(ahead)
    (low, high) = (min(low, height), max(high, height))
  }

  high - low <= (2.0 * @slack).clamp(size / always_flat_ratio, size / least_flat_ratio)
}

// An upright edge rises at least this many times as far as it runs. Otherwise a coarse tolerance
// would make any short edge upright, even a level one.
const least_upright_slope = 10.0

// As seen from above, a gap meets itself at such an edge.
fn Gap.is_upright(self, step: Vec3<F64>) -> Bool {
  step.xy().length() <= min(@slack, step.z.abs() / least_upright_slope)
}

fn Gap.covered(self, house: Mesh, sides: [Side], view: Axis) -> List<Face>? {
  cover.cover(sides.map(side => @stretch(house, side, view)), edge => house.edges.has(edge))
}

fn Gap.stretch(self, house: Mesh, side: Side, view: Axis) -> Stretch {
  Stretch { from: @spot(house, side.from, view), to: @spot(house, side.to, view) }
}

// Where a vertex is as seen along an axis, from the end at which the rim runs counterclockwise.
fn Gap.spot(self, house: Mesh, vertex: VertexIndex, view: Axis) -> Spot {
  point = house.vertices.key_at(vertex)
  (x, y) = [(point.y, point.z), (point.z, point.x), (point.x, point.y)][view]
  if @normal.component(view) > 0.0 { Spot { vertex, x, y } } else { Spot { vertex, x: y, y: x } }
}

// A crack is at least this many times as long as it's wide. Otherwise a coarse tolerance would make
// any small gap a crack.
const least_crack_ratio = 100.0

// A crack's vertices are in a line, as at a T-junction. This is the place in the rim of one end.
pub fn Gap.crack_end(self, house: Mesh) -> Size? {
  at = try @rim.find_max_by(vertex => house.offset(@rim[0], vertex).length())
  arms = @rim.map(vertex => house.offset(@rim[at], vertex))
  line = try arms.max_by(arm => arm.length())
  width = min(@slack, line.length() / least_crack_ratio)
  if arms.all(arm => arm.cross(line).length() <= width * line.length()) { at } else { none }
}

pub fn is_sliver(house: Mesh, given: Face, slack: Slack) -> Bool {
  Gap(house, [given.a, given.b, given.c], slack).crack_end(house) is not none
}

fn fan(ring: Hole, from: Size) -> List<Face> {
  List.filled_by(ring.size - 2, i => {
    Face { a: ring[from], b: ring[(from + i + 1) % ring.size], c: ring[(from + i + 2) % ring.size] }
  })
}
