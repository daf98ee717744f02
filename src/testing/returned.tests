// What a test can ask of a building or a part that came back.
import ../geometry { Point, Triangle }
import ./caller { Report, Ring }
import ./houses { meter }
import ./shapes { normalized, tri }

// Its vertices are put back where they were drawn, however they were moved to be sent.
pub data Returned { report: Report, vertices: List<Point>, faces: List<Triangle> }

pub fn Returned.new(take report: Report, drawn_at: Map<Point, Point>) -> Returned {
  vertices = report.vertices.map(vertex => drawn_at[vertex])
  faces = report.faces.map(f => tri(vertices[f[0] - 1], vertices[f[1] - 1], vertices[f[2] - 1]))
  Returned { report, vertices, faces }
}

fn Returned.placed(self, rings: [Ring]) -> List<List<Point>> {
  rings.map(ring => ring.map(number => @vertices[number - 1]))
}

pub fn Returned.holes(self) -> List<List<Point>> { @placed(@report.holes) }

pub fn Returned.strays(self) -> List<List<Point>> { @placed(@report.strays) }

pub fn Returned.twisted(self) -> List<List<Point>> { @placed(@report.twisted) }

pub fn Returned.expect_openings(self, holes: [List<Point>], strays: [List<Point>]) {
  expect normalized(@holes()) == normalized(holes)
  expect normalized(@strays()) == normalized(strays)
}

// How many of these came back turned over, or not at all.
pub fn Returned.inward_count(self, outward: [Triangle]) -> Int {
  outward.count(one => not @faces.has(one))
}

// Whether its first line has all of these words.
pub fn Returned.says(self, words: Str) -> Bool {
  words.words().all(word => @report.header.words().has(word))
}

pub fn Returned.own(self) -> [Triangle] { @faces[..@faces.size - @report.shared - @report.filled] }

pub fn Returned.shared(self) -> [Triangle] { @faces[@own().size..@faces.size - @report.filled] }

pub fn Returned.filled(self) -> [Triangle] { @faces[@faces.size - @report.filled..] }

// In square meters as seen from above, and negative if it looks down.
pub fn plan_area(one: Triangle) -> F64 {
  Triangle { a, b, c } = one
  F64((b.x - a.x) * (c.y - a.y) - (b.y - a.y) * (c.x - a.x)) / F64(2 * meter * meter)
}

// In cubic meters, and negative if it faces inward.
pub fn Returned.volume(self) -> F64 {
  @faces.sum(one => plan_area(one) * F64(one.a.z + one.b.z + one.c.z) / F64(3 * meter))
}

// Whether it's closed, faces outward and holds this many cubic meters.
pub fn Returned.holds(self, volume: Int) -> Bool {
  @says("closed holes=0 strays=0 crowded=0 twisted=0") and (@volume() - F64(volume)).abs() < 1e-6
}

pub fn Returned.is_box(self) -> Bool { @holds(480) and @says("vertices=8 faces=12") }

pub fn only(parts: [Returned]) -> Returned {
  expect parts.size == 1
  parts[0]
}

pub fn Returned.has_floor_of(self, area: F64) -> Bool {
  @filled().all(one => plan_area(one) < 0.0) and @filled().sum(plan_area) == -area
}
