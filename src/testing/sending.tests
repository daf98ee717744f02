// Sends models with `solids`, and holds every reply to the rules that must always hold.
import random { Rng }
import ../geometry { Coordinate, Length, Point, Triangle }
import ../session { Session }
import ./caller { Report, read_reply }
import ./houses { jogged, meter, on_the_map }
import ./jumble { each_rng, flipped_anyhow, shuffled }
import ./shapes { tri }

// A part that came back, with its vertices put back where they were drawn.
pub data Solid { report: Report, faces: List<Triangle> }

pub fn Solid.says(self, words: Str) -> Bool {
  words.words().all(word => @report.header.words().has(word))
}

pub fn Solid.own(self) -> [Triangle] { @faces[..@faces.size - @report.shared - @report.filled] }

pub fn Solid.shared(self) -> [Triangle] { @faces[@own().size..@faces.size - @report.filled] }

pub fn Solid.filled(self) -> [Triangle] { @faces[@faces.size - @report.filled..] }

// In square meters as seen from above, and negative if it looks down.
pub fn plan_area(one: Triangle) -> F64 {
  Triangle { a, b, c } = one
  F64((b.x - a.x) * (c.y - a.y) - (b.y - a.y) * (c.x - a.x)) / F64(2 * meter * meter)
}

// In cubic meters, and negative if it faces inward.
pub fn Solid.volume(self) -> F64 {
  @faces.sum(one => plan_area(one) * F64(one.a.z + one.b.z + one.c.z) / F64(3 * meter))
}

// Whether it's closed, faces outward and holds this many cubic meters.
pub fn Solid.holds(self, volume: Int) -> Bool {
  @says("closed holes=0 strays=0 crowded=0 twisted=0") and (@volume() - F64(volume)).abs() < 1e-6
}

pub fn Solid.is_box(self) -> Bool { @holds(480) and @says("vertices=8 faces=12") }

pub fn only(parts: [Solid]) -> Solid {
  expect parts.size == 1
  parts[0]
}

pub fn Solid.has_floor_of(self, area: F64) -> Bool {
  @filled().all(one => plan_area(one) < 0.0) and @filled().sum(plan_area) == -area
}

pub fn tri_line(corners: [Point]) -> Text {
  "tri " + corners.flat_map(p => [p.x, p.y, p.z]).map(n => "{Length.units(n).text()}").join(" ")
}

// In any order, with any of them flipped, and with or without the duplicates. Half of the time it's
// far away and at an angle, with each coordinate up to 2 mm out.
pub fn sent_anyhow(edit rng: Rng, given: [Triangle]) -> List<Solid> {
  var triangles = shuffled(edit rng, given)
  if rng.chance(0.5) {
    triangles = triangles.group_by(corner_set).values().map(same => same[0])
  }

  triangles = flipped_anyhow(edit rng, triangles)
  is_far = rng.chance(0.5)
  sent_moved(triangles, p => if is_far { jogged(edit rng, on_the_map(p)) } else { p })
}

// The test is run once for each of many ways.
pub fn sent_each_way(triangles: [Triangle]) -> List<Solid> {
  var rng = each_rng(20)
  sent_anyhow(edit rng, triangles)
}

pub fn sent(triangles: [Triangle]) -> List<Solid> { sent_moved(triangles, p => p) }

fn sent_moved(triangles: [Triangle], to: fn(Point) -> Point) -> List<Solid> {
  var conversation = Session(100_000), output = "", drawn = Map<Point, Point>()
  conversation.answer("weld 0.01 solids", edit output)
  for one in triangles {
    corners = one.corners().map(corner => to(corner))
    for i, corner in one.corners() { drawn[corners[i]] = corner }
    conversation.answer(tri_line(corners), edit output)
  }

  output.clear()
  conversation.answer("end", edit output)
  reply = read_reply(output, has_solids: true)
  parts = reply.reports.map(report => {
    points = report.vertices.map(vertex => drawn[vertex])
    faces = report.faces.map(f => tri(points[f[0] - 1], points[f[1] - 1], points[f[2] - 1]))
    Solid { report, faces }
  })

  kept = triangles.group_by(corner_set).values().map(same => same[0])
  expect_all_back(kept, parts)
  expect reply.last_line
    == "done triangles={triangles.size} faces={kept.size} collapsed=0"
      + " duplicates={triangles.size - kept.size} buildings={parts.size}"
      + " filled={parts.sum(one => one.report.filled)}"
  parts
}

pub fn corner_set(one: Triangle) -> List<(Coordinate, Coordinate, Coordinate)> {
  one.corners().map(p => (p.x, p.y, p.z)).sorted()
}

fn east_end(report: Report) -> Int {
  report.vertices.map(p => p.x).max() else panic("a part has vertices")
}

fn expect_all_back(kept: [Triangle], parts: [Solid]) {
  sharers = parts
    .flat_map(one => one.shared().map(face => (corner_set(face), one.report.group)))
    .group_by(pair => pair.0)
  expect sharers.all((_, pairs) => pairs.size == 2 and pairs[0] == pairs[1])
  own = parts.flat_map(one => one.own().map(corner_set))
  expect (own + sharers.keys()).sorted() == kept.map(corner_set).sorted()
  expect parts.map(one => (one.report.group, east_end(one.report))).is_sorted()

  as_sent = Set.of(kept)
  for at, one in parts {
    expect one.report.number == at + 1
    expect one.report.flipped == one.own().count(face => not as_sent.has(face))
    expect Set.of(one.faces.map(corner_set)).size == one.faces.size

    // This check is too slow for a large part.
    if one.faces.size <= 200 { one.report.expect_true_to_its_faces() }
  }
}
