// Sends lines or models to a session, and holds each model's reply to the rules that must always
// hold.
import random { Rng }
import ../command { Mode }
import ../geometry { Point, Triangle }
import ../session { Session }
import ./caller { Reply, Report, read_reply }
import ./houses { on_the_map }
import ./jumble { each_rng, flipped_anyhow, shuffled }
import ./returned { Returned }
import ./shapes { at, corner_set, moved }

pub fn spelled(millionths: Int) -> Text {
  (whole, fraction) = (millionths.abs() / 1_000_000, millionths.abs() % 1_000_000)
  "{if millionths < 0 { "-" } else { "" }}{whole}.{fraction.zero_pad(6)}"
}

pub fn tri_line(triangle: Triangle) -> Text {
  "tri " + triangle.corners().flat_map(p => [p.x, p.y, p.z]).map(spelled).join(" ")
}

// All that's sent back for these lines, up to the end of the stream.
pub fn replies_to(lines: [Str]) -> List<Text> {
  var conversation = Session(100), output = ""
  for line in lines {
    if not conversation.is_over { conversation.answer(line, edit output) }
  }

  output.lines().map(line => copy line)
}

// The reply to the `end` of a stream of these triangles, with a tolerance of 0.01.
pub fn reply_to_end(tri_lines: [Text], mode: Mode) -> Reply {
  var conversation = Session(100_000), output = ""
  conversation.answer(if mode is :solids { "weld 0.01 solids" } else { "weld 0.01" }, edit output)
  for line in tri_lines { conversation.answer(line, edit output) }
  output.clear()
  conversation.answer("end", edit output)
  read_reply(output, has_solids: mode is :solids)
}

// Sends them just as they are.
pub fn sent(triangles: [Triangle], mode: Mode = :solids) -> List<Returned> {
  sent_moved(triangles, mode, p => p)
}

// Sends them with solids, in any order, with any flipped, and with or without the duplicates.
pub fn sent_anyhow(edit rng: Rng, given: [Triangle]) -> List<Returned> {
  var triangles = shuffled(edit rng, given)
  if rng.chance(0.5) { triangles = without_duplicates(triangles) }
  triangles = flipped_anyhow(edit rng, triangles)
  sent_near_or_far(edit rng, triangles, :solids)
}

// The test is run once for each of many such ways.
pub fn sent_each_way(triangles: [Triangle]) -> List<Returned> {
  var rng = each_rng(20)
  sent_anyhow(edit rng, triangles)
}

// Half of the time they're far away and at an angle, with each coordinate up to 2 mm out.
pub fn sent_near_or_far(edit rng: Rng, triangles: [Triangle], mode: Mode) -> List<Returned> {
  is_far = rng.chance(0.5)
  sent_moved(triangles, mode, p => if is_far { jogged(edit rng, on_the_map(p)) } else { p })
}

fn jogged(edit rng: Rng, p: Point) -> Point {
  [x, y, z] = [p.x, p.y, p.z].map(n => n + rng.between(-2000, 2000)) else panic("there are three")
  at(x, y, z)
}

fn sent_moved(triangles: [Triangle], mode: Mode, to: fn(Point) -> Point) -> List<Returned> {
  var drawn_at = Map<Point, Point>(), lines = List<Text>()
  for i, placed in moved(triangles, to) {
    for k, corner in placed.corners() { drawn_at[corner] = triangles[i].corners()[k] }
    lines.push(tri_line(placed))
  }

  reply = reply_to_end(lines, mode)
  parts = reply.reports.map(report => Returned(report, drawn_at))
  kept = without_duplicates(triangles)
  expect_all_back(kept, parts)
  expect reply.last_line
    == "done triangles={triangles.size} faces={kept.size} collapsed=0"
      + " duplicates={triangles.size - kept.size} buildings={parts.size}"
      + if mode is :solids { " filled={parts.sum(one => one.report.filled)}" } else { "" }
  parts
}

fn without_duplicates(triangles: [Triangle]) -> List<Triangle> {
  triangles.group_by(corner_set).values().map(same => same[0])
}

fn east_end(report: Report) -> Int {
  report.vertices.map(p => p.x).max() else panic("a part has vertices")
}

fn expect_all_back(kept: [Triangle], parts: [Returned]) {
  sharers = parts
    .flat_map(one => one.shared().map(face => (corner_set(face), one.report.group)))
    .group_by(pair => pair.0)
  expect sharers.all((_, pairs) => pairs.size == 2 and pairs[0] == pairs[1])
  own = parts.flat_map(one => one.own().map(corner_set))
  expect (own + sharers.keys()).sorted() == kept.map(corner_set).sorted()
  expect parts.map(one => (one.report.group, east_end(one.report))).is_sorted()

  as_sent = Set.of(kept)
  for i, one in parts {
    expect one.report.number == i + 1
    expect one.report.flipped == one.own().count(face => not as_sent.has(face))
    expect Set.of(one.faces.map(corner_set)).size == one.faces.size

    // This check is too slow for a large part.
    if one.faces.size <= 200 { one.report.expect_true_to_its_faces() }
  }
}
