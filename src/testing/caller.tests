// Reads the server's replies as a caller would. It's written from README.md, and shares only the
// type of points with the server.
import vectors { Vec3 }
import ../geometry { Point }

// Vertices by their numbers, which start at 1. The last joins the first.
pub type Ring = List<Int>

pub data Report {
  header: Text,
  number: Int,
  is_closed: Bool,
  flipped: Int,
  // These three are 0 without solids.
  group: Int,
  shared: Int,
  filled: Int,
  vertices: List<Point>,
  faces: List<Ring>,
  holes: List<Ring>,
  strays: List<Ring>,
  crowded: List<Ring>,
  twisted: List<Ring>,
}

// The buildings that a marker or the end released, and the line that came after them.
pub data Reply { reports: List<Report>, last_line: Text }

type Reader { lines: List<Text>, done: Size = 0 }

// The words of the next line, after its first.
fn Reader.row(edit self, kind: Str) -> List<Text> {
  words: List<Text> = @lines[@done].split(' ').map(word => copy word)
  @done += 1
  expect words[0] == kind
  copy words[1..]
}

fn Reader.rings(edit self, kind: Str, count: Int, vertex_count: Int) -> List<Ring> {
  rings = List.filled_by(count, _ => @row(kind).map(word => whole_number(word)))
  for ring in rings {
    expect ring.all(number => 1 <= number <= vertex_count) and Set.of(ring).size == ring.size
    expect match kind {
      "f" => ring.size == 3
      "hole" => ring.size >= 3
      else => ring.size == 2
    }
  }

  rings
}

fn Reader.report(edit self, has_solids: Bool) -> Report {
  header = @row("building")
  var names: List<Str> = ["vertices", "faces", "holes", "strays", "crowded", "twisted", "flipped"]
  if has_solids { names.extend(["group", "shared", "filled"]) }
  expect header.size == 2 + names.size and (header[1] == "closed" or header[1] == "open")
  counts = List.filled_by(names.size, i => {
    whole_number(header[2 + i].strip_prefix("{names[i]}=") else panic("a count is misnamed"))
  })

  Report {
    header: header.join(" "),
    number: whole_number(header[0]),
    is_closed: header[1] == "closed",
    flipped: counts[6],
    group: if has_solids { counts[7] } else { 0 },
    shared: if has_solids { counts[8] } else { 0 },
    filled: if has_solids { counts[9] } else { 0 },
    vertices: List.filled_by(counts[0], _ => {
      [x, y, z] = @row("v") else panic("a vertex has three numbers")
      Point { x: millionths(x), y: millionths(y), z: millionths(z) }
    }),
    faces: @rings("f", counts[1], counts[0]),
    holes: @rings("hole", counts[2], counts[0]),
    strays: @rings("stray", counts[3], counts[0]),
    crowded: @rings("crowded", counts[4], counts[0]),
    twisted: @rings("twisted", counts[5], counts[0]),
  }
}

pub fn read_reply(text: Str, has_solids: Bool = false) -> Reply {
  var reader = Reader { lines: text.lines().map(line => copy line) }, reports = List<Report>()
  while reader.done < reader.lines.size - 1 { reports.push(reader.report(has_solids)) }
  expect text.ends_with("\n")
  Reply { reports, last_line: reader.lines[reader.done] }
}

fn whole_number(word: Str) -> Int { word.to_int() else panic("that isn't a whole number") }

pub fn millionths(word: Str) -> Int {
  (whole, fraction) = word.cut('.')
  places = fraction else ""
  expect places.size <= 6
  whole_number("{whole}{places.pad_end(6, '0')}")
}

// How often the rings go straight from one vertex to the other.
fn steps(rings: [Ring], from: Int, to: Int) -> Int {
  rings.count(ring => ring.find(from) is some(i) and ring[(i + 1) % ring.size] == to)
}

// Whether a chain of faces that agree leads from one face on an edge to the other. If so, turning
// either means turning both.
fn are_tied(faces: [Ring], edge: Ring) -> Bool {
  on_edge = faces.filter(face => face.has(edge[0]) and face.has(edge[1]))
  var tied = Set.of(on_edge[..1]), done = 0
  while done < tied.size {
    face = copy tied.key_at(done)
    done += 1
    for i, from in face {
      to = face[(i + 1) % 3]
      if steps(faces, from, to) == 1 and steps(faces, to, from) == 1 {
        tied.extend(faces.filter(other => other.has(from) and other.has(to)))
      }
    }
  }

  tied.has_all(Set.of(on_edge))
}

// Whether one of the faces on an edge could be a party wall.
fn Report.could_be_seam(self, edge: Ring) -> Bool {
  on_edge = @faces.filter(face => face.has(edge[0]) and face.has(edge[1]))
  not @crowded.is_empty() and on_edge.any(face => is_upright(face.map(n => @vertices[n - 1])))
}

fn is_upright(corners: [Point]) -> Bool {
  arms = corners[1..].map(p => {
    Vec3 { x: F64(p.x - corners[0].x), y: F64(p.y - corners[0].y), z: F64(p.z - corners[0].z) }
  })

  arms[0].cross(arms[1]).normalize_or_zero().z.abs() <= 5.0.to_radians().sin()
}

// Checks rules 3, 6, 7 and 8 of NOTES.md, by counting the faces between each two vertices. Reading
// the report has checked rule 2, and that no line names a vertex twice.
pub fn Report.expect_true_to_its_faces(self) {
  var is_closed = true
  for high in 1..=@vertices.size {
    expect @faces.any(face => face.has(high))
    for low in 1..high {
      (up, down) = (steps(@faces, low, high), steps(@faces, high, low))
      in_holes = steps(@holes, low, high) + steps(@holes, high, low)
      closes_hole = in_holes == 1 and up + down == 2 and @could_be_seam([low, high])
      expect in_holes - Int(closes_hole) + steps(@strays, low, high) == Int(up + down == 1)
      expect steps(@crowded, low, high) == Int(up + down > 2)
      expect steps(@twisted, low, high) == Int(up + down == 2 and up != down)
      if up + down is not 0 | 2 { is_closed = false }
    }
  }

  expect @is_closed == is_closed
  expect @twisted.all(edge => are_tied(@faces, edge) or @could_be_seam(edge))
  expect @strays.is_empty() or not @crowded.is_empty()
  for hole in @holes {
    agreeing = List.filled_by(hole.size, i => steps(@faces, hole[(i + 1) % hole.size], hole[i]))
    expect 2 * agreeing.sum() >= hole.size
  }
}
