// The lines that the server sends.
import ./building { Building, Part }
import ./command { Mode, Refusal }
import ./face { Edge, Face, VertexIndex, faces_on }
import ./geometry { Distance, Length, Point }
import ./welder { Tally, Welder }

pub fn ready(tolerance: Distance, mode: Mode) -> Text {
  "ready {length_text(tolerance)}{if mode is :solids { " solids" } else { "" }}\n"
}

// What has been sent so far.
pub data Totals { groups: Int = 0, buildings: Int = 0, filled: Int = 0 }

pub fn write_buildings(edit output: Text, edit totals: Totals, batch: [Building]) {
  claim output.bytes == (old output).bytes + buildings_text(old totals.buildings, batch)
  claim totals.buildings == old totals.buildings + batch.size
  claim totals.filled == old totals.filled + batch.sum(each => each.filled_count())

  for at, finished in batch {
    invariant totals.buildings == old totals.buildings + at

    totals.buildings += 1
    totals.filled += finished.as_part?.filled else 0
    write_building(edit output, totals.buildings, finished)
  }
}

// The first line counts the lines of each kind that follow, so that a caller can tell a whole
// building from one that was cut off.
fn write_building(edit output: Text, number: Int, finished: Building) {
  claim output.bytes == (old output).bytes + building_text(number, finished)

  write_header(edit output, number, finished)
  write_vertices(edit output, finished.vertices)
  write_faces(edit output, finished.faces)
  write_holes(edit output, finished.holes)
  write_edges(edit output, "stray", finished.strays)
  write_edges(edit output, "crowded", finished.crowded)
  write_edges(edit output, "twisted", finished.twisted)
}

// Buildings one after another, numbered on from those that were sent before.
pub spec fn buildings_text(sent_before: Int, batch: [Building]) -> [u8] {
  last = batch.last() else return []
  buildings_text(sent_before, batch[..batch.size - 1])
    + building_text(sent_before + batch.size, last)
}

pub proof fn texts_join(sent_before: Int, first: [Building], rest: [Building]) {
  claim buildings_text(sent_before, first + rest)
    == buildings_text(sent_before, first) + buildings_text(sent_before + first.size, rest)
  decreases rest.size

  if rest.size > 0 { texts_join(sent_before, first, rest[..rest.size - 1]) }
}

// A building as README.md spells it. Its vertices come before the faces that refer to them.
pub spec fn building_text(number: Int, sent: Building) -> [u8] {
  opaque

  header_line(number, sent)
    + sent.vertices.flat_map(vertex => vertex_line(vertex))
    + sent.faces.flat_map(each => list_line("f", [each.a, each.b, each.c]))
    + sent.holes.flat_map(hole => list_line("hole", hole))
    + sent.strays.flat_map(edge => list_line("stray", [edge.low, edge.high]))
    + sent.crowded.flat_map(edge => list_line("crowded", [edge.low, edge.high]))
    + sent.twisted.flat_map(edge => list_line("twisted", [edge.low, edge.high]))
}

// The word that the caller reads follows from the faces that it's sent, and from nothing else.
spec fn verdict(faces: [Face]) -> Str {
  is_closed = every edge: Edge { faces_on(faces, edge) == 0 or faces_on(faces, edge) == 2 }
  if is_closed { "closed" } else { "open" }
}

spec fn header_line(number: Int, sent: Building) -> [u8] {
  "building {number} {verdict(sent.faces)} vertices={sent.vertices.size} faces={sent.faces.size}".bytes
    + " holes={sent.holes.size} strays={sent.strays.size} crowded={sent.crowded.size}".bytes
    + " twisted={sent.twisted.size} flipped={sent.flipped}".bytes
    + header_end(sent.as_part)
}

spec fn header_end(as_part: Part?) -> [u8] {
  counts = as_part else return "\n".bytes
  " group={counts.group} shared={counts.shared} filled={counts.filled}\n".bytes
}

spec fn vertex_line(vertex: Point) -> [u8] {
  "v {length_text(vertex.x)} {length_text(vertex.y)} {length_text(vertex.z)}\n".bytes
}

spec fn list_line(kind: Str, indexes: [VertexIndex]) -> [u8] {
  kind.bytes + indexes.flat_map(index => [' '] + signed_decimal(index + 1)) + ['\n']
}

fn write_header(edit output: Text, number: Int, finished: Building) {
  claim output.bytes == (old output).bytes + header_line(number, finished)

  output.add("building {number} {if finished.is_closed { "closed" } else { "open" }}")
  output.add(" vertices={finished.vertices.size} faces={finished.faces.size}")
  output.add(" holes={finished.holes.size} strays={finished.strays.size}")
  output.add(" crowded={finished.crowded.size} twisted={finished.twisted.size}")
  output.add(" flipped={finished.flipped}")
  if finished.as_part is some(counts) {
    output.add(" group={counts.group} shared={counts.shared} filled={counts.filled}")
  }

  output.push('\n')
}

fn write_vertices(edit output: Text, vertices: [Point]) {
  claim output.bytes == (old output).bytes + vertices.flat_map(vertex => vertex_line(vertex))

  for vertex in vertices {
    output.add("v {length_text(vertex.x)} {length_text(vertex.y)} {length_text(vertex.z)}\n")
  }
}

fn write_faces(edit output: Text, faces: [Face]) {
  claim output.bytes
    == (old output).bytes + faces.flat_map(each => list_line("f", [each.a, each.b, each.c]))

  for each in faces {
    write_vertex_list(edit output, "f", [each.a, each.b, each.c])
  }
}

fn write_holes(edit output: Text, holes: [List<VertexIndex>]) {
  claim output.bytes == (old output).bytes + holes.flat_map(hole => list_line("hole", hole))

  for hole in holes { write_vertex_list(edit output, "hole", hole) }
}

fn write_edges(edit output: Text, kind: Str, edges: [Edge]) {
  claim output.bytes
    == (old output).bytes + edges.flat_map(edge => list_line(kind, [edge.low, edge.high]))

  for edge in edges { write_vertex_list(edit output, kind, [edge.low, edge.high]) }
}

// A building's vertices are numbered from 1, as in an OBJ file.
fn write_vertex_list(edit output: Text, kind: Str, indexes: [VertexIndex]) {
  claim output.bytes == (old output).bytes + list_line(kind, indexes)

  output.add(kind)
  for index in indexes { output.add(" {Int(index) + 1}") }
  output.push('\n')
}

pub fn swept(stream: Welder) -> Text {
  "swept {length_text(stream.line)} held_buildings={stream.buildings.size}"
    + " held_faces={stream.tally.held} waiting_edges={stream.waiting_edges}\n"
}

pub fn done(tally: Tally, totals: Totals, mode: Mode) -> Text {
  "done triangles={tally.triangles} faces={tally.released} collapsed={tally.collapsed}"
    + " duplicates={tally.duplicates} buildings={totals.buildings}"
    + if mode is :solids { " filled={totals.filled}\n" } else { "\n" }
}

pub fn error(refusal: Refusal) -> Text { "error {refusal.name} {refusal.message}\n" }

pub fn error_on_line(refusal: Refusal, line_number: Int) -> Text {
  "error {refusal.name} line {line_number}: {refusal.message}\n"
}

fn length_text(length: Int) -> Text { Length.units(length).text().without_trailing_zeros() }
