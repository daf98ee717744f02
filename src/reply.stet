// The lines that the server sends.
import ./building { Building }
import ./command { Refusal }
import ./face { VertexIndex }
import ./geometry { Distance, Length }
import ./welder { Tally, Welder }

pub fn ready(tolerance: Distance) -> Text { "ready {length_text(tolerance)}\n" }

// The first line counts the lines of each kind that follow, so that a caller can tell a whole
// building from one that was cut off.
pub fn write_building(edit output: Text, number: Int, finished: Building) {
  output.add("building {number} {if finished.is_closed { "closed" } else { "open" }}")
  output.add(" vertices={finished.vertices.size} faces={finished.faces.size}")
  output.add(" holes={finished.holes.size} strays={finished.strays.size}")
  output.add(" crowded={finished.crowded.size} twisted={finished.twisted.size}")
  output.add(" flipped={finished.flipped}\n")

  for vertex in finished.vertices {
    output.add("v {length_text(vertex.x)} {length_text(vertex.y)} {length_text(vertex.z)}\n")
  }

  for each in finished.faces {
    write_vertex_list(edit output, "f", [each.a, each.b, each.c])
  }

  for hole in finished.holes { write_vertex_list(edit output, "hole", hole) }
  for edge in finished.strays {
    write_vertex_list(edit output, "stray", [edge.low, edge.high])
  }

  for edge in finished.crowded {
    write_vertex_list(edit output, "crowded", [edge.low, edge.high])
  }

  for edge in finished.twisted {
    write_vertex_list(edit output, "twisted", [edge.low, edge.high])
  }
}

// A building's vertices are numbered from 1, as in an OBJ file.
fn write_vertex_list(edit output: Text, kind: Str, indexes: [VertexIndex]) {
  output.add(kind)
  for index in indexes { output.add(" {Int(index) + 1}") }
  output.push('\n')
}

pub fn swept(stream: Welder) -> Text {
  "swept {length_text(stream.line)} held_buildings={stream.buildings.size}"
    + " held_faces={stream.tally.held} waiting_edges={stream.waiting_edges}\n"
}

pub fn done(tally: Tally, building_count: Int) -> Text {
  "done triangles={tally.triangles} faces={tally.released} collapsed={tally.collapsed}"
    + " duplicates={tally.duplicates} buildings={building_count}\n"
}

pub fn error(refusal: Refusal) -> Text { "error {refusal.name} {refusal.message}\n" }

pub fn error_on_line(refusal: Refusal, line_number: Int) -> Text {
  "error {refusal.name} line {line_number}: {refusal.message}\n"
}

fn length_text(length: Int) -> Text { Length.units(length).text().without_trailing_zeros() }
