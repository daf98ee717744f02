// Streams whose numbers have more places than a reply does.
import ./testing/houses { floorless, meter }
import ./testing/sending { replies_to }

// The `v` lines and the last line of a stream of these triangles, with or without solids.
fn outcome(triangles: [Str], tolerance: Str = "0.01") -> (List<Text>, Text) {
  start = "weld {tolerance}{each("", " solids")}"
  replies = replies_to([start[..]] + triangles + ["end"])
  (replies.filter(line => line.starts_with("v ")), replies[replies.size - 1])
}

fn vertices_of(triangles: [Str]) -> List<Text> { outcome(triangles).0 }

test "doubles that are printed in full come back with six places" {
  line = "tri 391234.12345678912 5820000.9876543211 0.30000000000000004"
    + " 391240.1234564 5820000.9876543211 0.3 391234.12345678912 5820010.5 0.29999999999999999"
  (vertices, last) = outcome([line])
  expect vertices == [
    "v 391234.123457 5820000.987654 0.3",
    "v 391240.123456 5820000.987654 0.3",
    "v 391234.123457 5820010.5 0.3",
  ]
  expect last.words().has("buildings=1")
}

test "halves go away from zero, and no reply has an exponent or -0" {
  line = "tri 0.0000005 -0.0000005 -0.0000004"
    + " 4.9999995 0.00000049999999999999999999 6.123233995736766e-17 1e-400 25000025e-7 -1.5E-6"
  expect vertices_of([line]) == ["v 0.000001 -0.000001 0", "v 5 0 0", "v 0 2.500003 -0.000002"]
}

test "the pyramid in README.md gets the same reply with its numbers in full" {
  expect replies_to([
    "weld 0.010000000000000000208",
    "tri 0 0 0  0 4 0  4 0 0",
    "tri 0 0 0.0040000000000000001  4.0030000000000001 0 0  0 0 2.5",
    "tri 0 0 0  0 4 0  0 0 2.5009999999999999",
    "sweep 4",
    "sweep 5",
    "end",
  ])
    == [
      "ready 0.01",
      "swept 4 held_buildings=1 held_faces=3 waiting_edges=3",
      "building 1 open vertices=4 faces=3 holes=1 strays=0 crowded=0 twisted=0 flipped=1",
      "v 0 0 0",
      "v 0 4 0",
      "v 4 0 0",
      "v 0 0 2.5",
      "f 1 2 3",
      "f 1 3 4",
      "f 1 4 2",
      "hole 3 2 4",
      "swept 5 held_buildings=0 held_faces=0 waiting_edges=0",
      "done triangles=3 faces=3 collapsed=0 duplicates=0 buildings=1",
    ]
}

test "markers are rounded as corners are" {
  expect replies_to([
    "weld 0.01",
    "sweep 2.0000004",
    "tri 2.0000004 0 0 6 0 0 2.0000004 4 0",
    "sweep 6.0050000001",
    "sweep 7.00000012",
    "tri 6.9999912345 0 0 9 0 0 9 4 0",
  ])
    == [
      "ready 0.01",
      "swept 2 held_buildings=0 held_faces=0 waiting_edges=0",
      "swept 6.005 held_buildings=1 held_faces=1 waiting_edges=3",
      "building 1 open vertices=3 faces=1 holes=1 strays=0 crowded=0 twisted=0 flipped=0",
      "v 2 0 0",
      "v 6 0 0",
      "v 2 4 0",
      "f 1 2 3",
      "hole 2 1 3",
      "swept 7 held_buildings=0 held_faces=0 waiting_edges=0",
      "error behind_line line 6: a corner is west of an earlier sweep",
    ]
}

test "a turned row that's printed with ten places is cut into solids" {
  (sine, cosine) = (30.0.to_radians().sin(), 30.0.to_radians().cos())
  lines = [0, 6, 12].flat_map(x => floorless(x)).map(triangle => {
    corners = triangle.corners().map(p => {
      (x, y) = (F64(p.x / meter), F64(p.y / meter))
      (east, north) = (391_000.0 + x * cosine - y * sine, 5_820_000.0 + x * sine + y * cosine)
      "{east.to_fixed(10)} {north.to_fixed(10)} {p.z / meter}"
    })

    "tri " + corners.join(" ")
  })

  replies = replies_to(["weld 0.01 solids"] + lines.map(line => line[..]) + ["end"])
  box = "closed vertices=8 faces=12 holes=0 strays=0 crowded=0 twisted=0 flipped=0"
  expect replies.filter(line => line.starts_with("building ")) == [
    "building 1 {box} group=1 shared=2 filled=2",
    "building 2 {box} group=1 shared=4 filled=2",
    "building 3 {box} group=1 shared=2 filled=2",
  ]
  expect replies.last()
    == "done triangles=30 faces=26 collapsed=0 duplicates=4 buildings=3 filled=6"
}

test "a number may be nearly a billion, very long or very small" {
  (x, expected) = each(
    ("999999999.9999999", "1000000000"),
    ("0.{"3".repeat(900)}", "0.333333"),
    ("1e-99999999999999999999", "0"),
  )
  expect vertices_of(["tri {x} 0 0 5 5 0 5 0 5"])[0] == "v {expected} 0 0"
}

test "a number that's over a billion, or isn't one, is refused" {
  too_large: List<Str> = ["1000000000.0000001", "-1000000000.0000001", "1e999"]
  x = each(too_large + ["nan", "0.1234567x", "0.1234567.8", "0.1234567e"])
  expect outcome(["tri {x} 0 0 5 5 0 5 0 5"]).1.starts_with("error bad_number line 2: ")
}

expect replies_to(["weld -0.0000001"])
  == ["error bad_tolerance line 1: the tolerance can't be negative"]

test "with no tolerance, a corner that rounding would move is refused" {
  (tolerance, z) = (each("0", "0.0000004"), each("0.0000001", "0.9999999", "-1e-400"))
  expect outcome(["tri 0 0 0 5 5 0 5 0 {z}"], tolerance).1
    == "error bad_number line 2: a number is decimal and within a billion of 0,"
      + " and a corner is only rounded if the tolerance is above 0"
}

test "with no tolerance, a marker may be rounded, and a corner may be spelled at length" {
  expect outcome(["sweep 0.9999999", "tri 1.0000000000 0 0 5 5 0 5e0000 0 5"], "0").0
    == ["v 1 0 0", "v 5 5 0", "v 5 0 5"]
}

test "the least tolerance allows for any rounding" {
  expect outcome(["tri 0.0000005 0.0000005 0.0000005 5 5 0 5 0 5"], "0.000001").0[0]
    == "v 0.000001 0.000001 0.000001"
}

const sheet = "tri 0 0 0 0 5 0 0 0 5"

test "rounding doesn't let a corner move farther than the tolerance" {
  expect vertices_of([sheet, "tri 0.0099996 0 0 0 5 0 5 5 5"])[3..] == ["v 5 5 5"]
  expect vertices_of([sheet, "tri 0.0100004 0 0 0 5 0 5 5 5"])[3..] == ["v 0.01 0 0", "v 5 5 5"]
}

test "a corner that can't move to one vertex may move to another" {
  (vertices, last) = outcome(["tri 0 0 0 0.02 0 0 0 5 0", "tri 0.0100004 0 0 0 5 0 0 0 0"])
  expect vertices.size == 3 and last.contains(" collapsed=0 duplicates=1 ")
}

test "a triangle isn't collapsed by corners that can't be welded together" {
  expect outcome(["tri 0 0 0 0.0099996 0 0 0 5 0"]).1.contains(" collapsed=1 ")
  expect outcome(["tri 0 0 0 0.0100004 0 0 0 5 0", "tri -0.009 0 0 0.019 0 0 0 0 5"]).1
    .contains(" faces=2 collapsed=0 ")
}
