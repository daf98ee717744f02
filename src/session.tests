import ./testing/caller
import ./testing/houses { floorless, house }
import ./testing/sending { replies_to, tri_line }

test "a building comes back at the first marker that clears it" {
  expect replies_to([
    "weld 0.01",
    "tri 0 0 0  0 4 0  4 0 0",
    "tri 0 0 0.004  4.003 0 0  0 0 2.5",
    "tri 0 0 0  0 4 0  0 0 2.501",
    "tri 0 4 0  0 0 0  4 0 0",
    "tri 1 1 1  1 1 1.005  2 2 2",
    "sweep 4.01",
    "sweep 4.010001",
    "sweep -7",
    "end",
  ])
    == [
      "ready 0.01",
      "swept 4.01 held_buildings=1 held_faces=3 waiting_edges=3",
      "building 1 open vertices=4 faces=3 holes=1 strays=0 crowded=0 twisted=0 flipped=1",
      "v 0 0 0",
      "v 0 4 0",
      "v 4 0 0",
      "v 0 0 2.5",
      "f 1 2 3",
      "f 1 3 4",
      "f 1 4 2",
      "hole 3 2 4",
      "swept 4.010001 held_buildings=0 held_faces=0 waiting_edges=0",
      "swept 4.010001 held_buildings=0 held_faces=0 waiting_edges=0",
      "done triangles=5 faces=3 collapsed=1 duplicates=1 buildings=1",
    ]
}

test "with solids, the replies also count groups, and shared and new faces" {
  replies =
    replies_to(["weld 0.01 solids", "tri 0 0 0 1 0 0 0 1 0", "tri 5 0 0 6 0 0 5 1 0", "end"])
  counts = "open vertices=3 faces=1 holes=1 strays=0 crowded=0 twisted=0 flipped=0"
  expect replies[0] == "ready 0.01 solids"
  expect replies[1] == "building 1 {counts} group=1 shared=0 filled=0"
  expect replies[7] == "building 2 {counts} group=2 shared=0 filled=0"
  expect replies[13] == "done triangles=2 faces=2 collapsed=0 duplicates=0 buildings=2 filled=0"
}

test "three faces on one edge are reported" {
  book = replies_to([
    "weld 0",
    "tri 0 0 0 0 0 1 1 0 0",
    "tri 0 0 1 0 0 0 -1 0 0",
    "tri 0 0 0 0 0 1 0 -0.5 0",
    "end",
  ])
  expect book[1]
    == "building 1 open vertices=5 faces=3 holes=1 strays=2 crowded=1 twisted=0 flipped=0"
  expect book.has("v 0 -0.5 0") and book.has("crowded 1 2")
  expect book.count(line => line.starts_with("stray ")) == 2
}

expect replies_to(["weld 100", "end"])
  == ["ready 100", "done triangles=0 faces=0 collapsed=0 duplicates=0 buildings=0"]

expect replies_to(["weld 1", "weld 2", "end"])
  == ["ready 1", "error out_of_order line 2: weld comes first, and only once"]

test "a broken promise ends the stream, and nothing that's held is released" {
  replies = replies_to([
    "weld 0",
    "sweep 5",
    "tri 5 0 0 6 0 0 5 1 0",
    "tri 5 0 0 6 0 0 4.999999 1 0",
    "end",
  ])
  expect replies[2..] == ["error behind_line line 4: a corner is west of an earlier sweep"]
}

test "any lines end in done or an error" (lines: List<Text>) {
  script: List<Text> = ["weld 1"] + lines + ["end"]
  last = replies_to(script.map(line => line[..])).last() else panic("there's no reply")
  expect last.starts_with("done ") or last.starts_with("error ")
}

fn Session.hear(edit self, triangles: [Triangle], line: Str) -> caller.Reply {
  var output = ""
  for one in triangles { @answer(tri_line(one), edit output) }
  @answer(line, edit output)
  caller.read_reply(output, has_solids: true)
}

test "a group is held whole, and its parts come together" {
  var conversation = Session(100)
  _ = conversation.hear([], "weld 0.01 solids")
  held = conversation.hear(house(0) + house(6) + house(12), "sweep 18.01")
  expect held.reports.is_empty()
  expect held.last_line == "swept 18.01 held_buildings=1 held_faces=32 waiting_edges=0"

  box = "closed vertices=8 faces=12 holes=0 strays=0 crowded=0 twisted=0 flipped=0"
  expect conversation.hear([], "sweep 19").reports.map(report => report.header) == [
    "1 {box} group=1 shared=2 filled=0",
    "2 {box} group=1 shared=4 filled=0",
    "3 {box} group=1 shared=2 filled=0",
  ]

  last = conversation.hear(house(30), "end")
  expect last.reports.map(report => report.header) == ["4 {box} group=2 shared=0 filled=0"]
  expect last.last_line
    == "done triangles=48 faces=44 collapsed=0 duplicates=4 buildings=4 filled=0"
}

test "new faces don't count against the quota" {
  var conversation = Session(10)
  _ = conversation.hear([], "weld 0.01 solids")
  expect conversation.hear(floorless(0), "end").last_line
    == "done triangles=10 faces=10 collapsed=0 duplicates=0 buildings=1 filled=2"
}
