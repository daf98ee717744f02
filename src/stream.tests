// Whole streams, judged only by the text that goes in and the text that comes out.
import big { Integer }
import random { Rng }
import ./geometry { Point, Triangle }
import ./session { Session }
import ./testing/boxes { cube }
import ./testing/caller { Reply, Report, read_reply }
import ./testing/model { Model, Sent, is_near_as_sent }
import ./testing/sending { spelled, tri_line }
import ./testing/shapes { Scrap, at, flipped, moebius_strip, projective_plane, soup, tri }
import ./testing/spelling { drawn_near, nearest_millionth, spelled_anyhow }

fn Session.say(edit self, line: Str) -> Text {
  var output = ""
  @answer(line, edit output)
  output
}

// What's said of one building, apart from its vertices and faces, in alphabetical order.
fn verdict_on(triangles: [Triangle]) -> List<Text> {
  var conversation = Session(100)
  _ = conversation.say("weld 0")
  for triangle in triangles { _ = conversation.say(tri_line(triangle)) }
  lines: List<Text> = conversation.say("end").lines().map(line => copy line)
  lines.filter(line => not ["v ", "f ", "done "].any(kind => line.starts_with(kind))).sorted()
}

fn fin() -> Triangle { tri(at(0, 0, 0), at(1, 0, 0), at(0, -1, 0)) }

test "a whole house is called closed" {
  expect verdict_on(cube())
    == ["building 1 closed vertices=8 faces=12 holes=0 strays=0 crowded=0 twisted=0 flipped=0"]
}

test "a house with a fin is called open, though it has no hole" {
  expect verdict_on(cube(size: 1) + [fin()]) == [
    "building 1 open vertices=9 faces=13 holes=0 strays=2 crowded=1 twisted=0 flipped=0",
    "crowded 1 4",
    "stray 1 9",
    "stray 4 9",
  ]
}

test "houses that share an edge are called open, though no edge has just one face" {
  expect verdict_on(cube() + cube(at(100, 100, 0))) == [
    "building 1 open vertices=14 faces=24 holes=0 strays=0 crowded=1 twisted=0 flipped=0",
    "crowded 3 7",
  ]
}

test "a Moebius strip's twisted edge is named by both of its ends" {
  expect verdict_on(soup(moebius_strip)) == [
    "building 1 open vertices=5 faces=5 holes=1 strays=0 crowded=0 twisted=1 flipped=2",
    "hole 1 3 5 2 4",
    "twisted 4 5",
  ]
}

test "a surface may be closed and twisted" {
  verdict = verdict_on(soup(projective_plane))
  expect verdict[0].starts_with("building 1 closed vertices=6 faces=10 holes=0 strays=0 crowded=0 ")
  expect verdict.size > 1 and verdict[1..].all(line => line.starts_with("twisted "))
}

// A shape on the corners of a unit cube, which may have faces missing and added.
fn drawn_shape(edit rng: Rng) -> List<Triangle> {
  shapes = [cube(size: 1), cube(size: 1) + [fin()], soup(moebius_strip), soup(projective_plane)]
  var triangles = copy shapes[rng.below(shapes.size)]
  if rng.chance(0.4) { triangles.retain(_ => rng.chance(0.7)) }
  if rng.chance(0.4) {
    scraps: List<Scrap> =
      List.filled_by(rng.below(6), _ => (rng.below(8), rng.below(8), rng.below(8)))
    triangles.append(soup(scraps))
  }

  triangles
}

const lot_size = 1_250_000

// Shapes that may touch or overlap, around the origin and roughly from west to east. Their corners
// are out by up to `slack` along each axis.
fn drawn_street(edit rng: Rng, slack: Int) -> List<Triangle> {
  var street = List<Triangle>(), lot = -3
  for _ in 0..rng.between(1, 4) {
    var shape = drawn_shape(edit rng)
    if rng.chance(0.3) { shape.push(tri(at(0, 0, 0), at(0, 0, 0), at(1, 1, 1))) }
    rng.shuffle(edit shape)
    for triangle in shape {
      [a, b, c] = triangle.corners().map(p => {
        moved = [lot + p.x, p.y, p.z].map(n => n * lot_size + rng.between(-slack, slack))
        at(moved[0], moved[1], moved[2])
      }) else panic("a triangle has three corners")

      street.push(if rng.chance(0.5) { tri(a, b, c) } else { tri(a, c, b) })
    }

    lot += rng.below(4)
  }

  street
}

// Compares a reply with the buildings that the model releases, and returns how many faces it has.
fn checked_faces(reply: Reply, expected: [Set<Triangle>], numbered_from: Int) -> Int {
  expect reply.reports.size == expected.size
  var unsent = copy expected
  for i, report in reply.reports {
    expect report.number == numbered_from + i
    expect Set.of(report.vertices).size == report.vertices.size
    report.expect_true_to_its_faces()

    sent = report.faces.map(face => {
      corners = face.map(number => report.vertices[number - 1])
      tri(corners[0], corners[1], corners[2])
    })

    found = unsent.find_where(group => group.all(one => sent.has(one) or sent.has(flipped(one))))
    group = unsent.remove(found else panic("the model has no such building"))
    expect sent.size == group.size and report.flipped == sent.count(one => not group.has(one))
  }

  reply.reports.sum(report => report.faces.size)
}

test "any stream's replies have the model's buildings, and tell the truth about them" (seed: u64) {
  var rng = random.new(seed)
  tolerance = [0, 7, 10_000, lot_size][rng.below(4)]
  street = drawn_street(edit rng, slack: min(tolerance, 10_000) / [4, 4, 2][rng.below(3)])

  var conversation = Session(100), plain = Model { tolerance }, buildings = 0, faces = 0
  ready = conversation.say("weld {spelled(tolerance)}")
  expect caller.millionths(ready.trim_prefix("ready ").trim_suffix("\n")) == tolerance
  for i, triangle in street {
    if rng.chance(0.3) {
      line = street[i..].flat_map(later => later.corners().map(p => p.x)).min() else continue
      reply = read_reply(conversation.say("sweep {spelled(line)}"))
      faces += checked_faces(reply, plain.release(line), buildings + 1)
      buildings += reply.reports.size

      words = reply.last_line.words().list()
      expect words[0] == "swept" and caller.millionths(words[1]) == line
      expect words[2..].join(" ")
        == "held_buildings={plain.buildings().size} held_faces={plain.held.size}"
          + " waiting_edges={plain.waiting_edges()}"
    }

    expect conversation.say(tri_line(triangle)) == ""
    plain.add(triangle)
  }

  reply = read_reply(conversation.say("end"))
  faces += checked_faces(reply, plain.release(100 * lot_size), buildings + 1)
  expect faces + plain.collapsed + plain.duplicates == street.size
  expect reply.last_line
    == "done triangles={street.size} faces={faces} collapsed={plain.collapsed}"
      + " duplicates={plain.duplicates} buildings={buildings + reply.reports.size}"
}

// Sends a line to two sessions, each with its own spelling of the numbers, and returns their reply.
fn say_both(edit pair: [Session], edit rng: Rng, command: Str, numbers: [Integer]) -> Text {
  var replies = List<Text>()
  for edit conversation in pair {
    words = numbers.map(number => spelled_anyhow(edit rng, number))
    replies.push(conversation.say("{command} {words.join(" ")}"))
  }

  expect replies[0] == replies[1]
  replies[0]
}

// Each face has to be some triangle that was sent, either way round, with no corner moved too far.
fn expect_none_moved_far(reply: Reply, street: [List<Sent>], tolerance: Int) {
  for report in reply.reports {
    for face in report.faces {
      [a, b, c] = face.map(number => report.vertices[number - 1]) else panic("a face has three")
      expect street.any(sent => {
        is_near_as_sent(sent[0], a, tolerance) and [(b, c), (c, b)].any(((second, third)) => {
          is_near_as_sent(sent[1], second, tolerance) and is_near_as_sent(sent[2], third, tolerance)
        })
      })
    }
  }
}

// The whole stream is a few millionths across, so rounding often decides a weld or meets a marker.
test "however numbers are spelled, no corner moves too far and no promise is refused" (seed: u64) {
  var rng = random.new(seed)
  asked = drawn_near(edit rng, 2)
  tolerance = nearest_millionth(asked)
  street: List<List<Sent>> = List.filled_by(16, i => {
    List.filled_by(3, _ => {
      place = [i - 12 + rng.below(8), rng.between(-4, 4), rng.below(2)]
      place.map(n => drawn_near(edit rng, n, most_places: 24))
    })
  })

  var pair = [Session(100), Session(100)], plain = Model { tolerance }, buildings = 0
  expect say_both(edit pair, edit rng, "weld", [asked]) == "ready {spelled(tolerance)}\n"
  for i in 0..=street.size {
    if i == street.size or rng.chance(0.3) {
      var line = spelling.exact(100)
      for later in street[i..].flat_map(triangle => triangle) {
        if later[0].compare(line) < 0 { line = later[0] }
      }

      reply = read_reply(say_both(edit pair, edit rng, "sweep", [line]))
      _ = checked_faces(reply, plain.release(nearest_millionth(line)), buildings + 1)
      buildings += reply.reports.size
      expect_none_moved_far(reply, street, tolerance)
    }

    triangle = street.get(i) else break
    expect say_both(edit pair, edit rng, "tri", triangle.flat_map(corner => corner)) == ""
    plain.add_sent(triangle)
  }

  expect say_both(edit pair, edit rng, "end", [])
    .contains(" collapsed={plain.collapsed} duplicates={plain.duplicates} buildings={buildings}\n")
}
