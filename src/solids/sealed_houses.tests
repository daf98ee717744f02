// Houses that each arrive sealed, and share no face, come back as they arrived. Rule 13 of NOTES.md
// is tested here.
import random { Rng }
import ../geometry { Triangle }
import ../testing/boxes { box, lacking, lower_half, side_of }
import ../testing/houses { house, meter, resplit, spot, spots, square }
import ../testing/returned { Returned }
import ../testing/sending { sent_anyhow, sent_each_way }
import ../testing/shapes { at, cone, corner_set, moved, tetrahedron, tri }

test "two wings that overlap and share an edge each come back as they arrived" {
  (corner, volume) = each((spot(10, 4, 8), 320), (spot(6, 4, 12), 288))
  parts = sent_each_way(house() + box(spot(0, 0), corner))
  expect parts.size == 2 and parts.all(one => one.says("vertices=8 faces=12 shared=0 filled=0"))
  expect parts.any(one => one.holds(480)) and parts.any(one => one.holds(volume))
}

// Two sides that differ only in their diagonals may have changed places.
fn is_same_box(solid: Returned, given: [Triangle]) -> Bool {
  (low, high) = (side_of(given, :floor)[0].a, side_of(given, :roof)[0].c)
  sizes = [high.x - low.x, high.y - low.y, high.z - low.z].map(size => size / meter)
  solid.holds(sizes[0] * sizes[1] * sizes[2])
    and solid.says("faces=12 filled=0")
    and solid.faces.all(face => {
      face.corners().all(corner => given.any(one => one.corners().has(corner)))
    })
}

fn expect_boxes_back(edit rng: Rng, boxes: [List<Triangle>], given: [Triangle]) {
  parts = sent_anyhow(edit rng, given)
  expect parts.count(one => one.report.is_closed) == boxes.size
  expect boxes.all(sides => parts.any(one => is_same_box(one, sides)))

  // Any other face may be taken for a canopy, whose house shares their walls.
  expect given.size > 12 * boxes.size or parts.all(one => one.says("shared=0"))
}

fn drawn_span(edit rng: Rng, stops: [Int]) -> (Int, Int) {
  from = rng.below(stops.size - 1)
  (stops[from], stops[rng.between(from + 1, stops.size - 1)])
}

test "any boxes that share no face come back closed, even with a flap at one's foot" (seed: u64) {
  var rng = random.new(seed), boxes = List<List<Triangle>>(), given = List<Triangle>()
  for _ in 0..rng.between(2, 10) {
    (west, east) = drawn_span(edit rng, [0, 6, 10])
    (south, north) = drawn_span(edit rng, [0, 4, 10])
    (foot, top) = drawn_span(edit rng, [0, 8, 12])
    sides = box(spot(west, south, foot), spot(east, north, top))
    faces = resplit(edit rng, sides)
    if faces.any(face => given.any(one => corner_set(one) == corner_set(face))) { continue }
    boxes.push(sides)
    given.extend(faces)
  }

  front = lower_half(boxes[0], :south)
  if rng.chance(0.5) { given.push(tri(front.a, front.b, spot(3, -5))) }
  expect_boxes_back(edit rng, boxes, given)
}

test "the hollows between any boxes that meet along edges are no houses" (seed: u64) {
  var rng = random.new(seed), boxes = List<List<Triangle>>()
  for i in 0..48 {
    (x, y, z) = (i % 4, i / 4 % 4, i / 16)
    if (x + y + z) % 2 == 0 or rng.chance(0.1) { continue }
    boxes.push(box(spot(6 * x, 10 * y, 8 * z), spot(6 * x + 6, 10 * y + 10, 8 * z + 8)))
  }

  expect_boxes_back(edit rng, boxes, boxes.flat_map(sides => resplit(edit rng, sides)))
}

// Four triangles from the top of a house that's 6 m square.
fn cap(top: Int) -> List<Triangle> { cone(spots(square(0, 6), 8), spot(3, 3, top)) }

test "a house and a sealed cap that meet all round its eaves each keep their own faces" {
  sunken = lacking(box(spot(0, 0), spot(6, 6, 8)), [:roof]) + cap(6)
  parts = sent_each_way(sunken + cap(10) + cap(13))
  expect parts.size == 2 and parts.all(one => one.says("shared=0 filled=0"))
  expect parts.any(one => one.holds(264)) and parts.any(one => one.holds(36))
}

test "whole houses that meet at an edge or a corner are cut apart" {
  (x, y, z) = each((6, 10, 0), (6, 10, 8), (6, 0, 8))
  parts = sent_each_way(house() + moved(house(x, y), p => at(p.x, p.y, p.z + z * meter)))
  expect parts.size == 2 and parts.all(one => one.is_box() and one.says("group=1 shared=0"))
}

test "solids that cut through each other are cut apart" {
  (foot, top) = (spot(0, 0), spot(0, 0, 9))
  pair =
    tetrahedron(foot, spot(8, 0), spot(0, 8), top) + tetrahedron(foot, spot(8, 8), spot(-8, 0), top)
  parts = sent_each_way(pair)
  expect parts.size == 2 and parts.all(one => one.holds(96))
}
