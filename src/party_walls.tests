// What a caller is told of houses that share party walls, when they have gaps or flipped faces.
import random
import ./geometry { Triangle }
import ./houses { Terrace, drawn_terrace, edges_of, faces_on, floorless, house, row, spot }

test "a house with no floor, beside one with no roof, isn't turned inside out" {
  var rng = random.new(u64(each(0..40)))
  pair = Terrace(floorless(0) + house(6)[2..])
  outcome = pair.sent(edit rng)
  expect pair.outer.size == 16 and outcome.inward_count(pair.outer) == 0
  expect outcome.says("open vertices=12 faces=18 crowded=2 twisted=1")
  expect outcome.twisted[0].all(end => end.x == spot(6, 0).x)
}

test "a row of three that lacks any two outer triangles has no outer face inward" {
  var rng = random.new(u64(each(0..4)))
  whole = row(3)
  expect whole.outer.size == 28
  for i, one in whole.outer {
    for other in whole.outer[..i] {
      rest = whole.without([one, other])
      expect rest.sent(edit rng).inward_count(rest.outer) == 0
    }
  }
}

test "any row or block that's sent right comes back right, whatever it lacks" (seed: u64) {
  var rng = random.new(seed)
  terrace = drawn_terrace(edit rng)
  outcome = terrace.sent(edit rng)
  expect outcome.inward_count(terrace.outer) == 0

  // A twisted edge is a party wall's, and the wall agrees with at least as many outer faces.
  for ends in outcome.twisted { expect faces_on(terrace.party, ends) > 0 }
  for _, wall in terrace.party.group_by(middle_of) {
    seams = wall.flat_map(edges_of).filter(ends => terrace.is_seam(ends))
    expect 2 * seams.count(ends => outcome.twisted.any(other => other.all(end => ends.has(end))))
      <= seams.size
  }
}

// Twice the middle of the box around a triangle, which is the same for both halves of a wall.
fn middle_of(one: Triangle) -> (Int, Int) {
  (xs, ys) = (one.corners().map(p => p.x).sorted(), one.corners().map(p => p.y).sorted())
  (xs[0] + xs[2], ys[0] + ys[2])
}
