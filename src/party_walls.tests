// What a caller is told of houses that share party walls, when they have gaps or flipped faces.
import random
import ./houses { Terrace, floorless, house, row, spot }

test "a house with no floor, beside one with no roof, isn't turned inside out" {
  var rng = random.new(u64(each(0..40)))
  pair = Terrace(floorless(0) + house(6)[2..])
  outcome = pair.sent(edit rng)
  expect pair.outer.size == 16 and outcome.inward_count(pair.outer) == 0
  expect outcome.says("open vertices=12 faces=18 crowded=2 twisted=1")
  expect outcome.twisted[0].all(end => end.x == spot(6, 0).x)
}

test "a row of three that lacks any two outer triangles has no outer face inward" {
  var rng = random.new(u64(each(0..4)))
  whole = row(3)
  expect whole.outer.size == 28
  for i, one in whole.outer {
    for other in whole.outer[..i] {
      rest = whole.without([one, other])
      expect rest.sent(edit rng).inward_count(rest.outer) == 0
    }
  }
}
