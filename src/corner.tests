import random
import ./geometry { max_coordinate }
import ./testing/shapes { at }
import ./testing/spelling { drawn_near, exact, nearest_millionth, spelled_anyhow }

fn corner_at(text: Str) -> Corner {
  [x, y, z] = text.words().filter_map(word => Number.read(word)) else panic("that isn't a corner")
  Corner { x, y, z }
}

fn reaches_origin(text: Str) -> Bool { corner_at(text).can_move_to(at(0, 0, 0), 10_000) }

test "a corner can't move to a point that only its rounding has brought within the tolerance" {
  x = each("0.0100004", "0.010000000000000000208", "0.01{"0".repeat(900)}1")
  expect not reaches_origin("{each("", "-")}{x} 0 0")
  expect not reaches_origin("0 0.01 {each("", "-")}1e-99999999999999999999")
}

test "a corner that's just within the tolerance can move" {
  expect reaches_origin("0 0 {each("", "-")}0.00{"9".repeat(each(5, 22, 23, 900))}")
  expect reaches_origin("0.0099999999999999985 6.123233995736766e-17 0")
}

test "the tolerance's surface counts, even between millionths" {
  expect reaches_origin("0.0007584 -0.0099712 0")
  expect not reaches_origin("0.000758400000000000000001 -0.0099712 0")
}

test "a corner can't move to a point that its rounding has taken out of the tolerance" {
  expect not reaches_origin("0.0099999 0.00001 0")
}

test "the largest distances are compared exactly" {
  far = max_coordinate
  expect corner_at("1e-24 1e9 1e9").can_move_to(at(far, far, far), far)
  expect not corner_at("-1e-24 1e9 1e9").can_move_to(at(far, far, far), far)
  expect not corner_at("-999999999.9999995 ".repeat(3)).can_move_to(at(far, far, far), far)
}

test "near the tolerance's surface, it agrees with exact arithmetic" (seed: u64) {
  var rng = random.new(seed)
  (tolerance, offsets) =
    [(0, [0, 0, 0]), (1, [0, 0, 1]), (5, [3, 0, 4]), (7, [2, 3, 6])][rng.below(4)]
  scale = [1, 2_000, 100_000_000_000_000][rng.below(3)]
  most_places = [24, 40][rng.below(2)]
  sent = offsets.map(n => drawn_near(edit rng, n * scale * [1, -1][rng.below(2)], most_places))
  corner = corner_at(sent.map(number => spelled_anyhow(edit rng, number)).join(" "))

  is_near = spelling.is_within(sent, tolerance * scale)
    and spelling.is_within(sent.map(number => exact(nearest_millionth(number))), tolerance * scale)
  can_move = corner.can_move_to(at(0, 0, 0), tolerance * scale)
  expect can_move == is_near or (most_places > 24 and not can_move)
}
