// How a row or block that's sent whole is turned, and how the gaps beside its party walls close.
import random
import ../geometry { Point, Triangle }
import ../testing/boxes { BoxSide, lacking, side_of, upper_half }
import ../testing/houses { Roof, floorless, house, roofed, spot, spots }
import ../testing/jumble { each_rng, shuffled }
import ../testing/returned { Returned }
import ../testing/shapes { tri }
import ../testing/terraces {
  Terrace, block, drawn_terrace, edges_of, faces_on, row, row_with_floors,
}

test "a house with no floor, beside one with no roof, isn't turned inside out" {
  var rng = each_rng(40)
  pair = Terrace(floorless(0) + lacking(house(6), [:roof]))
  outcome = pair.sent(edit rng)
  expect pair.outer.size == 16 and outcome.inward_count(pair.outer) == 0
  expect outcome.says("open vertices=12 faces=18 holes=2 strays=0 crowded=2 twisted=1")
  expect outcome.twisted()[0].all(end => end.x == spot(6, 0).x)
  floor = spots([(0, 0), (0, 10), (6, 10), (6, 0)])
  outcome.expect_openings([floor, spots([(6, 0), (12, 0), (12, 10), (6, 10)], 8)], [])
}

test "a row of three that lacks any two outer triangles has no outer face inward" {
  var rng = each_rng(4)
  whole = row(3)
  expect whole.outer.size == 28
  for i, one in whole.outer {
    for other in whole.outer[..i] {
      rest = whole.without([one, other])
      expect rest.sent(edit rng).inward_count(rest.outer) == 0
    }
  }
}

test "any row or block that's sent right comes back right, whatever it lacks" (seed: u64) {
  var rng = random.new(seed)
  terrace = drawn_terrace(edit rng)
  outcome = terrace.sent(edit rng)
  expect outcome.inward_count(terrace.outer) == 0

  // A twisted edge is a party wall's, and the wall agrees with at least as many outer faces.
  for ends in outcome.twisted() { expect faces_on(terrace.party, ends) > 0 }
  for _, wall in terrace.party.group_by(middle_of) {
    seams = wall.flat_map(edges_of).filter(ends => terrace.is_seam(ends))
    expect 2 * seams.count(ends => outcome.twisted().any(other => other.all(end => ends.has(end))))
      <= seams.size
  }
}

// Twice the middle of the box around a triangle, which is the same for both halves of a wall.
fn middle_of(one: Triangle) -> (Int, Int) {
  (xs, ys) = (one.corners().map(p => p.x).sorted(), one.corners().map(p => p.y).sorted())
  (xs[0] + xs[2], ys[0] + ys[2])
}

test "a floorless house that arrives inside out is turned to match its neighbors" {
  var rng = each_rng(20)
  (roof, outer_count, counts) = each(
    (Roof.flat, 22, "vertices=16 faces=26 crowded=6"),
    (Roof.ridge_along, 30, "faces=36 crowded=8"),
    (Roof.ridge_across, 34, "faces=38 crowded=6"),
  )
  terrace = block(3, 1, (x, _) => roofed(x, roof))
  outcome = terrace.sent(edit rng, turned_over: roofed(6, roof))
  expect terrace.outer.size == outer_count and outcome.inward_count(terrace.outer) == 0
  expect outcome.says("{counts} holes=1 strays=2 twisted=0")
  outcome.expect_openings(
    [spots([(0, 0), (0, 10), (6, 10), (12, 10), (18, 10), (18, 0), (12, 0), (6, 0)])],
    [6, 12].map(x => spots([(x, 0), (x, 10)])),
  )
}

test "the middle roof of a floorless block is turned to match the rest" {
  var rng = each_rng(10)
  terrace = block(3, 3, (x, y) => floorless(x, y))
  roof = side_of(house(6, 10), :roof)
  outcome = terrace.sent(edit rng, turned_over: each(copy roof[..1], copy roof[1..], roof))
  expect terrace.outer.size == 42 and outcome.inward_count(terrace.outer) == 0
  expect outcome.says("vertices=32 faces=66 holes=1 strays=12 crowded=24 twisted=0")
}

test "one whole house turns its floorless neighbors outward" {
  var rng = each_rng(20)
  terrace = row_with_floors(3, [1])
  outcome = terrace.sent(edit rng, turned_over: terrace.outer)
  expect terrace.outer.size == 24 and outcome.inward_count(terrace.outer) == 0
  expect outcome.says("faces=28 holes=1 strays=1 twisted=0")
  outcome.expect_openings(
    [spots([(6, 0), (6, 10), (12, 10), (18, 10), (18, 0), (12, 0)])],
    [spots([(12, 0), (12, 10)])],
  )
}

test "a fin doesn't stop a row from facing outward, and its edges are strays" {
  var rng = each_rng(20)
  whole = row(3)
  finned = Terrace { ..whole, outer: whole.outer + [tri(spot(6, 0), spot(12, 0), spot(9, -4))] }
  outcome = finned.sent(edit rng, turned_over: whole.outer[..each(0, 14, 28)])
  expect outcome.inward_count(whole.outer) == 0
  expect outcome.says("faces=33 holes=0 strays=2 crowded=9 twisted=0")
  outcome.expect_openings([], [6, 12].map(x => spots([(x, 0), (9, -4)])))
}

test "any row or block faces outward if a house is whole, or else as most of it arrived" (
  seed: u64,
) {
  var rng = random.new(seed)
  terrace = drawn_terrace(edit rng)
  var turned_over = shuffled(edit rng, terrace.outer)
  count = terrace.outer.size
  turned_over.truncate([rng.between(0, count), count / 2 + rng.between(-1, 1)][rng.below(2)])
  outcome = terrace.sent(edit rng, turned_over)

  first = outcome.faces.first_where(one => faces_on(terrace.outer, one.corners()) == 1)
    else panic("a house has an outer face")
  is_outward = has_whole_house(terrace)
    or 2 * turned_over.size < count
    or (2 * turned_over.size == count and faces_on(turned_over, first.corners()) == 0)
  expect outcome.inward_count(terrace.outer) == if is_outward { 0 } else { count }
}

fn has_whole_house(terrace: Terrace) -> Bool {
  triangles = terrace.outer + terrace.party
  List
    .filled_by(15, i => house(i % 5 * 6, i / 5 * 10))
    .any(sides => sides.all(one => faces_on(triangles, one.corners()) == 1))
}

test "two rows that only touch at a corner are turned separately" {
  var rng = each_rng(10)
  (near, far) = (block(3, 1, (x, _) => floorless(x)), block(2, 1, (x, _) => floorless(x + 18, 10)))
  both = Terrace { outer: near.outer + far.outer, party: near.party + far.party }
  outcome = both.sent(edit rng, turned_over: far.outer)
  expect outcome.inward_count(near.outer) == 0 and outcome.inward_count(far.outer) == far.outer.size
}

test "a missing floor between two party walls is a hole" {
  var rng = each_rng(20)
  outcome = row_with_floors(3, [1, 3]).sent(edit rng)
  expect outcome.says("vertices=16 faces=30 holes=1 strays=0 crowded=6 twisted=0")
  outcome.expect_openings([spots([(6, 0), (6, 10), (12, 10), (12, 0)])], [])
}

test "missing floors that meet are one hole, and those that don't are two" {
  var rng = each_rng(20)
  outcome = row_with_floors(5, [3, 5]).sent(edit rng)
  expect outcome.says("holes=2 strays=1 twisted=0")
  west = spots([(0, 0), (0, 10), (6, 10), (12, 10), (12, 0), (6, 0)])
  east = spots([(18, 0), (18, 10), (24, 10), (24, 0)])
  outcome.expect_openings([west, east], [spots([(6, 0), (6, 10)])])
}

test "any one outer triangle that a row of ten lacks is its hole" {
  var rng = each_rng(4)
  whole = row(10)
  expect whole.outer.size == 84
  for gap in whole.outer {
    outcome = whole.without([gap]).sent(edit rng)
    expect outcome.says("holes=1 strays=0 twisted=0")
    outcome.expect_openings([copy gap.corners()[..]], [])
  }
}

test "a floor or roof that's missing from the middle of a block is a hole, with no open edge" {
  var rng = each_rng(10)
  (lost, rim) = each(
    (BoxSide.floor, spots([(6, 10), (6, 20), (12, 20), (12, 10)])),
    (BoxSide.roof, spots([(6, 10), (12, 10), (12, 20), (6, 20)], 8)),
  )
  terrace = block(3, 3, (x, y) => house(x, y)).without(side_of(house(6, 10), lost))
  terrace.sent(edit rng).expect_openings([rim], [])
}

// With the holes filled, each edge is run along once in each direction.
fn expect_closed_by_holes(terrace: Terrace, outcome: Returned) {
  rings = terrace.outer.map(one => copy one.corners()[..]) + outcome.holes()
  sides =
    rings.flat_map(ring => List.filled_by(ring.size, i => (ring[i], ring[(i + 1) % ring.size])))
  expect Set.of(sides).size == sides.size
  expect Set.of(sides) == Set.of(sides.map(((from, to)) => (to, from)))
  expect outcome.strays().all(ends => faces_on(terrace.party, ends) == 1)
}

test "filling the holes of any row or block closes its outer faces" (seed: u64) {
  var rng = random.new(seed)
  terrace = drawn_terrace(edit rng)
  expect_closed_by_holes(terrace, terrace.sent(edit rng))
}

test "a row of three that's inside out and lacks any two outer triangles can be mended" {
  var rng = random.new(1)
  whole = row(3)
  for i, one in whole.outer {
    for other in whole.outer[..i] {
      rest = whole.without([one, other])
      outcome = rest.sent(edit rng, turned_over: rest.outer)
      expect outcome.inward_count(rest.outer) == 0
      expect_closed_by_holes(rest, outcome)
    }
  }
}

test "gaps in a floorless row's front that touch each other and its foot are all in holes" {
  var rng = each_rng(20)
  terrace = row_with_floors(3, []).without([0, 6].map(x => upper_half(house(x), :south)))
  expect_closed_by_holes(terrace, terrace.sent(edit rng))
}

test "a row with no front has one hole, and the ends of its party walls are strays" {
  var rng = each_rng(20)
  terrace = row(3).without([0, 6, 12].flat_map(x => side_of(house(x), :south)))
  front = [0, 6, 12, 18].map(x => spot(x, 0))[..] + [18, 12, 6, 0].map(x => spot(x, 0, 8))
  ends: List<List<Point>> = [[spot(6, 0), spot(6, 0, 8)], [spot(12, 0), spot(12, 0, 8)]]
  terrace.sent(edit rng).expect_openings([front], ends)
}
