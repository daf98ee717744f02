// Houses with eaves, parapets, porches and the like come back as they do when they're whole, though
// they lack some faces. Rule 12 of NOTES.md is tested here, on fixed houses and then on drawn ones.
import random { Rng }
import ../geometry { Triangle }
import ../testing/designs {
  floor_of, hipped, holds_together, outer_walls, stacked, tent, tiered, with_balcony, with_parapet,
  with_porch, without_floor,
}
import ../testing/houses { apron, meter, square }
import ../testing/returned { Returned, only, plan_area }
import ../testing/sending { sent, sent_anyhow }
import ../testing/shapes { at, corner_set, flipped, moved, normalized, tri, without }
import ../testing/terraces { Terrace }

// The test is run for each of a few ways.
fn sent_less(whole: [Triangle], lost: [Triangle]) -> List<Returned> {
  var rng = random.new(u64(each(0..4) + 4 * (whole.find(lost[0]) else panic("it had the face"))))
  sent_anyhow(edit rng, without(whole, lost))
}

fn expect_any_triangle_back(whole: [Triangle], counts: Str, volume: Int) {
  solid = only(sent_less(whole, [whole[each(0..whole.size)]]))
  expect solid.holds(volume) and solid.says("{counts} shared=0 filled=1")
}

test "a house with eaves gets any one triangle back" {
  expect_any_triangle_back(hipped(), "vertices=13 faces=22", 744)
}

test "a house with a parapet gets any one triangle back" {
  expect_any_triangle_back(with_parapet(), "vertices=16 faces=28", 819)
}

test "a house with a porch gets any one triangle back" {
  expect_any_triangle_back(with_porch(), "vertices=20 faces=36", 900)
}

test "a house with a balcony gets any one triangle back" {
  expect_any_triangle_back(with_balcony(), "vertices=16 faces=28", 696)
}

test "two houses with parapets and a party wall get any other triangle back" {
  pair = Terrace(with_parapet() + moved(with_parapet(), p => at(20 * meter - p.x, p.y, p.z)))
  expect pair.outer.size == 52
  lost = pair.outer[each(0..52)]
  parts = sent_less(pair.outer + pair.party, [lost])
  expect parts.size == 2 and parts.all(one => one.holds(819) and one.says("faces=28 shared=2"))
  expect parts.all(
    one => one.report.filled == Int(one.faces.any(face => corner_set(face) == corner_set(lost)))
  )
  expect parts.sum(one => one.report.filled) == 1
}

test "a house with eaves gets its floor back, whether they're level or slope" {
  (whole, volume) = each((hipped(), 744.0), (hipped(meter / 2), 707.0 + 1.0 / 3.0))
  solid = only(sent_less(whole, floor_of(whole)))
  expect solid.says("closed faces=22 filled=2") and (solid.volume() - volume).abs() < 1e-6
}

test "a floorless house with eaves is cut from the ground" {
  parts = sent_less(hipped() + apron(square(0, 10), square(-10, 20)), floor_of(hipped()))
  expect parts.size == 2 and parts[0].holds(744) and parts[0].says("faces=22 filled=2")
  expect parts[1].says("open faces=8 filled=0")
}

test "a house with a porch gets its floor back" {
  solid = only(sent_less(with_porch(), floor_of(with_porch())))
  expect solid.holds(900) and solid.says("vertices=20 faces=36 shared=0 filled=6")
}

test "a house with eaves or a parapet gets a whole wall back" {
  (whole, volume) = each((hipped(), 744), (with_parapet(), 819))
  expect only(sent_less(whole, each(outer_walls(whole)))).holds(volume)
}

test "two houses with porches and a party wall get their floors back" {
  pair = with_porch() + moved(with_porch(), p => at(30 * meter - p.x, p.y, p.z))
  parts = sent_less(pair, floor_of(pair))
  expect parts.size == 2 and parts.all(one => one.holds(900) and one.says("shared=2 filled=6"))
}

fn less_one(edit rng: Rng, triangles: [Triangle]) -> List<Triangle> {
  without(triangles, [triangles[rng.below(triangles.size)]])
}

// Each face with the way that it looks, whichever corner it starts at.
fn outline(faces: [Triangle]) -> List<List<(Int, Int, Int)>> {
  normalized(faces.map(one => copy one.corners()[..]))
}

fn Returned.is_just(self, whole: [Triangle]) -> Bool {
  @says("closed twisted=0") and outline(@faces) == outline(whole)
}

test "any lone house that lacks a triangle is the same solid" (seed: u64) {
  var rng = random.new(seed)
  for whole in [stacked(edit rng), tiered(edit rng), tent(edit rng)] {
    expect only(sent_anyhow(edit rng, less_one(edit rng, whole))).is_just(whole)
  }
}

test "any house on the ground that lacks a triangle is the same solid" (seed: u64) {
  var rng = random.new(seed)
  (whole, ground) = (tiered(edit rng), apron(square(0, 12), square(-10, 22)))
  parts = sent_anyhow(edit rng, less_one(edit rng, whole) + ground)
  expect parts.size == 2 and parts.any(one => one.is_just(whole))
}

test "any house and its mirror image that share a wall and lack a triangle are the same solids" (
  seed: u64,
) {
  var rng = random.new(seed)
  whole = stacked(edit rng)
  mirrored = moved(whole, p => at(-p.x, p.y, p.z)).map(flipped)
  pair = Terrace(whole + mirrored)
  parts = sent_anyhow(edit rng, less_one(edit rng, pair.outer) + pair.party)
  expect parts.size == 2
  expect parts.any(one => one.is_just(whole)) and parts.any(one => one.is_just(mirrored))
}

// The new floor may be split along other diagonals.
fn Returned.is_refloored(self, whole: [Triangle]) -> Bool {
  @says("closed twisted=0")
    and outline(without_floor(@faces)) == outline(without_floor(whole))
    and @has_floor_of(-floor_of(whole).sum(plan_area))
}

test "any lone house with upright walls that lacks its floor is the same solid" (seed: u64) {
  var rng = random.new(seed)
  for whole in [stacked(edit rng), tiered(edit rng)] {
    parts = sent_anyhow(edit rng, without_floor(whole))

    // A hollow that only the floor joined to the house is a second house, standing inside it.
    expect if holds_together(without_floor(whole)) {
      only(parts).is_refloored(whole)
    } else {
      parts.size > 1 and parts.all(one => one.says("shared=0"))
    }
  }
}

test "any house on the ground that lacks its floor is the same solid" (seed: u64) {
  var rng = random.new(seed)
  (whole, ground) = (tiered(edit rng), apron(square(0, 12), square(-10, 22)))
  parts = sent_anyhow(edit rng, without_floor(whole) + ground)
  expect parts.size == 2 and parts.any(one => one.is_refloored(whole))
}

test "any house and its mirror image that share a wall and lack floors are the same solids" (
  seed: u64,
) {
  var rng = random.new(seed), whole = stacked(edit rng)
  while not holds_together(without_floor(whole)) { whole = stacked(edit rng) }
  mirrored = moved(whole, p => at(-p.x, p.y, p.z)).map(flipped)
  parts = sent_anyhow(edit rng, without_floor(whole + mirrored))
  expect parts.size == 2
  expect parts.any(one => one.is_refloored(whole)) and parts.any(one => one.is_refloored(mirrored))
}

test "a crack doesn't keep a house from getting its floor or a triangle back" (seed: u64) {
  var rng = random.new(seed)
  whole = tiered(edit rng)
  Triangle { a, b, c } = whole[whole.size - 1]
  middle = at((a.x + b.x) / 2, (a.y + b.y) / 2, a.z)
  cracked = whole[..whole.size - 1] + [tri(a, middle, c), tri(middle, b, c)]
  lost = floor_of(whole)[..rng.below(3)]
  solid = only(sent_anyhow(edit rng, without(cracked, lost)))
  expect solid.says("closed twisted=0")
    and (solid.volume() - only(sent(whole)).volume()).abs() < 1e-6
}

test "any roof stays with a house that lacks a wall" (seed: u64) {
  var rng = random.new(seed)
  whole = tiered(edit rng)
  lost = outer_walls(whole)[rng.below(4)]
  solid = only(sent_anyhow(edit rng, without(whole, lost)))
  expect solid.says("closed filled=2")
    and (solid.volume() - only(sent(whole)).volume()).abs() < 1e-6
}
