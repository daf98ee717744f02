// Puts triangles in another order, or turns some of them over.
import random { Rng }
import ../geometry { Triangle }
import ./shapes { flipped }

// The test is run once with each of this many generators.
pub fn each_rng(count: Int) -> Rng { random.new(u64(each(0..count))) }

pub fn shuffled(edit rng: Rng, take triangles: List<Triangle>) -> List<Triangle> {
  rng.shuffle(edit triangles)
  triangles
}

pub fn some_flipped(edit rng: Rng, triangles: [Triangle], chance: F64 = 0.5) -> List<Triangle> {
  triangles.map(one => if rng.chance(chance) { flipped(one) } else { one })
}

// None, about half or all of them are flipped.
pub fn flipped_anyhow(edit rng: Rng, triangles: [Triangle]) -> List<Triangle> {
  chance = [0.0, 0.5, 1.0][rng.below(3)]
  some_flipped(edit rng, triangles, chance)
}

// In any order, and each turned either way.
pub fn jumbled(edit rng: Rng, triangles: [Triangle]) -> List<Triangle> {
  in_any_order = shuffled(edit rng, triangles)
  some_flipped(edit rng, in_any_order)
}
