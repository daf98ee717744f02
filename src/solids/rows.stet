// Groups a cut's houses into rows or blocks, so that those which stay open can be turned together.
// Here a house that closes by filling also shows its row's outside. For a building that's sent
// whole, whole/inside_out.stet decides instead.
import graph { UnionFind }
import ../book { back, front, other_side }
import ./wedges { Wedge }

// A row arrived the way that most of its houses' own faces did, and in a tie the way of the first.
pub data Row { number: Size, arrived_outward: Bool }

// `house_of` has the house that each skin lines. Neighbors share a wall, or their walls make a
// fold.
pub fn rows_of(house_of: [Size?], house_count: Size, folds: [Wedge]) -> List<Row> {
  var linked = UnionFind.new()
  for sides in house_of.chunks(2) {
    if sides is [some(one), some(other)] { _ = linked.union(one, other) }
  }

  for fold in folds {
    owners = fold.skins().map(skin => house_of[skin] else house_of[other_side(skin)])
    if owners is [some(one), some(other)] { _ = linked.union(one, other) }
  }

  numbers = linked.labels(house_count)
  var leads = Map<Size, Int>()
  for at in 0..house_of.size / 2 {
    (house, vote) = match (house_of[back(at)], house_of[front(at)]) {
      (some(behind), none) => (behind, 1)
      (none, some(in_front)) => (in_front, -1)
      else => continue
    }

    // The first face has an extra half vote.
    leads.get_or_insert(numbers[house], vote) += 2 * vote
  }

  numbers.map(number => {
    Row { number, arrived_outward: not (leads.get(number) is some(lead) and lead < 0) }
  })
}
