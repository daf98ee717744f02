// Groups a cut's houses into rows or blocks, so that those which stay open can be turned together.
// Here a house that closes by filling also shows its row's outside. For a building that's sent
// whole, whole/inside_out.stet decides instead.
import graph { UnionFind }
import ./house { HouseIndex }
import ./wedges { Wedge }

// A row arrived the way that most of its houses' own faces did, and in a tie the way of the first.
pub data Row { number: Size, arrived_outward: Bool }

// Returns the row of each house. Neighbors share a wall, or their walls make a fold.
pub fn rows_of(houses: HouseIndex, folds: [Wedge]) -> List<Row> {
  var linked = UnionFind.new()
  for at in 0..houses.face_count() {
    if houses.beside(at) is (some(one), some(other)) { _ = linked.union(one, other) }
  }

  for fold in folds {
    owners = fold.skins().map(skin => houses.at_either_side(skin))
    if owners is [some(one), some(other)] { _ = linked.union(one, other) }
  }

  numbers = linked.labels(houses.house_count)
  var leads = Map<Size, Int>()
  for at in 0..houses.face_count() {
    (house, vote) = match houses.beside(at) {
      (some(behind), none) => (behind, 1)
      (none, some(in_front)) => (in_front, -1)
      else => continue
    }

    // The first face has an extra half vote.
    leads.get_or_insert(numbers[house], vote) += 2 * vote
  }

  numbers.map(number => {
    Row { number, arrived_outward: not (leads.get(number) is some(lead) and lead < 0) }
  })
}
