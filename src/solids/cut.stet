// Decides which faces of a group go in which of its parts. Each house is a part, and the faces that
// are in no house make a further part for each set that's connected by vertices.
import graph { UnionFind }
import ../measures { Slack }
import ../mesh { Mesh }
import ./find_houses { Finding, find_houses }
import ./house { HouseIndex }
import ./rows { Row, rows_of }

// A face goes to the part behind it as it arrived, and to the part in front of it turned over.
pub data Owners { behind: Size?, in_front: Size? } where behind != in_front

// The parts are numbered from 0. The houses come first, and `rows` has the row of each.
pub data Cut { owners: List<Owners>, rows: List<Row>, part_count: Size }

pub fn Cut.new(group: Mesh, slack: Slack) -> Cut {
  claim result.owners.size == group.faces.size

  Finding { houses, folds } = find_houses(group, slack)
  index = HouseIndex(group, houses)
  var joined = UnionFind.new()
  for at, each in group.faces {
    if index.beside(at) is not (none, none) { continue }
    for side in each.sides() { _ = joined.union(side.from, side.to) }
  }

  var owners = List<Owners>(), others = Map<Size, Size>()
  for at, each in group.faces {
    (behind, in_front) = index.beside(at)
    if behind is none and in_front is none {
      other = others.get_or_insert(joined.find(each.a), houses.size + others.size)
      owners.push(Owners { behind: other, in_front })
    } else {
      owners.push(Owners { behind, in_front })
    }
  }

  Cut { owners, rows: rows_of(index, folds), part_count: houses.size + others.size }
}
