// Decides which faces of a group go in which of its parts.
import graph { UnionFind }
import ../book { Skin, back, face_of, front, other_side }
import ../measures { Slack }
import ../mesh { Mesh }
import ./closed_houses { whole_houses }
import ./house { House, HouseIndex }
import ./missing { missing_triangles }
import ./room_guess { RoomGuess }
import ./room_houses { room_houses }
import ./rows { Row, rows_of }
import ./wedges { Wedge, Wedges }

// A face goes to the part behind it as it arrived, and to the part in front of it turned over.
pub data Owners { behind: Size?, in_front: Size? } where behind != in_front

// The parts are numbered from 0. The houses come first, and `rows` has the row of each.
pub data Cut { owners: List<Owners>, rows: List<Row>, part_count: Size }

pub fn Cut.new(group: Mesh, slack: Slack) -> Cut {
  claim result.owners.size == group.faces.size

  (houses, folds) = if group.is_closed() {
    (closed_surfaces(group), List<Wedge>())
  } else {
    as_if_whole(group, slack)
  }

  index = HouseIndex(group, houses)
  var joined = UnionFind.new()
  for at, each in group.faces {
    if index.beside(at) is not (none, none) { continue }
    for side in each.sides() { _ = joined.union(side.from, side.to) }
  }

  var owners = List<Owners>(), others = Map<Size, Size>()
  for at, each in group.faces {
    (behind, in_front) = index.beside(at)
    if behind is none and in_front is none {
      other = others.get_or_insert(joined.find(each.a), houses.size + others.size)
      owners.push(Owners { behind: other, in_front })
    } else {
      owners.push(Owners { behind, in_front })
    }
  }

  Cut { owners, rows: rows_of(index, folds), part_count: houses.size + others.size }
}

// These can only touch at vertices. Their faces are left as they arrived, since a closed part is
// turned outward in any case.
fn closed_surfaces(group: Mesh) -> List<House> {
  var joined = UnionFind.new()
  for _, on in group.edges { _ = joined.union(on.first, on.last) }
  surface_of = joined.labels(group.faces.size)
  backs = List.filled_by(group.faces.size, back)
  backs.group_by(skin => surface_of[face_of(skin)]).map((_, skins) => House { skins })
}

// The missing triangles only help to find the houses. Each house's own gaps are filled later.
fn as_if_whole(group: Mesh, slack: Slack) -> (List<House>, List<Wedge>) {
  missing = missing_triangles(group, slack)
  if missing.is_empty() { return houses_and_folds(group, slack) }

  var mended = copy group
  for each in missing { mended.add_face(each) }
  var (houses, folds) = houses_and_folds(mended, slack)
  for edit house in houses { house.skins.retain(skin => face_of(skin) < group.faces.size) }
  houses.retain(house => not house.skins.is_empty())
  folds.retain(fold => fold.skins().all(skin => face_of(skin) < group.faces.size))
  (houses, folds)
}

// The houses come in the order of their first faces.
fn houses_and_folds(group: Mesh, slack: Slack) -> (List<House>, List<Wedge>) {
  var houses = whole_houses(group, Set(), slack)
  is_all = houses.sum(house => house.skins.size) == group.faces.size

  // Folds only matter where one house may stay open beside another.
  if is_all and (houses.size == 1 or group.waiting_edges == 0) { return (houses, []) }

  around = Wedges(group, slack)
  if is_all { return (houses, around.folds) }

  guess = RoomGuess(group, around)
  ground = guess.ground()
  if not ground.is_empty() { houses = whole_houses(group, ground, slack) }
  houses.append(room_houses(group, around, guess, houses))
  houses.sort_by(house => house.skins[0])
  (houses, around.folds)
}
