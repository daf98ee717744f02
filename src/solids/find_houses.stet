// Finds a group's houses, in stages that go from the surest to the least sure. It stops as soon as
// each face is in one house.
//
// 1. If the group is closed, each of its surfaces is a house.
// 2. Otherwise it's given the single triangles that it plainly lacks (missing.stet), and the later
//    stages see it as if it had arrived with them.
// 3. A surface that closes by its own faces is a house (closed_houses.stet).
// 4. The rooms are guessed from the angles between faces (room_guess.stet). If that finds any
//    ground, stage 3 is done again, since a floorless house can't close until its ground is known.
// 5. The rooms that are in no house yet give the rest (room_houses.stet).
import graph { UnionFind }
import ../book { back, face_of }
import ../measures { Slack }
import ../mesh { Mesh }
import ./closed_houses { closed_houses }
import ./house { House }
import ./missing { missing_triangles }
import ./room_guess { RoomGuess }
import ./room_houses { room_houses }
import ./wedges { Wedge, Wedges }

// The houses come in the order of their first faces. The folds show which are neighbors without
// sharing a wall, and may be left out if no house can stay open beside another.
pub data Finding { houses: List<House>, folds: List<Wedge> = [] }

pub fn find_houses(group: Mesh, slack: Slack) -> Finding {
  if group.is_closed() { return Finding { houses: surfaces_of_closed(group) } }

  missing = missing_triangles(group, slack)
  if missing.is_empty() { return search(group, slack) }

  // The missing triangles only help to find the houses. Each house's own gaps are filled later.
  var mended = copy group
  for each in missing { mended.add_face(each) }
  var found = search(mended, slack)
  found.keep_first_faces(group.faces.size)
  found
}

// Stage 1. The surfaces can only touch at vertices. Their faces are left as they arrived, since a
// closed part is turned outward in any case.
fn surfaces_of_closed(group: Mesh) -> List<House> {
  var joined = UnionFind.new()
  for _, on in group.edges { _ = joined.union(on.first, on.last) }
  var houses = Map<Size, House>()
  for at, surface in joined.labels(group.faces.size) {
    houses.get_or_insert(surface, House { skins: [] }).skins.push(back(at))
  }

  houses.values()
}

// Stages 3 to 5.
fn search(group: Mesh, slack: Slack) -> Finding {
  var houses = closed_houses(group, ground: Set(), slack)
  if houses.sum(house => house.skins.size) == group.faces.size {
    if houses.size == 1 or group.waiting_edges == 0 { return Finding { houses } }
    return Finding { houses, folds: Wedges(group, slack).folds }
  }

  around = Wedges(group, slack)
  guess = RoomGuess(group, around)
  ground = guess.ground()
  if not ground.is_empty() { houses = closed_houses(group, ground, slack) }

  houses.append(room_houses(group, around, guess, known: houses))
  houses.sort_by(house => house.skins[0])
  Finding { houses, folds: around.folds }
}

fn Finding.keep_first_faces(edit self, count: Size) {
  for edit house in @houses { house.skins.retain(skin => face_of(skin) < count) }
  @houses.retain(house => not house.skins.is_empty())
  @folds.retain(fold => fold.skins().all(skin => face_of(skin) < count))
}
