// Decides which faces of a group go in which of its parts.
import graph { UnionFind }
import ../book { Skin, back, face_of, front, other_side }
import ../measures { Slack }
import ../mesh { Mesh }
import ./closed_houses { whole_houses }
import ./house { House, HouseIndex }
import ./lining { Lining }
import ./missing { missing_triangles }
import ./room_guess { RoomGuess }
import ./rows { Row, rows_of }
import ./wedges { Wedge, Wedges }

// A face goes to the part behind it as it arrived, and to the part in front of it turned over.
pub data Owners { behind: Size?, in_front: Size? } where behind != in_front

// The parts are numbered from 0. The houses come first, and `rows` has the row of each.
pub data Cut { owners: List<Owners>, rows: List<Row>, part_count: Size }

pub fn Cut.new(group: Mesh, slack: Slack) -> Cut {
  claim result.owners.size == group.faces.size

  (houses, folds) = if group.is_closed() {
    (closed_surfaces(group), List<Wedge>())
  } else {
    as_if_whole(group, slack)
  }

  index = HouseIndex(group, houses)
  var joined = UnionFind.new()
  for at, each in group.faces {
    if index.beside(at) is not (none, none) { continue }
    for side in each.sides() { _ = joined.union(side.from, side.to) }
  }

  var owners = List<Owners>(), others = Map<Size, Size>()
  for at, each in group.faces {
    (behind, in_front) = index.beside(at)
    if behind is none and in_front is none {
      other = others.get_or_insert(joined.find(each.a), houses.size + others.size)
      owners.push(Owners { behind: other, in_front })
    } else {
      owners.push(Owners { behind, in_front })
    }
  }

  Cut { owners, rows: rows_of(index, folds), part_count: houses.size + others.size }
}

// These can only touch at vertices. Their faces are left as they arrived, since a closed part is
// turned outward in any case.
fn closed_surfaces(group: Mesh) -> List<House> {
  var joined = UnionFind.new()
  for _, on in group.edges { _ = joined.union(on.first, on.last) }
  surface_of = joined.labels(group.faces.size)
  backs = List.filled_by(group.faces.size, back)
  backs.group_by(skin => surface_of[face_of(skin)]).map((_, skins) => House { skins })
}

// The missing triangles only help to find the houses. Each house's own gaps are filled later.
fn as_if_whole(group: Mesh, slack: Slack) -> (List<House>, List<Wedge>) {
  missing = missing_triangles(group, slack)
  if missing.is_empty() { return houses_and_folds(group, slack) }

  var mended = copy group
  for each in missing { mended.add_face(each) }
  var (houses, folds) = houses_and_folds(mended, slack)
  for edit house in houses { house.skins.retain(skin => face_of(skin) < group.faces.size) }
  houses.retain(house => not house.skins.is_empty())
  folds.retain(fold => fold.skins().all(skin => face_of(skin) < group.faces.size))
  (houses, folds)
}

// The houses come in the order of their first faces.
fn houses_and_folds(group: Mesh, slack: Slack) -> (List<House>, List<Wedge>) {
  var houses = whole_houses(group, Set(), slack)
  is_all = houses.sum(house => house.skins.size) == group.faces.size

  // Folds only matter where one house may stay open beside another.
  if is_all and (houses.size == 1 or group.waiting_edges == 0) { return (houses, []) }

  around = Wedges(group, slack)
  if is_all { return (houses, around.folds) }

  guess = RoomGuess(group, around)
  ground = guess.ground()
  if not ground.is_empty() { houses = whole_houses(group, ground, slack) }
  houses.append(other_houses(group, around, guess, houses))
  houses.sort_by(house => house.skins[0])
  (houses, around.folds)
}

// The houses that only their rooms show. They may share the walls of those that are `known`.
fn other_houses(group: Mesh, around: Wedges, guess: RoomGuess, known: [House]) -> List<House> {
  lining_of = linings(around, guess)
  var has_room = List.filled(lining_of.size, false)
  for wedge in around.all {
    if around.joins_wall_to_lid(wedge) and lining_of[wedge.one] == lining_of[wedge.other] {
      if guess.faces_room[wedge.one] { has_room[lining_of[wedge.one]] = true }
    }
  }

  // A face with the same lining on both sides is a fin.
  var by_lining = Map<Size, List<Skin>>()
  for skin, lining in lining_of {
    if lining != lining_of[other_side(skin)] and not guess.is_left_out[skin] {
      by_lining.get_or_insert(lining, []).push(skin)
    }
  }

  // What's inside a known house is no other house, and nor is the air between them.
  var is_inside = List.filled(lining_of.size, false)
  for skin in known.flat_map(house => house.skins) { is_inside[skin] = true }
  by_lining.retain((_, skins) => {
    not skins.any(skin => is_inside[skin]) and not skins.all(skin => is_inside[other_side(skin)])
  })

  var houses = List<Lining>()
  for lining, skins in by_lining {
    house = Lining(group, skins)
    if (house.is_sealed or has_room[lining]) and house.volume > 0.0 {
      for skin in skins { is_inside[skin] = true }
      houses.push(house)
    }
  }

  // A hollow in the outside of other houses has no face of its own. Wells go first, since one may
  // have taken the only such face of the house below it.
  for has_roof in [false, true] {
    houses.retain(house => {
      is_hollow = not house.is_sealed
        and house.skins.all(skin => is_inside[other_side(skin)])
        and house.skins.any(skin => around.is_ceiling(group, skin)) == has_roof
      for skin in house.skins { is_inside[skin] = not is_hollow }
      not is_hollow
    })
  }

  houses.map(house => House { skins: house.skins })
}

// For each skin, the lining that it's in. A lining covers the inside of one house, or some of the
// outside, and mustn't get from the one to the other through a gap.
fn linings(around: Wedges, guess: RoomGuess) -> List<Size> {
  var joined = UnionFind.new(), outer_corners = List<Skin>(), crowded = List<Size>()
  for at, wedge in around.all {
    if wedge.skins().any(skin => guess.is_left_out[skin]) { continue }
    if not wedge.is_hinge {
      crowded.push(at)
    } else if wedge.bend is not :outside or wedge.skins().all(skin => guess.role(skin) is :outer) {
      _ = joined.union(wedge.one, wedge.other)
      if wedge.bend is :outside and backs_on_room(guess, wedge.one) {
        outer_corners.push(wedge.one)
      }
    }
  }

  // A sheet is as much of a lining as the hinges join.
  sheet_of = joined.labels(guess.faces_room.size)
  outer_sheets = Set.of(outer_corners.map(skin => sheet_of[skin]))
  for on_edge in crowded.chunks_by(at => around.all[at].edge) {
    var visits = Map<Size, Int>()
    for at in on_edge {
      for skin in around.all[at].skins() { visits.increment(sheet_of[skin]) }
    }

    for at in on_edge {
      // A sheet that's on the edge twice only touches it, and may even cut through the others.
      wedge = around.all[at]
      is_barred = wedge.skins().any(skin => {
        visits[sheet_of[skin]] == 2
          or (backs_on_room(guess, skin) and outer_sheets.has(sheet_of[skin]))
      })

      if wedge.bend is not :outside and not is_barred { _ = joined.union(wedge.one, wedge.other) }
    }
  }

  joined.labels(sheet_of.size)
}

fn backs_on_room(guess: RoomGuess, skin: Skin) -> Bool {
  guess.role(skin) is :outer and guess.faces_room[other_side(skin)]
}
