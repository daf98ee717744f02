// Finds the houses that only the guess at a group's rooms shows, such as those with party walls.
import ../book { Skin, other_side }
import ../mesh { Mesh }
import ./enclosure { Enclosure }
import ./house { House, HouseIndex }
import ./linings { Lining, linings }
import ./room_guess { RoomGuess }
import ./wedges { Wedges }

// A house is a lining that goes round its space, and is sealed or has a room. It may share the
// walls of the houses that are `known`.
pub fn room_houses(group: Mesh, around: Wedges, guess: RoomGuess, known: [House]) -> List<House> {
  lining_of = linings(around, guess)
  has_room = linings_with_rooms(around, guess, lining_of)
  by_lining = skins_by_lining(guess, lining_of)
  known_index = HouseIndex(group, known)
  var found = List<House>(), unsealed = List<Size>()
  for lining, skins in take by_lining {
    if is_explained_by(known_index, skins) { continue }
    Enclosure { is_sealed, volume } = Enclosure(group, skins)
    if (is_sealed or has_room[lining]) and volume > 0.0 {
      if not is_sealed { unsealed.push(found.size) }
      found.push(House { skins })
    }
  }

  if unsealed.is_empty() { return found }
  is_hollow = hollows(group, around, known_index, found, unsealed)
  var houses = List<House>()
  for number, house in take found {
    if not is_hollow[number] { houses.push(house) }
  }

  houses
}

// For each lining, whether one of its walls meets one of its lids inside a room.
fn linings_with_rooms(around: Wedges, guess: RoomGuess, lining_of: [Lining]) -> List<Bool> {
  var has_room = List.filled(lining_of.size, false)
  for wedge in around.all {
    if around.joins_wall_to_lid(wedge) and lining_of[wedge.one] == lining_of[wedge.other] {
      if guess.faces_room[wedge.one] { has_room[lining_of[wedge.one]] = true }
    }
  }

  has_room
}

// The skins that a house may take. A face with the same lining on both sides is a fin.
fn skins_by_lining(guess: RoomGuess, lining_of: [Lining]) -> Map<Lining, List<Skin>> {
  var found = Map<Lining, List<Skin>>()
  for skin, lining in lining_of {
    if lining != lining_of[other_side(skin)] and not guess.is_left_out[skin] {
      found.get_or_insert(lining, []).push(skin)
    }
  }

  found
}

// What's inside a known house is no other house, and nor is the air between them.
fn is_explained_by(known: HouseIndex, skins: [Skin]) -> Bool {
  skins.any(skin => known.has(skin)) or skins.all(skin => known.has(other_side(skin)))
}

// For each house that was found, whether it's only a hollow in the outside of others, as a well or
// a porch is. A hollow isn't sealed, and has a house behind each of its faces.
fn hollows(
  group: Mesh,
  around: Wedges,
  known: HouseIndex,
  found: [House],
  unsealed: [Size],
) -> List<Bool> {
  var is_hollow = List.filled(found.size, false)
  index = HouseIndex(group, found)

  // Those with no roof go first, since a well may have taken the only face that the house below it
  // has to itself. Once the well is known for a hollow, that house no longer looks like one.
  for has_roof in [false, true] {
    for number in unsealed {
      skins = found[number].skins
      is_backed = skins.all(skin => {
        behind = other_side(skin)
        known.has(behind) or (index.at(behind) is some(other) and not is_hollow[other])
      })

      if is_backed and skins.any(skin => around.is_ceiling(group, skin)) == has_roof {
        is_hollow[number] = true
      }
    }
  }

  is_hollow
}
