// A house as it's found in a group, before it's cut out.
import ../book { Skin, back, front, other_side }
import ../mesh { Mesh }

// Its skins are those that look into it, in rising order. No skin is in two houses.
pub data House { skins: List<Skin> }

// Says which house a skin looks into. A house goes by its place in the list that was indexed.
pub type HouseIndex { pub readonly house_count: Size, by_skin: List<Size?> }

pub fn HouseIndex.new(group: Mesh, houses: [House]) -> HouseIndex {
  var by_skin: List<Size?> = List.filled(2 * group.faces.size, none)
  for number, house in houses {
    for skin in house.skins { by_skin[skin] = number }
  }

  HouseIndex { house_count: houses.size, by_skin }
}

pub fn HouseIndex.face_count(self) -> Size { @by_skin.size / 2 }

pub fn HouseIndex.at(self, skin: Skin) -> Size? { @by_skin[skin] }

pub fn HouseIndex.has(self, skin: Skin) -> Bool { @by_skin[skin] is not none }

// The houses behind a face and in front of it.
pub fn HouseIndex.beside(self, at: Size) -> (Size?, Size?) { (@at(back(at)), @at(front(at))) }

// The house that a skin looks into, or else the one on its other side.
pub fn HouseIndex.at_either_side(self, skin: Skin) -> Size? { @at(skin) else @at(other_side(skin)) }
