// Decides which patches of a whole building are inside out. The outer faces of a row or block are
// turned together, and face outward if one of its houses arrived whole. For houses that have been
// cut apart, solids/rows.stet decides instead.
import graph { UnionFind }
import ../book { back, front }
import ../face { FaceIndex }
import ./outside { Facing }
import ./party_walls { PartyWalls, Room }

// A patch, and whether it now has its back to its block's rooms.
data Member { patch: Size, is_outward: Bool }

// Each patch's faces agree once those in `flips` are turned, and its first face is as it arrived.
pub fn patches_to_turn(
  walls: PartyWalls,
  patches: [List<FaceIndex>],
  flips: [Bool],
  facings: [Facing],
) -> List<Bool> {
  claim result.size == patches.size

  var is_inside_out = List.filled(patches.size, false)
  for members in blocks(walls, patches, flips) {
    has_whole_house = members.any(member => facings[member.patch] is not :unknown)
    goes_outward = has_whole_house or arrived_outward(members, patches, flips)
    for member in members {
      is_inside_out[member.patch] = match facings[member.patch] {
        :outward => false
        :inward => true
        :unknown => member.is_outward != goes_outward
      }
    }
  }

  is_inside_out
}

// An open surface could be a dome or a bowl, so it goes with most of its faces, and in a tie with
// its first.
fn arrived_outward(members: [Member], patches: [List<FaceIndex>], flips: [Bool]) -> Bool {
  lead = members.sum(member => {
    patches[member.patch].sum(index => if flips[index] != member.is_outward { 1 } else { -1 })
  })

  if lead == 0 { members[0].is_outward } else { lead > 0 }
}

// Groups the patches, in their order. One that has a room behind it goes with all the others whose
// rooms are linked to that one. Any other, such as a party wall or a fin, is a group by itself.
fn blocks(walls: PartyWalls, patches: [List<FaceIndex>], flips: [Bool]) -> List<List<Member>> {
  var linked = UnionFind.new(), groups = List<List<Member>>(), housed = List<(Room, Member)>()
  for at, patch in patches {
    var first_room: Room? = none, outwardness = 0
    for index in patch {
      for (skin, is_behind) in [(front(index), flips[index]), (back(index), not flips[index])] {
        room = walls.room_at(skin) else continue
        if first_room is some(first) { _ = linked.union(first, room) } else { first_room = room }
        outwardness += if is_behind { 1 } else { -1 }
      }
    }

    member = Member { patch: at, is_outward: outwardness >= 0 }
    if first_room is some(room) and outwardness != 0 {
      housed.push((room, member))
    } else {
      groups.push([member])
    }
  }

  var by_block = Map<Size, List<Member>>()
  for (room, member) in housed { by_block.get_or_insert(linked.find(room), []).push(member) }
  groups + by_block.values()
}
