// Joins a group's skins into linings. A lining covers the inside of one house, or some of the
// outside, and mustn't get from the one to the other through a gap.
import graph { UnionFind }
import ../book { Skin, other_side }
import ./room_guess { RoomGuess }
import ./wedges { Wedges }

// It goes by the number of one of its skins.
pub type Lining = Size

// For each skin, the lining that it's in.
pub fn linings(around: Wedges, guess: RoomGuess) -> List<Lining> {
  var joined = UnionFind.new(), outer_corners = List<Skin>(), crowded = List<Size>()
  for at, wedge in around.all {
    if wedge.skins().any(skin => guess.is_left_out[skin]) { continue }
    if not wedge.is_hinge {
      crowded.push(at)
    } else if wedge.bend is not :outside or wedge.skins().all(skin => guess.role(skin) is :outer) {
      _ = joined.union(wedge.one, wedge.other)
      if wedge.bend is :outside and backs_on_room(guess, wedge.one) {
        outer_corners.push(wedge.one)
      }
    }
  }

  // A sheet is as much of a lining as the hinges join.
  sheet_of = joined.labels(guess.faces_room.size)
  outer_sheets = Set.of(outer_corners.map(skin => sheet_of[skin]))
  for on_edge in crowded.chunks_by(at => around.all[at].edge) {
    var visits = Map<Size, Int>()
    for at in on_edge {
      for skin in around.all[at].skins() { visits.increment(sheet_of[skin]) }
    }

    for at in on_edge {
      // A sheet that's on the edge twice only touches it, and may even cut through the others.
      wedge = around.all[at]
      is_barred = wedge.skins().any(skin => {
        visits[sheet_of[skin]] == 2
          or (backs_on_room(guess, skin) and outer_sheets.has(sheet_of[skin]))
      })

      if wedge.bend is not :outside and not is_barred { _ = joined.union(wedge.one, wedge.other) }
    }
  }

  joined.labels(sheet_of.size)
}

fn backs_on_room(guess: RoomGuess, skin: Skin) -> Bool {
  guess.role(skin) is :outer and guess.faces_room[other_side(skin)]
}
