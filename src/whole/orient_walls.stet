// Turns the party walls to suit the outer faces, once those have been turned.
part of orient

// Turns over each party wall that disagrees with most of the outer faces along its seams.
fn turn_party_walls(
  building: Mesh,
  is_party: [Bool],
  patches: [List<FaceIndex>],
  edit flips: [Bool],
) {
  proved require is_party.size == building.faces.size and flips.size == is_party.size
  proved require is_patchwork(building, is_party, flips, patches)
  claim keeps_bonds(building, is_party, old flips, flips)
  claim are_walls_held(building, is_party, flips, patches)

  seams = party_walls.seams(building, is_party)
  if seams.is_empty() { return }
  patch_of = patch_numbers(patches, flips.size)
  votes = seams.map(seam => Vote {
    wall: patch_of[seam.wall],
    is_twisted: is_seam_twisted(building, flips, seam),
  })

  is_backward = mostly_twisted(votes, patches.size)
  turn_walls_over(is_party, patch_of, is_backward, edit flips)
  prove every k, seam in seams {
    is_twisted_by(building, flips, seam.edge) == (votes[k].is_twisted != is_backward[votes[k].wall])
  }

  prove every seam in seams {
    any other in seams {
      patch_of[other.wall] == patch_of[seam.wall] and not is_twisted_by(building, flips, other.edge)
    }
  }

  proof walls_are_held(building, is_party, flips, patches, seams, patch_of)
}

fn is_seam_twisted(building: Mesh, flips: [Bool], seam: Seam) -> Bool {
  claim if are_paired(building, seam.edge, seam.wall, seam.outer) {
    result == is_twisted_by(building, flips, seam.edge)
  }

  arrived_agreeing = building.faces[seam.wall].agrees_with(building.faces[seam.outer], seam.edge)
  arrived_agreeing != (flips[seam.wall] == flips[seam.outer])
}

// What one seam says of its wall, which goes by the number of its patch.
data Vote { wall: Int, is_twisted: Bool }

fn mostly_twisted(votes: [Vote], wall_count: Size) -> List<Bool> {
  claim result.size == wall_count
  claim every wall in 0..wall_count {
    result[wall]
      == (votes.count_of(Vote { wall, is_twisted: true })
        > votes.count_of(Vote { wall, is_twisted: false }))
  }

  var leads = List.filled(wall_count, 0)
  for at, vote in votes {
    invariant every wall in 0..wall_count {
      leads[wall]
        == votes[..at].count_of(Vote { wall, is_twisted: true })
          - votes[..at].count_of(Vote { wall, is_twisted: false })
    }

    leads[vote.wall] += if vote.is_twisted { 1 } else { -1 }
  }

  leads.map(lead => lead > 0)
}

fn turn_walls_over(is_party: [Bool], patch_of: [Int], is_backward: [Bool], edit flips: [Bool]) {
  proved require is_party.size == flips.size and patch_of.size == flips.size
  claim every at in 0..flips.size {
    flips[at] == ((old flips)[at] != (is_party[at] and is_backward.get(patch_of[at]) == true))
  }

  for at, wall in patch_of {
    if is_party[at] and is_backward[wall] { flips[at] = not flips[at] }
  }
}

// For each face, the place of its patch in the list.
fn patch_numbers(patches: [List<FaceIndex>], face_count: Size) -> List<Int> {
  claim result.size == face_count and names_last_patches(result, patches)

  var numbers = List.filled(face_count, 0)
  for number, patch in patches { fill_in(edit numbers, patch, number) }

  numbers
}

fn fill_in(edit numbers: [Int], patch: [FaceIndex], number: Int) {
  claim every index: FaceIndex {
    if index < numbers.size {
      numbers[index] == if patch.has(index) { number } else { (old numbers)[index] }
    }
  }

  for index in patch { numbers[index] = number }
}
