// Turns a finished mesh's faces so that neighbors agree.
//
// It works on one patch at a time: the faces that can be reached from each other across edges that
// have exactly two faces. Where three or more meet, no two of them have to agree.
import ./face { Face, FaceIndex }
import ./mesh { Mesh }
import ./outside

pub fn turned_faces(building: Mesh) -> List<Face> {
  // Turning doesn't add, lose or move a face.
  claim result.size == building.faces.size
  claim every at, given in building.faces { result[at] == given or result[at] == given.flipped() }

  flips = choose_flips(building)
  List.filled_by(building.faces.size, at => turned(building.faces[at], flips[at]))
}

fn turned(given: Face, is_flipped: Bool) -> Face {
  if is_flipped { given.flipped() } else { given }
}

fn choose_flips(building: Mesh) -> List<Bool> {
  var flips = List.filled(building.faces.size, false)
  var is_reached = List.filled(building.faces.size, false)
  var patches = List<List<FaceIndex>>()
  for seed in 0..building.faces.size {
    if is_reached[seed] { continue }
    patches.push(spread(building, FaceIndex(seed), edit flips, edit is_reached))
  }

  surfaces = patches.map(patch => {
    outside.Patch(building, patch.map(index => turned(building.faces[index], flips[index])))
  })

  for at, facing in outside.facings(building, surfaces) {
    patch = patches[at]
    is_inside_out = match facing {
      :outward => false
      :inward => true
      // It could be a dome or a bowl, so it goes with most of its faces, and in a tie with its
      // first.
      :unknown => 2 * patch.count(index => flips[index]) > patch.size
    }

    if is_inside_out {
      for index in patch { flips[index] = not flips[index] }
    }
  }

  flips
}

// Turns the rest of the seed's patch to agree with it, and returns that patch.
fn spread(
  building: Mesh,
  seed: FaceIndex,
  edit flips: [Bool],
  edit is_reached: [Bool],
) -> List<FaceIndex> {
  var patch: List<FaceIndex> = [seed], done = 0
  is_reached[seed] = true
  while patch.get(done) is some(index) {
    done += 1
    current = turned(building.faces[index], flips[index])
    for side in current.sides() {
      pair = building.edges[side.edge()]
      neighbor = if pair.first == index { pair.last } else { pair.first }
      if pair.count != 2 or is_reached[neighbor] { continue }
      is_reached[neighbor] = true
      flips[neighbor] = not current.agrees_with(building.faces[neighbor], side.edge())
      patch.push(neighbor)
    }
  }

  patch
}
