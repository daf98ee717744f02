// Turns a finished mesh's faces so that neighbors agree.
//
// It works on one patch at a time: the faces that can be reached from each other across edges that
// have exactly two faces. Where three or more meet, no two of them have to agree. A patch also ends
// at a seam, since a party wall may not be able to agree with both of its houses.
part orient_walls, proofs/orient

import ../face {
  Edge, Face, FaceIndex, faces_on, has_only_forced_twists, is_seam, is_turning_of, is_twisted,
  keeps_outer_faces, twists_only_seams, twists_only_where,
}
import ../mesh { Mesh, are_paired }
import ./inside_out
import ./outside
import ./party_walls { PartyWalls, Seam }

pub fn turned_faces(building: Mesh, walls: PartyWalls) -> List<Face> {
  proved require walls.is_party.size == building.faces.size

  // Turning doesn't add, lose or move a face.
  claim is_turning_of(result, building.faces)
  claim has_only_forced_twists(result, walls.is_party)
  claim twists_only_seams(result, building.faces, walls.is_party)

  is_party = walls.is_party
  var flips = List.filled(building.faces.size, false)
  patches = spread_all(building, is_party, edit flips)
  spec agreed = flips
  turn_outward(building, walls, patches, edit flips)
  turn_party_walls(building, is_party, patches, edit flips)
  proof stays_patchwork(building, is_party, agreed, flips, patches)
  faces = List.filled_by(building.faces.size, at => turned(building.faces[at], flips[at]))
  proof twists_are_seen_in_flips(building, flips, faces)
  proof twists_are_forced(building, is_party, flips, patches, faces)
  faces
}

fn turned(given: Face, is_flipped: Bool) -> Face {
  if is_flipped { given.flipped() } else { given }
}

// Makes the faces of each patch agree, and returns the patches.
fn spread_all(building: Mesh, is_party: [Bool], edit flips: [Bool]) -> List<List<FaceIndex>> {
  proved require flips.size == building.faces.size
  claim is_patchwork(building, is_party, flips, result)
  claim every edge: Edge {
    if binds(building, is_party, edge) and is_twisted_by(building, flips, edge) {
      arrived_twisted(building, edge)
    }
  }

  var is_reached = List.filled(building.faces.size, false)
  var patches = List<List<FaceIndex>>()
  for seed in 0..building.faces.size {
    invariant keeps_agreements(building, is_party, is_reached, flips, false)
    invariant every patch in patches {
      is_whole(building, is_party, patch) and is_tied(building, is_party, flips, patch)
    }

    invariant every patch in patches {
      every index in patch { is_reached.get(index) == true }
    }

    invariant every index: FaceIndex {
      if is_reached.get(index) == true {
        any patch in patches { patch.has(index) }
      }
    }

    if is_reached[seed] { continue }
    patches.push(spread(building, is_party, FaceIndex(seed), edit flips, edit is_reached))
  }

  patches
}

// Turns the rest of the seed's patch to agree with it, and returns that patch.
//
// It only crosses an edge that arrived twisted when there's no other way on. Otherwise it could
// come at good faces through a fault, and turn them over.
fn spread(
  building: Mesh,
  is_party: [Bool],
  seed: FaceIndex,
  edit flips: [Bool],
  edit is_reached: [Bool],
) -> List<FaceIndex> {
  proved require flips.size == building.faces.size and is_reached.size == flips.size
  proved require is_reached.get(seed) == false and has_no_frontier(building, is_party, is_reached)
  proved require keeps_agreements(building, is_party, is_reached, flips, false)
  claim result.has(seed) and is_newly_reached(result, old is_reached, is_reached)
  claim is_whole(building, is_party, result) and is_tied(building, is_party, flips, result)
  claim has_no_frontier(building, is_party, is_reached)
  claim are_settled(old is_reached, is_reached, old flips, flips)
  claim keeps_agreements(building, is_party, is_reached, flips, false)

  // The first `followed` faces have reached the neighbors that agreed, and the first `done` all.
  var patch: List<FaceIndex> = [seed], followed = 0, done = 0
  is_reached[seed] = true
  spec var next_flip = flips[seed]
  while done < patch.size {
    // A face only joins the patch by agreeing with one that's in it.
    invariant is_tied(building, is_party, flips, patch)
    invariant patch.has(seed) and is_newly_reached(patch, old is_reached, is_reached)
    invariant 0 <= done <= followed <= patch.size
    invariant every k in 0..done {
      every edge: Edge { is_crossed(building, is_party, is_reached, patch[k], edge) }
    }

    invariant every k in 0..followed {
      every edge: Edge {
        arrived_twisted(building, edge)
          or is_crossed(building, is_party, is_reached, patch[k], edge)
      }
    }

    invariant every k in followed..patch.size { flips.get(patch[k]) == next_flip }
    invariant keeps_agreements(building, is_party, is_reached, flips, next_flip)

    across_twists = followed == patch.size
    index = patch[if across_twists { done } else { followed }]
    if across_twists { done += 1 } else { followed += 1 }
    spec next_flip = flips[index] != across_twists
    reach_neighbors(
      building,
      is_party,
      index,
      across_twists,
      edit patch,
      edit flips,
      edit is_reached,
    )
  }

  patch
}

// Adds a face's new neighbors to its patch, each turned to agree with it. It takes either those
// that arrived disagreeing with it, or the others.
fn reach_neighbors(
  building: Mesh,
  is_party: [Bool],
  index: FaceIndex,
  across_twists: Bool,
  edit patch: List<FaceIndex>,
  edit flips: [Bool],
  edit is_reached: [Bool],
) {
  proved require flips.size == building.faces.size and is_reached.size == flips.size
  proved require patch.has(index) and is_tied(building, is_party, flips, patch)
  proved require every each in patch { is_reached.get(each) == true }
  claim (old patch).is_prefix_of(patch) and is_tied(building, is_party, flips, patch)
  claim is_newly_reached(patch[old patch.size..], old is_reached, is_reached)
  claim are_settled(old is_reached, is_reached, old flips, flips)
  claim every each in patch[old patch.size..] {
    flips.get(each) == ((flips.get(index) == true) != across_twists)
  }

  claim every edge: Edge {
    arrived_twisted(building, edge) != across_twists
      or is_crossed(building, is_party, is_reached, index, edge)
  }

  current = building.faces[index]
  for i, side in current.sides() {
    invariant (old patch).is_prefix_of(patch) and is_tied(building, is_party, flips, patch)
    invariant is_newly_reached(patch[old patch.size..], old is_reached, is_reached)
    invariant every each in patch { is_reached.get(each) == true }
    invariant are_settled(old is_reached, is_reached, old flips, flips)
    invariant every each in patch[old patch.size..] {
      flips.get(each) == ((flips.get(index) == true) != across_twists)
    }

    invariant every j in 0..i {
      edge = current.sides()[j].edge()
      arrived_twisted(building, edge) != across_twists
        or is_crossed(building, is_party, is_reached, index, edge)
    }

    pair = building.edges[side.edge()]
    neighbor = if pair.first == index { pair.last } else { pair.first }
    if pair.count != 2 or is_reached[neighbor] { continue }
    if is_party[neighbor] != is_party[index] { continue }
    if current.agrees_with(building.faces[neighbor], side.edge()) == across_twists { continue }
    spec before = flips
    is_reached[neighbor] = true
    flips[neighbor] = flips[index] != across_twists
    proof stays_tied(building, is_party, before, flips, patch)
    prove are_paired(building, side.edge(), index, neighbor)
    prove not is_twisted_by(building, flips, side.edge())
    proof tie_on(building, is_party, flips, patch, index, side.edge(), neighbor)
    patch.push(neighbor)
  }
}

// Turns over each patch that's inside out.
fn turn_outward(building: Mesh, walls: PartyWalls, patches: [List<FaceIndex>], edit flips: [Bool]) {
  proved require every patch in patches { is_whole(building, walls.is_party, patch) }
  claim keeps_bonds(building, walls.is_party, old flips, flips)

  surfaces = patches.map(patch => {
    outside.Patch(building, patch.map(index => turned(building.faces[index], flips[index])))
  })

  is_inside_out =
    inside_out.patches_to_turn(walls, patches, flips, outside.facings(building, surfaces))
  for at, patch in patches {
    if is_inside_out[at] { turn_over(patch, edit flips) }
  }
}

fn turn_over(patch: [FaceIndex], edit flips: [Bool]) {
  claim every at: FaceIndex {
    if at < flips.size {
      (flips[at] == (old flips)[at]) == (patch.count_of(at) % 2 == 0)
    }
  }

  for index in patch { flips[index] = not flips[index] }
}
