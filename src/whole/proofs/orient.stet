// Why the turning that's chosen can't be bettered. Each patch is tied together by edges whose faces
// agree, so a rival that keeps those edges turns over all of a patch or none of it. And both faces
// of a twisted edge are in one patch, so that edge stays twisted, unless it's a seam. Then its wall
// is held by another seam, so only turning an outer face would mend it.
part of orient

// Whether the edge has two faces and isn't a seam, so that they're in one patch.
spec fn binds(building: Mesh, is_party: [Bool], edge: Edge) -> Bool {
  building.edges.get(edge) is some(on)
    and on.count == 2
    and is_party.get(on.first) == is_party.get(on.last)
}

spec fn is_twisted_by(building: Mesh, flips: [Bool], edge: Edge) -> Bool {
  building.edges.get(edge) is some(on)
    and on.count == 2
    and building.faces.get(on.first) is some(first)
    and building.faces.get(on.last) is some(last)
    and first.clashes_with(last, edge) == (flips.get(on.first) == flips.get(on.last))
}

spec fn arrived_twisted(building: Mesh, edge: Edge) -> Bool {
  building.edges.get(edge) is some(on)
    and on.count == 2
    and building.faces.get(on.first) is some(first)
    and building.faces.get(on.last) is some(last)
    and first.clashes_with(last, edge)
}

// Whether faces that arrived agreeing would still agree, if those that haven't been reached were
// all given `next_flip`.
spec fn keeps_agreements(
  building: Mesh,
  is_party: [Bool],
  is_reached: [Bool],
  flips: [Bool],
  next_flip: Bool,
) -> Bool {
  every edge: Edge {
    if building.edges.get(edge) is some(on)
        and binds(building, is_party, edge)
        and not arrived_twisted(building, edge) {
      flip_of(on.first, is_reached, flips, next_flip)
        == flip_of(on.last, is_reached, flips, next_flip)
    }
  }
}

spec fn flip_of(index: FaceIndex, is_reached: [Bool], flips: [Bool], next_flip: Bool) -> Bool {
  if is_reached.get(index) == true { flips.get(index) == true } else { next_flip }
}

// Each face after the first agrees with a neighbor that comes before it.
spec fn is_tied(building: Mesh, is_party: [Bool], flips: [Bool], patch: [FaceIndex]) -> Bool {
  every k in 1..patch.size { is_tied_to(building, is_party, flips, patch[k], patch[..k]) }
}

spec fn is_tied_to(
  building: Mesh,
  is_party: [Bool],
  flips: [Bool],
  index: FaceIndex,
  earlier: [FaceIndex],
) -> Bool {
  any edge: Edge {
    any other in earlier {
      are_paired(building, edge, other, index)
        and binds(building, is_party, edge)
        and not is_twisted_by(building, flips, edge)
    }
  }
}

// No edge with two faces leads out of the patch, unless it's a seam.
spec fn is_whole(building: Mesh, is_party: [Bool], patch: [FaceIndex]) -> Bool {
  every edge: Edge {
    if building.edges.get(edge) is some(on) and binds(building, is_party, edge) {
      patch.count_of(on.first) == patch.count_of(on.last)
    }
  }
}

// Whether every face is in a patch that's whole and tied.
spec fn is_patchwork(
  building: Mesh,
  is_party: [Bool],
  flips: [Bool],
  patches: [List<FaceIndex>],
) -> Bool {
  (every patch in patches {
    is_whole(building, is_party, patch) and is_tied(building, is_party, flips, patch)
  })
    and every index: FaceIndex {
      index >= building.faces.size or any patch in patches { patch.has(index) }
    }
}

// Whether the two faces on each edge that binds have both been reached, or neither has.
spec fn has_no_frontier(building: Mesh, is_party: [Bool], is_reached: [Bool]) -> Bool {
  every edge: Edge {
    if building.edges.get(edge) is some(on) and binds(building, is_party, edge) {
      is_reached.get(on.first) == is_reached.get(on.last)
    }
  }
}

// Whether the list has each face that has been reached since `before`, once, and no others.
spec fn is_newly_reached(patch: [FaceIndex], before: [Bool], now: [Bool]) -> Bool {
  every index: FaceIndex {
    patch.count_of(index) + Int(before.get(index) == true) == Int(now.get(index) == true)
  }
}

// Whether the faces that had been reached still are, and haven't been turned since.
spec fn are_settled(
  was_reached: [Bool],
  is_reached: [Bool],
  before: [Bool],
  flips: [Bool],
) -> Bool {
  every index: FaceIndex {
    if was_reached.get(index) == true {
      is_reached.get(index) == true and flips.get(index) == before.get(index)
    }
  }
}

// If this face is one of two that the edge binds, both have been reached.
spec fn is_crossed(
  building: Mesh,
  is_party: [Bool],
  is_reached: [Bool],
  index: FaceIndex,
  edge: Edge,
) -> Bool {
  if building.edges.get(edge) is some(on)
      and binds(building, is_party, edge)
      and (on.first == index or on.last == index) {
    is_reached.get(on.first) == true and is_reached.get(on.last) == true
  } else {
    true
  }
}

proof fn stays_tied(
  building: Mesh,
  is_party: [Bool],
  before: [Bool],
  flips: [Bool],
  patch: [FaceIndex],
) {
  require is_tied(building, is_party, before, patch)
  require every index in patch { flips.get(index) == before.get(index) }
  claim is_tied(building, is_party, flips, patch)
}

proof fn tie_on(
  building: Mesh,
  is_party: [Bool],
  flips: [Bool],
  patch: [FaceIndex],
  index: FaceIndex,
  edge: Edge,
  neighbor: FaceIndex,
) {
  require is_tied(building, is_party, flips, patch), patch.has(index)
  require are_paired(building, edge, index, neighbor), not is_twisted_by(building, flips, edge)
  require binds(building, is_party, edge)
  claim is_tied(building, is_party, flips, patch + [neighbor])
}

proof fn twists_are_seen_in_flips(building: Mesh, flips: [Bool], faces: [Face]) {
  require flips.size == building.faces.size, faces.size == building.faces.size
  require every at in 0..faces.size { faces[at] == turned(building.faces[at], flips[at]) }
  claim every edge: Edge {
    is_twisted(faces, edge) == is_twisted_by(building, flips, edge)
  }

  prove every edge: Edge { faces_on(faces, edge) == faces_on(building.faces, edge) }
}

// A rival changes whether an edge is twisted just if it turns over one of its two faces.
proof fn twist_follows_faces(
  building: Mesh,
  faces: [Face],
  rival: [Face],
  edge: Edge,
  one: Int,
  other: Int,
) {
  require is_turning_of(faces, building.faces), is_turning_of(rival, faces)
  require are_paired(building, edge, one, other)
  claim 0 <= one < faces.size and 0 <= other < faces.size
  claim (is_twisted(rival, edge) == is_twisted(faces, edge))
    == ((rival[one] == faces[one]) == (rival[other] == faces[other]))

  prove faces_on(faces, edge) == faces_on(building.faces, edge)
  prove faces_on(rival, edge) == faces_on(faces, edge)
  prove is_twisted(faces, edge) == faces[one].clashes_with(faces[other], edge)
  prove is_twisted(rival, edge) == rival[one].clashes_with(rival[other], edge)
}

proof fn patch_turns_as_one(
  building: Mesh,
  is_party: [Bool],
  flips: [Bool],
  faces: [Face],
  rival: [Face],
  patch: [FaceIndex],
  k: Int,
) {
  require is_turning_of(faces, building.faces), is_turning_of(rival, faces)
  require every edge: Edge {
    is_twisted(faces, edge) == is_twisted_by(building, flips, edge)
  }

  require twists_only_where(rival, faces),
    is_tied(building, is_party, flips, patch),
    0 <= k < patch.size
  claim (rival.get(patch[k]) == faces.get(patch[k])) == (rival.get(patch[0]) == faces.get(patch[0]))
  decreases k

  if k > 0 {
    prove every j in 0..k {
      (rival.get(patch[j]) == faces.get(patch[j])) == (rival.get(patch[0]) == faces.get(patch[0]))
    } by {
      patch_turns_as_one(building, is_party, flips, faces, rival, patch, j)
    }

    prove every edge: Edge {
      every other in patch[..k] {
        if are_paired(building, edge, other, patch[k])
            and not is_twisted_by(building, flips, edge) {
          (rival.get(other) == faces.get(other)) == (rival.get(patch[k]) == faces.get(patch[k]))
        }
      }
    } by {
      twist_follows_faces(building, faces, rival, edge, other, patch[k])
    }
  }
}

// Whether each wall that has a twisted seam also has one that isn't.
spec fn are_walls_held(
  building: Mesh,
  is_party: [Bool],
  flips: [Bool],
  patches: [List<FaceIndex>],
) -> Bool {
  every seam: Seam {
    if seam.is_in(building, is_party) and is_twisted_by(building, flips, seam.edge) {
      any other: Seam {
        other.is_in(building, is_party)
          and not is_twisted_by(building, flips, other.edge)
          and any patch in patches { patch.has(seam.wall) and patch.has(other.wall) }
      }
    }
  }
}

proof fn walls_are_held(
  building: Mesh,
  is_party: [Bool],
  flips: [Bool],
  patches: [List<FaceIndex>],
  seams: [Seam],
  patch_of: [Int],
) {
  require every seam: Seam { seams.has(seam) == seam.is_in(building, is_party) }
  require every seam in seams {
    patch_of.get(seam.wall) is some(k) and patches.get(k) is some(patch) and patch.has(seam.wall)
  }

  require every seam in seams {
    any other in seams {
      patch_of[other.wall] == patch_of[seam.wall] and not is_twisted_by(building, flips, other.edge)
    }
  }

  claim are_walls_held(building, is_party, flips, patches)
}

// Whether a rival has turned over both faces or neither, if they're in one patch.
spec fn turns_patches_whole(rival: [Face], faces: [Face], patches: [List<FaceIndex>]) -> Bool {
  every patch in patches {
    every one in patch {
      every other in patch {
        (rival.get(one) == faces.get(one)) == (rival.get(other) == faces.get(other))
      }
    }
  }
}

proof fn patches_turn_whole(
  building: Mesh,
  is_party: [Bool],
  flips: [Bool],
  patches: [List<FaceIndex>],
  faces: [Face],
  rival: [Face],
) {
  require is_turning_of(faces, building.faces), is_turning_of(rival, faces)
  require every edge: Edge {
    is_twisted(faces, edge) == is_twisted_by(building, flips, edge)
  }

  require twists_only_where(rival, faces), is_patchwork(building, is_party, flips, patches)
  claim turns_patches_whole(rival, faces, patches)

  prove every patch in patches {
    every k in 0..patch.size {
      (rival.get(patch[k]) == faces.get(patch[k])) == (rival.get(patch[0]) == faces.get(patch[0]))
    }
  } by {
    patch_turns_as_one(building, is_party, flips, faces, rival, patch, k)
  }
}

// A rival that keeps the outer faces can't turn a wall, or it would twist the seam that holds it.
proof fn seam_stays(
  building: Mesh,
  is_party: [Bool],
  flips: [Bool],
  patches: [List<FaceIndex>],
  faces: [Face],
  rival: [Face],
  seam: Seam,
) {
  require is_turning_of(faces, building.faces), is_turning_of(rival, faces)
  require every edge: Edge {
    is_twisted(faces, edge) == is_twisted_by(building, flips, edge)
  }

  require twists_only_where(rival, faces), turns_patches_whole(rival, faces, patches)
  require are_walls_held(building, is_party, flips, patches)
  require keeps_outer_faces(rival, faces, is_party)
  require seam.is_in(building, is_party), is_twisted(faces, seam.edge)
  claim is_twisted(rival, seam.edge)

  prove every other: Seam {
    if other.is_in(building, is_party) and not is_twisted_by(building, flips, other.edge) {
      rival.get(other.wall) == faces.get(other.wall)
    }
  } by {
    twist_follows_faces(building, faces, rival, other.edge, other.wall, other.outer)
  }

  prove rival.get(seam.wall) == faces.get(seam.wall)

  twist_follows_faces(building, faces, rival, seam.edge, seam.wall, seam.outer)
}

proof fn twist_stays(
  building: Mesh,
  is_party: [Bool],
  flips: [Bool],
  patches: [List<FaceIndex>],
  faces: [Face],
  rival: [Face],
  edge: Edge,
) {
  require is_turning_of(faces, building.faces), is_turning_of(rival, faces)
  require every each: Edge {
    is_twisted(faces, each) == is_twisted_by(building, flips, each)
  }

  require twists_only_where(rival, faces), is_patchwork(building, is_party, flips, patches)
  require is_party.size == faces.size, are_walls_held(building, is_party, flips, patches)
  require is_twisted(faces, edge)
  require binds(building, is_party, edge) or keeps_outer_faces(rival, faces, is_party)
  claim is_twisted(rival, edge)

  patches_turn_whole(building, is_party, flips, patches, faces, rival)
  if building.edges.get(edge) is some(on) {
    if binds(building, is_party, edge) {
      twist_follows_faces(building, faces, rival, edge, on.first, on.last)
      prove any patch in patches { patch.has(on.first) and patch.has(on.last) }
    } else {
      (wall, outer) = if is_party[on.first] { (on.first, on.last) } else { (on.last, on.first) }
      seam_stays(building, is_party, flips, patches, faces, rival, Seam { edge, wall, outer })
    }
  }
}

proof fn twists_are_forced(
  building: Mesh,
  is_party: [Bool],
  flips: [Bool],
  patches: [List<FaceIndex>],
  faces: [Face],
) {
  require is_turning_of(faces, building.faces), is_patchwork(building, is_party, flips, patches)
  require every edge: Edge {
    is_twisted(faces, edge) == is_twisted_by(building, flips, edge)
  }

  require is_party.size == faces.size, are_walls_held(building, is_party, flips, patches)
  require twists_bind_or_are_seams(building, is_party, faces)
  claim has_only_forced_twists(faces, is_party)

  prove every rival: List<Face> {
    every edge: Edge {
      if is_turning_of(rival, faces)
          and twists_only_where(rival, faces)
          and is_twisted(faces, edge)
          and (binds(building, is_party, edge) or keeps_outer_faces(rival, faces, is_party)) {
        is_twisted(rival, edge)
      }
    }
  } by {
    twist_stays(building, is_party, flips, patches, faces, rival, edge)
  }
}

spec fn twists_bind_or_are_seams(building: Mesh, is_party: [Bool], faces: [Face]) -> Bool {
  every edge: Edge {
    if is_twisted(faces, edge) {
      binds(building, is_party, edge) or is_seam(faces, is_party, edge)
    }
  }
}

spec fn keeps_bonds(building: Mesh, is_party: [Bool], before: [Bool], flips: [Bool]) -> Bool {
  every edge: Edge {
    if binds(building, is_party, edge) {
      is_twisted_by(building, flips, edge) == is_twisted_by(building, before, edge)
    }
  }
}

proof fn stays_patchwork(
  building: Mesh,
  is_party: [Bool],
  before: [Bool],
  flips: [Bool],
  patches: [List<FaceIndex>],
) {
  require is_patchwork(building, is_party, before, patches)
  require keeps_bonds(building, is_party, before, flips)
  claim is_patchwork(building, is_party, flips, patches)
}

// Whether each face has the number of the last patch that it's in.
spec fn names_last_patches(numbers: [Int], patches: [List<FaceIndex>]) -> Bool {
  every k, patch in patches {
    every index: FaceIndex {
      if index < numbers.size and patch.has(index) {
        k <= numbers[index] < patches.size and patches[numbers[index]].has(index)
      }
    }
  }
}
