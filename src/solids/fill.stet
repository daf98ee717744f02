// Fills a house's gaps. The geometry only proposes a filling, and `fits` decides whether it's used.
part proofs/fill

import ../face { Edge, Face, Side, faces_on, is_twisted, twists_only_where }
import ../measures { Slack }
import ../mesh { Mesh }
import ./courtyards { nested }
import ./gap { loops_in }

// The house's faces have to face outward already, unless it has no gap.
pub fn fill_gaps(edit house: Mesh, slack: Slack) {
  claim identical(house.vertices, old house.vertices)
  claim is_filling_of(house.faces, old house.faces)

  for opening in nested(house, loops_in(house, slack)) {
    filling = opening.filling(house) else continue
    if fits(house, filling) { add_filling(edit house, filling) }
  }
}

// Whether faces have only been added, without repeating one or making an edge crowded or twisted.
spec fn is_filling_of(faces: [Face], given: [Face]) -> Bool {
  given.is_prefix_of(faces)
    and (every at in given.size..faces.size {
      every earlier in 0..at { faces[earlier].sorted() != faces[at].sorted() }
    })
    and (every edge: Edge { faces_on(faces, edge) <= max(faces_on(given, edge), 2) })
    and twists_only_where(faces, given)
}

spec fn is_fitting(filling: [Face], given: [Face]) -> Bool {
  every at, each in filling {
    (every other in given { are_compatible(each, other) })
      and (every earlier in 0..at { are_compatible(each, filling[earlier]) })
      and every edge: Edge { not each.has_edge(edge) or faces_on(given, edge) <= 1 }
  }
}

spec fn are_compatible(one: Face, other: Face) -> Bool {
  one.sorted() != other.sorted() and every edge: Edge { not one.clashes_with(other, edge) }
}

fn fits(house: Mesh, filling: [Face]) -> Bool {
  claim if result { is_fitting(filling, house.faces) }

  var sides = Set<Side>(), faces = Set<Face>()
  for at, each in filling {
    invariant is_fitting(filling[..at], house.faces)
    invariant every done in filling[..at] {
      faces.has(done.sorted())
        and every side: Side { sides.has(side) or not done.runs(side.from, side.to) }
    }

    if house.has_face(each) or faces.has(each.sorted()) { return false }
    if each.sides().any(side => sides.has(side) or not has_room_for(house, side)) { return false }
    faces.add(each.sorted())
    sides.extend(each.sides())
  }

  true
}

// Whether the side's edge has no face, or just one that runs the other way.
fn has_room_for(house: Mesh, side: Side) -> Bool {
  claim if result { faces_on(house.faces, side.edge()) <= 1 }
  claim if result {
    every other in house.faces { not other.runs(side.from, side.to) }
  }

  on = house.edges.get(side.edge()) else return true
  on.count == 1 and house.faces[on.first].side_on(side.edge()) != side
}

fn add_filling(edit house: Mesh, filling: [Face]) {
  proved require is_fitting(filling, house.faces)
  claim identical(house.vertices, old house.vertices)
  claim is_filling_of(house.faces, old house.faces)

  for at, each in filling {
    invariant house.faces == old house.faces + filling[..at]

    house.add_face(each)
  }

  proof fitting_is_harmless(filling, old house.faces)
}
