// Fills a house's gaps. The geometry only proposes a patch, and `fits` decides whether it's used.
import ./courtyards { nested }
import ./face { Face, Side }
import ./gap { Gap }
import ./holes { trace_holes }
import ./mesh { Mesh }

// The house's faces have to face outward already, unless it has no gap.
pub fn fill_gaps(edit house: Mesh, slack: F64) {
  for opening in nested(house, loops_in(house), slack) {
    patch = opening.patch(house, slack) else continue
    if fits(house, patch) { add_patch(edit house, patch) }
  }
}

fn loops_in(house: Mesh) -> List<Gap> {
  var sides = List<Side>()
  for edge, on in house.edges {
    if on.count == 1 { sides.push(house.faces[on.first].side_on(edge).reversed()) }
  }

  trace_holes(sides).holes.map(rim => Gap(house, rim))
}

fn fits(house: Mesh, patch: [Face]) -> Bool {
  var sides = Set<Side>(), faces = Set<Face>()
  for each in patch {
    if house.has_face(each) or not faces.add(each.sorted()) { return false }
    for side in each.sides() {
      if not has_room_for(house, side) or not sides.add(side) { return false }
    }
  }

  true
}

// Whether the side's edge has no face, or just one that runs the other way.
fn has_room_for(house: Mesh, side: Side) -> Bool {
  on = house.edges.get(side.edge()) else return true
  on.count == 1 and house.faces[on.first].side_on(side.edge()) != side
}

fn add_patch(edit house: Mesh, patch: [Face]) {
  for each in patch { house.add_face(each) }
}
