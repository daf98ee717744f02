// Makes the buildings that a finished group is sent as, when the caller has asked for solids.
import ./building { Building, Part }
import ./cut { Cut, Owners }
import ./fill { fill_gaps }
import ./geometry { Distance, Triangle, max_coordinate }
import ./mesh { Mesh }

// The parts come in the order of their east ends.
pub fn parts_of(group: Mesh, number: Int, tolerance: Distance) -> List<Building> {
  // Even with no tolerance, coordinates were rounded to millionths.
  slack = F64(tolerance + 2)
  var parts = List<Building>()
  for draft in take drafts(group, Cut(group, slack)) { parts.push(draft.finished(number, slack)) }
  parts
}

// A part's faces. For each of its own, `is_turned` says whether it arrived the other way round.
data Draft {
  is_house: Bool,
  own: List<Triangle> = [],
  is_turned: List<Bool> = [],
  shared: List<Triangle> = [],
  east: Int = -max_coordinate,
}

fn drafts(group: Mesh, plan: Cut) -> List<Draft> {
  var found = List.filled_by(plan.part_count, at => Draft { is_house: at < plan.house_count })
  for at, each in group.faces { deal(edit found, group.triangle(each), plan.owners[at]) }
  found.sort_by(draft => draft.east)
  found
}

fn deal(edit found: [Draft], triangle: Triangle, owners: Owners) {
  is_shared = owners.behind is not none and owners.in_front is not none
  if owners.behind is some(at) { found[at].add(triangle, is_turned: false, is_shared) }
  if owners.in_front is some(at) { found[at].add(triangle, is_turned: true, is_shared) }
}

fn Draft.add(edit self, given: Triangle, is_turned: Bool, is_shared: Bool) {
  triangle = if is_turned { given.turned_over() } else { given }
  @east = max(max(@east, given.a.x), max(given.b.x, given.c.x))
  if is_shared {
    @shared.push(triangle)
  } else {
    @own.push(triangle)
    @is_turned.push(is_turned)
  }
}

fn Draft.finished(self, group: Int, slack: F64) -> Building {
  var welded = Mesh.new()
  add_all(edit welded, @own)
  add_all(edit welded, @shared)
  if @is_house { fill_gaps(edit welded, slack) }
  filled = welded.faces.size - @own.size - @shared.size
  Building.new_part(welded, Part { group, shared: @shared.size, filled }, @is_turned)
}

fn add_all(edit welded: Mesh, triangles: [Triangle]) {
  for triangle in triangles {
    if not welded.add(triangle) { panic("no face goes to one part twice") }
  }
}
