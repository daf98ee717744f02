// Makes the buildings that a finished group is sent as, when the caller has asked for solids.
import ./building { Building, Part }
import ./cut { Cut, Owners }
import ./fill { fill_gaps }
import ./geometry { Distance, Triangle, max_coordinate }
import ./mesh { Mesh }
import ./rows { Row }

// The parts come in the order of their east ends.
pub fn parts_of(group: Mesh, number: Int, tolerance: Distance) -> List<Building> {
  // Even with no tolerance, coordinates were rounded to millionths.
  slack = F64(tolerance + 2)
  all = drafts(group, Cut(group, slack))
  righted = righted_rows(all, slack)
  var parts = List<Building>()
  for draft in take all { parts.push(draft.finished(number, righted, slack)) }
  parts
}

// A part's faces. For each of its own, `is_turned` says whether it arrived the other way round.
data Draft {
  // Only a house has a row.
  row: Row?,
  own: List<Triangle> = [],
  is_turned: List<Bool> = [],
  shared: List<Triangle> = [],
  east: Int = -max_coordinate,
}

fn drafts(group: Mesh, plan: Cut) -> List<Draft> {
  var found = List.filled_by(plan.part_count, at => Draft { row: plan.rows.get(at) })
  for at, each in group.faces { deal(edit found, group.triangle(each), plan.owners[at]) }
  found.sort_by(draft => draft.east)
  found
}

fn deal(edit found: [Draft], triangle: Triangle, owners: Owners) {
  is_shared = owners.behind is not none and owners.in_front is not none
  if owners.behind is some(at) { found[at].add(triangle, is_turned: false, is_shared) }
  if owners.in_front is some(at) { found[at].add(triangle, is_turned: true, is_shared) }
}

fn Draft.add(edit self, given: Triangle, is_turned: Bool, is_shared: Bool) {
  triangle = if is_turned { given.turned_over() } else { given }
  @east = max(max(@east, given.a.x), max(given.b.x, given.c.x))
  if is_shared {
    @shared.push(triangle)
  } else {
    @own.push(triangle)
    @is_turned.push(is_turned)
  }
}

// The rows that arrived inside out, and have a house that closes and so shows their outside.
fn righted_rows(all: [Draft], slack: F64) -> Set<Row> {
  var righted = Set<Row>()
  for draft in all {
    row = draft.row else continue
    if row.arrived_outward or righted.has(row) { continue }
    if draft.filled(slack).is_closed() { righted.add(row) }
  }

  righted
}

fn Draft.finished(self, group: Int, righted: Set<Row>, slack: F64) -> Building {
  var welded = @filled(slack)
  goes_inward = @row is some(row) and not row.arrived_outward and not righted.has(row)
  if goes_inward { welded.turn_over() }
  counts = Part {
    group,
    shared: @shared.size,
    filled: welded.faces.size - @own.size - @shared.size,
  }

  Building.new_part(welded, counts, @is_turned.map(is_turned => is_turned != goes_inward))
}

fn Draft.filled(self, slack: F64) -> Mesh {
  var welded = Mesh.new()
  add_all(edit welded, @own)
  add_all(edit welded, @shared)
  if @row is not none { fill_gaps(edit welded, slack) }
  welded
}

fn add_all(edit welded: Mesh, triangles: [Triangle]) {
  for triangle in triangles {
    if not welded.add(triangle) { panic("no face goes to one part twice") }
  }
}
