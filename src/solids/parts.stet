// Makes the buildings that a finished group is sent as, when the caller has asked for solids.
import ../building { Building, Part, make_up }
import ../geometry { Distance, Point, Triangle, count_either_way, max_coordinate }
import ../measures { Slack, slack_for }
import ../mesh { Mesh, is_corner }
import ./cut { Cut, Owners }
import ./fill { fill_gaps }
import ./rows { Row }

// The parts come in the order of their east ends.
pub fn parts_of(group: Mesh, number: Int, tolerance: Distance) -> List<Building> {
  claim make_up(result, group)
  claim every each in result { each.as_part?.group == number }

  slack = slack_for(tolerance)
  all = drafts(group, Cut(group, slack))
  righted = righted_rows(all, slack)
  var parts = List<Building>()
  spec planned = all
  for at, draft in take all {
    invariant parts.sum(each => each.halves()) == planned[..at].sum(each => each.halves())
    invariant every given: Triangle {
      parts.sum(each => each.halves_of(given)) == planned[..at].sum(each => each.halves_of(given))
    }

    invariant every each in parts {
      each.as_part?.group == number and every vertex in each.vertices { group.vertices.has(vertex) }
    }

    parts.push(draft.finished(number, righted, slack))
  }

  parts
}

// A part's faces. For each of its own, `is_turned` says whether it arrived the other way round.
data Draft {
  // Only a house has a row.
  row: Row?,
  own: List<Triangle> = [],
  is_turned: List<Bool> = [],
  shared: List<Triangle> = [],
  east: Int = -max_coordinate,
}

spec fn Draft.halves(self) -> Int { 2 * @own.size + @shared.size }

spec fn Draft.halves_of(self, given: Triangle) -> Int {
  2 * count_either_way(@own, given) + count_either_way(@shared, given)
}

spec fn Draft.has_corner(self, point: Point) -> Bool {
  has_corner(@own, point) or has_corner(@shared, point)
}

spec fn has_corner(triangles: [Triangle], point: Point) -> Bool {
  any each in triangles { is_corner(point, each) }
}

spec fn stay_within(found: [Draft], group: Mesh) -> Bool {
  every draft in found {
    every point: Point { group.vertices.has(point) or not draft.has_corner(point) }
  }
}

spec fn share_out(found: [Draft], triangles: [Triangle]) -> Bool {
  found.sum(each => each.halves()) == 2 * triangles.size and every given: Triangle {
    found.sum(each => each.halves_of(given)) == 2 * count_either_way(triangles, given)
  }
}

fn drafts(group: Mesh, plan: Cut) -> List<Draft> {
  claim share_out(result, group.triangles()) and stay_within(result, group)

  var found = List.filled_by(plan.part_count, at => Draft { row: plan.rows.get(at) })
  for at, each in group.faces {
    invariant share_out(found, group.triangles()[..at]) and stay_within(found, group)

    deal(edit found, group.triangle(each), plan.owners[at])
  }

  found.sort_by(draft => draft.east)
  found
}

fn deal(edit found: [Draft], triangle: Triangle, owners: Owners) {
  claim found.sum(each => each.halves()) == (old found).sum(each => each.halves()) + 2
  claim every given: Triangle {
    found.sum(each => each.halves_of(given))
      == (old found).sum(each => each.halves_of(given)) + 2 * count_either_way([triangle], given)
  }

  claim every at, draft in found {
    every point: Point {
      if draft.has_corner(point) {
        (old found)[at].has_corner(point) or is_corner(point, triangle)
      }
    }
  }

  is_shared = owners.behind is not none and owners.in_front is not none
  if owners.behind is some(at) { found[at].add(triangle, is_turned: false, is_shared) }
  if owners.in_front is some(at) { found[at].add(triangle, is_turned: true, is_shared) }
}

fn Draft.add(edit self, given: Triangle, is_turned: Bool, is_shared: Bool) {
  claim @halves() == (old self).halves() + if is_shared { 1 } else { 2 }
  claim every other: Triangle {
    count = count_either_way([given], other)
    @halves_of(other) == (old self).halves_of(other) + if is_shared { count } else { 2 * count }
  }

  claim every point: Point {
    @has_corner(point) == ((old self).has_corner(point) or is_corner(point, given))
  }

  triangle = if is_turned { given.turned_over() } else { given }
  @east = max(max(@east, given.a.x), max(given.b.x, given.c.x))
  if is_shared {
    @shared.push(triangle)
  } else {
    @own.push(triangle)
    @is_turned.push(is_turned)
  }
}

// The rows that arrived inside out, and have a house that closes and so shows their outside.
fn righted_rows(all: [Draft], slack: Slack) -> Set<Row> {
  var righted = Set<Row>()
  for draft in all {
    row = draft.row else continue
    if row.arrived_outward or righted.has(row) { continue }
    if draft.filled(slack).is_closed() { righted.add(row) }
  }

  righted
}

fn Draft.finished(self, group: Int, righted: Set<Row>, slack: Slack) -> Building {
  claim result.as_part?.group == group and result.halves() == @halves()
  claim every given: Triangle { result.halves_of(given) == @halves_of(given) }
  claim every vertex in result.vertices { @has_corner(vertex) }

  var welded = @filled(slack)
  spec drafted = welded.triangles()
  goes_inward = @row is some(row) and not row.arrived_outward and not righted.has(row)
  if goes_inward { welded.turn_over() }
  counts = Part {
    group,
    shared: @shared.size,
    filled: welded.faces.size - @own.size - @shared.size,
  }

  sent = Building.new_part(welded, counts, @is_turned.map(is_turned => is_turned != goes_inward))
  prove every at, one in drafted {
    sent.triangles()[at] == one or sent.triangles()[at] == one.turned_over()
  }

  prove every given: Triangle { sent.halves_of(given) == @halves_of(given) } by {
    building.turning_keeps_counts(sent.triangles()[..@own.size], @own, given)
    building.turning_keeps_counts(
      sent.triangles()[@own.size..@own.size + @shared.size],
      @shared,
      given,
    )
  }

  sent
}

fn Draft.filled(self, slack: Slack) -> Mesh {
  claim (@own + @shared).is_prefix_of(result.triangles())
  claim every point: Point { result.vertices.has(point) == @has_corner(point) }

  var welded = Mesh.new()
  add_all(edit welded, @own)
  add_all(edit welded, @shared)
  if @row is not none { fill_gaps(edit welded, slack) }
  welded
}

fn add_all(edit welded: Mesh, triangles: [Triangle]) {
  claim welded.triangles() == (old welded).triangles() + triangles
  claim every point: Point {
    welded.vertices.has(point) == ((old welded).vertices.has(point) or has_corner(triangles, point))
  }

  for triangle in triangles {
    if not welded.add(triangle) { panic("no face goes to one part twice") }
  }
}
