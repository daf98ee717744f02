// Tells which of a house's loops aren't gaps by themselves, but islands in a larger one.
import ../measures { normal }
import ../mesh { Mesh }
import ./gap { Gap }

// A loop that's the foot of a courtyard becomes an island of the smallest gap that goes round it.
pub fn nested(house: Mesh, take loops: List<Gap>) -> List<Gap> {
  var gaps = List<Gap>(), yards = List<Gap>()
  for each in take loops {
    // A crack may seem to look any way.
    is_island = is_yard(house, each) and each.crack_end(house) is none
    if is_island { yards.push(each) } else { gaps.push(each) }
  }

  if yards.is_empty() { return gaps }
  gaps.sort_by(each => each.normal.length())
  yards.sort_by(yard => start_x(house, yard))
  var is_placed = List.filled(yards.size, false)
  for edit outer in gaps {
    xs = outer.rim.map(vertex => F64(house.vertices.key_at(vertex).x)).sorted_by(x => x)
    first = yards.partition_point(yard => start_x(house, yard) < xs[0] - outer.slack)
    end = yards.partition_point(yard => start_x(house, yard) <= xs[xs.size - 1] + outer.slack)
    for at in first..end {
      if is_placed[at] or not outer.surrounds(house, yards[at]) { continue }
      outer.islands.push(yards[at].rim)
      is_placed[at] = true
    }
  }

  // One that's in no gap is a gap itself, as at the bottom of a well in a roof.
  for at, yard in yards {
    if not is_placed[at] { gaps.push(yard) }
  }

  gaps
}

fn start_x(house: Mesh, yard: Gap) -> F64 { F64(house.vertices.key_at(yard.rim[0]).x) }

// Each edge's face counts from 1 for a yard to -1 against, and on average they have to beat this. A
// tie isn't enough, or half of a roof that's missing inside a parapet would count.
const yard_margin = 0.5

// Whether the faces around a loop stand in front of the face that would fill it, or lie inside it.
// Those around a skylight or a missing floor are behind it, or lie outside.
fn is_yard(house: Mesh, ring: Gap) -> Bool {
  ahead = ring.normal.normalize_or_zero()
  var lead = 0.0
  for side in ring.sides() {
    step = house.offset(side.from, side.to)
    neighbor = normal(house, house.faces[house.edges[side.edge()].first])
    (onward, inward) = (step.cross(neighbor).normalize_or_zero(), ahead.cross(step))
    lead += (onward.dot(ahead) - yard_margin) * inward.length() + onward.dot(inward)
  }

  lead > 0.0
}
