// Covers a flat region with triangles on its own corners.
//
// The front is the border of what's still bare. Each step puts a triangle on one of its stretches,
// inside the bare region, so any such triangle will do. The one with the widest apex is taken, as
// in a Delaunay triangulation, so corners that are almost in a line don't make slivers.
import ../face { Edge, Face, Side, VertexIndex }

// A vertex as seen from some direction.
pub data Spot { vertex: VertexIndex, x: Int, y: Int }

// The region is on its left.
pub data Stretch { from: Spot, to: Spot }

// The faces run counterclockwise, and each has some area. It returns none if the border meets
// itself other than at a vertex, or if it finds no way but to add an edge that's taken.
pub fn cover(border: [Stretch], is_taken: fn(Edge) -> Bool) -> List<Face>? {
  if meets_itself(border) { return none }
  var front = copy border, faces = List<Face>()
  while front.pop() is some(base) {
    // No region needs this many, so the loops must be nested wrongly.
    if faces.size == 2 * border.size { return none }

    apex = try apex_for(base, front, is_taken)
    faces.push(Face { a: base.from.vertex, b: base.to.vertex, c: apex.vertex })
    for leg in base.legs(apex) {
      if front.find(leg) is some(at) {
        _ = front.swap_remove(at)
      } else {
        front.push(Stretch { from: leg.to, to: leg.from })
      }
    }
  }

  faces
}

// Whether the middle of a stretch is in the region.
pub fn surrounds(border: [Stretch], inner: Stretch) -> Bool {
  var winding = 0
  for stretch in border {
    leftness = stretch.leftness(inner.from) + stretch.leftness(inner.to)
    twice_y = inner.from.y + inner.to.y
    if 2 * stretch.from.y <= twice_y < 2 * stretch.to.y and leftness > 0 { winding += 1 }
    if 2 * stretch.to.y <= twice_y < 2 * stretch.from.y and leftness < 0 { winding -= 1 }
  }

  winding != 0
}

fn apex_for(base: Stretch, front: [Stretch], is_taken: fn(Edge) -> Bool) -> Spot? {
  var choices = List<Spot>()
  for stretch in front {
    if base.leftness(stretch.from) > 0 { choices.push(stretch.from) }
  }

  loop {
    apex = choices.swap_remove(try choices.find_min_by(spot => base.cotangent_at(spot)))
    if front.first_where(stretch => stretch.blocks(base, apex)) is some(obstacle) {
      choices.retain(spot => not obstacle.blocks(base, spot))
    } else if base.legs(apex).all(leg => not is_taken(leg.edge()) or front.has(leg)) {
      return apex
    }
  }
}

fn Stretch.edge(self) -> Edge { Side { from: @from.vertex, to: @to.vertex }.edge() }

// The other two sides of a triangle on this stretch.
fn Stretch.legs(self, apex: Spot) -> [Stretch; 2] {
  [Stretch { from: @to, to: apex }, Stretch { from: apex, to: @from }]
}

// Twice the area of the triangle that it makes with a spot, which is negative on its right.
fn Stretch.leftness(self, spot: Spot) -> i128 {
  i128(@to.x - @from.x) * (spot.y - @from.y) - i128(@to.y - @from.y) * (spot.x - @from.x)
}

// This falls as the angle between the stretch's ends grows, as seen from a spot on its left.
fn Stretch.cotangent_at(self, spot: Spot) -> F64 {
  dot = F64(@from.x - spot.x) * F64(@to.x - spot.x) + F64(@from.y - spot.y) * F64(@to.y - spot.y)
  dot / F64(@leftness(spot))
}

fn Stretch.ends_at(self, spot: Spot) -> Bool {
  spot.vertex == @from.vertex or spot.vertex == @to.vertex
}

// Whether it starts in or on a triangle, or crosses one of its legs.
fn Stretch.blocks(self, base: Stretch, apex: Spot) -> Bool {
  [one, other] = base.legs(apex)
  starts_inside = @from.vertex != apex.vertex
    and not base.ends_at(@from)
    and [base, one, other].all(side => side.leftness(@from) >= 0)
  starts_inside or one.crosses(self) or other.crosses(self)
}

fn Stretch.crosses(self, other: Stretch) -> Bool { @splits(other) and other.splits(self) }

// Whether the other's ends are on opposite sides of its line.
fn Stretch.splits(self, other: Stretch) -> Bool {
  (first, last) = (@leftness(other.from), @leftness(other.to))
  (first < 0 and last > 0) or (first > 0 and last < 0)
}

fn Stretch.passes(self, spot: Spot) -> Bool {
  min(@from.x, @to.x) <= spot.x <= max(@from.x, @to.x)
    and min(@from.y, @to.y) <= spot.y <= max(@from.y, @to.y)
    and not @ends_at(spot)
    and @leftness(spot) == 0
}

fn meets_itself(border: [Stretch]) -> Bool {
  in_order = border.sorted_by(stretch => min(stretch.from.x, stretch.to.x))
  for at, one in in_order {
    for other in in_order[at + 1..] {
      if min(other.from.x, other.to.x) > max(one.from.x, one.to.x) { break }
      if one.crosses(other) or one.passes(other.from) or other.passes(one.from) { return true }
    }
  }

  false
}
