// Chains the edges that never found a neighbor into loops.
import ./face { Edge, Side, VertexIndex }

// The vertices around a hole, each once. The last joins the first.
pub type Hole = List<VertexIndex>

// A stray edge is in no loop. There can be some only if an edge has three or more faces, as at the
// foot of a fin.
pub data Tracing { holes: List<Hole> = [], strays: List<Edge> = [] }

// The edges that are still to be walked. Each is listed at both of its ends.
type Unwalked { edges: Set<Edge> = Set(), neighbors: Map<VertexIndex, List<VertexIndex>> = Map() }

fn Unwalked.new(sides: [Side]) -> Unwalked {
  var unwalked = Unwalked {}
  for side in sides {
    unwalked.edges.add(side.edge())
    unwalked.neighbors.get_or_insert(side.to, []).push(side.from)
  }

  // These go last so that they're tried first: a walk only goes against a side when it has to.
  for side in sides {
    unwalked.neighbors.get_or_insert(side.from, []).push(side.to)
  }

  unwalked
}

fn Unwalked.step_from(edit self, here: VertexIndex) -> VertexIndex? {
  while @neighbors[here].pop() is some(next) {
    if @edges.swap_remove(Side { from: here, to: next }.edge()) { return next }
  }

  none
}

// Each side has to be on a different edge, and ends up in one hole or as one stray. A hole runs the
// way that at least half of its sides do.
pub fn trace_holes(sides: [Side]) -> Tracing {
  given = Set.of(sides)
  var unwalked = Unwalked(sides), tracing = Tracing {}
  var path = Set<VertexIndex>()  // This stays in order, since only its last vertex is ever removed.
  for side in sides {
    path.add(side.from)
    while last_of(path) is some(here) {
      next = unwalked.step_from(here) else {
        path.swap_remove(here)
        if last_of(path) is some(from) { tracing.strays.push(Side { from, to: here }.edge()) }
        continue
      }

      if path.position(next) is some(start) {
        tracing.holes.push(turned_with_most(cut_loop(edit path, start), given))
      } else {
        path.add(next)
      }
    }
  }

  tracing
}

fn last_of(path: Set<VertexIndex>) -> VertexIndex? {
  if path.is_empty() { none } else { path.key_at(path.size - 1) }
}

// Returns the path from `start` on, and shortens it to end at `start`.
fn cut_loop(edit path: Set<VertexIndex>, start: Int) -> Hole {
  hole = List.filled_by(path.size - start, i => path.key_at(start + i))
  for vertex in reverse hole[1..] { path.swap_remove(vertex) }
  hole
}

// The faces around a hole needn't all agree, so the way that it was walked may be the wrong one.
fn turned_with_most(take hole: Hole, sides: Set<Side>) -> Hole {
  var agreeing = 0
  for i, from in hole {
    agreeing += Int(sides.has(Side { from, to: hole[(i + 1) % hole.size] }))
  }

  if 2 * agreeing < hole.size { hole[1..].reverse() }
  hole
}
