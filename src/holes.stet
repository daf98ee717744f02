// Chains the edges that never found a neighbor into loops.
part proofs/holes

import ./face { Edge, Side, VertexIndex }

// The vertices around a hole, each once. The last joins the first.
pub type Hole = List<VertexIndex>

pub spec fn is_simple(hole: [VertexIndex]) -> Bool {
  hole.size >= 3 and hole.all_distinct(vertex => vertex)
}

// The side that leaves a hole's vertex for the next.
pub spec fn side_at(hole: [VertexIndex], i: Int) -> Side {
  require 0 <= i < hole.size

  Side { from: hole[i], to: hole[if i + 1 == hole.size { 0 } else { i + 1 }] }
}

pub spec fn borders(hole: [VertexIndex], edge: Edge) -> Bool {
  any i in 0..hole.size { side_at(hole, i).edge() == edge }
}

pub spec fn times_listed(holes: [Hole], strays: [Edge], edge: Edge) -> Int {
  holes.count(hole => borders(hole, edge)) + strays.count_of(edge)
}

pub spec fn covers(sides: [Side], edge: Edge) -> Bool {
  any side in sides { side.edge() == edge }
}

// Whether at least half of a hole's sides are among these, and run the same way.
pub spec fn mostly_follows(hole: [VertexIndex], sides: [Side]) -> Bool {
  2 * range_list(0, hole.size).count(i => sides.has(side_at(hole, i))) >= hole.size
}

// A stray is an edge that's in none of the holes. `trace_holes` only leaves those that close no
// loop, as a fin's don't. A building adds those that are in a loop but inside its outline, such as
// the feet of party walls. There are none of either kind unless an edge has three or more faces.
pub data Openings { holes: List<Hole> = [], strays: List<Edge> = [] }

// The edges that are still to be walked. Each is listed at both of its ends.
type Unwalked { edges: Set<Edge> = Set(), neighbors: Map<VertexIndex, List<VertexIndex>> = Map() }

fn Unwalked.new(sides: [Side]) -> Unwalked {
  claim every edge: Edge { result.edges.has(edge) == covers(sides, edge) }
  claim result.lists_both_ends()

  var unwalked = Unwalked {}
  for at, side in sides {
    invariant every edge: Edge { unwalked.edges.has(edge) == covers(sides[..at], edge) }
    invariant every done in sides[..at] { unwalked.lists(done.to, done.from) }

    unwalked.edges.add(side.edge())
    unwalked.neighbors.get_or_insert(side.to, []).push(side.from)
  }

  // These go last so that they're tried first: a walk only goes against a side when it has to.
  for at, side in sides {
    invariant every edge: Edge { unwalked.edges.has(edge) == covers(sides, edge) }
    invariant every each in sides { unwalked.lists(each.to, each.from) }
    invariant every done in sides[..at] { unwalked.lists(done.from, done.to) }

    unwalked.neighbors.get_or_insert(side.from, []).push(side.to)
  }

  unwalked
}

fn Unwalked.step_from(edit self, here: VertexIndex) -> VertexIndex? {
  proved require @lists_both_ends()
  claim @lists_both_ends()
  claim if result is some(next) {
    (old @edges).has(Side { from: here, to: next }.edge())
  } else {
    @is_done_with(here)
  }

  claim every edge: Edge {
    @edges.has(edge)
      == ((old @edges).has(edge)
        and not (result is some(next) and edge == Side { from: here, to: next }.edge()))
  }

  while @neighbors[here].pop() is some(next) {
    invariant @lists_both_ends() and identical(@edges, old @edges)

    if @edges.swap_remove(Side { from: here, to: next }.edge()) { return next }
  }

  none
}

// Each side has to be on a different edge, and ends up in one hole or as one stray. A hole runs the
// way that at least half of its sides do.
pub fn trace_holes(sides: [Side]) -> Openings {
  proved require every side in sides { side.from != side.to }
  claim every edge: Edge {
    times_listed(result.holes, result.strays, edge) == Int(covers(sides, edge))
  }

  claim every hole in result.holes { is_simple(hole) and mostly_follows(hole, sides) }

  given = Set.of(sides)
  var unwalked = Unwalked(sides), found = Openings {}
  var path = Set<VertexIndex>()  // This stays in order, since only its last vertex is ever removed.
  for at, side in sides {
    invariant path.is_empty() and unwalked.lists_both_ends()
    invariant accounts_for(sides, unwalked.edges, path, found)
    invariant every done in sides[..at] { not unwalked.edges.has(done.edge()) }

    // No walk spoils a hole that has been found.
    invariant every hole in found.holes { is_simple(hole) and mostly_follows(hole, sides) }

    path.add(side.from)
    while last_of(path) is some(here) {
      // The walk only backs out of a vertex that has no edge left.
      invariant unwalked.lists_both_ends()

      // An edge that has been walked stays so.
      invariant every done in sides[..at] { not unwalked.edges.has(done.edge()) }
      invariant accounts_for(sides, unwalked.edges, path, found)
      invariant every hole in found.holes { is_simple(hole) and mostly_follows(hole, sides) }
      invariant if path.is_empty() {
        not unwalked.edges.has(side.edge())
      } else {
        path.key_at(0) == side.from
      }

      next = unwalked.step_from(here) else {
        if step_back(edit path) is some(edge) { found.strays.push(edge) }
        continue
      }

      if path.position(next) is some(start) {
        walked = cut_loop(edit path, start)
        prove every edge: Edge {
          if borders(walked, edge) { covers(sides, edge) }
        }

        prove every i in 0..walked.size { borders(walked, side_at(walked, i).edge()) }
        hole = turned_with_most(walked, given)
        proof follows_more(hole, given.keys(), sides)
        found.holes.push(hole)
      } else {
        step_on(edit path, next)
      }
    }
  }

  found
}

fn last_of(path: Set<VertexIndex>) -> VertexIndex? {
  if path.is_empty() { none } else { path.key_at(path.size - 1) }
}

fn step_on(edit path: Set<VertexIndex>, next: VertexIndex) {
  proved require path.size > 0 and not path.has(next)
  claim path.size > 0 and path.key_at(0) == (old path).key_at(0)
  claim every edge: Edge {
    is_on(path, edge) == (is_on(old path, edge) or edge == edge_from_end(old path, next))
  }

  path.add(next)
}

// Takes the last vertex off the path, and returns the edge that led to it.
fn step_back(edit path: Set<VertexIndex>) -> Edge? {
  proved require path.size > 0
  claim path.size == old path.size - 1
    and (path.size == 0 or path.key_at(0) == (old path).key_at(0))
  claim every edge: Edge {
    Int(is_on(path, edge)) + Int(result == edge) == Int(is_on(old path, edge))
  }

  here = path.key_at(path.size - 1)
  path.swap_remove(here)
  Side { from: try last_of(path), to: here }.edge()
}

// Returns the path from `start` on, and shortens it to end at `start`.
fn cut_loop(edit path: Set<VertexIndex>, start: Int) -> Hole {
  proved require 0 <= start and start + 3 <= path.size
  claim is_simple(result)
  claim path.size > 0 and path.key_at(0) == (old path).key_at(0)
  claim every edge: Edge {
    Int(is_on(path, edge)) + Int(borders(result, edge))
      == Int(is_on(old path, edge)) + Int(edge == edge_from_end(old path, (old path).key_at(start)))
  }

  hole = List.filled_by(path.size - start, i => path.key_at(start + i))
  for at, vertex in reverse hole[1..] {
    invariant path.size == start + 1 + at
    invariant every i in 0..path.size { path.key_at(i) == (old path).key_at(i) }

    path.swap_remove(vertex)
  }

  proof loop_leaves_path(old path, path, hole, start)
  hole
}

// The faces around a hole needn't all agree, so the way that it was walked may be the wrong one.
fn turned_with_most(take hole: Hole, sides: Set<Side>) -> Hole {
  proved require is_simple(hole)
  proved require every i in 0..hole.size {
    sides.has(side_at(hole, i)) or sides.has(side_at(hole, i).reversed())
  }

  claim is_simple(result) and mostly_follows(result, sides.keys())
  claim every edge: Edge { borders(result, edge) == borders(old hole, edge) }

  var agreeing = 0
  for i, from in hole {
    prove side_at(hole, i) == Side { from, to: hole[(i + 1) % hole.size] }
    agreeing += Int(sides.has(Side { from, to: hole[(i + 1) % hole.size] }))
  }

  if 2 * agreeing < hole.size {
    hole[1..].reverse()
    proof reversal_keeps_edges(old hole, hole)
    proof one_way_or_the_other(old hole, hole, sides.keys(), hole.size)
  }

  hole
}
