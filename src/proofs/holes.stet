// Why a walk lists each edge once. At every step, an edge is in just one place: unwalked, on the
// path, in a hole or among the strays.
part of holes

spec fn accounts_for(
  sides: [Side],
  unwalked: Set<Edge>,
  path: Set<VertexIndex>,
  found: Openings,
) -> Bool {
  every edge: Edge {
    Int(unwalked.has(edge)) + Int(is_on(path, edge)) + times_listed(found.holes, found.strays, edge)
      == Int(covers(sides, edge))
  }
}

spec fn is_on(path: Set<VertexIndex>, edge: Edge) -> Bool {
  edge.low < edge.high
    and path.position(edge.low) is some(i)
    and path.position(edge.high) is some(j)
    and (i + 1 == j or j + 1 == i)
}

spec fn edge_from_end(path: Set<VertexIndex>, to: VertexIndex) -> Edge {
  Side { from: path.key_at(path.size - 1), to }.edge()
}

spec fn Unwalked.lists(self, from: VertexIndex, to: VertexIndex) -> Bool {
  @neighbors.get(from) is some(others) and others.has(to)
}

spec fn Unwalked.lists_both_ends(self) -> Bool {
  every edge in @edges {
    edge.low <= edge.high and @lists(edge.low, edge.high) and @lists(edge.high, edge.low)
  }
}

spec fn Unwalked.is_done_with(self, vertex: VertexIndex) -> Bool {
  every edge in @edges { edge.low != vertex and edge.high != vertex }
}

proof fn loop_leaves_path(
  whole: Set<VertexIndex>,
  rest: Set<VertexIndex>,
  hole: [VertexIndex],
  start: Int,
) {
  require 0 <= start, hole.size >= 3, start + hole.size == whole.size, rest.size == start + 1
  require every i in 0..rest.size { rest.key_at(i) == whole.key_at(i) }
  require every i in 0..hole.size { hole[i] == whole.key_at(start + i) }
  claim is_simple(hole)
  claim every edge: Edge {
    Int(is_on(rest, edge)) + Int(borders(hole, edge))
      == Int(is_on(whole, edge)) + Int(edge == side_at(hole, hole.size - 1).edge())
  }
}

// Whether the two start at the same vertex, and go round in opposite directions.
spec fn is_reversal(hole: [VertexIndex], other: [VertexIndex]) -> Bool {
  hole.size == other.size and every i in 0..hole.size {
    other[i] == hole[if i == 0 { 0 } else { hole.size - i }]
  }
}

proof fn reversal_keeps_edges(hole: [VertexIndex], other: [VertexIndex]) {
  require is_simple(hole), is_reversal(hole, other)
  claim is_simple(other)
  claim every edge: Edge { borders(other, edge) == borders(hole, edge) }

  prove every i in 0..hole.size {
    side_at(other, i) == side_at(hole, hole.size - 1 - i).reversed()
  }
}

// Each side that a hole runs against, its reversal runs with.
proof fn one_way_or_the_other(hole: [VertexIndex], other: [VertexIndex], sides: [Side], n: Int) {
  require is_reversal(hole, other), 0 <= n <= hole.size
  require every i in 0..hole.size {
    sides.has(side_at(hole, i)) or sides.has(side_at(hole, i).reversed())
  }

  claim range_list(0, n).count(i => sides.has(side_at(hole, i)))
      + range_list(hole.size - n, hole.size).count(i => sides.has(side_at(other, i)))
    >= n
  decreases n

  if n > 0 { one_way_or_the_other(hole, other, sides, n - 1) }
}

proof fn follows_more(hole: [VertexIndex], some_sides: [Side], sides: [Side]) {
  require mostly_follows(hole, some_sides), every side in some_sides { sides.has(side) }
  claim mostly_follows(hole, sides)
}
