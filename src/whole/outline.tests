type Few = VertexIndex where it < 8

// Whether there's a path from one edge to the other that doesn't pass `avoided`.
fn are_linked(edges: [Edge], one: Edge, other: Edge, avoided: VertexIndex) -> Bool {
  var joined = graph.UnionFind.new()
  for edge in edges {
    if edge.low != avoided and edge.high != avoided { _ = joined.union(edge.low, edge.high) }
  }

  ends = [one, other].map(edge => if edge.low == avoided { edge.high } else { edge.low })
  joined.find(ends[0]) == joined.find(ends[1])
}

test "two edges are in one tangle just if no single vertex parts them" (pairs: List<(Few, Few)>) {
  sides = pairs.filter(((from, to)) => from != to).map(((from, to)) => Side { from, to })
  edges = Set.of(sides.map(side => side.edge())).keys()
  found = tangles(8, edges)
  expect found.sum(tangle => tangle.size) == edges.size
  vertices = List.filled_by(8, i => VertexIndex(i))
  for one in edges {
    for other in edges {
      expect found.any(tangle => tangle.has(one) and tangle.has(other))
        == vertices.all(avoided => are_linked(edges, one, other, avoided))
    }
  }
}
