import graph

fn sides_along(path: [VertexIndex]) -> List<Side> {
  List.filled_by(path.size - 1, i => Side { from: path[i], to: path[i + 1] })
}

expect trace_holes([]) == Openings {}

test "a hole runs the way that its sides do, in whatever order they're given" {
  square = sides_along([0, 1, 2, 3, 0])
  expect trace_holes(square) == Openings { holes: [[0, 1, 2, 3]] }
  expect trace_holes(square.reversed()) == Openings { holes: [[3, 0, 1, 2]] }
}

test "two holes that touch at a vertex stay apart" {
  expect trace_holes(sides_along([0, 1, 3, 4, 1, 2, 0])).holes.sorted() == [[0, 1, 2], [1, 3, 4]]
}

test "a chain that leads to a hole isn't part of it" {
  found = trace_holes(sides_along([9, 8, 0, 1, 2, 0, 7]))
  expect found.holes == [[0, 1, 2]]
  expect found.strays.map(edge => (edge.low, edge.high)).sorted() == [(0, 7), (0, 8), (8, 9)]
}

type Few = VertexIndex where it < 7

test "each edge is reported once, and the strays hide no loop" (pairs: List<(Few, Few)>) {
  var given = Set<Edge>(), sides = List<Side>()
  for (from, to) in pairs {
    if from != to and given.add(Side { from, to }.edge()) { sides.push(Side { from, to }) }
  }

  found = trace_holes(sides)
  for hole in found.holes {
    expect hole.size >= 3 and Set.of(hole).size == hole.size
    for side in sides_along(hole + [hole[0]]) { expect given.swap_remove(side.edge()) }
  }

  var joined = graph.UnionFind.new()
  for edge in found.strays {
    expect given.swap_remove(edge)
    expect joined.union(edge.low, edge.high)
  }

  expect given.is_empty()
}
