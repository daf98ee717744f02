// Chooses one loop where open edges could make several, as they do under a floorless terrace.
//
// Two edges are in the same tangle if a loop can run along both without passing a vertex twice. A
// tangle's hole is its outline, as seen from above. Seams count here as open edges do.
import graph { Network, UnionFind }
import ../face { Edge, Side, VertexIndex }
import ../measures { is_steep }
import ../mesh { Mesh }

// The edges that are left out of their tangle's holes.
pub fn inner_edges(building: Mesh, is_party: [Bool], rim: [Edge]) -> Set<Edge> {
  claim every edge in result { rim.has(edge) }

  // No two tangles share two vertices, so one tangle's chains can't join those of another.
  var inner = Set<Edge>(), chains = UnionFind.new()
  for tangle in tangles(building.vertices.size, rim) {
    outer = hole_edges(building, is_party, tangle, edit chains)
    inner.extend(tangle.filter(edge => not outer.has(edge)))
  }

  inner
}

fn hole_edges(
  building: Mesh,
  is_party: [Bool],
  tangle: [Edge],
  edit chains: UnionFind,
) -> Set<Edge> {
  // A party wall's open edges cross a gap, so they're left out if the others go all the way round.
  around = tangle.filter(edge => {
    on = building.edges[edge]
    not is_party[on.first] or not is_party[on.last]
  })

  goes_round = makes_loops(around)
  outline = outline_of(building, if goes_round { around[..] } else { tangle })
  if not goes_round or around.all(edge => building.edges[edge].count == 1) {
    return Set.of(outline.map(side => side.edge()))
  }

  // Gaps beside party walls may touch each other in a ring, and then one outline would hide some.
  for edge in around { _ = chains.union(edge.low, edge.high) }
  chain = chains.find(outline[0].from)
  Set.of(around.filter(edge => chains.find(edge.low) == chain))
}

// Whether there are some edges, and an even number of them meet at each vertex.
fn makes_loops(edges: [Edge]) -> Bool {
  var loose_ends = Set<VertexIndex>()
  for edge in edges {
    for end in [edge.low, edge.high] {
      if not loose_ends.add(end) { loose_ends.swap_remove(end) }
    }
  }

  loose_ends.is_empty() and not edges.is_empty()
}

// These are the graph's biconnected components. After a depth-first search, each edge joins a
// vertex to one of its ancestors, which has a higher rank in the postorder.
fn tangles(vertex_count: Size, edges: [Edge]) -> List<List<Edge>> {
  claim every tangle in result {
    every edge in tangle { edges.has(edge) }
  }

  pairs = edges.map(edge => (Int(edge.low), Int(edge.high)))
  network = Network.undirected(vertex_count, pairs) else panic("an edge's ends are vertices")

  // allow(slow-guard): It checks each start once, which costs less than the search does.
  order = network.graph.postorder(pairs.map(pair => pair.0))
  var ranks = List.filled(vertex_count, 0)
  for rank, vertex in order { ranks[vertex] = rank }

  // By rank, the highest ancestor that a vertex or any of its descendants has an edge to.
  var reach = List.filled(order.size, 0), joined = UnionFind.new()
  for rank, vertex in order {
    ancestors = network.successors(vertex).map(other => ranks[other]).filter(other => other > rank)
    parent = ancestors.min() else continue
    for ancestor in ancestors { reach[rank] = max(reach[rank], ancestor) }
    reach[parent] = max(reach[parent], reach[rank])
    if reach[rank] > parent { _ = joined.union(rank, parent) }
  }

  var found = Map<Int, List<Edge>>()
  for edge in edges {
    invariant every _, tangle in found {
      every each in tangle { edges.has(each) }
    }

    found.get_or_insert(joined.find(min(ranks[edge.low], ranks[edge.high])), []).push(edge)
  }

  found.values()
}

// A walk that always turns as far left as it can goes counterclockwise around a room, and clockwise
// only around the outside. So the outline is the walk with the least signed area.
fn outline_of(building: Mesh, tangle: [Edge]) -> List<Side> {
  var turns = left_turns(building, tangle), walks = List<List<Side>>()
  while not turns.is_empty() {
    var side = turns.key_at(0), walk = List<Side>()
    while turns.swap_remove(side) is some(next) {
      walk.push(side)
      side = Side { from: side.to, to: next }
    }

    walks.push(walk)
  }

  walks.min_by(walk => plan_area(building, walk)) else panic("a tangle has an edge")
}

// For each edge in each direction, the vertex that's next after the sharpest turn to the left.
fn left_turns(building: Mesh, tangle: [Edge]) -> Map<Side, VertexIndex> {
  var neighbors = Map<VertexIndex, List<VertexIndex>>()
  for edge in tangle {
    neighbors.get_or_insert(edge.low, []).push(edge.high)
    neighbors.get_or_insert(edge.high, []).push(edge.low)
  }

  var turns = Map<Side, VertexIndex>()
  for here, others in neighbors {
    var fan = copy others
    if fan.size > 2 {
      bearings = others.map(to => (bearing(building, neighbors, Side { from: here, to }), to))
      fan = bearings.sorted_by(pair => pair.0).map(pair => pair.1)
    }

    for i, next in fan {
      turns[Side { from: fan[(i + 1) % fan.size], to: here }] = next
    }
  }

  turns
}

// The angle at which a side sets off, counterclockwise from east. An upright edge has none that can
// be trusted, so this looks past steep edges, as far as the next branch.
fn bearing(building: Mesh, neighbors: Map<VertexIndex, List<VertexIndex>>, first: Side) -> F64 {
  var side = first
  while is_steep(building.offset(side.from, side.to)) and neighbors[side.to] is [one, other] {
    side = Side { from: side.to, to: if one == side.from { other } else { one } }
  }

  ahead = building.offset(first.from, side.to)
  ahead.y.atan2(ahead.x)
}

// Twice the area inside a closed walk, which is negative if it runs clockwise as seen from above.
fn plan_area(building: Mesh, walk: [Side]) -> F64 {
  walk.sum(side => {
    building.offset(walk[0].from, side.from).cross(building.offset(side.from, side.to)).z
  })
}
