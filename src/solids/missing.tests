import ../geometry { Point }
import ../testing/boxes { lower_half }
import ../testing/houses { ground_round_pair, house }
import ../testing/shapes { mesh_of, without }

const slack = 10_000.0

fn places(group: Mesh, vertices: [VertexIndex]) -> Set<Point> {
  Set.of(vertices.map(vertex => group.vertices.key_at(vertex)))
}

test "a triangle that leaves two open edges is named" {
  lost = lower_half(house(0), :south)
  group = mesh_of(without(house(0) + house(6), [lost]))
  expect missing_triangles(group, slack).map(each => places(group, [each.a, each.b, each.c]))
    == [Set.of(lost.corners())]
}

test "a triangle between a party wall and the ground isn't named, but puts its edges in doubt" {
  lost = lower_half(house(0), :south)
  group = mesh_of(without(house(0) + house(6) + ground_round_pair(), [lost]))
  expect missing_triangles(group, slack).is_empty()
  doubtful = doubtful_edges(group).map(edge => places(group, [edge.low, edge.high]))
  expect doubtful.has(Set.of([lost.a, lost.b])) and doubtful.has(Set.of([lost.b, lost.c]))
}
