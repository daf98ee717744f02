// Why a filling that fits does no harm. Of three faces on an edge, two would run the same way.
part of fill

proof fn fitting_is_harmless(filling: [Face], given: [Face]) {
  require is_fitting(filling, given)
  claim is_filling_of(given + filling, given)
  decreases filling.size

  if filling.size > 0 {
    (rest, last) = (filling[..filling.size - 1], filling[filling.size - 1])
    fitting_is_harmless(rest, given)
    prove every edge: Edge {
      faces_on(given + filling, edge) <= max(faces_on(given, edge), 2)
    } by {
      counts_by_direction(filling, given, edge)
    }

    prove every edge: Edge {
      if is_twisted(given + filling, edge) { is_twisted(given + rest, edge) }
    } by {
      adds_no_twist(given + rest, last, edge)
    }
  }
}

spec fn any_runs(faces: [Face], from: face.VertexIndex, to: face.VertexIndex) -> Bool {
  any each in faces { each.runs(from, to) }
}

proof fn counts_by_direction(filling: [Face], given: [Face], edge: Edge) {
  require is_fitting(filling, given)
  claim if faces_on(given, edge) <= 1 {
    faces_on(given + filling, edge)
      <= Int(any_runs(given + filling, edge.low, edge.high))
        + Int(any_runs(given + filling, edge.high, edge.low))
  } else {
    faces_on(filling, edge) == 0
  }

  decreases filling.size

  if filling.size > 0 {
    counts_by_direction(filling[..filling.size - 1], given, edge)
    prove given + filling == (given + filling[..filling.size - 1]) + [filling[filling.size - 1]]
  }
}

proof fn adds_no_twist(faces: [Face], added: Face, edge: Edge) {
  require every other in faces { not added.clashes_with(other, edge) }
  claim if is_twisted(faces + [added], edge) { is_twisted(faces, edge) }
}
