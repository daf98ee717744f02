// Follows a group's surfaces across its crowded edges, to see which of them close.
//
// A sealed house has two faces on each of its edges. So a surface with two faces on an edge only
// touches the others there, and if that leaves two surfaces, they're one. It doesn't matter whether
// houses overlap. A party wall leaves three, so the houses of a row don't close here.
//
// A surface also counts as closed at a crack, and where its walls stand on nothing or on the
// ground.
import graph { UnionFind }
import ../book { face_of, has_sliver, lies_against_next, opening_after, pages_on }
import ../face { Edge, FaceIndex }
import ../measures { Slack, is_foot, is_wall }
import ../mesh { Mesh }
import ./gap { is_sliver, loops_in }

// It goes by the number of one of its faces.
type Surface = Size

// Two faces between which a surface crosses a crowded edge.
pub data Crossing { edge: Edge, faces: [FaceIndex; 2] }

pub type Surfaces {
  pub readonly crossings: List<Crossing> = [],
  // The edges that have only the feet of walls, and perhaps the ground.
  pub readonly feet: Set<Edge> = Set(),
  pub readonly slack: Slack,
  face_count: Size,
  // Faces that only count as closed if they all do, and some of those that don't.
  bound: UnionFind = UnionFind.new(),
  unclosed: List<Size> = [],
  // The edges where each surface has yet to go on, with its face there, and the same by edge.
  rims: Map<Surface, Map<Edge, FaceIndex>> = Map(),
  waiting: Map<Edge, Set<Surface>> = Map(),
  changed: List<Edge> = [],
  // The faces that go on into no other.
  ends: Map<Edge, List<FaceIndex>> = Map(),
}

pub fn Surfaces.new(group: Mesh, ground: Set<FaceIndex>, slack: Slack) -> Surfaces {
  var found = Surfaces { slack, face_count: group.faces.size, unclosed: ground.map(at => Size(at)) }
  found.read_plain_edges(group, ground)
  may_close = found.closed_faces()
  if not may_close.has(true) { return found }
  found.read_crowded_edges(group, ground, may_close)

  // The ground mustn't come between a house's floor and its walls, even before it's known.
  found.end_where(at => not may_close[at] and not is_wall(group, at))
  found.run(group)
  found.end_where(_ => true)
  found
}

fn Surfaces.read_plain_edges(edit self, group: Mesh, ground: Set<FaceIndex>) {
  var open = Set<Edge>()
  for edge, on in group.edges {
    if on.count > 2 { continue }
    if are_feet(group, ground, edge, [on.first, on.last]) {
      @feet.add(edge)
    } else if on.count == 1 {
      open.add(edge)
    } else {
      _ = @bound.union(on.first, on.last)
    }
  }

  if open.is_empty() { return }
  cracks = crack_edges(group, @slack)
  @feet.remove_all(cracks)
  @unclosed.extend(open.difference(cracks).map(edge => Size(group.edges[edge].first)))
}

fn Surfaces.read_crowded_edges(edit self, group: Mesh, ground: Set<FaceIndex>, may_close: [Bool]) {
  surface_of = @bound.labels(@face_count)
  books = book.crowded_books(group)
  for edge, faces in books {
    if are_feet(group, ground, edge, faces) {
      @feet.add(edge)
    } else if faces is [a, b, c] and faces.all(at => may_close[at]) {
      // It saves time to give up on a row here.
      [one, two, three] = [surface_of[a], surface_of[b], surface_of[c]]
      if one != two and two != three and three != one { @unclosed.extend([one, two, three]) }
    }
  }

  is_hopeful = @closed_faces()
  for edge, faces in books {
    if not faces.any(at => is_hopeful[at]) or @feet.has(edge) { continue }
    for at in faces { @attach(surface_of[at], edge, at) }
  }
}

fn are_feet(group: Mesh, ground: Set<FaceIndex>, edge: Edge, faces: [FaceIndex]) -> Bool {
  faces.all(at => ground.has(at) or is_foot(group, at, edge))
    and not faces.all(at => ground.has(at))
}

// The outline of a few loose slivers is no crack.
fn crack_edges(group: Mesh, slack: Slack) -> Set<Edge> {
  var found = Set<Edge>()
  for each in loops_in(group, slack) {
    if each.crack_end(group) is none { continue }
    edges = each.sides().map(side => side.edge())
    if edges.all(edge => is_sliver(group, group.faces[group.edges[edge].first], slack)) { continue }
    found.extend(edges)
  }

  found
}

// For each face, whether it's in a surface that closes.
pub fn Surfaces.closed_faces(self) -> List<Bool> {
  labels = @bound.labels(@face_count)
  var is_closed = List.filled(labels.size, true)
  for at in @unclosed { is_closed[labels[at]] = false }
  labels.map(label => is_closed[label])
}

pub fn Surfaces.ends_on(self, edge: Edge) -> List<FaceIndex> { @ends.get(edge) else [] }

pub fn Surfaces.give_up(edit self, at: FaceIndex) { @unclosed.push(at) }

fn Surfaces.attach(edit self, surface: Surface, edge: Edge, at: FaceIndex) {
  if @rims.get_or_insert(surface, Map()).swap_remove(edge) is some(other) {
    @waiting[edge].swap_remove(surface)
    @crossings.push(Crossing { edge, faces: [other, at] })
  } else {
    @rims[surface][edge] = at
    @waiting.get_or_insert(edge, Set()).add(surface)
  }

  @changed.push(edge)
}

fn Surfaces.end_where(edit self, is_end: fn(FaceIndex) -> Bool) {
  for surface, edit rim in @rims {
    rim.retain((edge, at) => {
      if not is_end(at) { return true }
      @waiting[edge].swap_remove(surface)
      @ends.get_or_insert(edge, []).push(at)
      @unclosed.push(at)
      false
    })
  }
}

// It only makes a choice when no join is forced.
fn Surfaces.run(edit self, group: Mesh) {
  var choices = List<Edge>()
  loop {
    while @changed.pop() is some(edge) {
      here = @waiting[edge]
      if here.size == 4 { choices.push(edge) }
      if here.size == 2 { @join(here.key_at(0), here.key_at(1)) }
    }

    edge = choices.pop() else return
    if @waiting[edge].size == 4 { @choose(group, edge) }
  }
}

fn Surfaces.join(edit self, one: Surface, other: Surface) {
  (small, large) = if @rims[one].size < @rims[other].size { (one, other) } else { (other, one) }
  _ = @bound.union(small, large)
  rim = @rims.swap_remove(small) else panic("a surface that waits has a rim")
  for edge, at in rim {
    @waiting[edge].swap_remove(small)
    @attach(large, edge, at)
  }

  // Its rim may now be the same as another's.
  if not @rims[large].is_empty() { @changed.push(@rims[large].key_at(0)) }
}

// Joins two of the four surfaces on an edge, if two that are side by side have the same rim. If
// those lie against each other, they're in different houses, and either house may have either.
// Otherwise they close each other, unless what's between them is the open air.
fn Surfaces.choose(edit self, group: Mesh, edge: Edge) {
  surface_of = Map.of(@waiting[edge].keys(), surface => (@rims[surface][edge], surface))
  pages = pages_on(group, edge, surface_of.keys(), @slack)
  if has_sliver(pages) { return }
  surfaces = pages.map(page => surface_of[face_of(page.ahead)])
  air = [0, 1, 2, 3].max_by(i => opening_after(pages, i)) else panic("there are four")
  alike = [1, 2, 3]
    .map(step => (air + step) % 4)
    .filter(i => @have_same_rim(surfaces[i], surfaces[(i + 1) % 4]))
  twin = alike.first_where(i => lies_against_next(pages, i))
  first = twin else alike.first() else return

  // If one of the two houses doesn't close, its rooms may call for the other choice.
  for surface in surfaces { _ = @bound.union(surface, surfaces[first]) }
  @join(surfaces[first], surfaces[(first + if twin is none { 1 } else { 2 }) % 4])
}

// It doesn't count if an odd number meet on any of it, since one of them may be a party wall.
fn Surfaces.have_same_rim(self, one: Surface, other: Surface) -> Bool {
  @rims[one].size == @rims[other].size
    and @rims[one].all((edge, _) => @rims[other].has(edge) and @waiting[edge].size % 2 == 0)
}
