// The terms in which a welder's helpers keep its grid and its queue true to its buildings.
part of welder

spec fn is_index_of(vertices: Grid, buildings: Map<BuildingId, Mesh>) -> Bool {
  every point: Point {
    every id: BuildingId {
      (vertices.owner(point) == id) == has_vertex(buildings, id, point)
    }
  }
}

spec fn has_vertex(buildings: Map<BuildingId, Mesh>, id: BuildingId, point: Point) -> Bool {
  buildings.get(id) is some(building) and building.vertices.has(point)
}

spec fn are_queued(buildings: Map<BuildingId, Mesh>, entries: [(Int, BuildingId)]) -> Bool {
  every id: BuildingId {
    if buildings.get(id) is some(building) {
      building.faces.size > 0
        and any entry in entries { entry.1 == id and entry.0 <= building.east }
    }
  }
}

// Whether the same faces are held, and each building is one that was there before and is no
// smaller.
spec fn are_regrouped(buildings: Map<BuildingId, Mesh>, before: Map<BuildingId, Mesh>) -> Bool {
  face_total(buildings) == face_total(before)
    and (every triangle: Triangle { copies(buildings, triangle) == copies(before, triangle) })
    and every id: BuildingId {
      if buildings.get(id) is some(now) {
        before.get(id) is some(was) and was.east <= now.east and was.faces.size <= now.faces.size
      }
    }
}

proof fn duplicate_is_held(buildings: Map<BuildingId, Mesh>, id: BuildingId, welded: Triangle) {
  require buildings.get(id) is some(building)
    and any other in building.triangles() { has_corners(other, welded) }
  claim has_duplicate(buildings, welded)
}

proof fn out_of_reach(line: Int, tolerance: Distance) {
  claim every vertex: Point {
    every corner: Point {
      if vertex.x + tolerance < line <= corner.x { not is_within(corner, vertex, tolerance) }
    }
  }
}
