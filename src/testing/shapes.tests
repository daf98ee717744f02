// Shapes that several modules' tests use.
import ../corner { Corner }
import ../geometry { Coordinate, Point, Triangle }
import ../mesh { Mesh }
import ../number { Number }

pub fn at(x: Int, y: Int, z: Int) -> Point { Point { x, y, z } }

pub fn tri(a: Point, b: Point, c: Point) -> Triangle { Triangle { a, b, c } }

// A corner that was sent as whole millionths.
pub fn exactly(p: Point) -> Corner {
  Corner { x: Number { nearest: p.x }, y: Number { nearest: p.y }, z: Number { nearest: p.z } }
}

pub fn exact_corners(triangle: Triangle) -> [Corner; 3] {
  [exactly(triangle.a), exactly(triangle.b), exactly(triangle.c)]
}

pub fn flipped(triangle: Triangle) -> Triangle { tri(triangle.a, triangle.c, triangle.b) }

pub fn moved(triangles: [Triangle], to: fn(Point) -> Point) -> List<Triangle> {
  triangles.map(one => tri(to(one.a), to(one.b), to(one.c)))
}

// It's the same for any order of the corners.
pub fn corner_set(one: Triangle) -> List<(Coordinate, Coordinate, Coordinate)> {
  one.corners().map(p => (p.x, p.y, p.z)).sorted()
}

// Two lists of loops give the same result if they differ only in order and in where each starts.
pub fn normalized(loops: [List<Point>]) -> List<List<(Int, Int, Int)>> {
  loops
    .map(ring => {
      keys: List<(Int, Int, Int)> = ring.map(p => (p.x, p.y, p.z))
      start = keys.find_min_by(key => key) else panic("a loop has vertices")
      keys[start..] + keys[..start]
    })
    .sorted()
}

pub fn without(triangles: [Triangle], lost: [Triangle]) -> List<Triangle> {
  triangles.filter(one => not lost.has(one))
}

pub fn quad(a: Point, b: Point, c: Point, d: Point) -> List<Triangle> {
  [tri(a, b, c), tri(a, c, d)]
}

// A polygon's triangles, which all start at one of its corners.
pub fn fan(polygon: [Point], from: Int = 0) -> List<Triangle> {
  ring = polygon[from..] + polygon[..from]
  List.filled_by(ring.size - 2, i => tri(ring[0], ring[i + 1], ring[i + 2]))
}

// A triangle from each side of a loop to one point.
pub fn cone(foot: [Point], peak: Point) -> List<Triangle> {
  List.filled_by(foot.size, i => tri(foot[i], foot[(i + 1) % foot.size], peak))
}

pub fn tetrahedron(a: Point, b: Point, c: Point, d: Point) -> List<Triangle> {
  [tri(a, c, b), tri(a, b, d), tri(b, c, d), tri(c, a, d)]
}

// Three of a cube's eight corners. With so few, generated faces often share edges.
pub type CubeVertex = Int where 0 <= it < 8
pub type Scrap = (CubeVertex, CubeVertex, CubeVertex)

pub fn soup(scraps: [Scrap]) -> List<Triangle> {
  points = List.filled_by(8, i => at(i % 2, i / 2 % 2, i / 4))
  scraps
    .filter(((a, b, c)) => a != b and b != c and c != a)
    .map(((a, b, c)) => tri(points[a], points[b], points[c]))
}

pub const moebius_strip: List<Scrap> = [(0, 1, 2), (1, 2, 3), (2, 3, 4), (3, 4, 0), (4, 0, 1)]

// A Moebius strip with its one hole filled, so it's closed and has no outside.
pub const projective_plane: List<Scrap> =
  moebius_strip + [(0, 2, 5), (2, 4, 5), (4, 1, 5), (1, 3, 5), (3, 0, 5)]

pub fn mesh_of(triangles: [Triangle]) -> Mesh {
  var built = Mesh.new()
  for triangle in triangles { _ = built.add(triangle) }
  built
}
