import random { Rng }
import ../geometry { Point }
import ../testing/boxes { cube }
import ../testing/shapes { at }

fn vector(p: Point) -> Vec3<F64> { Vec3 { x: F64(p.x), y: F64(p.y), z: F64(p.z) } }

fn ray_between(from: Point, to: Point) -> Ray {
  Ray { from: vector(from), direction: vector(to) - vector(from) }
}

fn cube_walls() -> Obstacles {
  Obstacles(cube().map(one => [vector(one.a), vector(one.b), vector(one.c)]))
}

test "no ray gets out of a cube, even through a corner, an edge or a diagonal" {
  var walls = cube_walls()
  to = at(each(0, 30, 100), each(0, 30, 100), each(0, 30, 100))
  expect walls.stop(ray_between(each(at(41, 53, 67), at(30, 30, 50)), to))
}

test "a cube only stops a ray that heads for it" {
  var walls = cube_walls()
  expect walls.stop(ray_between(at(150, 50, 50), at(100, 99, 51)))
  expect not walls.stop(ray_between(at(150, 50, 50), at(100, 101, 51)))
  expect not walls.stop(ray_between(at(150, 50, 50), at(200, 50, 50)))
  expect walls.stop(ray_between(at(150, 0, 50), at(100, 0, 50)))
}

test "no ray gets away once the tries are used up" {
  var walls = cube_walls()
  away = ray_between(at(150, 50, 50), at(200, 50, 50))
  for _ in 0..tries_per_triangle * 12 { expect not walls.stop(away) }
  expect walls.stop(away)
}

fn drawn_vector(edit rng: Rng, size: F64) -> Vec3<F64> {
  Vec3 { x: rng.float() - 0.5, y: rng.float() - 0.5, z: rng.float() - 0.5 }.scale(size)
}

test "the tree stops just the rays that hit one of its triangles" (seed: u64) {
  var rng = random.new(seed)
  triangles: List<Facet> = List.filled_by(rng.between(1, 200), _ => {
    a = drawn_vector(edit rng, 100.0)
    [a, a + drawn_vector(edit rng, 60.0), a + drawn_vector(edit rng, 60.0)]
  })

  var tree = Obstacles(triangles)
  for _ in 0..20 {
    ray = Ray { from: drawn_vector(edit rng, 100.0), direction: drawn_vector(edit rng, 1.0) }
    expect tree.stop(ray) == triangles.any(facet => ray.hits(facet))
  }
}
