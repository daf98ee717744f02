// Turns a finished mesh's faces so that neighbors agree.
//
// It works on one patch at a time: the faces that can be reached from each other across edges that
// have exactly two faces. Where three or more meet, no two of them have to agree.
import big { Integer }
import ./face { Edge, Face, FaceIndex }
import ./geometry { Triangle }
import ./mesh { Mesh }

pub fn turned_faces(building: Mesh) -> List<Face> {
  // Turning doesn't add, lose or move a face.
  claim result.size == building.faces.size
  claim every at, given in building.faces { result[at] == given or result[at] == given.flipped() }

  flips = choose_flips(building)
  List.filled_by(building.faces.size, at => turned(building.faces[at], flips[at]))
}

fn turned(given: Face, is_flipped: Bool) -> Face {
  if is_flipped { given.flipped() } else { given }
}

fn choose_flips(building: Mesh) -> List<Bool> {
  var flips = List.filled(building.faces.size, false)
  var is_reached = List.filled(building.faces.size, false)
  for seed in 0..building.faces.size {
    if is_reached[seed] { continue }
    patch = spread(building, FaceIndex(seed), edit flips, edit is_reached)
    if is_inside_out(building, patch, flips) {
      for index in patch { flips[index] = not flips[index] }
    }
  }

  flips
}

// Turns the rest of the seed's patch to agree with it, and returns that patch.
fn spread(
  building: Mesh,
  seed: FaceIndex,
  edit flips: [Bool],
  edit is_reached: [Bool],
) -> List<FaceIndex> {
  var patch: List<FaceIndex> = [seed], done = 0
  is_reached[seed] = true
  while patch.get(done) is some(index) {
    done += 1
    current = turned(building.faces[index], flips[index])
    for side in current.sides() {
      pair = building.edges[side.edge()]
      neighbor = if pair.first == index { pair.last } else { pair.first }
      if pair.count != 2 or is_reached[neighbor] { continue }
      is_reached[neighbor] = true
      flips[neighbor] = not current.agrees_with(building.faces[neighbor], side.edge())
      patch.push(neighbor)
    }
  }

  patch
}

// A patch that encloses a volume faces outward. Any other could be a dome or a bowl, so it goes
// with most of its faces, and in a tie with its first.
fn is_inside_out(building: Mesh, patch: [FaceIndex], flips: [Bool]) -> Bool {
  faces = patch.map(index => turned(building.faces[index], flips[index]))
  if has_no_rim(faces) {
    var volume = Integer.from_int(0)
    for each in faces { volume = volume.add(volume_below(building.triangle(each))) }
    if not volume.is_zero() { return volume.sign() < 0 }
  }

  2 * patch.count(index => flips[index]) > patch.size
}

// Whether the faces run along each edge as often in one direction as in the other.
fn has_no_rim(faces: [Face]) -> Bool {
  var unbalanced = Map<Edge, Int>()
  for each in faces {
    for side in each.sides() {
      edit balance = unbalanced.get_or_insert(side.edge(), 0)
      balance += if side.from < side.to { 1 } else { -1 }
      if balance == 0 { unbalanced.swap_remove(side.edge()) }
    }
  }

  unbalanced.is_empty()
}

// Six times the signed volume between a triangle and the plane z = 0. It may not fit in an i128.
fn volume_below(triangle: Triangle) -> Integer {
  Triangle { a, b, c } = triangle
  shadow = product(b.x - a.x, c.y - a.y).sub(product(b.y - a.y, c.x - a.x))
  shadow.mul_int(a.z + b.z + c.z)
}

fn product(a: Int, b: Int) -> Integer { Integer.from_int(a).mul_int(b) }
