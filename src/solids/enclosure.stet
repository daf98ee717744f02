// Measures the space that some skins look into, such as the inside of a house.
import vectors { Vec3 }
import ../book { Skin, back, face_of }
import ../face { Edge, Face, rim_of }
import ../measures { normal }
import ../mesh { Mesh }

// `volume` is positive if the skins go round their space, and negative if it goes round them.
pub data Enclosure { is_sealed: Bool, volume: F64 }

pub fn Enclosure.new(group: Mesh, skins: [Skin]) -> Enclosure {
  faces = skins.map(skin => facing_away(group, skin))
  rim = rim_of(faces).keys()
  Enclosure { is_sealed: rim.is_empty(), volume: volume(group, faces, rim) }
}

fn facing_away(group: Mesh, skin: Skin) -> Face {
  given = group.faces[face_of(skin)]
  if skin == back(face_of(skin)) { given } else { given.flipped() }
}

// Six times the volume behind some faces, once their rim is closed by a cone from its middle.
fn volume(group: Mesh, faces: [Face], rim: [Edge]) -> F64 {
  origin = faces[0].a
  var moment = Vec3<F64>.zero(), length = 0.0
  for edge in rim {
    weight = group.offset(edge.low, edge.high).length()
    moment += (group.offset(origin, edge.low) + group.offset(origin, edge.high)).scale(weight / 2.0)
    length += weight
  }

  apex = if rim.is_empty() { moment } else { moment.scale(1.0 / length) }
  faces.sum(each => normal(group, each).dot(group.offset(origin, each.a) - apex))
}
