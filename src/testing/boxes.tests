// Boxes, and their sides by name. Only this file knows where a side is in a box's list.
import ../geometry { Point, Triangle }
import ./shapes { at, quad, without }

pub type BoxSide = floor | roof | south | north | west | east

pub const four_walls: List<BoxSide> = [:south, :north, :west, :east]

// Twelve triangles that face outward, two for each side, in the order of BoxSide.
pub fn box(low: Point, high: Point) -> List<Triangle> {
  ends = [low, high]
  corners = List.filled_by(8, i => at(ends[i % 2].x, ends[i / 2 % 2].y, ends[i / 4].z))
  sides = [(0, 2, 3, 1), (4, 5, 7, 6), (0, 1, 5, 4), (2, 6, 7, 3), (0, 4, 6, 2), (1, 3, 7, 5)]
  sides.flat_map(((a, b, c, d)) => quad(corners[a], corners[b], corners[c], corners[d]))
}

pub fn cube(low: Point = at(0, 0, 0), size: Int = 100) -> List<Triangle> {
  box(low, at(low.x + size, low.y + size, low.z + size))
}

// The two halves of one side. The box may have been moved or stretched.
pub fn side_of(whole: [Triangle], side: BoxSide) -> List<Triangle> {
  require whole.size == 12

  copy whole[2 * Int(side)..2 * Int(side) + 2]
}

pub fn sides_of(whole: [Triangle], sides: [BoxSide]) -> List<Triangle> {
  sides.flat_map(side => side_of(whole, side))
}

pub fn lacking(whole: [Triangle], lost: [BoxSide]) -> List<Triangle> {
  without(whole, sides_of(whole, lost))
}

// The half of a wall that has its foot.
pub fn lower_half(whole: [Triangle], wall: BoxSide) -> Triangle { halves_upward(whole, wall)[0] }

pub fn upper_half(whole: [Triangle], wall: BoxSide) -> Triangle { halves_upward(whole, wall)[1] }

fn halves_upward(whole: [Triangle], wall: BoxSide) -> List<Triangle> {
  require four_walls.has(wall)

  side_of(whole, wall).sorted_by(one => one.a.z + one.b.z + one.c.z)
}

// The same side, split along its other diagonal.
pub fn split_the_other_way(halves: [Triangle]) -> List<Triangle> {
  quad(halves[0].b, halves[0].c, halves[1].c, halves[0].a)
}
