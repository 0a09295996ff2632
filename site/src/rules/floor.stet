// Where things stand on the floor. Distances are in the picture's units.
import ./arrows { Holder, Space, all_spaces, capacity }
import ./vector { Vector }

pub const columns = 8
pub const rows = capacity / columns

// From the middle of one space to the middle of the next, or to the wall.
pub const pitch = 130.0
pub const width = pitch * F64(columns + 1)
pub const height = pitch * F64(rows + 1)

pub const box_size = 54.0

pub fn space_at(column: Int, row: Int) -> Space { row * columns + column }

pub fn center(space: Space) -> Vector {
  // There's room to drive between any space and the walls.
  claim 100.0 < result.x < width - 100.0 and 100.0 < result.y < height - 100.0

  Vector { x: F64(space % columns + 1), y: F64(space / columns + 1) } * pitch
}

// The roots are set in the walls.
pub fn position(holder: Holder) -> Vector {
  match holder {
    :root(:stack) => Vector { x: 0.0, y: 2.0 * pitch }
    :root(:globals) => Vector { x: 5.0 * pitch, y: 0.0 }
    :root(:threads) => Vector { x: width, y: 3.0 * pitch }
    :box(space) => center(space)
  }
}

// Where the cross goes when an arrow is cut, which is the middle of its line. If that's on a space,
// the cross goes on to the next lane.
pub fn place_for_cross(from: Holder, to: Space) -> Vector {
  // It's in the middle of a lane, out of reach of any box. floor.tests tries every arrow.
  tested claim every space in all_spaces {
    (result.x - center(space).x).abs() > 64.9 or (result.y - center(space).y).abs() > 64.9
  }

  middle = (position(from) + center(to)) / 2.0
  if all_spaces.all(space => center(space) != middle) { return middle }

  // Memory would allow an arrow from a box to itself, which runs no way at all.
  way = if middle == center(to) { Vector { x: pitch } } else { center(to) - middle }
  middle + way * (pitch / 2.0 / max(way.x.abs(), way.y.abs()))
}

// How far a point is from the nearest edge of the box in this space, or 0 if it's inside.
pub fn gap_to_box(point: Vector, space: Space) -> F64 {
  offset = point - center(space)
  across = max(offset.x.abs() - box_size / 2.0, 0.0)
  down = max(offset.y.abs() - box_size / 2.0, 0.0)
  (across * across + down * down).sqrt()
}

expect center(space_at(7, 3)) == Vector { x: 1040.0, y: 520.0 }
expect gap_to_box(Vector { x: 140.0, y: 120.0 }, 0) == 0.0
expect gap_to_box(Vector { x: 130.0, y: 167.0 }, 0) == 10.0
expect gap_to_box(Vector { x: 100.0, y: 161.0 }, 0) == 5.0
