// How hard a new arrow would make the floor to read. The game is only fair if the eye can follow
// every arrow, so the program prefers the statements that add the least clutter.
import ./arrows { Holder, Space, all_spaces }
import ./floor
import ./memory { Memory }
import ./vector { Vector }

// This allows the step that a king or a knight makes in chess. Neither passes over another space.
pub fn is_near(from: Holder, to: Space) -> Bool {
  line = Line.of(from, to)
  0.0 < line.length() < 2.3 * floor.pitch and not line.length().is_near(2.0 * floor.pitch, 1.0)
}

pub fn of_arrow(memory: Memory, from: Holder, to: Space) -> F64 {
  line = Line.of(from, to)
  crossings = memory.arrows.count(arrow => line.crosses(Line.of(arrow.from.holder, arrow.to)))
  covered = all_spaces.count(space => line.passes_over(space))
  buried = memory.arrows.count(arrow => Line.of(arrow.from.holder, arrow.to).passes_over(to))
  line.length() / floor.pitch + 1.5 * F64(crossings) + 4.0 * F64(covered + buried)
}

type Line { start: Vector, end: Vector }

fn Line.of(from: Holder, to: Space) -> Line {
  Line { start: floor.position(from), end: floor.center(to) }
}

fn Line.length(self) -> F64 { @start.distance_to(@end) }

// How far a point is to the right of the line, or if it's negative, to the left.
fn Line.offset_of(self, point: Vector) -> F64 {
  (point - @start).dot((@end - @start).turned_right()) / @length()
}

// Lines that only meet at an end don't cross.
fn Line.crosses(self, other: Line) -> Bool {
  @offset_of(other.start) * @offset_of(other.end) < 0.0
    and other.offset_of(@start) * other.offset_of(@end) < 0.0
}

fn Line.passes_over(self, space: Space) -> Bool {
  point = floor.center(space)
  (point - @start).dot(point - @end) < 0.0 and @offset_of(point).abs() < floor.box_size * 0.8
}

expect is_near(:box(0), 1) and is_near(:box(0), 9) and is_near(:box(0), 10)
expect not is_near(:box(0), 0) and not is_near(:box(0), 2) and not is_near(:box(7), 8)
expect Line.of(:box(0), 9).crosses(Line.of(:box(1), 8))
expect not Line.of(:box(0), 9).crosses(Line.of(:box(9), 2))
expect Line.of(:box(0), 2).passes_over(1) and not Line.of(:box(0), 2).passes_over(2)
expect not Line.of(:box(0), 10).passes_over(1)
