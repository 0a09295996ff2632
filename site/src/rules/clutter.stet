// How hard a new arrow would make the floor to read. The game is only fair if the eye can follow
// every arrow, so the program prefers the statements that add the least clutter.
import ./arrows { Arrow, Holder, Space, all_spaces }
import ./floor
import ./memory { Memory, Statement }
import ./vector { Vector }

// This allows the step that a king or a knight makes in chess. Neither passes over another space.
pub fn is_near(from: Holder, to: Space) -> Bool {
  line = Line.of(from, to)
  0.0 < line.length() < 2.3 * floor.pitch and not line.length().is_near(2.0 * floor.pitch, 1.0)
}

pub fn of_arrow(memory: Memory, from: Holder, to: Space) -> F64 {
  line = Line.of(from, to)
  others = memory.arrows.map(arrow => Line.of(arrow.from.holder, arrow.to))
  tangles = others.count(other => line.crosses(other) or line.crowds(other))
  covered = all_spaces.count(space => line.passes_over(space))
  buried = others.count(other => other.passes_over(to))
  line.length() / floor.pitch + 1.5 * F64(tangles) + 4.0 * F64(covered + buried)
}

// Other clutter only adds to a statement's cost, but its arrow mustn't hide another or be hidden.
// The one that it replaces doesn't count, so an arrow can be weakened where it lies.
pub fn is_legible(memory: Memory, statement: Statement) -> Bool {
  arrow = statement.arrow() else return true
  memory.arrows.all(other => {
    other.from == arrow.from or (not lies_along(arrow, other) and not lies_along(other, arrow))
  })
}

// Whether the eye can tell each of these arrows from the others.
pub spec fn are_distinct(arrows: [Arrow]) -> Bool {
  every arrow in arrows {
    every other in arrows { arrow == other or not lies_along(arrow, other) }
  }
}

// A statement adds its own arrow at most, so that's the only one to check.
pub proof fn stays_distinct(before: Memory, statement: Statement, after: [Arrow]) {
  require is_legible(before, statement)
  require every arrow in after {
    if arrow.from == statement.pointer() {
      statement.arrow() == arrow
    } else {
      before.arrows.has(arrow)
    }
  }

  claim if are_distinct(before.arrows) { are_distinct(after) }
}

// Whether an arrow runs the same way as another, and so close that they're drawn as one line.
fn lies_along(arrow: Arrow, other: Arrow) -> Bool {
  (line, road) = (Line.of(arrow.from.holder, arrow.to), Line.of(other.from.holder, other.to))
  way = road.end - road.start
  way.dot(line.end - line.start) > 0.0
    and way.dot(line.end - road.start) > 0.0
    and way.dot(road.end - line.start) > 0.0
    and [line.start, line.end].all(end => road.offset_of(end).abs() < floor.box_size / 2.0)
}

type Line { start: Vector, end: Vector }

fn Line.of(from: Holder, to: Space) -> Line {
  Line { start: floor.position(from), end: floor.center(to) }
}

fn Line.length(self) -> F64 { @start.distance_to(@end) }

fn Line.direction(self) -> Vector { (@end - @start) / @length() }
fn Line.reversed(self) -> Line { Line { start: @end, end: @start } }

// How far a point is to the right of the line, or if it's negative, to the left.
fn Line.offset_of(self, point: Vector) -> F64 {
  (point - @start).dot((@end - @start).turned_right()) / @length()
}

// Lines that only meet at an end don't cross.
fn Line.crosses(self, other: Line) -> Bool {
  @offset_of(other.start) * @offset_of(other.end) < 0.0
    and other.offset_of(@start) * other.offset_of(@end) < 0.0
}

// Whether the two meet a box at so narrow an angle that one's head could be taken for the other's.
fn Line.crowds(self, other: Line) -> Bool {
  [self, @reversed()].any(a => [other, other.reversed()].any(b => {
    a.start == b.start and a.end != b.end and a.direction().dot(b.direction()) > 0.87
  }))
}

fn Line.passes_over(self, space: Space) -> Bool {
  point = floor.center(space)
  (point - @start).dot(point - @end) < 0.0 and @offset_of(point).abs() < floor.box_size * 0.8
}

expect is_near(:box(0), 1) and is_near(:box(0), 9) and is_near(:box(0), 10)
expect not is_near(:box(0), 0) and not is_near(:box(0), 2) and not is_near(:box(7), 8)
expect Line.of(:box(0), 9).crosses(Line.of(:box(1), 8))
expect not Line.of(:box(0), 9).crosses(Line.of(:box(9), 2))
expect Line.of(:box(0), 9).crowds(Line.of(:box(10), 0))
expect not Line.of(:box(0), 9).crowds(Line.of(:box(9), 0))
expect not Line.of(:box(0), 9).crowds(Line.of(:box(0), 1))
expect Line.of(:box(0), 2).passes_over(1) and not Line.of(:box(0), 2).passes_over(2)
expect not Line.of(:box(0), 10).passes_over(1)
