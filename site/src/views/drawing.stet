// Helpers for writing SVG attributes.
import ../rules/vector { Vector }

pub fn point(at: Vector) -> Text { "{at.x.round_to(1)} {at.y.round_to(1)}" }

pub fn translate(to: Vector) -> Text { "translate({point(to)})" }

// Places a shape that's drawn at the origin, facing right.
pub fn place(at: Vector, angle: F64) -> Text {
  "{translate(at)} rotate({angle.to_degrees().round_to(1)})"
}
