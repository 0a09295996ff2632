// How the sweeper moves. It's heavy: it turns toward the way it's steered, but its tires take a
// while to bring the rest of it around. Speeds are in floor units a second.
import math { pi, tau }
import ./arrows { Space }
import ./floor
import ./vector { Vector }

// The player gets the benefit of the doubt both ways. The tips of the bristles pick up garbage, but
// a live box has to come well inside them to be swept. These are measured from the sweeper's
// middle.
pub const reach = 29.0
const bristle_reach = 37.0

const landing_clearance = 85.0
const wall_clearance = 34.0
const wall_bounce = 0.35
const thrust = 620.0
const turning_speed = 4.6
const drifting_slip = 95.0

// These are the rates at which it loses speed: straight ahead, sideways, and under the brake.
const drag = 2.0
const grip = 2.7
const braking = 5.5

// The length of `steering` is the throttle, up to 1.
pub data Controls { steering: Vector = Vector {}, is_braking: Bool = false }

pub data Sweeper { position: Vector, velocity: Vector = Vector {}, heading: F64 = 0.0 }

pub fn Sweeper.drive(edit self, controls: Controls, seconds: F64) {
  throttle = min(controls.steering.length(), 1.0)
  if throttle > 0.0 { @turn_toward(controls.steering.angle(), seconds) }

  // The engine pulls only as far as the sweeper faces the right way, so it can turn on the spot.
  ahead = Vector.along(@heading)
  pull = max(ahead.dot(controls.steering.with_length(throttle)), 0.0) * thrust
  brake = if controls.is_braking { braking } else { 0.0 }
  speed = (@velocity.dot(ahead) + pull * seconds) * (-(drag + brake) * seconds).exp()
  slip = @slip() * (-(grip + brake) * seconds).exp()

  @velocity = ahead * speed + ahead.turned_right() * slip
  @position += @velocity * seconds
  (@position.x, @velocity.x) = between_walls(@position.x, @velocity.x, floor.width)
  (@position.y, @velocity.y) = between_walls(@position.y, @velocity.y, floor.height)
}

fn Sweeper.turn_toward(edit self, angle: F64, seconds: F64) {
  shortest_turn = (angle - @heading + pi).floor_mod(tau) - pi
  @heading += shortest_turn.clamp(-turning_speed * seconds, turning_speed * seconds)
}

fn between_walls(position: F64, speed: F64, far_wall: F64) -> (F64, F64) {
  inside = position.clamp(wall_clearance, far_wall - wall_clearance)
  (inside, if inside == position { speed } else { -speed * wall_bounce })
}

// How fast it's sliding to its right.
fn Sweeper.slip(self) -> F64 { @velocity.dot(Vector.along(@heading).turned_right()) }

pub fn Sweeper.is_drifting(self) -> Bool { @slip().abs() > drifting_slip }

pub fn Sweeper.touches(self, space: Space) -> Bool {
  claim if is_within(self, 47.0, space) { result }
  claim if result { is_within(self, 56.1, space) and @brushes(space) }

  floor.gap_to_box(@position, space) < reach
}

pub fn Sweeper.brushes(self, space: Space) -> Bool {
  claim if is_within(self, 53.0, space) { result }
  claim if result { is_within(self, 64.1, space) }

  floor.gap_to_box(@position, space) < bristle_reach
}

// Whether the sweeper's middle is this near to the middle of a space, both across and down. Its
// reach is a square with round corners, so the claims above give a square inside it and one around.
spec fn is_within(sweeper: Sweeper, distance: F64, space: Space) -> Bool {
  (sweeper.position.x - floor.center(space).x).abs() < distance
    and (sweeper.position.y - floor.center(space).y).abs() < distance
}

// The spaces are further apart than the sweeper is wide.
pub proof fn brushes_one_at_most(sweeper: Sweeper) {
  claim every space: Space {
    every other: Space {
      if sweeper.brushes(space) and sweeper.brushes(other) { space == other }
    }
  } by {
    prove (floor.center(space).x - floor.center(other).x).abs() < 129.0
    prove (floor.center(space).y - floor.center(other).y).abs() < 129.0
    prove space % floor.columns == other % floor.columns
    prove space / floor.columns == other / floor.columns
  }
}

// About where it would stop if it were left to roll.
pub fn Sweeper.resting_place(self) -> Vector { @position + @velocity / drag }

// The steering that brings it to rest at `target`, easing off in time not to overshoot.
pub fn Sweeper.steering_to(self, target: Vector) -> Vector {
  way = target - @resting_place()
  if way.length() < 10.0 { Vector {} } else { way / 70.0 }
}

// Whether a box could land in this space without taking the driver by surprise. That rules out the
// spaces beside the sweeper, and beside the way that it would go in the next second.
pub fn Sweeper.is_clear_of(self, space: Space) -> Bool {
  claim if result { not @brushes(space) and not is_within(self, 87.0, space) }

  // A parked sweeper keeps boxes out of just the spaces around it, so it can't stall the program.
  claim if @velocity == Vector {} and is_within(self, floor.width, space) {
    result or is_within(self, 112.1, space)
  }

  floor.gap_to_box(@position, space) > landing_clearance and [0.25, 0.5, 0.75, 1.0].all(seconds => {
    floor.gap_to_box(@position + @velocity * seconds, space) > landing_clearance
  })
}
