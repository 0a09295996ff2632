// The driver who plays behind the first screen. It imagines steering each of several ways, and
// takes the one that gets nearest to garbage without touching anything live.
import math { tau }
import ./arrows { Space }
import ./floor
import ./memory { Memory }
import ./sweeper { Controls, Sweeper }
import ./vector { Vector }

const directions = 12
const step_seconds = 0.06
const steering_steps = 8
const braking_steps = 7
const safe_gap = sweeper.reach + 5.0
const standstill = 10.0
const brake = Controls { is_braking: true }

const choices: List<Controls> = [brake] + List.filled_by(directions, i => Controls {
  steering: Vector.along(tau * F64(i) / F64(directions)),
})

pub fn controls_for(truck: Sweeper, memory: Memory) -> Controls {
  garbage = memory.garbage()
  if garbage.is_empty() { return brake }

  hazards = memory.chains.keys()
  best = choices.min_by(controls => cost_of(truck, controls, hazards, garbage)) else brake

  // From a standstill it always turns around to its right, or it could waver between the two ways.
  ahead = Vector.along(truck.heading)
  if truck.velocity.length() < standstill and ahead.dot(best.steering) <= 0.0 {
    return Controls { steering: ahead.turned_right() - ahead, is_braking: true }
  }

  best
}

// How far from garbage it keeps along the way, plus a heavy charge for each brush with a hazard.
// Covering ground earns a little back, which gets it out of corners.
fn cost_of(truck: Sweeper, controls: Controls, hazards: [Space], garbage: [Space]) -> F64 {
  var imagined = truck, nearest = F64.infinity(), cost = 0.0
  for step in 0..steering_steps + braking_steps {
    imagined.drive(if step < steering_steps { controls } else { brake }, step_seconds)
    cost += 1000.0 * max(safe_gap - gap_to_nearest(imagined.position, hazards), 0.0)
    nearest = min(nearest, max(gap_to_nearest(imagined.position, garbage), sweeper.reach - 8.0))
    cost += nearest
  }

  cost - 4.0 * imagined.position.distance_to(truck.position)
}

fn gap_to_nearest(point: Vector, spaces: [Space]) -> F64 {
  var gap = F64.infinity()
  for space in spaces { gap = min(gap, floor.gap_to_box(point, space)) }
  gap
}
