// What the player is holding down, and the controls that it adds up to.
import ./rules/sweeper { Controls, Sweeper }
import ./rules/vector { Vector }

type Pedal = left | right | up | down | brake

// Keys go by where they are on the keyboard, so WASD has the same shape in every layout.
table pedal_for(code: Str) -> Pedal? {
  "ArrowLeft" or "KeyA"  => :left
  "ArrowRight" or "KeyD" => :right
  "ArrowUp" or "KeyW"    => :up
  "ArrowDown" or "KeyS"  => :down
  "Space"                => :brake
  else                   => none
}

var held_keys = Set<Text>()

// Where on the floor the pointer is, while it's pressed.
pub var target: Vector? = none

pub fn press_key(event: KeyEvent) {
  if pedal_for(event.code) is none or event.ctrl or event.meta or event.alt { return }
  event.prevent_default()
  @held_keys.add(event.code)
}

pub fn release_key(event: KeyEvent) { _ = @held_keys.swap_remove(event.code) }

pub fn aim_at(place: Vector?) { @target = place }

pub fn release_all() {
  @held_keys = Set<Text>()
  @target = none
}

pub fn controls_for(sweeper: Sweeper) -> Controls {
  steering = if @target is some(target) {
    sweeper.steering_to(target)
  } else {
    Vector { x: pressure(:right) - pressure(:left), y: pressure(:down) - pressure(:up) }
  }

  Controls { steering, is_braking: is_held(:brake) }
}

fn is_held(pedal: Pedal) -> Bool { @held_keys.any(code => pedal_for(code) == pedal) }

fn pressure(pedal: Pedal) -> F64 {
  if is_held(pedal) { 1.0 } else { 0.0 }
}
