// What the player is holding down, and the controls that it adds up to.
import ./rules/sweeper { Controls, Sweeper }
import ./rules/vector { Vector }
import ./screen

type Pedal = left | right | up | down | brake

// Keys go by where they are on the keyboard, so WASD has the same shape in every layout.
table pedal_for(code: Str) -> Pedal? {
  "ArrowLeft" or "KeyA"  => :left
  "ArrowRight" or "KeyD" => :right
  "ArrowUp" or "KeyW"    => :up
  "ArrowDown" or "KeyS"  => :down
  "Space"                => :brake
  else                   => none
}

var held_keys = Set<Text>()

// A mouse or a finger that was pressed on the floor, and where it is now.
pub data HeldPointer { id: Int, place: Vector }

// The newest comes last, and is the one that steers.
var held_pointers: List<HeldPointer> = []
pub live pointer: HeldPointer? = @held_pointers.last()

// A repeat isn't a press, since its key may be held from before the run.
pub fn hold_key(event: KeyEvent) {
  if is_for_driving(event) and not event.repeat { @held_keys.add(event.code) }
}

pub fn is_for_driving(event: KeyEvent) -> Bool {
  pedal_for(event.code) is not none and not (event.ctrl or event.meta or event.alt)
}

pub fn release_key(event: KeyEvent) { _ = @held_keys.swap_remove(event.code) }

pub fn press_pointer(id: Int, place: Vector) {
  release_pointer(id)
  @held_pointers.push(HeldPointer { id, place })
}

pub fn move_pointer(id: Int, place: Vector) {
  if @held_pointers.find_where(held => held.id == id) is some(at) {
    @held_pointers[at].place = place
  }
}

pub fn release_pointer(id: Int) { @held_pointers.retain(held => held.id != id) }

pub fn release_all() {
  @held_keys = Set<Text>()
  @held_pointers = []
}

pub fn controls_for(sweeper: Sweeper) -> Controls {
  steering = if @pointer is some(pointer) {
    sweeper.steering_to(pointer.place)
  } else {
    screen.oriented(Vector {
      x: throttle(:right) - throttle(:left),
      y: throttle(:down) - throttle(:up),
    })
  }

  Controls { steering, is_braking: is_held(:brake) }
}

fn is_held(pedal: Pedal) -> Bool { @held_keys.any(code => pedal_for(code) == pedal) }

fn throttle(pedal: Pedal) -> F64 {
  if is_held(pedal) { 1.0 } else { 0.0 }
}
