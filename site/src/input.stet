// The keys, what the player is holding down, and the controls that it adds up to.
import widgets/shortcuts { Command }
import ./rules/sweeper { Controls, Sweeper }
import ./rules/vector { Vector }
import ./screen

pub type Shortcut = mark | pause

const commands: List<Command<Shortcut>> = [
  Command { id: :mark, label: "Mark the live boxes", keys: "m" },
  Command { id: :pause, label: "Pause", keys: "p" },
  Command { id: :pause, label: "Pause", keys: "escape" },
]

var listener = shortcuts.Listener()

// A key that's held counts only once.
pub fn shortcut_for(event: KeyEvent) -> Shortcut? {
  if event.repeat { none } else { @listener.press(in_latin(event), commands) }
}

// A keyboard for another alphabet has the Latin letters too, where an American one has them.
fn in_latin(event: KeyEvent) -> KeyEvent {
  match event.code.strip_prefix("Key") {
    some(letter) if not event.key.is_ascii() => KeyEvent { ..event, key: letter.lower_ascii() }
    else => event
  }
}

// A key that's still held from the run mustn't press a button or close a dialog that has come up.
pub fn ignore_if_held(event: KeyEvent) {
  if event.repeat and event.code is "Space" | "Escape" { event.prevent_default() }
}

type Pedal = left | right | up | down | brake

// Keys go by where they are on the keyboard, so WASD has the same shape in every layout.
table pedal_for(code: Str) -> Pedal? {
  "ArrowLeft" or "KeyA"  => :left
  "ArrowRight" or "KeyD" => :right
  "ArrowUp" or "KeyW"    => :up
  "ArrowDown" or "KeyS"  => :down
  "Space"                => :brake
  else                   => none
}

var held_keys = Set<Text>()

// A mouse or a finger that was pressed on the floor, and where it is now.
pub data HeldPointer { id: Int, place: Vector }

// The newest comes last, and is the one that steers.
var held_pointers: List<HeldPointer> = []
pub live pointer: HeldPointer? = @held_pointers.last()

pub fn press_key(event: KeyEvent) {
  if is_for_driving(event) { event.prevent_default() }
  note_key(event)
}

// A key that goes down in a pause may still be held after the count. A repeat isn't a press, since
// its key may be held from before the run.
pub fn note_key(event: KeyEvent) {
  if is_for_driving(event) and not event.repeat { @held_keys.add(event.code) }
}

fn is_for_driving(event: KeyEvent) -> Bool {
  pedal_for(event.code) is not none and not (event.ctrl or event.meta or event.alt)
}

pub fn release_key(event: KeyEvent) { _ = @held_keys.swap_remove(event.code) }

pub fn press_pointer(id: Int, place: Vector) {
  release_pointer(id)
  @held_pointers.push(HeldPointer { id, place })
}

pub fn move_pointer(id: Int, place: Vector) {
  if @held_pointers.find_where(held => held.id == id) is some(at) {
    @held_pointers[at].place = place
  }
}

pub fn release_pointer(id: Int) { @held_pointers.retain(held => held.id != id) }

pub fn release_all() {
  @held_keys = Set<Text>()
  @held_pointers = []
}

pub fn controls_for(sweeper: Sweeper) -> Controls {
  steering = if @pointer is some(pointer) {
    sweeper.steering_to(pointer.place)
  } else {
    screen.oriented(Vector {
      x: pressure(:right) - pressure(:left),
      y: pressure(:down) - pressure(:up),
    })
  }

  Controls { steering, is_braking: is_held(:brake) }
}

fn is_held(pedal: Pedal) -> Bool { @held_keys.any(code => pedal_for(code) == pedal) }

fn pressure(pedal: Pedal) -> F64 {
  if is_held(pedal) { 1.0 } else { 0.0 }
}
