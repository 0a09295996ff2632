// What a key does as it goes down, on each of the page's screens.
import widgets/shortcuts { Command }
import ./input
import ./session

pub fn press(event: KeyEvent) {
  match session.phase {
    :playing | :counting => match shortcut_for(event) {
      some(:mark) => session.mark()
      some(:pause) => session.pause()
      none => {
        if input.is_for_driving(event) { event.prevent_default() }
        input.hold_key(event)
      }
    }
    :paused => {
      ignore_if_held(event)

      // A key that goes down now may still be held after the count.
      input.hold_key(event)
      if shortcut_for(event) == :pause { session.resume() }
    }
    :title | :over => ignore_if_held(event)
  }
}

type Shortcut = mark | pause

const commands: List<Command<Shortcut>> = [
  Command { id: :mark, label: "Mark the live boxes", keys: "m" },
  Command { id: :pause, label: "Pause", keys: "p" },
  Command { id: :pause, label: "Pause", keys: "escape" },
]

var listener = shortcuts.Listener()

// A key that's held counts only once.
fn shortcut_for(event: KeyEvent) -> Shortcut? {
  if event.repeat { none } else { @listener.press(in_latin(event), commands) }
}

// A keyboard for another alphabet has the Latin letters too, where an American one has them.
fn in_latin(event: KeyEvent) -> KeyEvent {
  match event.code.strip_prefix("Key") {
    some(letter) if not event.key.is_ascii() => KeyEvent { ..event, key: letter.lower_ascii() }
    else => event
  }
}

// A key that's still held from the run mustn't press a button or close a dialog that has come up.
fn ignore_if_held(event: KeyEvent) {
  if event.repeat and event.code is "Space" | "Escape" { event.prevent_default() }
}
