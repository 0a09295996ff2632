// Every button on the page is one of these, since a plain one misses a second finger's tap.
import ../taps

pub view Button(on.press, disabled: Bool = false, children: view(), ...button) {
  var landing: PointerEvent? = none

  <button
    ...
    disabled={disabled}
    on.click={on.press()}
    on.pointerdown={@landing = event}
    on.pointerup={if not disabled and taps.finish(@landing, event) { on.press() }}
  >
    children()
  </button>
}
