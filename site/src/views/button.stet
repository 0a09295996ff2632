// Every button on the page is one of these, since a plain one misses a second finger's tap.
import ../taps

pub view Button(on.press, disabled: Bool = false, children: view(), ...button) {
  <button
    ...
    disabled={disabled}
    on.click={on.press()}
    on.touchend={if not disabled and taps.finish(event) is not none { on.press() }}
  >
    children()
  </button>
}
