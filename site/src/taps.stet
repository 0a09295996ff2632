// A browser makes no click of a tap if another finger is down at any time during it. This finds
// those taps, so that they can count all the same.
import browser

// A finger that ends up this many pixels from where it landed has slid, and not tapped.
const slide = 15.0

// The halves of a double tap are within this many pixels and milliseconds of each other.
const double_tap_reach = 40.0
const double_tap_time = 500.0

// Whether a second finger has landed since the screen was last bare.
var has_company = false

var last_tap: PointerEvent? = none

// The page calls this for every press. Only a finger that lands on a bare screen is primary.
pub fn note_landing(event: PointerEvent) {
  if not event.touch { return }
  @has_company = browser.event_of(event.handle)?.as<browser.PointerEvent>()?.is_primary == false
}

// Whether this lift ends a tap that began with `landing`, and that no click will follow.
pub fn finish(landing: PointerEvent?, lift: PointerEvent) -> Bool {
  start = landing else return false
  is_tap = lift.touch and @has_company and lift.id == start.id and distance(start, lift) < slide
  if is_tap { @last_tap = lift }
  is_tap
}

// Whether this is the second half of a double tap, whose first half `finish` found.
pub fn is_repeat(landing: PointerEvent) -> Bool {
  @last_tap is some(last)
    and landing.time_stamp - last.time_stamp < double_tap_time
    and distance(last, landing) < double_tap_reach
}

fn distance(from: PointerEvent, to: PointerEvent) -> F64 {
  (to.client_x - from.client_x).hypot(to.client_y - from.client_y)
}
