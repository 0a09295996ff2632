// A browser makes no click of a tap if another finger is down at any time during it. This finds
// those taps, so that they can count all the same. It goes by touch events, since a finger that has
// begun a scroll stops the pointer events of all the others.
import browser
import ./rules/vector { Vector }

// A finger that lifts this many pixels from where it landed has slid, and not tapped.
const slide = 15.0

// The halves of a double tap are this close, in pixels and in time.
const double_tap_reach = 40.0
const double_tap_time = 500ms

// `is_repeat` is true for the second half of a double tap.
pub data Tap { place: Vector, time: MonotonicTime, is_repeat: Bool }

// Where each finger has landed since the screen was last bare, and whether there were ever two.
var landings = Map<Int, Vector>()
var has_company = false

var last_tap: Tap? = none

// The page calls this for every touchstart.
pub fn note_landing(event: BasicEvent) {
  touch = touch_of(event) else return
  @has_company = touch.touches.size > 1
  if not @has_company { @landings = Map() }
  for finger in touch.changed_touches { @landings[finger.identifier] = place_of(finger) }
}

// The tap that this touchend finishes, if it's one that no click will follow.
pub fn finish(event: BasicEvent) -> Tap? {
  if not @has_company { return none }
  touch = try touch_of(event)
  finger = try touch.changed_touches.first_where(finger => touch.target == finger.target)
  (place, time) = (place_of(finger), Clock.monotonic())
  if place.distance_to(try @landings.get(finger.identifier)) >= slide { return none }

  is_repeat = @last_tap is some(last)
    and time - last.time < double_tap_time
    and place.distance_to(last.place) < double_tap_reach
  @last_tap = Tap { place, time, is_repeat }
  @last_tap
}

fn touch_of(event: BasicEvent) -> TouchEvent? { browser.event_of(event.handle)?.as<TouchEvent>() }

fn place_of(finger: Touch) -> Vector { Vector { x: finger.client_x, y: finger.client_y } }
