// Which finger steers, and how a tap counts while another finger is down.
import random
import test_tabs { BrowserTab, becomes_true, css, wait }
import ../rules/vector { Vector }
import ../setup { Setup }
import ./support/floors { Climbing }
import ./support/steps {
  box_names, count_time, hold, opened_on_phone, picture, point_at_floor, position_of,
  slide_on_floor, started_on_phone, touch_floor,
}

with test_tabs

fn steering_to(x: F64, y: F64) -> BrowserTab {
  tab = started_on_phone()
  touch_floor(tab, x, y)
  tab
}

fn tap_with_another(tab: BrowserTab, button: Str) {
  tab.finger_down(button, 20.0, 20.0, finger: 2)
  tab.finger_up(finger: 2)
}

test "the sweeper follows the newest finger, until that one is lifted or canceled" {
  set_time_limit(120s)
  tab = started_on_phone()
  touch_floor(tab, 60.0, 600.0)
  touch_floor(tab, 390.0, 520.0, finger: 2)
  tab.finger_up()
  wait(2s)
  expect not box_names(tab).has("temp") and tab.count(css(".target")) == 1
  tab.cancel_touch()
  expect tab.count(css(".target")) == 0
}

test "a finger that's held takes the wheel back from one that brushes the floor" {
  set_time_limit(120s)
  tab = started_on_phone()
  touch_floor(tab, 520.0, 520.0)
  wait(100ms)
  touch_floor(tab, 900.0, 60.0, finger: 2)
  tab.finger_up(finger: 2)
  wait(2s)
  expect not box_names(tab).has("temp") and tab.texts(css(".score")) == ["100"]
}

test "however fingers land, slide and lift, the newest that's still on the floor steers" {
  set_time_limit(180s)
  var rng = random.new(1), held = List<(Int, Vector)>()
  tab = started_on_phone()
  for _ in 0..40 {
    finger = 1 + rng.below(4)
    place = Vector { x: F64(rng.below(1100) + 30), y: F64(rng.below(600) + 30) }
    match held.find_where(((number, _)) => number == finger) {
      none => {
        touch_floor(tab, place.x, place.y, finger: finger)
        held.push((finger, place))
      }
      some(at) if rng.chance(0.3) => {
        slide_on_floor(tab, place.x, place.y, finger: finger)
        held[at] = (finger, place)
      }
      some(at) => {
        tab.finger_up(finger: finger)
        _ = held.remove(at)
      }
    }

    expect tab.count(css(".target")) == min(held.size, 1)
    if held.last() is some((_, newest)) {
      expect position_of(tab, ".target").distance_to(newest) < 3.0
    }
  }
}

test "a finger that's held from before the run, or first pressed in a pause, never takes over" {
  set_time_limit(120s)
  tab = started_on_phone()
  if each(true, false) {
    touch_floor(tab, 300.0, 520.0)
    tab.press("p")
    tab.click("Start over")
    slide_on_floor(tab, 390.0, 520.0)
  } else {
    tab.press("p")
    tab.finger_down(css(".pause"), 20.0, -50.0)
    tab.press("p")
    wait(count_time)
  }

  touch_floor(tab, 900.0, 60.0, finger: 2)
  expect tab.count(css(".target")) == 1
  tab.finger_up(finger: 2)
  wait(1s)
  expect tab.count(css(".target")) == 0 and position_of(tab, ".sweeper").x == 110.0
}

test "a second finger can spend a mark while the first one steers" {
  set_time_limit(120s)
  tab = started_on_phone()
  wait(4100ms)
  touch_floor(tab, 60.0, 600.0)
  tap_with_another(tab, "Mark, 2 left")
  expect tab.count(css(".pip.full")) == 1 and tab.count(css(".target")) == 1
}

test "in a count, a finger takes the wheel, and a second one can pause but can't spend a mark" {
  set_time_limit(120s)
  tab = started_on_phone()
  wait(4100ms)
  tab.tap("Pause")
  tab.tap("Keep sweeping")
  touch_floor(tab, 60.0, 600.0)

  // Mark is disabled, so it's touched by its place at the start of the toolbar.
  for button in [css(".toolbar"), "Pause"] {
    expect tab.count(css(".target")) == 1
    tap_with_another(tab, button)
  }

  expect tab.is_visible("Paused") and tab.count(css(".pip.full")) == 2

  // A finger that's lifted during the pause no longer steers after it. The wait keeps the two taps
  // on Keep sweeping from being a double tap, which counts once.
  tab.finger_up()
  wait(1s)
  tab.tap("Keep sweeping")
  expect tab.texts(css(".count")) == ["3"] and tab.count(css(".target")) == 0
}

fn expect_second_run_at_rest(tab: BrowserTab) {
  wait(1s)
  expect tab.has_text(css(".level h2"), "Level 2") and tab.count(css(".target")) == 0
  expect position_of(tab, ".sweeper") == Vector { x: 110.0, y: 520.0 }
}

test "a second finger can end a pause, and the first then drives" {
  set_time_limit(120s)
  tab = steering_to(300.0, 520.0)
  tap_with_another(tab, "Pause")
  wait(1s)
  tap_with_another(tab, "Keep sweeping")
  stop = position_of(tab, ".sweeper")
  for count in ["3", "2", "1"] {
    expect tab.texts(css(".count")) == [count] and position_of(tab, ".sweeper") == stop
    wait(count_time / 3)
  }

  wait(3s)
  expect position_of(tab, ".sweeper").distance_to(Vector { x: 300.0, y: 520.0 }) < 15.0
}

test "a second finger can start over, and the first doesn't drive the new run"
    with Setup = Climbing {} {
  set_time_limit(120s)
  tab = steering_to(300.0, 520.0)
  tap_with_another(tab, "Pause")
  wait(1s)
  tap_with_another(tab, "Start over")
  expect_second_run_at_rest(tab)
}

test "a second finger can sweep again, and the first doesn't drive the new run"
    with Setup = Climbing {} {
  set_time_limit(120s)
  tab = steering_to(130.0, 260.0)
  expect becomes_true(5s, () => tab.texts(css(".cause code")) == ["user"])
  tap_with_another(tab, "Sweep again")
  expect_second_run_at_rest(tab)
}

// What each of the toolbar's buttons changes, in their order.
fn effects_of_buttons(tab: BrowserTab) -> List<Bool> {
  [
    tab.count(css(".pip.full")) == 1,
    tab.is_visible("Paused"),
    tab.count(css(".toolbar [aria-pressed=false]")) == 1,
  ]
}

test "a tap on any button counts once, whatever is steering" {
  set_time_limit(180s)
  button = each(0..3)
  tab = started_on_phone()
  expect tab.count(css(".toolbar button")) == effects_of_buttons(tab).size
  wait(4100ms)
  match each("nothing", "a finger", "a mouse") {
    "a finger" => touch_floor(tab, 60.0, 600.0)
    "a mouse" => {
      point_at_floor(tab, 60.0, 600.0)
      tab.pointer_down()
    }
    else => {}
  }

  tap_with_another(tab, css(".toolbar button:nth-child({button + 1})"))
  expect effects_of_buttons(tab) == List.filled_by(3, i => i == button)
}

// What another finger does during a tap.
type Company = none_at_all | stays_down | has_slid | lands_later | lifts_sooner

data Hand { company: Company, rests_on: Text }

fn Hand.tap(self, tab: BrowserTab, target: Str, y: F64 = 20.0) {
  // The wait keeps this tap and the last from being a double tap.
  wait(600ms)
  is_paused = tab.is_visible("Paused")
  rest = css(if is_paused { ".pause h2" } else { @rests_on })
  if @company is :stays_down | :has_slid | :lifts_sooner { tab.finger_down(rest, 5.0, 5.0) }
  if @company == :has_slid { tab.finger_move(rest, 65.0, 5.0) }
  tab.finger_down(target, 20.0, y, finger: 2)
  if @company == :lands_later { tab.finger_down(rest, 5.0, 5.0) }
  if @company == :lifts_sooner { tab.finger_up() }
  tab.finger_up(finger: 2)
  if @company is :stays_down | :has_slid | :lands_later { tab.finger_up() }
}

// The counts of buttons are here so that a new one has to join the tour.
test "every tap on every screen counts once, whatever another finger does"
    with Setup = Climbing {} {
  set_time_limit(180s)
  hand = each(
    Hand { company: :none_at_all, rests_on: "aside" },
    Hand { company: :stays_down, rests_on: "aside" },
    Hand { company: :stays_down, rests_on: picture },
    Hand { company: :has_slid, rests_on: "aside" },
    Hand { company: :lands_later, rests_on: picture },
    Hand { company: :lifts_sooner, rests_on: picture },
  )

  tab = opened_on_phone()
  expect tab.texts(css("button")).size == 1
  hand.tap(tab, "Start sweeping")
  expect tab.has_text(css(".level h2"), "Level 1") and tab.texts(css("button")).size == 3
  hand.tap(tab, "Sound")
  expect tab.attribute("Sound", "aria-pressed") == "false"
  wait(3s)
  hand.tap(tab, "Mark, 2 left")
  expect tab.count(css(".pip.full")) == 1

  // The second of these is a tap outside the dialog.
  for (way_out, y) in [("Keep sweeping", 20.0), (css(".pause"), -50.0), ("Start over", 20.0)] {
    hand.tap(tab, "Pause")
    expect tab.is_visible("Paused") and tab.count(css("button")) == 5
    hand.tap(tab, way_out, y: y)
    expect not tab.is_visible("Paused")
    expect tab.is_visible("Get ready: 3") == (way_out != "Start over")
  }

  expect tab.has_text(css(".level h2"), "Level 2")
  hold(tab, "left", 2s)
  expect tab.is_visible("Segmentation fault") and tab.count(css("button")) == 4
  hand.tap(tab, "Sweep again")
  expect tab.has_text(css(".level h2"), "Level 3")
}

test "a finger presses nothing if it slides off a button, slides onto one or is canceled" {
  set_time_limit(120s)
  tab = steering_to(300.0, 520.0)
  tab.finger_down("Pause", 20.0, 20.0, finger: 2)
  match each("off", "onto", "canceled") {
    "off" => {
      slide_on_floor(tab, 300.0, 300.0, finger: 2)
      tab.finger_up(finger: 2)
    }
    "onto" => {
      tab.finger_move("Pause", 20.0, 20.0)
      tab.finger_up()
    }
    else => tab.cancel_touch()
  }

  expect not tab.is_visible("Paused")
}

test "a double tap on Pause leaves the run paused, whether or not another finger is down" {
  set_time_limit(120s)
  tab = steering_to(300.0, 520.0)
  if each(false, true) { tab.finger_up() }
  wait(1s)
  button = tab.bounding_box("Pause")
  tap_with_another(tab, "Pause")
  wait(100ms)
  dialog = tab.bounding_box(css(".pause"))
  tab.finger_down(css(".pause"), button.x + 20.0 - dialog.x, button.y + 20.0 - dialog.y, finger: 2)
  tab.finger_up(finger: 2)
  expect tab.is_visible("Paused")
}

test "a tap on the pause's own words doesn't end it" {
  set_time_limit(120s)
  tab = steering_to(300.0, 520.0)
  tap_with_another(tab, "Pause")
  wait(1s)
  for part in [".pause", ".pause h2"] {
    tab.finger_down(css(part), 8.0, 8.0, finger: 2)
    tab.finger_up(finger: 2)
    expect tab.is_visible("Paused")
  }
}
