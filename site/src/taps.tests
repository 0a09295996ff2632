import test_tabs { BrowserTab, becomes_true, css, wait }
import ./helpers { Climbing, count_time, opened_on_phone, position_of }
import ./rules/vector { Vector }
import ./setup { Setup }

with test_tabs

const picture = ".stage svg"

fn opened() -> BrowserTab {
  tab = opened_on_phone(390, 844)
  tab.set_frame_rate(20)
  tab
}

// The floor stands on end, so x and y change places.
fn steering_to(x: F64, y: F64) -> BrowserTab {
  tab = opened()
  tab.tap("Start sweeping")
  tab.finger_down(css(picture), y, x)
  tab
}

fn tap_with_another(tab: BrowserTab, button: Str) {
  tab.finger_down(button, 20.0, 20.0, finger: 2)
  tab.finger_up(finger: 2)
}

fn expect_second_run_at_rest(tab: BrowserTab) {
  wait(1s)
  expect tab.has_text(css(".level h2"), "Level 2") and tab.count(css(".target")) == 0
  expect position_of(tab, ".sweeper") == Vector { x: 110.0, y: 520.0 }
}

test "a second finger can end a pause, and the first then drives" {
  set_time_limit(120s)
  tab = steering_to(300.0, 520.0)
  tap_with_another(tab, "Pause")
  wait(1s)
  tap_with_another(tab, "Keep sweeping")
  stop = position_of(tab, ".sweeper")
  for count in ["3", "2", "1"] {
    expect tab.texts(css(".count")) == [count] and position_of(tab, ".sweeper") == stop
    wait(count_time / 3)
  }

  wait(2s)
  expect position_of(tab, ".sweeper").distance_to(Vector { x: 300.0, y: 520.0 }) < 15.0
}

test "a second finger can start over, and the first doesn't drive the new run"
    with Setup = Climbing {} {
  set_time_limit(120s)
  tab = steering_to(300.0, 520.0)
  tap_with_another(tab, "Pause")
  wait(1s)
  tap_with_another(tab, "Start over")
  expect_second_run_at_rest(tab)
}

test "a second finger can sweep again, and the first doesn't drive the new run"
    with Setup = Climbing {} {
  set_time_limit(120s)
  tab = steering_to(130.0, 260.0)
  expect becomes_true(5s, () => tab.texts(css(".cause code")) == ["user"])
  tap_with_another(tab, "Sweep again")
  expect_second_run_at_rest(tab)
}
