import test_tabs { BrowserTab, css, open_blank_tab, wait }
import ./helpers { box_names, hold }

with test_tabs

const picture = ".stage svg"

fn started_on_phone() -> BrowserTab {
  tab = open_blank_tab()
  tab.resize(390, 800)
  tab.visit("/")
  tab.click("Start sweeping")
  tab
}

// How far the sweeper is drawn to the right of a box, and below it, in pixels.
fn offset_from(tab: BrowserTab, name: Str) -> (F64, F64) {
  truck = tab.bounding_box(css(".sweeper .cab"))
  box = tab.bounding_box(css(".box[data-name={name}] .lid"))
  (
    truck.x + truck.width / 2.0 - box.x - box.width / 2.0,
    truck.y + truck.height / 2.0 - box.y - box.height / 2.0,
  )
}

test "on a phone the floor stands on end, and the keys go by the screen" {
  set_time_limit(120s)
  tab = started_on_phone()
  expect not tab.overflows_horizontally(css("html"))
  (across, down) = offset_from(tab, "temp")
  expect across.abs() < 5.0 and down < -100.0
  hold(tab, "down", 1400ms)
  expect not box_names(tab).has("temp")
}

test "the sweeper follows the newest finger, until that one is lifted or canceled" {
  set_time_limit(120s)
  tab = started_on_phone()
  tab.finger_down(css(picture), 600.0, 60.0)
  tab.finger_down(css(picture), 520.0, 390.0, finger: 2)
  tab.finger_up()
  wait(2s)
  expect not box_names(tab).has("temp") and tab.count(css(".target")) == 1
  tab.cancel_touch()
  expect tab.count(css(".target")) == 0
}

test "the floor turns when the phone does" {
  set_time_limit(120s)
  tab = started_on_phone()
  tab.resize(800, 390)
  (across, down) = offset_from(tab, "temp")
  expect across < -100.0 and down.abs() < 5.0
}
