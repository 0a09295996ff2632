// How the page fits each window, and that the floor holds still in it.
import test_tabs { BrowserTab, css, open_blank_tab, wait }
import ../setup { Setup }
import ./support/floors { Climbing, long_chain }
import ./support/room { expect_to_fit }
import ./support/steps {
  box_names, count_time, hold, opened_on_phone, picture, started, started_on_phone, touch_floor,
}

with test_tabs

// How far the sweeper is drawn to the right of a box, and below it, in pixels.
fn offset_from(tab: BrowserTab, name: Str) -> (F64, F64) {
  truck = tab.bounding_box(css(".sweeper .cab"))
  box = tab.bounding_box(css(".box[data-name={name}] .lid"))
  (
    truck.x + truck.width / 2.0 - box.x - box.width / 2.0,
    truck.y + truck.height / 2.0 - box.y - box.height / 2.0,
  )
}

test "on a phone the floor stands on end, and the keys go by the screen" {
  set_time_limit(120s)
  tab = started_on_phone()
  expect not tab.overflows_horizontally(css("html"))
  (across, down) = offset_from(tab, "temp")
  expect across.abs() < 5.0 and down < -100.0
  hold(tab, "down", 1400ms)
  expect not box_names(tab).has("temp")
}

test "the floor turns when the phone does" {
  set_time_limit(120s)
  tab = started_on_phone()
  tab.resize(844, 390)
  (across, down) = offset_from(tab, "temp")
  expect across < -100.0 and down.abs() < 5.0
}

test "every screen fits a phone either way up, with buttons large enough for a finger" {
  set_time_limit(180s)
  (short, long) = each((320, 568), (360, 640), (390, 844), (440, 956))
  (width, height) = each((short, long), (long, short))
  parts = ".gauges dd, .toolbar button, {picture}, aside"

  tab = opened_on_phone(width: width, height: height)
  expect_to_fit(tab, "h1, aside", width, height)

  tab.tap("Start sweeping")
  expect_to_fit(tab, parts, width, height)
  expect tab.count(css(".notice")) == 1
  expect_to_fit(tab, ".notice, .root, .box", width, height)
  buttons = tab.bounding_boxes(css(".toolbar button"))
  expect buttons.size == 3 and buttons.all(box => min(box.width, box.height) >= 44.0)

  tab.tap("Pause")
  expect_to_fit(tab, "dialog", width, height)
  tab.tap("Keep sweeping")
  expect_to_fit(tab, ".notice, .root, .box", width, height)
  wait(count_time)

  // It takes the three boxes ahead, to widen the score, and then turns in to a live one.
  for (x, y) in [(1040.0, 520.0), (1040.0, 390.0)] {
    touch_floor(tab, x, y)
    wait(4s)
    tab.finger_up()
  }

  expect tab.is_visible("Segmentation fault") and tab.texts(css(".score")) == ["1,000"]
  expect_to_fit(tab, parts, width, height)
  expect not tab.overflows_horizontally(css(".gauges dd, .toolbar button"))
}

// The panel is at its top, and its button can be reached without scrolling.
fn expect_to_lead_with(tab: BrowserTab, first_words: Str) {
  panel = tab.bounding_box(css("aside"))
  words = tab.bounding_box(css(first_words))
  button = tab.bounding_box(css("aside button"))
  expect tab.is_focused(css("aside button"))
  expect panel.y <= words.y <= button.y and not words.overlaps(button)
  expect words.y + words.height <= panel.y + panel.height
  expect button.y + button.height <= panel.y + panel.height
}

test "on any short screen, the panel shows its first words and its button, and leaves the floor room"
    with Setup = long_chain {
  set_time_limit(180s)
  (width, height) = each((320, 568), (568, 320), (844, 390), (1024, 600))
  tab = opened_on_phone(width: width, height: height)
  expect_to_lead_with(tab, ".lead")

  // Reading to the end of one screen mustn't scroll the next.
  tab.scroll_by(css("aside"), 0.0, 1000.0)
  tab.tap("Start sweeping")
  hold(tab, if width < height { "down" } else { "right" }, 2s)
  expect tab.count(css(".chain li")) == 11
  expect_to_lead_with(tab, ".cause h2")
  expect tab.bounding_box(css(picture)).height > F64(height) / 3.0
}

test "a new level's glow reaches past its letters, and stays in the panel" {
  set_time_limit(120s)
  (width, height) = each((1280, 800), (320, 568), (568, 320))
  tab = started()
  tab.resize(width, height)
  (panel, glow) = (tab.bounding_box(css("aside")), tab.bounding_box(css(".level")))
  expect panel.x <= glow.x and panel.y <= glow.y and not tab.overflows_horizontally(css("aside"))
  for part in [".level h2", ".level p"] {
    words = tab.bounding_box(css(part))
    expect glow.x + 4.0 <= words.x and words.x + words.width + 4.0 <= glow.x + glow.width
  }
}

test "the header fits a small window on a desktop" {
  set_time_limit(120s)
  tab = started()
  tab.resize(680, 500)
  expect_to_fit(tab, ".gauges dd, .toolbar button", 680, 500)
}

test "the header fits a window of any width, with a long best score in it" {
  set_time_limit(180s)
  tab = open_blank_tab()
  if each(false, true) { tab.add_touch_screen() }
  tab.store(:local, "memory-sweeper.best", "1234500")
  tab.visit("/")
  tab.click("Start sweeping")
  tab.set_frame_rate(1)
  expect tab.texts(css(".best")) == ["1,234,500"]

  // These widths fall just past each whole rem, which is where a wider layout has least room.
  height = each(560, 1000)
  for width in 321..1200 by 16 {
    tab.resize(width, height)
    expect_to_fit(tab, ".gauges dd, .toolbar button, {picture}", width, height)
    expect not tab.overflows_horizontally(css(".gauges dd"))
  }
}

test "the floor holds still while the gauge goes from 11 used to 9" {
  set_time_limit(180s)
  (width, height) = each((960, 900), (964, 900), (1093, 530))
  tab = open_blank_tab()
  tab.resize(width, height)
  tab.store(:local, "memory-sweeper.best", "1000")
  tab.visit("/")
  tab.set_frame_rate(20)
  tab.click("Start sweeping")
  at_first = tab.bounding_box(css(picture))
  var sums = Set<Text>()
  tab.key_down("right")
  for _ in 0..120 {
    sums.add(tab.texts(css(".sum"))[0])
    wait(50ms)
    expect tab.bounding_box(css(picture)) == at_first
  }

  expect sums.has("11 used + 21 free = 32") and sums.has("9 used + 23 free = 32")
}

// On a screen this narrow, some hints take a line more than others, as they may in a wider font.
test "an upright floor is in the same place on every level, and all of each hint shows"
    with Setup = Climbing {} {
  set_time_limit(180s)
  (width, height) = each((280, 650), (320, 568), (768, 1024))
  tab = started_on_phone(width: width, height: height)
  at_first = tab.bounding_box(css(picture))
  for level in 1..=6 {
    expect tab.has_text(css(".level h2"), "Level {level}")
    expect tab.bounding_box(css(picture)) == at_first
    expect_to_fit(tab, "{picture}, .level h2, .level p, .quota", width, height)
    tab.press("p")
    tab.click("Start over")
  }
}
