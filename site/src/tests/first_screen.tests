// The first screen's words, and the demo that plays behind them.
import test_tabs { css, open_blank_tab, open_tab, wait }
import ./support/room { expect_to_fit, is_in_view }
import ./support/steps { is_marking, lines_run, opened_on_phone, position_of }

with test_tabs

test "the demo sweeps by itself, and leaves nothing behind for a real run" {
  tab = open_tab("/")
  wait(5s)
  expect tab.texts(css(".score")) != ["0"] and is_marking(tab)
  tab.click("Start sweeping")
  expect tab.texts(css(".score")) == ["0"] and tab.texts(css(".best")) == ["0"]
  wait(1s)
  expect position_of(tab, ".sweeper").x == 110.0 and lines_run(tab) == 0
}

test "the first screen says that the autopilot is driving just when it is" {
  set_time_limit(120s)
  is_reduced = each(false, true)
  tab = open_blank_tab()
  tab.set_reduced_motion(is_reduced)
  tab.visit("/")
  wait(1s)
  is_moving = position_of(tab, ".sweeper").x != 110.0
  expect is_moving != is_reduced
  expect tab.is_visible("Demo: the autopilot is driving") == is_moving
}

test "the first screen explains the dashed arrow, and Start sweeping stays in view" {
  set_time_limit(120s)
  (width, height) = each((320, 568), (568, 320), (1280, 800))
  tab = opened_on_phone(width: width, height: height)
  expect tab.texts(css(".dashed"))
    == ["Weak. A dashed arrow keeps nothing alive, so it's never part of a chain."]

  drawing = css(".dashed svg")
  for _ in 0..40 {
    expect_to_fit(tab, "aside button", width, height)
    if is_in_view(tab, tab.bounding_box(drawing)) { break }
    tab.scroll_by(css("aside"), 0.0, 20.0)
  }

  expect is_in_view(tab, tab.bounding_box(drawing)) and tab.bounding_box(drawing).width >= 32.0
}

test "an upright first screen says what a decoy is, and Start sweeping stays in view" {
  set_time_limit(120s)
  (width, height) = each((320, 568), (390, 844), (768, 1024))
  tab = opened_on_phone(width: width, height: height)
  words = css(".scoring")
  expect tab.has_text(words, "decoys: garbage that a root or a live box points at weakly.")

  for distance in [0.0, 150.0, 1000.0] {
    tab.scroll_by(css("aside"), 0.0, distance)
    expect_to_fit(tab, "aside button", width, height)
    expect tab.bounding_box(css("aside button")).y >= tab.bounding_box(css("aside")).y
  }

  expect tab.is_visible(words) and is_in_view(tab, tab.bounding_box(words))
}
