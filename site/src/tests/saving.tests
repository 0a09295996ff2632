// The best score and the Sound setting, which the browser keeps.
import test_tabs { BoundingBox, becomes_true, css, open_blank_tab, open_tab, wait }
import ./support/room { expect_to_fit, is_in_view }
import ./support/steps { crash_into_tea, hold, lines_run, opened_on_phone, picture, started }

with test_tabs

test "the best score is kept, and only a higher one replaces it" {
  set_time_limit(120s)
  tab = started()
  crash_into_tea(tab)
  expect tab.is_visible("New best!") and tab.texts(css(".best")) == ["100"]
  expect tab.is_visible("Best score 100")
  tab.click("Sweep again")
  crash_into_tea(tab)
  expect tab.is_visible("Segmentation fault") and not tab.is_visible("New best!")
  tab.reload()
  expect tab.texts(css(".best")) == ["100"]
}

test "a paused run can be started over, and keeps the score that it had as a best" {
  tab = started()
  hold(tab, "right", 1400ms)
  tab.click("Pause")
  tab.click("Start over")
  expect tab.texts(css(".score")) == ["0"] and tab.texts(css(".best")) == ["100"]
  expect lines_run(tab) == 0
  hold(tab, "right", 1400ms)
  expect tab.texts(css(".score")) == ["100"]
}

test "a best score is kept when the page is left in the middle of its run" {
  is_paused = each(false, true)
  tab = started()
  hold(tab, "right", 3s)
  if is_paused { tab.press("p") }
  tab.reload()
  expect tab.texts(css(".best")) == ["1,000"]
}

test "a saved best that's damaged counts as none, and the next best is saved over it" {
  tab = open_blank_tab()
  tab.store(:local, "memory-sweeper.best", "abc")
  tab.visit("/")
  expect tab.texts(css(".best")) == ["0"] and not tab.screen().contains("Best score")
  tab.click("Sound")
  tab.click("Start sweeping")
  hold(tab, "right", 3s)
  tab.reload()
  expect tab.texts(css(".best")) == ["1,000"] and tab.is_visible("Best score 1,000")
}

test "two tabs that play at once keep the higher score, whichever ends last" {
  (higher, lower) = (started(), open_tab("/"))
  lower.click("Start sweeping")
  higher.key_down("right")
  hold(lower, "right", 1s)
  wait(2s)
  expect higher.texts(css(".score")) == ["1,000"] and lower.texts(css(".score")) == ["100"]

  for tab in each([higher, lower], [lower, higher]) {
    tab.click("Pause")
    tab.click("Start over")
  }

  expect higher.texts(css(".best")) == ["1,000"] and lower.texts(css(".best")) == ["1,000"]
}

test "a best that another tab has since beaten isn't called new" {
  (lower, higher) = (started(), open_tab("/"))
  hold(lower, "right", 1s)
  expect becomes_true(1s, () => lower.texts(css(".best")) == ["100"])
  higher.click("Start sweeping")
  hold(higher, "right", 3s)
  for tab in [lower, higher] { tab.set_frame_rate(20) }
  wait(100s)
  expect higher.is_visible("New best!")
  expect lower.texts(css(".total b")) == ["100"] and not lower.is_visible("New best!")
}

test "every window shows the best score on the first screen and with the results, if there is one" {
  set_time_limit(180s)
  (width, height) = each((390, 700), (320, 568), (568, 320), (1280, 800))
  has_best = each(false, true)
  expected: List<Text> = if has_best { ["Best score 800"] } else { [] }
  tab = opened_on_phone(width: width, height: height)
  if has_best { tab.store(:local, "memory-sweeper.best", "800") }
  tab.reload()
  expect tab.texts(css(".best-score")) == expected
  if has_best { expect is_in_view(tab, tab.bounding_box(css(".best-score"))) }

  tab.tap("Start sweeping")
  hold(tab, if width < height { "left" } else { "up" }, 2s)
  expect tab.texts(css(".cause code")) == ["user"] and tab.texts(css(".total")) == ["0 points"]
  expect tab.texts(css(".best-score")) == expected
}

test "a best that can't be saved is owned up to after the run, and not over the floor" {
  is_full = each(false, true)
  tab = started()
  tab.set_storage_full(is_full)
  hold(tab, "right", 1s)
  wait(1s)
  expect tab.texts(css(".best")) == ["100"] and not tab.screen().contains("save")
  tab.set_frame_rate(20)
  wait(100s)
  expect tab.is_visible("New best!") and tab.is_visible("This browser wouldn't save it.") == is_full
}

test "sound can be turned off, and stays off" {
  tab = open_tab("/")
  expect tab.attribute("Sound", "aria-pressed") == "true"
  tab.click("Sound")
  tab.reload()
  expect tab.attribute("Sound", "aria-pressed") == "false"
}

test "a Sound that can't be saved neither moves the floor nor covers the warning" {
  set_time_limit(180s)
  tab = open_blank_tab()
  tab.resize(1280, 800)
  tab.set_storage_full(true)
  tab.visit("/")
  tab.set_frame_rate(20)
  tab.click("Start sweeping")
  at_first = tab.bounding_box(css(picture))
  tab.click("Sound")
  expect tab.attribute("Sound", "aria-pressed") == "false"
  for _ in 0..90 {
    expect tab.bounding_box(css(picture)) == at_first and not tab.screen().contains("save")
    if tab.count(css(".alarm")) == 1 { break }
    wait(1s)
  }

  expect tab.is_visible("28 used + 4 free = 32") and tab.is_visible("Running out of memory!")
  expect tab.bounding_box(css("body"))
    == BoundingBox { x: 0.0, y: 0.0, width: 1280.0, height: 800.0 }
  expect_to_fit(tab, ".alarm, .root, .box", 1280, 800)
}
