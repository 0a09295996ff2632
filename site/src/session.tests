import test_tabs { becomes_true, css, open_blank_tab, open_tab, wait }
import ./tests/support/floors { tangle }
import ./tests/support/steps { hold, is_marking, lines_run, position_of, started }

with test_tabs

test "a stall counts as a twentieth of a second, so it can't carry the sweeper into a box"
    with Setup = tangle {
  tab = started()
  hold(tab, "right", 500ms)
  before = position_of(tab, ".sweeper")

  // It's rolling at under 200 a second, toward a live box that's about 35 away.
  tab.set_frame_rate(1)
  expect becomes_true(2s, () => position_of(tab, ".sweeper").x > before.x + 5.0)
  stalled = position_of(tab, ".sweeper")
  wait(1s)
  expect 7.0 < position_of(tab, ".sweeper").x - stalled.x < 9.0
  expect not tab.is_visible("Segmentation fault")

  tab.set_frame_rate(60)
  wait(2s)
  expect tab.is_visible("Segmentation fault")
}

test "stalls don't use up a mark or a streak, or let the sweeper jump over a box" {
  tab = started()
  tab.set_frame_rate(1)

  // These sixty frames are three seconds of the game, which is less than the opening mark.
  hold(tab, "right", 60s)
  expect tab.texts(css(".listing code")) == ["free(temp)", "free(ping)", "free(pong)"]
  expect tab.texts(css(".score")) == ["1,000"] and is_marking(tab)
}

test "a paused run can be started over, and keeps the score that it had as a best" {
  tab = started()
  hold(tab, "right", 1400ms)
  tab.click("Pause")
  tab.click("Start over")
  expect tab.texts(css(".score")) == ["0"] and tab.texts(css(".best")) == ["100"]
  expect lines_run(tab) == 0
  hold(tab, "right", 1400ms)
  expect tab.texts(css(".score")) == ["100"]
}

test "a best score is kept when the page is left in the middle of its run" {
  is_paused = each(false, true)
  tab = started()
  hold(tab, "right", 3s)
  if is_paused { tab.press("p") }
  tab.reload()
  expect tab.texts(css(".best")) == ["1,000"]
}

test "two tabs that play at once keep the higher score, whichever ends last" {
  (strong, weak) = (started(), open_tab("/"))
  weak.click("Start sweeping")
  strong.key_down("right")
  hold(weak, "right", 1s)
  wait(2s)
  expect strong.texts(css(".score")) == ["1,000"] and weak.texts(css(".score")) == ["100"]

  for tab in each([strong, weak], [weak, strong]) {
    tab.click("Pause")
    tab.click("Start over")
  }

  expect strong.texts(css(".best")) == ["1,000"] and weak.texts(css(".best")) == ["1,000"]
}

test "a best that another tab has since beaten isn't called new" {
  (weak, strong) = (started(), open_tab("/"))
  hold(weak, "right", 1s)
  expect becomes_true(1s, () => weak.texts(css(".best")) == ["100"])
  strong.click("Start sweeping")
  hold(strong, "right", 3s)
  for tab in [weak, strong] { tab.set_frame_rate(20) }
  wait(100s)
  expect strong.is_visible("New best!")
  expect weak.texts(css(".total b")) == ["100"] and not weak.is_visible("New best!")
}

test "a best that can't be saved is owned up to after the run, and not over the floor" {
  is_full = each(false, true)
  tab = started()
  tab.set_storage_full(is_full)
  hold(tab, "right", 1s)
  wait(1s)
  expect tab.texts(css(".best")) == ["100"] and not tab.screen().contains("save")
  tab.set_frame_rate(20)
  wait(100s)
  expect tab.is_visible("New best!") and tab.is_visible("This browser wouldn't save it.") == is_full
}

test "no string of presses breaks the page" {
  set_time_limit(120s)
  tab = open_tab("/")
  tab.set_frame_rate(10)
  tab.run_random_steps(60)
}

test "the demo sweeps by itself, and leaves nothing behind for a real run" {
  tab = open_tab("/")
  wait(5s)
  expect tab.texts(css(".score")) != ["0"] and is_marking(tab)
  tab.click("Start sweeping")
  expect tab.texts(css(".score")) == ["0"] and tab.texts(css(".best")) == ["0"]
  wait(1s)
  expect position_of(tab, ".sweeper").x == 110.0 and lines_run(tab) == 0
}

test "the first screen says that the autopilot is driving just when it is" {
  set_time_limit(120s)
  is_reduced = each(false, true)
  tab = open_blank_tab()
  tab.set_reduced_motion(is_reduced)
  tab.visit("/")
  wait(1s)
  is_moving = position_of(tab, ".sweeper").x != 110.0
  expect is_moving != is_reduced
  expect tab.is_visible("Demo: the autopilot is driving") == is_moving
}
