import test_tabs { becomes_true, css, open_tab, wait }
import ./tests/support/floors { tangle }
import ./tests/support/steps { hold, is_marking, position_of, started }

with test_tabs

test "a stall counts as a twentieth of a second, so it can't carry the sweeper into a box"
    with Setup = tangle {
  tab = started()
  hold(tab, "right", 500ms)
  before = position_of(tab, ".sweeper")

  // It's rolling at under 200 a second, toward a live box that's about 35 away.
  tab.set_frame_rate(1)
  expect becomes_true(2s, () => position_of(tab, ".sweeper").x > before.x + 5.0)
  stalled = position_of(tab, ".sweeper")
  wait(1s)
  expect 7.0 < position_of(tab, ".sweeper").x - stalled.x < 9.0
  expect not tab.is_visible("Segmentation fault")

  tab.set_frame_rate(60)
  wait(2s)
  expect tab.is_visible("Segmentation fault")
}

test "stalls don't use up a mark or a streak, or let the sweeper jump over a box" {
  tab = started()
  tab.set_frame_rate(1)

  // These sixty frames are three seconds of the game, which is less than the opening mark.
  hold(tab, "right", 60s)
  expect tab.texts(css(".listing code")) == ["free(temp)", "free(ping)", "free(pong)"]
  expect tab.texts(css(".score")) == ["1,000"] and is_marking(tab)
}

test "no string of presses breaks the page" {
  set_time_limit(120s)
  tab = open_tab("/")
  tab.set_frame_rate(10)
  tab.run_random_steps(60)
}
