// Spending a mark, and how long it shows.
import test_tabs { becomes_true, css, wait }
import ./support/steps { Pausing, count_time, is_marking, lines_run, pause_by, started }

with test_tabs

test "a mark lights the live boxes and stops the program for three seconds" {
  tab = started()
  wait(5s)
  expect not is_marking(tab) and lines_run(tab) == 1
  tab.press("m")
  wait(2900ms)
  expect is_marking(tab) and lines_run(tab) == 1
  wait(1500ms)
  expect not is_marking(tab) and lines_run(tab) == 2
}

test "a mark holds the countdown in the red, which then goes on from where it was" {
  tab = started()
  tab.set_frame_rate(20)
  expect becomes_true(90s, () => tab.count(css(".alarm")) == 1)
  wait(6s)
  countdown = tab.texts(css(".alarm b"))
  tab.press("m")
  wait(2900ms)
  expect tab.count(css(".alarm")) == 0
  wait(1100ms)
  expect countdown == ["2.0 s"] and tab.texts(css(".alarm b")) == ["1.0 s"]
  wait(1100ms)
  expect tab.is_visible("Out of memory")
}

test "a mark isn't wasted by a second press, and they run out" {
  tab = started()
  tab.press("m")
  wait(5s)
  tab.click("Mark, 2 left")
  tab.press("m")
  wait(4s)
  expect (tab.count(css(".pip.full")), tab.count(css(".pip"))) == (1, 3)
  tab.click("Mark, 1 left")
  wait(4s)
  tab.press("m")
  expect tab.is_disabled("Mark, 0 left") and not is_marking(tab)
}

test "wherever a pause comes in a mark, the floor is lit for just the mark's own time" {
  (is_opening, before) = each((true, 0s), (false, 0s), (false, 1500ms), (false, 2800ms))
  length = if is_opening { 4s } else { 3s }
  tab = started()
  if not is_opening {
    wait(4100ms)
    tab.press("m")
  }

  wait(before)
  pause_by(tab, each(Pausing.all))
  expect tab.count(css(".unlit")) == tab.count(css(".box, .arrow"))
  wait(1m)
  expect not is_marking(tab)

  tab.click("Keep sweeping")
  wait(count_time + length - before - 100ms)
  expect is_marking(tab)
  wait(200ms)
  expect not is_marking(tab)
}
