// The keys that drive, the shortcuts, and keys that are still held when the screen changes.
import test_tabs { becomes_true, open_tab, role, wait }
import ../rules/vector { Vector }
import ./support/steps { box_names, count_time, hold, position_of, started }

with test_tabs

test "the arrows and WASD both drive" {
  keys = each(("right", "down"), ("d", "s"))
  tab = started()
  hold(tab, keys.0, 500ms)
  hold(tab, "space", 1s)
  stop = position_of(tab, ".sweeper")
  expect stop.x > 160.0 and stop.y == 520.0
  hold(tab, keys.1, 600ms)
  expect position_of(tab, ".sweeper").y > 550.0
}

test "each key drives its own way, until it's let go" {
  (keys, way) = each(
    (["left", "a"], Vector { x: -1.0 }),
    (["right", "d"], Vector { x: 1.0 }),
    (["up", "w"], Vector { y: -1.0 }),
    (["down", "s"], Vector { y: 1.0 }),
  )

  key = keys[each(0, 1)]
  tab = started()
  start = position_of(tab, ".sweeper")
  tab.key_down(key)
  tab.key_repeat(key)
  expect becomes_true(1s, () => (position_of(tab, ".sweeper") - start).dot(way) > 5.0)
  tab.key_up(key)
  wait(2s)
  expect 20.0 < (position_of(tab, ".sweeper") - start).dot(way) < 74.0
}

test "Left and Right together don't drive, and nor does Right with Ctrl" {
  tab = started()
  tab.key_down(each("left", "ctrl"))
  hold(tab, "right", 1s)
  expect position_of(tab, ".sweeper") == Vector { x: 110.0, y: 520.0 }
}

test "two keys for the same way drive as one, which goes on when the other is let go" {
  (alone, doubled) = (started(), started(browser: "another"))
  for tab in [alone, doubled] { tab.key_down("right") }
  hold(doubled, "d", 500ms)
  wait(500ms)
  expect position_of(doubled, ".sweeper") == position_of(alone, ".sweeper")
  expect position_of(alone, ".sweeper").x > 250.0
}

test "the brake stops the sweeper short of a box that it would have rolled into" {
  is_braking = each(false, true)
  tab = started()
  hold(tab, "right", 800ms)
  if is_braking { tab.key_down("space") }
  wait(2s)
  expect box_names(tab).has("temp") == is_braking
}

test "a key that's held from before a run doesn't drive until it's pressed again" {
  set_time_limit(120s)
  is_first_run = each(true, false)
  tab = open_tab("/")
  tab.click("Sound")
  if not is_first_run { tab.click("Start sweeping") }
  tab.key_down("right")
  if not is_first_run { tab.click("Pause") }
  tab.click(if is_first_run { "Start sweeping" } else { "Start over" })

  // A click doesn't stop a held key from repeating, as another key does.
  tab.key_repeat("right")
  wait(500ms)
  expect position_of(tab, ".sweeper").x == 110.0
  tab.key_up("right")
  hold(tab, "right", 100ms)
  expect position_of(tab, ".sweeper").x > 110.0
}

test "a key drives after the count if it's still held, whenever it was pressed" {
  (pressed_at, released_at) = (each(0..3), each(0..4))
  if released_at < pressed_at { return }
  tab = started()

  // The three moments are before the pause, in it and in its count.
  for moment in 0..3 {
    if moment == pressed_at { tab.key_down("right") }
    if moment == released_at { tab.key_up("right") }
    if moment < 2 { tab.press("p") }
  }

  wait(1500ms)
  expect position_of(tab, ".sweeper").x == 110.0
  wait(40ms)
  expect (position_of(tab, ".sweeper").x > 110.0) == (released_at == 3)
}

test "leaving the tab pauses the run, and lets go of the keys" {
  tab = started()
  tab.key_down("up")
  tab.hide()
  tab.show()
  tab.click("Keep sweeping")
  wait(count_time + 2s)
  expect position_of(tab, ".sweeper").y == 520.0
}

test "while a tooltip shows, the first Escape only closes it" {
  set_time_limit(120s)
  tab = started()
  tab.hover("Pause")
  wait(1s)
  expect tab.is_visible(role(:tooltip))
  tab.press("escape")
  expect not tab.is_visible(role(:tooltip)) and not tab.is_visible("Paused")
  tab.press("escape")
  expect tab.is_visible("Paused")
}

test "P and M do nothing with Shift held" {
  tab = started()
  wait(4100ms)
  tab.press("shift+m")
  tab.press("shift+p")
  expect tab.is_enabled("Mark, 2 left") and not tab.is_visible("Paused")
  tab.press("p")
  tab.press("shift+p")
  expect tab.is_visible("Paused")
}

test "a browser's own shortcut doesn't begin a pause or end one" {
  chord = each("ctrl+p", "meta+p", "alt+p")
  tab = started()
  tab.press(chord)
  expect not tab.is_visible("Paused")
  tab.press("p")
  tab.press(chord)
  expect tab.is_visible("Paused")
}

test "no key that was already down ends a pause" {
  key = each("escape", "p", "space", "enter", "m", "right")
  tab = started()
  tab.key_down(key)
  if key is not "escape" | "p" { tab.click("Pause") }
  for _ in 0..3 {
    tab.key_repeat(key)
    expect tab.is_visible("Paused")
  }

  tab.key_up(key)
  expect tab.is_visible("Paused")
}

test "no key that was already down pauses a run again, or skips its report" {
  key = each("escape", "p", "enter")
  tab = started()

  // The focus comes back to this button when the dialog closes.
  tab.press_in("Pause", "enter")
  tab.key_down(key)
  tab.key_repeat(key)
  expect not tab.is_visible("Paused")

  tab.key_down("up")
  expect becomes_true(9s, () => tab.is_focused("Sweep again"))
  tab.key_repeat(key)
  tab.key_up(key)
  expect tab.is_visible("Segmentation fault")
}

test "a brake that's held through a crash doesn't skip the report" {
  tab = started()
  hold(tab, "up", 1500ms)
  tab.key_down("space")
  expect tab.is_visible("Segmentation fault") and not tab.is_focused("Sweep again")
  wait(1s)
  tab.key_repeat("space")
  tab.key_up("space")
  expect tab.is_visible("Segmentation fault")
  tab.press("space")
  expect not tab.is_visible("Segmentation fault")
}
