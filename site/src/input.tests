import test_tabs { becomes_true, css, open_tab, role, wait }
import ./tests/support/steps { box_names, hold, position_of, started }

with test_tabs

test "the arrows and WASD both drive" {
  keys = each(("right", "down"), ("d", "s"))
  tab = started()
  hold(tab, keys.0, 500ms)
  hold(tab, "space", 1s)
  stop = position_of(tab, ".sweeper")
  expect stop.x > 160.0 and stop.y == 520.0
  hold(tab, keys.1, 600ms)
  expect position_of(tab, ".sweeper").y > 550.0
}

test "each key drives its own way, until it's let go" {
  (keys, way) = each(
    (["left", "a"], Vector { x: -1.0 }),
    (["right", "d"], Vector { x: 1.0 }),
    (["up", "w"], Vector { y: -1.0 }),
    (["down", "s"], Vector { y: 1.0 }),
  )

  key = keys[each(0, 1)]
  tab = started()
  start = position_of(tab, ".sweeper")
  tab.key_down(key)
  tab.key_repeat(key)
  expect becomes_true(1s, () => (position_of(tab, ".sweeper") - start).dot(way) > 5.0)
  tab.key_up(key)
  wait(2s)
  expect 20.0 < (position_of(tab, ".sweeper") - start).dot(way) < 74.0
}

test "the brake stops the sweeper short of a box that it would have rolled into" {
  is_braking = each(false, true)
  tab = started()
  hold(tab, "right", 800ms)
  if is_braking { tab.key_down("space") }
  wait(2s)
  expect box_names(tab).has("temp") == is_braking
}

test "driving through garbage sweeps it up" {
  tab = started()
  expect box_names(tab).has("temp")
  hold(tab, "right", 1400ms)
  expect not box_names(tab).has("temp") and box_names(tab).has("tea")
}

test "the sweeper follows the pointer only while it's pressed" {
  set_time_limit(120s)
  tab = started()
  tab.point_at(role(:img, "The memory floor"), 260.0, 580.0)
  wait(300ms)
  expect position_of(tab, ".sweeper") == Vector { x: 110.0, y: 520.0 }
  tab.pointer_down()
  wait(2500ms)
  expect position_of(tab, ".sweeper").distance_to(Vector { x: 260.0, y: 580.0 }) < 15.0
  expect tab.count(css(".target")) == 1
  tab.pointer_up()
  expect tab.count(css(".target")) == 0
}

test "a key that's held from before a run doesn't drive until it's pressed again" {
  set_time_limit(120s)
  is_first_run = each(true, false)
  tab = open_tab("/")
  tab.click("Sound")
  if not is_first_run { tab.click("Start sweeping") }
  tab.key_down("right")
  if not is_first_run { tab.click("Pause") }
  tab.click(if is_first_run { "Start sweeping" } else { "Start over" })

  // A click doesn't stop a held key from repeating, as another key does.
  tab.key_repeat("right")
  wait(500ms)
  expect position_of(tab, ".sweeper").x == 110.0
  tab.key_up("right")
  hold(tab, "right", 100ms)
  expect position_of(tab, ".sweeper").x > 110.0
}
