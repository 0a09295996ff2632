// Steering with a mouse.
import test_tabs { css, role, wait }
import ../rules/vector { Vector }
import ./support/steps { count_time, is_marking, point_at_floor, position_of, started }

with test_tabs

test "the sweeper follows the pointer only while it's pressed" {
  set_time_limit(120s)
  tab = started()
  tab.point_at(role(:img, "The memory floor"), 260.0, 580.0)
  wait(300ms)
  expect position_of(tab, ".sweeper") == Vector { x: 110.0, y: 520.0 }
  tab.pointer_down()
  wait(2500ms)
  expect position_of(tab, ".sweeper").distance_to(Vector { x: 260.0, y: 580.0 }) < 15.0
  expect tab.count(css(".target")) == 1
  tab.pointer_up()
  expect tab.count(css(".target")) == 0
}

test "a mouse that's held steers in place of the keys, which take over when it's let go" {
  set_time_limit(120s)
  tab = started()
  space = position_of(tab, ".space:nth-of-type({0x19 + 1})")
  expect space == Vector { x: 260.0, y: 520.0 }
  point_at_floor(tab, space.x, space.y)
  tab.pointer_down()
  tab.key_down("up")
  for _ in 0..25 {
    wait(100ms)
    expect (position_of(tab, ".sweeper").y - space.y).abs() < 0.5
  }

  expect position_of(tab, ".sweeper").distance_to(space) < 15.0
  tab.pointer_up()
  wait(600ms)
  expect position_of(tab, ".sweeper").y < space.y - 30.0
}

test "a pointer drives after the count if it's still held, whenever it was pressed" {
  set_time_limit(120s)
  (pressed_at, released_at) = each((2, 3), (2, 2), (0, 3), (0, 2), (0, 1))
  tab = started()
  for moment in 0..3 {
    if moment == pressed_at {
      point_at_floor(tab, 300.0, 520.0)
      tab.pointer_down()
    }

    if moment == released_at { tab.pointer_up() }
    if moment < 2 { tab.press("p") }
  }

  wait(1500ms)
  expect position_of(tab, ".sweeper").x == 110.0
  wait(40ms)
  expect (position_of(tab, ".sweeper").x > 110.0) == (released_at == 3)
}

test "a mouse that's first pressed during a pause doesn't drive afterwards" {
  set_time_limit(120s)
  tab = started()
  tab.press("p")
  tab.point_at(css(".pause"), 20.0, -50.0)
  tab.pointer_down()
  tab.press("p")
  point_at_floor(tab, 300.0, 520.0)
  wait(count_time + 200ms)
  expect is_marking(tab) and position_of(tab, ".sweeper").x == 110.0
}
