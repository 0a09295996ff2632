// A run as a whole: how it opens, its levels, and its clock.
import test_tabs { BrowserTab, becomes_true, css, open_tab, wait }
import ../rules/vector { Vector }
import ../setup { Setup }
import ./support/drawn { drawn_arrows, holders, reached_by }
import ./support/floors { garbage_row, tangle, weak_root }
import ./support/steps { box_names, hold, is_marking, point_at_floor, position_of, started }

with test_tabs

test "a run opens with three roots and eleven boxes, and a mark that soon fades" {
  tab = started()
  expect tab.texts(css(".root .name")) == ["stack", "globals", "threads"]
  expect box_names(tab).join(" ") == "cart page user tea font log echo job temp ping pong"
  expect tab.texts(css(".box.garbage .name")) == ["echo", "temp", "ping", "pong"]
  expect (tab.count(css(".arrow.live")), tab.count(css(".arrow.garbage"))) == (7, 4)
  expect tab.is_visible("11 used + 21 free = 32") and tab.count(css(".cells .used")) == 11
  wait(4100ms)
  expect tab.count(css(".box.unlit")) == tab.count(css(".box"))
  expect tab.count(css(".arrow.unlit")) == tab.count(css(".arrow"))
}

test "level 5 says what a dashed arrow means" with Setup = weak_root {
  tab = started()
  expect tab.texts(css(".level h2, .level p"))
    == ["Level 5 ./thumbnails", "A dashed arrow is weak. It keeps nothing alive."]
  expect tab.is_visible("16 to go")
}

test "a new level is announced for three seconds, unless a mark takes the notice's place"
    with Setup = garbage_row {
  set_time_limit(120s)
  tab = started()
  wait(4100ms)
  tab.key_down("right")
  for _ in 0..400 {
    if tab.count(css(".listing .free")) == 8 { break }
    wait(20ms)
  }

  lines = tab.texts(css(".listing code"))
  expect lines[lines.size - 2..] == ["free(old)", "// ./file_tree"]

  wait(2900ms)
  expect tab.texts(css(".notice")) == ["Level 2 ./file_tree"]
  if each(false, true) {
    tab.press("m")
    expect tab.texts(css(".notice")) == ["Green is live. Sweep the gray!"]
  } else {
    wait(200ms)
    expect tab.count(css(".notice")) == 0
  }
}

fn steer_to(tab: BrowserTab, x: F64, y: F64) {
  point_at_floor(tab, x, y)
  expect becomes_true(6s, () => position_of(tab, ".sweeper").distance_to(Vector { x, y }) < 25.0)
}

// Dips in to a box in the top or the bottom row, from the lane that runs around the floor.
fn fetch(tab: BrowserTab, box: Vector) {
  here = position_of(tab, ".sweeper")
  (lane, edge) = if box.y < 325.0 { (45.0, 105.0) } else { (605.0, 545.0) }
  if (here.y - lane).abs() > 200.0 {
    side = if here.x + box.x < 1170.0 { 45.0 } else { 1125.0 }
    steer_to(tab, side, here.y)
    steer_to(tab, side, lane)
  }

  for y in [lane, edge, lane] { steer_to(tab, box.x, y) }
}

test "a player who only reads the drawn arrows can reach the second level" {
  set_time_limit(180s)
  tab = started()
  tab.set_frame_rate(20)
  point_at_floor(tab, 110.0, 605.0)
  tab.pointer_down()
  wait(1s)
  for _ in 0..30 {
    needed = reached_by(drawn_arrows(tab))
    here = position_of(tab, ".sweeper")
    garbage =
      holders(tab).filter(((name, at)) => not needed.has(name) and (at.y == 130.0 or at.y == 520.0))
    if garbage.min_by(((_, at)) => at.distance_to(here)) is some((_, at)) {
      fetch(tab, at)
    } else {
      wait(3s)
    }

    if tab.is_visible("10 to go") { break }
  }

  expect tab.texts(css(".level h2, .promotion")) == ["Level 2 ./file_tree", "Level 2 ./file_tree"]
  expect tab.is_visible("Mark, 3 left")
}

test "a stall counts as a twentieth of a second, so it can't carry the sweeper into a box"
    with Setup = tangle {
  tab = started()
  hold(tab, "right", 500ms)
  before = position_of(tab, ".sweeper")

  // It's rolling at under 200 a second, toward a live box that's about 35 away.
  tab.set_frame_rate(1)
  expect becomes_true(2s, () => position_of(tab, ".sweeper").x > before.x + 5.0)
  stalled = position_of(tab, ".sweeper")
  wait(1s)
  expect 7.0 < position_of(tab, ".sweeper").x - stalled.x < 9.0
  expect not tab.is_visible("Segmentation fault")

  tab.set_frame_rate(60)
  wait(2s)
  expect tab.is_visible("Segmentation fault")
}

test "stalls don't use up a mark or a streak, or let the sweeper jump over a box" {
  tab = started()
  tab.set_frame_rate(1)

  // These sixty frames are three seconds of the game, which is less than the opening mark.
  hold(tab, "right", 60s)
  expect tab.texts(css(".listing code")) == ["free(temp)", "free(ping)", "free(pong)"]
  expect tab.texts(css(".score")) == ["1,000"] and is_marking(tab)
}

test "no string of presses breaks the page" {
  set_time_limit(120s)
  tab = open_tab("/")
  tab.set_frame_rate(10)
  tab.run_random_steps(60)
}
