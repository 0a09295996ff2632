// These read the picture back by its geometry, and compare it with what the page says in words.
import test_tabs { BrowserTab, becomes_true, css, wait }
import ../setup { Setup }
import ../tests/support/drawn { drawn_arrows, ends_of, holders, name_near, reached_by }
import ../tests/support/floors { cut_after_hit, long_chain, tangle, weak_loop, weak_root, weak_shortcut }
import ../tests/support/steps { box_names, crash_into_tea, hold, point_at_floor, position_of, started }

with test_tabs

test "a full floor is warned of, ends the run, and then shows which boxes were garbage" {
  tab = started()
  tab.set_frame_rate(20)
  expect becomes_true(90s, () => tab.count(css(".alarm")) == 1)
  expect tab.is_visible("28 used + 4 free = 32")
  expect tab.count(css(".cells .used.red")) == 1 and tab.count(css(".memory.low")) == 1
  wait(7s)
  expect not tab.is_visible("Out of memory")
  wait(1100ms)
  expect tab.is_visible("Out of memory") and tab.count(css(".alarm")) == 0

  names = box_names(tab)
  needed = reached_by(drawn_arrows(tab))
  expect tab.texts(css(".box.live .name")).sorted() == needed
  expect tab.texts(css(".box.garbage .name")) == names.filter(name => not needed.has(name))
  expect tab.texts(css(".cause p")) == [
    "The program needed only {needed.size} of its {names.size} boxes. "
      + "The {names.size - needed.size} gray ones were garbage, and yours to sweep.",
  ]
}

test "sweeping a decoy clears the root that pointed at it, even under a mark"
    with Setup = weak_root {
  tab = started()
  hold(tab, "up", 1300ms)
  expect tab.texts(css(".score")) == ["250"] and tab.texts(css(".award .bonus")) == ["DECOY!"]
  expect tab.texts(css(".listing code")) == ["free(user)", "// stack.next = null"]
  expect tab.is_visible("10 used + 22 free = 32") and tab.count(css(".cut")) == 0
  expect tab.texts(css(".box.garbage .name")).has("cart")
  expect not drawn_arrows(tab).any(arrow => arrow.starts_with("stack>") or arrow.ends_with(">cart"))
}

test "a box that only garbage points at weakly is no decoy, and their loop is no ring"
    with Setup = weak_loop {
  tab = started()
  expect drawn_arrows(tab).filter(arrow => arrow.contains("mug")) == ["mug>user", "user>mug"]
  hold(tab, "up", 1300ms)
  expect tab.texts(css(".score")) == ["100"] and tab.texts(css(".listing code")) == ["free(user)"]
  expect box_names(tab).has("mug") and not drawn_arrows(tab).any(arrow => arrow.contains("mug"))
  expect tab.count(css(".weak")) == 0
}

test "a crash's chain takes no weak arrow, though that would be shorter"
    with Setup = weak_shortcut {
  set_time_limit(120s)
  tab = started()
  expect tab.texts(css(".box.live .name")).has("tea")
  expect drawn_arrows(tab, class: "weak.garbage") == ["user>tea"]
  crash_into_tea(tab)
  expect tab.texts(css(".chain li")) == ["stack.next → user", "user.next → cart", "cart.next → tea"]
  expect drawn_arrows(tab, class: "needed") == ["cart>tea", "stack>user", "user>cart"]
  expect drawn_arrows(tab, class: "weak.garbage") == ["user>tea"]
}

test "an arrow that a hit has taken keeps its box alive, and is in a crash's chain"
    with Setup = cut_after_hit {
  set_time_limit(120s)
  tab = started()
  expect tab.texts(css(".box.garbage .name")) == ["cart", "echo", "temp", "ping", "pong"]
  crash_into_tea(tab)
  expect tab.texts(css(".chain li")) == ["stack.next → user", "user.ref → tea"]
  expect drawn_arrows(tab, class: "needed") == ["stack>user", "user>tea"]
}

test "a crash names the field of each arrow in its chain, and lights just those"
    with Setup = tangle {
  tab = started()
  hold(tab, "right", 1s)
  expect tab.texts(css(".cause code")) == ["key"]
  expect tab.texts(css(".chain li")) == ["stack.ref → mug", "mug.next → jam", "jam.ref → key"]
  expect drawn_arrows(tab, class: "needed") == ["jam>key", "mug>jam", "stack>mug"]
  expect tab.texts(css(".box.needed .name")) == ["mug", "jam"]
  expect tab.texts(css(".box.struck .name")) == ["key"]

  // The light travels out from the root.
  for i, name in ["mug", "jam", "key"] {
    style = tab.attribute(css(".box[data-name={name}]"), "style") else ""
    expect style.contains("--step: {i + 1}")
  }
}

test "the chain that's drawn on top is the one that's lit, and goes with its run"
    with Setup = each(tangle, long_chain) {
  tab = started()
  hold(tab, "right", 1s)
  things = holders(tab)
  names = tab.texts(css(".chain b"))
  expect names.size >= 3 and tab.texts(css(".label")) == names
  expect tab.count(css(".on-top .traced")) == names.size
  for i, name in names {
    (tail, tip) = ends_of(tab, ".on-top > :nth-child({i + 1})")
    expect name_near(things, tail) == if i == 0 { "stack" } else { names[i - 1] }
    expect name_near(things, tip) == name
    expect name_near(things, position_of(tab, ".label:nth-child({names.size + i + 1})")) == name
  }

  tab.click("Sweep again")
  expect tab.count(css(".on-top")) == 0 and tab.count(css(".sweeper")) == 1
}

test "a sweeper that stops between a root and its box doesn't hide the arrow there" {
  set_time_limit(120s)
  tab = started()
  tab.key_down("up")
  hold(tab, "left", 1550ms)
  tab.key_up("up")
  hold(tab, "right", 3s)
  expect tab.texts(css(".chain li")) == ["stack.next → user"]
  stop = position_of(tab, ".sweeper")
  expect 40.0 < stop.x < 100.0 and (stop.y - 260.0).abs() < 20.0 and tab.is_visible(css(".sweeper"))

  // Pointing at a shape fails if something else is in front of it.
  for part in [".arrow.needed .head", ".box.struck .name"] { tab.hover(css(part)) }
}

fn steer_to(tab: BrowserTab, x: F64, y: F64) {
  point_at_floor(tab, x, y)
  expect becomes_true(6s, () => position_of(tab, ".sweeper").distance_to(Vector { x, y }) < 25.0)
}

// Dips in to a box in the top or the bottom row, from the lane that runs around the floor.
fn fetch(tab: BrowserTab, box: Vector) {
  here = position_of(tab, ".sweeper")
  (lane, edge) = if box.y < 325.0 { (45.0, 105.0) } else { (605.0, 545.0) }
  if (here.y - lane).abs() > 200.0 {
    side = if here.x + box.x < 1170.0 { 45.0 } else { 1125.0 }
    steer_to(tab, side, here.y)
    steer_to(tab, side, lane)
  }

  for y in [lane, edge, lane] { steer_to(tab, box.x, y) }
}

test "a player who only reads the drawn arrows can reach the second level" {
  set_time_limit(180s)
  tab = started()
  tab.set_frame_rate(20)
  point_at_floor(tab, 110.0, 605.0)
  tab.pointer_down()
  wait(1s)
  for _ in 0..30 {
    needed = reached_by(drawn_arrows(tab))
    here = position_of(tab, ".sweeper")
    garbage =
      holders(tab).filter(((name, at)) => not needed.has(name) and (at.y == 130.0 or at.y == 520.0))
    if garbage.min_by(((_, at)) => at.distance_to(here)) is some((_, at)) {
      fetch(tab, at)
    } else {
      wait(3s)
    }

    if tab.is_visible("10 to go") { break }
  }

  expect tab.texts(css(".level h2, .promotion")) == ["Level 2 ./file_tree", "Level 2 ./file_tree"]
  expect tab.is_visible("Mark, 3 left")
}
