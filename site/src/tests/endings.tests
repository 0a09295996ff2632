// What a crash and a full memory show, on the floor and in the report.
import test_tabs { becomes_true, css, open_tab, wait }
import ../setup { Setup }
import ./support/drawn { drawn_arrows, ends_of, holders, name_near, reached_by }
import ./support/floors { cut_after_hit, long_chain, tangle, weak_shortcut }
import ./support/steps { box_names, crash_into_tea, hold, position_of, started }

with test_tabs

test "sweeping a live box ends the run, and lights up the chain that needed it" {
  set_time_limit(120s)
  tab = started()
  crash_into_tea(tab)
  expect tab.is_visible("Segmentation fault")
  expect tab.texts(css(".chain li")) == ["stack.next → user", "user.next → cart", "cart.next → tea"]
  expect tab.texts(css(".box.needed .name")) == ["cart", "user"]
  expect tab.texts(css(".box.struck .name")) == ["tea"]
  expect tab.count(css(".arrow.needed")) == 3
  expect tab.texts(css(".box.garbage .name")) == ["echo", "ping", "pong"]

  expect tab.texts(css(".results dd")) == ["1", "1", "0", "1", "0"]

  stop = position_of(tab, ".sweeper")
  hold(tab, "down", 1s)
  expect position_of(tab, ".sweeper") == stop
}

test "a crash names the field of each arrow in its chain, and lights just those"
    with Setup = tangle {
  tab = started()
  hold(tab, "right", 1s)
  expect tab.texts(css(".cause code")) == ["key"]
  expect tab.texts(css(".chain li")) == ["stack.ref → mug", "mug.next → jam", "jam.ref → key"]
  expect drawn_arrows(tab, class: "needed") == ["jam>key", "mug>jam", "stack>mug"]
  expect tab.texts(css(".box.needed .name")) == ["mug", "jam"]
  expect tab.texts(css(".box.struck .name")) == ["key"]

  // The light travels out from the root.
  for i, name in ["mug", "jam", "key"] {
    style = tab.attribute(css(".box[data-name={name}]"), "style") else ""
    expect style.contains("--step: {i + 1}")
  }
}

test "a crash's chain takes no weak arrow, though that would be shorter"
    with Setup = weak_shortcut {
  set_time_limit(120s)
  tab = started()
  expect tab.texts(css(".box.live .name")).has("tea")
  expect drawn_arrows(tab, class: "weak.garbage") == ["user>tea"]
  crash_into_tea(tab)
  expect tab.texts(css(".chain li")) == ["stack.next → user", "user.next → cart", "cart.next → tea"]
  expect drawn_arrows(tab, class: "needed") == ["cart>tea", "stack>user", "user>cart"]
  expect drawn_arrows(tab, class: "weak.garbage") == ["user>tea"]
}

test "an arrow that a hit has taken keeps its box alive, and is in a crash's chain"
    with Setup = cut_after_hit {
  set_time_limit(120s)
  tab = started()
  expect tab.texts(css(".box.garbage .name")) == ["cart", "echo", "temp", "ping", "pong"]
  crash_into_tea(tab)
  expect tab.texts(css(".chain li")) == ["stack.next → user", "user.ref → tea"]
  expect drawn_arrows(tab, class: "needed") == ["stack>user", "user>tea"]
}

test "the chain that's drawn on top is the one that's lit, and goes with its run"
    with Setup = each(tangle, long_chain) {
  tab = started()
  hold(tab, "right", 1s)
  things = holders(tab)
  names = tab.texts(css(".chain b"))
  expect names.size >= 3 and tab.texts(css(".label")) == names
  expect tab.count(css(".on-top .chain-arrow")) == names.size
  for i, name in names {
    (tail, tip) = ends_of(tab, ".on-top > :nth-child({i + 1})")
    expect name_near(things, tail) == if i == 0 { "stack" } else { names[i - 1] }
    expect name_near(things, tip) == name
    expect name_near(things, position_of(tab, ".label:nth-child({names.size + i + 1})")) == name
  }

  tab.click("Sweep again")
  expect tab.count(css(".on-top")) == 0 and tab.count(css(".sweeper")) == 1
}

test "a sweeper that stops between a root and its box doesn't hide the arrow there" {
  set_time_limit(120s)
  tab = started()
  tab.key_down("up")
  hold(tab, "left", 1550ms)
  tab.key_up("up")
  hold(tab, "right", 3s)
  expect tab.texts(css(".chain li")) == ["stack.next → user"]
  stop = position_of(tab, ".sweeper")
  expect 40.0 < stop.x < 100.0 and (stop.y - 260.0).abs() < 20.0 and tab.is_visible(css(".sweeper"))

  // Pointing at a shape fails if something else is in front of it.
  for part in [".arrow.needed .head", ".box.struck .name"] { tab.hover(css(part)) }
}

test "a full floor is warned of, ends the run, and then shows which boxes were garbage" {
  tab = started()
  tab.set_frame_rate(20)
  expect becomes_true(90s, () => tab.count(css(".alarm")) == 1)
  expect tab.is_visible("28 used + 4 free = 32")
  expect tab.count(css(".cells .used.red")) == 1 and tab.count(css(".memory.low")) == 1
  wait(7s)
  expect not tab.is_visible("Out of memory")
  wait(1100ms)
  expect tab.is_visible("Out of memory") and tab.count(css(".alarm")) == 0

  names = box_names(tab)
  needed = reached_by(drawn_arrows(tab))
  expect tab.texts(css(".box.live .name")).sorted() == needed
  expect tab.texts(css(".box.garbage .name")) == names.filter(name => not needed.has(name))
  expect tab.texts(css(".cause p")) == [
    "The program needed only {needed.size} of its {names.size} boxes. "
      + "The {names.size - needed.size} gray ones were garbage, and yours to sweep.",
  ]
}

test "the next run starts afresh" {
  set_time_limit(120s)
  tab = started()
  crash_into_tea(tab)
  tab.click("Sweep again")
  expect box_names(tab).size == 11 and tab.count(css(".needed, .struck")) == 0
  expect tab.texts(css(".score")) == ["0"]
}

test "a run plays through to a crash with the sound on" {
  set_time_limit(120s)
  tab = open_tab("/")
  tab.click("Start sweeping")
  crash_into_tea(tab)
  expect tab.is_visible("Segmentation fault") and tab.browser_messages() == []
}
