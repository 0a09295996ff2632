// The arrows that are drawn, and the lights that they and their boxes are given.
import test_tabs { BrowserTab, becomes_true, css, wait }
import ../rules/vector { Vector }
import ../setup { Setup }
import ./support/drawn { arrows_after, drawn_arrows, ends_of, opening_lines, reached_by }
import ./support/floors { Staged, hit_due, tangle, weak_root, weak_tangle }
import ./support/steps { box_names, started }

with test_tabs

test "the arrows on the floor are the ones that the listing says were made" {
  tab = started()
  tab.set_frame_rate(20)
  expect drawn_arrows(tab) == arrows_after(opening_lines)

  wait(35s)
  lines = tab.texts(css(".listing code"))
  expect lines.size == 18 and lines.any(line => line.ends_with("null"))
  expect drawn_arrows(tab) == arrows_after(opening_lines + lines)

  used = 11 + lines.count(line => line.contains("= new "))
  expect box_names(tab).size == used and tab.is_visible("{used} used + {32 - used} free = 32")
}

const ordinary = "arrow:not(.weak)"

test "on later levels too, the arrows follow the listing, and a mark lights what they reach"
    with Setup = Staged { level: each(2..=6) } {
  set_time_limit(120s)
  tab = started()
  tab.set_frame_rate(20)
  for count in 4..=20 by 4 {
    expect becomes_true(15s, () => tab.count(css(".listing li")) == count)
    lines = opening_lines + tab.texts(css(".listing code"))
    expect drawn_arrows(tab, class: "unlit") == arrows_after(lines)
    expect drawn_arrows(tab, class: "weak") == arrows_after(lines, only_weak: true)
  }

  expect tab.texts(css(".listing code")).any(line => line.contains(".ref = "))

  tab.press("m")
  (arrows, weak) = (drawn_arrows(tab, class: ordinary), drawn_arrows(tab, class: "weak"))
  needed = reached_by(arrows)
  garbage = box_names(tab).filter(name => not needed.has(name))
  expect tab.texts(css(".box.live .name")).sorted() == needed
  expect tab.texts(css(".box.garbage .name")) == garbage
  expect drawn_arrows(tab, class: "live")
    == arrows.filter(arrow => not garbage.has(arrow.cut('>').0))
  expect drawn_arrows(tab, class: "garbage")
    == (arrows.filter(arrow => garbage.has(arrow.cut('>').0)) + weak).sorted()
}

test "an arrow in either field is drawn, and is lit by where it starts" with Setup = tangle {
  tab = started()
  expect drawn_arrows(tab, class: "live").join(" ")
    == "cart>tea cart>user globals>page jam>key jam>mug job>log mug>jam page>font stack>mug "
      + "stack>user threads>job user>cart"
  expect drawn_arrows(tab, class: "garbage").join(" ")
    == "cat>dog dog>cat dog>tea echo>ping ping>pong pong>echo temp>tea"
  expect tab.texts(css(".box.garbage .name")).join(" ") == "cat dog echo temp ping pong"
}

test "two arrows that run opposite ways are drawn side by side" with Setup = tangle {
  tab = started()
  middles = List.filled_by(tab.count(css(".arrow")), i => {
    (tail, tip) = ends_of(tab, ".arrow:nth-child({i + 1})")
    (tail + tip) / 2.0
  })

  // A head sticks out by 10 on each side of its line, and has to clear the other line.
  expect middles.size == 19
  for i, middle in middles {
    expect middles[..i].all(other => other.distance_to(middle) > 12.0)
  }
}

fn middles_of(tab: BrowserTab, selector: Str) -> List<Vector> {
  tab.bounding_boxes(css(selector))
    .map(box => Vector { x: box.x + box.width / 2.0, y: box.y + box.height / 2.0 })
}

// For each of these shapes, the root or the box that's nearest to it on the screen.
fn names_nearest(tab: BrowserTab, shapes: Str) -> List<Text> {
  names = tab.texts(css(".box .name, .root .name"))
  places = middles_of(tab, ".box .side, .root .halo")
  things = List.filled_by(names.size, i => (copy names[i], places[i]))
  middles_of(tab, shapes).filter_map(shape => things.min_by(((_, at)) => at.distance_to(shape))?.0)
}

// The tests above read attributes, so they'd miss a style that hid an arrow or moved it.
test "Chromium shows each arrow between its boxes, either way up" with Setup = tangle {
  set_time_limit(120s)
  (width, height) = each((1280, 800), (800, 1280))
  tab = started()
  tab.resize(width, height)
  tails = names_nearest(tab, ".arrow circle")
  heads = names_nearest(tab, ".arrow .head")
  expect List.filled_by(heads.size, i => "{tails[i]}>{heads[i]}").sorted() == drawn_arrows(tab)
  expect heads.size == 19
}

test "a root's weak arrow keeps nothing alive, and is gray under a mark" with Setup = weak_root {
  tab = started()
  expect tab.texts(css(".box.live .name")) == ["page", "font", "log", "job"]
  expect drawn_arrows(tab, class: "weak") == ["stack>user"]
  expect drawn_arrows(tab, class: "weak.garbage") == ["stack>user"]
  wait(4100ms)
  expect drawn_arrows(tab, class: "weak.unlit").has("stack>user")
}

test "every weak arrow is gray under a mark and at either ending, wherever it starts"
    with Setup = weak_tangle {
  tab = started()
  tab.set_frame_rate(20)
  expect drawn_arrows(tab, class: "weak.garbage").join(" ")
    == "cart>user font>log page>font threads>log user>tea"
  expect drawn_arrows(tab, class: "live").join(" ")
    == "cart>tea globals>page job>log stack>user threads>job user>cart"

  if each(true, false) { tab.key_down("up") }
  expect becomes_true(90s, () => tab.count(css(".report")) == 1)
  expect tab.count(css(".weak.garbage")) == tab.count(css(".weak")) > 0
}

test "a hit turns the older dashed arrow solid, with no cross and no points" with Setup = hit_due {
  tab = started()
  tab.set_frame_rate(20)
  expect drawn_arrows(tab, class: "weak") == ["log>font", "user>tea"]
  arrows = drawn_arrows(tab)

  expect becomes_true(5s, () => tab.count(css(".listing li")) > 0)
  expect tab.texts(css(".listing code")) == ["user.ref = strong tea"]
  expect drawn_arrows(tab) == arrows and drawn_arrows(tab, class: "weak") == ["log>font"]
  expect tab.count(css(".cross, .award")) == 0 and tab.texts(css(".score")) == ["0"]
  expect tab.is_visible("11 used + 21 free = 32")

  tab.press("m")
  expect drawn_arrows(tab, class: "live").has("user>tea")
}
