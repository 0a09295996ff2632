// These read the picture back by its geometry, and compare it with what the page says in words.
import test_tabs { BrowserTab, becomes_true, css, wait }
import ../setup { Setup, Start }
import ../tests/support/floors { Staged, cleared_over_dog, cut_after_hit, hit_due, long_chain, replaced_by_dog, tangle, weak_loop, weak_root, weak_shortcut, weak_tangle, weakened_over_dog }
import ../tests/support/steps { box_names, crash_into_tea, hold, numbers_in, point_at_floor, position_of, started }

with test_tabs

// The name and the place of each root and box.
fn holders(tab: BrowserTab) -> List<(Text, Vector)> {
  var things: List<(Text, Vector)> = [
    ("stack", Vector { x: 0.0, y: 260.0 }),
    ("globals", Vector { x: 650.0, y: 0.0 }),
    ("threads", Vector { x: 1170.0, y: 390.0 }),
  ]

  for name in box_names(tab) {
    things.push((name, position_of(tab, ".box[data-name={name}]")))
  }

  things
}

fn name_near(things: [(Text, Vector)], place: Vector) -> Text {
  things.first_where(((_, at)) => at.distance_to(place) < 46.0)?.0 else "nothing"
}

// Where on the floor an arrow's line starts, and where the tip of its head is.
fn ends_of(tab: BrowserTab, arrow: Str) -> (Vector, Vector) {
  [x, y, degrees] = numbers_in(tab, arrow, "transform") else panic("{arrow} has no place")
  ahead = Vector.along(degrees.to_radians())
  lane = position_of(tab, "{arrow} > g")
  origin = Vector { x, y } + ahead * lane.x + ahead.turned_right() * lane.y
  shaft = numbers_in(tab, "{arrow} .shaft", "d")
  head = numbers_in(tab, "{arrow} .head", "d")

  // The line runs all the way in to the head.
  expect head[0] + head[2] < shaft[2] < head[0]
  (origin + ahead * shaft[0], origin + ahead * head[0])
}

// Each arrow that has this class, as "from>to".
fn drawn_arrows(tab: BrowserTab, class: Str = "arrow") -> List<Text> {
  things = holders(tab)
  var found = List<Text>()
  for number in 1..=tab.count(css(".arrow")) {
    arrow = ".arrow:nth-child({number})"
    if tab.count(css("{arrow}.{class}")) == 0 { continue }
    (tail, tip) = ends_of(tab, arrow)
    found.push("{name_near(things, tail)}>{name_near(things, tip)}")
  }

  found.sorted()
}

const ordinary = "arrow:not(.weak)"

const opening_code = """
  stack.next = user; user.next = cart; cart.next = tea; globals.next = page; page.next = font;
  threads.next = job; job.next = log; temp.next = tea; echo.next = ping; ping.next = pong;
  pong.next = echo
  """

const opening_lines: List<Text> = opening_code.split(';').list().map(line => copy line)

// The arrows that these lines of code leave, as "from>to", or else just the weak ones.
fn arrows_after(lines: [Text], only_weak: Bool = false) -> List<Text> {
  var targets = Map<Text, Text>()
  for line in lines {
    words = line.words().list()
    targets[words[0]] = if only_weak and words[2] != "weak" {
      "null"
    } else {
      words[words.size - 1]
    }
  }

  targets.retain((_, target) => target != "null")
  targets.map((pointer, target) => "{pointer.cut('.').0}>{target}").sorted()
}

test "the arrows on the floor are the ones that the listing says were made" {
  tab = started()
  tab.set_frame_rate(20)
  expect drawn_arrows(tab) == arrows_after(opening_lines)

  wait(35s)
  lines = tab.texts(css(".listing code"))
  expect lines.size == 18 and lines.any(line => line.ends_with("null"))
  expect drawn_arrows(tab) == arrows_after(opening_lines + lines)

  used = 11 + lines.count(line => line.contains("= new "))
  expect box_names(tab).size == used and tab.is_visible("{used} used + {32 - used} free = 32")
}

test "the red cross is where the arrow that was cut used to be" {
  tab = started()
  tab.set_frame_rate(20)
  expect becomes_true(20s, () => tab.count(css(".listing .unlink")) == 1)
  lines = opening_lines + tab.texts(css(".listing code"))
  gone = arrows_after(lines[..lines.size - 1]).filter(arrow => not arrows_after(lines).has(arrow))

  ends = numbers_in(tab, ".gap", "d")
  (from, to) = (Vector { x: ends[0], y: ends[1] }, Vector { x: ends[2], y: ends[3] })
  expect gone == ["{name_near(holders(tab), from)}>{name_near(holders(tab), to)}"]
  expect position_of(tab, ".cut") == (from + to) / 2.0
}

test "a cut over a box has a whole cross, on its line and clear of the boxes"
    with Setup = each(cleared_over_dog, weakened_over_dog, replaced_by_dog) {
  set_time_limit(120s)
  tab = started()
  is_weakened = tab.texts(css(".listing code")) == ["user.ref = weak tea"]
  expect tab.count(css(".gap")) == if is_weakened { 0 } else { 1 }

  // user is at 130, dog at 260 and tea at 390.
  expect position_of(tab, ".cut") == Vector { x: 325.0, y: 260.0 }
  cross = tab.bounding_box(css(".cut"))
  expect not tab.bounding_boxes(css(".box .body")).any(box => box.overlaps(cross))

  // It's drawn over the arrows, and its trace is under the boxes.
  expect tab.count(css(".arrows ~ .cut")) == 1 and tab.count(css(".box ~ .gap")) == 0
}

// The names that can be reached from the roots by following these arrows.
fn reached_by(arrows: [Text]) -> List<Text> {
  var found: List<Text> = ["stack", "globals", "threads"]
  for _ in arrows {
    for arrow in arrows {
      (from, some(to)) = arrow.cut('>') else continue
      if found.has(from) and not found.has(to) { found.push(to) }
    }
  }

  found[3..].sorted()
}

test "a full floor is warned of, ends the run, and then shows which boxes were garbage" {
  tab = started()
  tab.set_frame_rate(20)
  expect becomes_true(90s, () => tab.count(css(".alarm")) == 1)
  expect tab.is_visible("28 used + 4 free = 32")
  expect tab.count(css(".cells .used.red")) == 1 and tab.count(css(".memory.low")) == 1
  wait(7s)
  expect not tab.is_visible("Out of memory")
  wait(1100ms)
  expect tab.is_visible("Out of memory") and tab.count(css(".alarm")) == 0

  names = box_names(tab)
  needed = reached_by(drawn_arrows(tab))
  expect tab.texts(css(".box.live .name")).sorted() == needed
  expect tab.texts(css(".box.garbage .name")) == names.filter(name => not needed.has(name))
  expect tab.texts(css(".cause p")) == [
    "The program needed only {needed.size} of its {names.size} boxes. "
      + "The {names.size - needed.size} gray ones were garbage, and yours to sweep.",
  ]
}

test "on later levels too, the arrows follow the listing, and a mark lights what they reach"
    with Setup = Staged { from: Start { level: each(2..=6) } } {
  set_time_limit(120s)
  tab = started()
  tab.set_frame_rate(20)
  for count in 4..=20 by 4 {
    expect becomes_true(15s, () => tab.count(css(".listing li")) == count)
    lines = opening_lines + tab.texts(css(".listing code"))
    expect drawn_arrows(tab, class: "unlit") == arrows_after(lines)
    expect drawn_arrows(tab, class: "weak") == arrows_after(lines, only_weak: true)
  }

  expect tab.texts(css(".listing code")).any(line => line.contains(".ref = "))

  tab.press("m")
  (arrows, weak) = (drawn_arrows(tab, class: ordinary), drawn_arrows(tab, class: "weak"))
  needed = reached_by(arrows)
  garbage = box_names(tab).filter(name => not needed.has(name))
  expect tab.texts(css(".box.live .name")).sorted() == needed
  expect tab.texts(css(".box.garbage .name")) == garbage
  expect drawn_arrows(tab, class: "live")
    == arrows.filter(arrow => not garbage.has(arrow.cut('>').0))
  expect drawn_arrows(tab, class: "garbage")
    == (arrows.filter(arrow => garbage.has(arrow.cut('>').0)) + weak).sorted()
}

test "a cross shows just when the program clears or replaces an ordinary arrow"
    with Setup = weak_tangle {
  set_time_limit(480s)
  tab = started()
  tab.set_frame_rate(20)

  // One run may not have every kind of change, so it's started over until they've all turned up.
  wanted = [
    "ordinary to weak", "ordinary to none", "weak to none", "none to weak", "weak to ordinary",
  ]
  var seen = Set<Text>()
  for _ in 0..10 {
    if wanted.all(change => seen.has(change)) { break }
    watch_for_crosses(tab, edit seen)
    tab.press("p")
    tab.click("Start over")
  }

  expect wanted.all(change => seen.has(change))
}

// Checks twenty statements for their crosses, and notes what kind of change each one made.
fn watch_for_crosses(tab: BrowserTab, edit seen: Set<Text>) {
  var lines = opening_lines + weak_tangle_lines
  for number in 1..=20 {
    // Statements are a second apart, so only the last few frames before one need watching.
    wait(if number == 1 { 3800ms } else { 850ms })
    var crosses = 0, traces = 0
    expect tab.count(css(".listing li")) < number
    while tab.count(css(".listing li")) < number {
      (crosses, traces) = (tab.count(css(".cut")), tab.count(css(".gap")))
      wait(50ms)
    }

    line = tab.texts(css(".listing code"))[number - 1]
    before = lines.last_where(earlier => earlier.trim().cut(' ').0 == line.cut(' ').0)
    lost = kind_set_by(before else "null")
    expect (tab.count(css(".cut")) > crosses) == (lost == "ordinary")

    // An arrow that's weakened where it lies has a cross, but no trace.
    is_in_place = before?.trim() == line.replace("= weak ", "= ")
    expect (tab.count(css(".gap")) > traces) == (lost == "ordinary" and not is_in_place)
    seen.add("{lost} to {kind_set_by(line)}")
    lines.push(line)
  }
}

const weak_tangle_lines: List<Text> = [
  "threads.ref = weak log",
  "user.ref = weak tea",
  "cart.ref = weak user",
  "font.next = weak log",
  "page.next = weak font",
]

fn kind_set_by(line: Str) -> Text {
  if line.ends_with("null") {
    "none"
  } else if line.contains("= weak ") {
    "weak"
  } else {
    "ordinary"
  }
}

test "an arrow in either field is drawn, and is lit by where it starts" with Setup = tangle {
  tab = started()
  expect drawn_arrows(tab, class: "live").join(" ")
    == "cart>tea cart>user globals>page jam>key jam>mug job>log mug>jam page>font stack>mug "
      + "stack>user threads>job user>cart"
  expect drawn_arrows(tab, class: "garbage").join(" ")
    == "cat>dog dog>cat dog>tea echo>ping ping>pong pong>echo temp>tea"
  expect tab.texts(css(".box.garbage .name")).join(" ") == "cat dog echo temp ping pong"
}

test "a root's weak arrow keeps nothing alive, and is gray under a mark" with Setup = weak_root {
  tab = started()
  expect tab.texts(css(".box.live .name")) == ["page", "font", "log", "job"]
  expect drawn_arrows(tab, class: "weak") == ["stack>user"]
  expect drawn_arrows(tab, class: "weak.garbage") == ["stack>user"]
  wait(4100ms)
  expect drawn_arrows(tab, class: "weak.unlit").has("stack>user")
}

test "sweeping a decoy clears the root that pointed at it, even under a mark"
    with Setup = weak_root {
  tab = started()
  hold(tab, "up", 1300ms)
  expect tab.texts(css(".score")) == ["250"] and tab.texts(css(".award .bonus")) == ["DECOY!"]
  expect tab.texts(css(".listing code")) == ["free(user)", "// stack.next = null"]
  expect tab.is_visible("10 used + 22 free = 32") and tab.count(css(".cut")) == 0
  expect tab.texts(css(".box.garbage .name")).has("cart")
  expect not drawn_arrows(tab).any(arrow => arrow.starts_with("stack>") or arrow.ends_with(">cart"))
}

test "a box that only garbage points at weakly is no decoy, and their loop is no ring"
    with Setup = weak_loop {
  tab = started()
  expect drawn_arrows(tab).filter(arrow => arrow.contains("mug")) == ["mug>user", "user>mug"]
  hold(tab, "up", 1300ms)
  expect tab.texts(css(".score")) == ["100"] and tab.texts(css(".listing code")) == ["free(user)"]
  expect box_names(tab).has("mug") and not drawn_arrows(tab).any(arrow => arrow.contains("mug"))
  expect tab.count(css(".weak")) == 0
}

test "every weak arrow is gray under a mark and at either ending, wherever it starts"
    with Setup = weak_tangle {
  tab = started()
  tab.set_frame_rate(20)
  expect drawn_arrows(tab, class: "weak.garbage").join(" ")
    == "cart>user font>log page>font threads>log user>tea"
  expect drawn_arrows(tab, class: "live").join(" ")
    == "cart>tea globals>page job>log stack>user threads>job user>cart"

  if each(true, false) { tab.key_down("up") }
  expect becomes_true(90s, () => tab.count(css(".report")) == 1)
  expect tab.count(css(".weak.garbage")) == tab.count(css(".weak")) > 0
}

test "a crash's chain takes no weak arrow, though that would be shorter"
    with Setup = weak_shortcut {
  set_time_limit(120s)
  tab = started()
  expect tab.texts(css(".box.live .name")).has("tea")
  expect drawn_arrows(tab, class: "weak.garbage") == ["user>tea"]
  crash_into_tea(tab)
  expect tab.texts(css(".chain li")) == ["stack.next → user", "user.next → cart", "cart.next → tea"]
  expect drawn_arrows(tab, class: "needed") == ["cart>tea", "stack>user", "user>cart"]
  expect drawn_arrows(tab, class: "weak.garbage") == ["user>tea"]
}

test "a hit turns the older dashed arrow solid, with no cross and no points" with Setup = hit_due {
  tab = started()
  tab.set_frame_rate(20)
  expect drawn_arrows(tab, class: "weak") == ["log>font", "user>tea"]
  arrows = drawn_arrows(tab)

  expect becomes_true(5s, () => tab.count(css(".listing li")) > 0)
  expect tab.texts(css(".listing code")) == ["user.ref = strong tea"]
  expect drawn_arrows(tab) == arrows and drawn_arrows(tab, class: "weak") == ["log>font"]
  expect tab.count(css(".cut, .award")) == 0 and tab.texts(css(".score")) == ["0"]
  expect tab.is_visible("11 used + 21 free = 32")

  tab.press("m")
  expect drawn_arrows(tab, class: "live").has("user>tea")
}

test "an arrow that a hit has taken keeps its box alive, and is in a crash's chain"
    with Setup = cut_after_hit {
  set_time_limit(120s)
  tab = started()
  expect tab.texts(css(".box.garbage .name")) == ["cart", "echo", "temp", "ping", "pong"]
  crash_into_tea(tab)
  expect tab.texts(css(".chain li")) == ["stack.next → user", "user.ref → tea"]
  expect drawn_arrows(tab, class: "needed") == ["stack>user", "user>tea"]
}

test "two arrows that run opposite ways are drawn side by side" with Setup = tangle {
  tab = started()
  middles = List.filled_by(tab.count(css(".arrow")), i => {
    (tail, tip) = ends_of(tab, ".arrow:nth-child({i + 1})")
    (tail + tip) / 2.0
  })

  // A head sticks out by 10 on each side of its line, and has to clear the other line.
  expect middles.size == 19
  for i, middle in middles {
    expect middles[..i].all(other => other.distance_to(middle) > 12.0)
  }
}

test "a crash names the field of each arrow in its chain, and lights just those"
    with Setup = tangle {
  tab = started()
  hold(tab, "right", 1s)
  expect tab.texts(css(".cause code")) == ["key"]
  expect tab.texts(css(".chain li")) == ["stack.ref → mug", "mug.next → jam", "jam.ref → key"]
  expect drawn_arrows(tab, class: "needed") == ["jam>key", "mug>jam", "stack>mug"]
  expect tab.texts(css(".box.needed .name")) == ["mug", "jam"]
  expect tab.texts(css(".box.struck .name")) == ["key"]

  // The light travels out from the root.
  for i, name in ["mug", "jam", "key"] {
    style = tab.attribute(css(".box[data-name={name}]"), "style") else ""
    expect style.contains("--step: {i + 1}")
  }
}

test "the chain that's drawn on top is the one that's lit, and goes with its run"
    with Setup = each(tangle, long_chain) {
  tab = started()
  hold(tab, "right", 1s)
  things = holders(tab)
  names = tab.texts(css(".chain b"))
  expect names.size >= 3 and tab.texts(css(".label")) == names
  expect tab.count(css(".on-top .traced")) == names.size
  for i, name in names {
    (tail, tip) = ends_of(tab, ".on-top > :nth-child({i + 1})")
    expect name_near(things, tail) == if i == 0 { "stack" } else { names[i - 1] }
    expect name_near(things, tip) == name
    expect name_near(things, position_of(tab, ".label:nth-child({names.size + i + 1})")) == name
  }

  tab.click("Sweep again")
  expect tab.count(css(".on-top")) == 0 and tab.count(css(".sweeper")) == 1
}

test "a sweeper that stops between a root and its box doesn't hide the arrow there" {
  set_time_limit(120s)
  tab = started()
  tab.key_down("up")
  hold(tab, "left", 1550ms)
  tab.key_up("up")
  hold(tab, "right", 3s)
  expect tab.texts(css(".chain li")) == ["stack.next → user"]
  stop = position_of(tab, ".sweeper")
  expect 40.0 < stop.x < 100.0 and (stop.y - 260.0).abs() < 20.0 and tab.is_visible(css(".sweeper"))

  // Pointing at a shape fails if something else is in front of it.
  for part in [".arrow.needed .head", ".box.struck .name"] { tab.hover(css(part)) }
}

fn middles_of(tab: BrowserTab, selector: Str) -> List<Vector> {
  tab.bounding_boxes(css(selector))
    .map(box => Vector { x: box.x + box.width / 2.0, y: box.y + box.height / 2.0 })
}

// For each of these shapes, the root or the box that's nearest to it on the screen.
fn names_nearest(tab: BrowserTab, shapes: Str) -> List<Text> {
  names = tab.texts(css(".box .name, .root .name"))
  places = middles_of(tab, ".box .side, .root .halo")
  things = List.filled_by(names.size, i => (copy names[i], places[i]))
  middles_of(tab, shapes).filter_map(shape => things.min_by(((_, at)) => at.distance_to(shape))?.0)
}

// The tests above read attributes, so they'd miss a style that hid an arrow or moved it.
test "Chromium shows each arrow between its boxes, either way up" with Setup = tangle {
  set_time_limit(120s)
  (width, height) = each((1280, 800), (800, 1280))
  tab = started()
  tab.resize(width, height)
  tails = names_nearest(tab, ".arrow circle")
  heads = names_nearest(tab, ".arrow .head")
  expect List.filled_by(heads.size, i => "{tails[i]}>{heads[i]}").sorted() == drawn_arrows(tab)
  expect heads.size == 19
}

fn steer_to(tab: BrowserTab, x: F64, y: F64) {
  point_at_floor(tab, x, y)
  expect becomes_true(6s, () => position_of(tab, ".sweeper").distance_to(Vector { x, y }) < 25.0)
}

// Dips in to a box in the top or the bottom row, from the lane that runs around the floor.
fn fetch(tab: BrowserTab, box: Vector) {
  here = position_of(tab, ".sweeper")
  (lane, edge) = if box.y < 325.0 { (45.0, 105.0) } else { (605.0, 545.0) }
  if (here.y - lane).abs() > 200.0 {
    side = if here.x + box.x < 1170.0 { 45.0 } else { 1125.0 }
    steer_to(tab, side, here.y)
    steer_to(tab, side, lane)
  }

  for y in [lane, edge, lane] { steer_to(tab, box.x, y) }
}

test "a player who only reads the drawn arrows can reach the second level" {
  set_time_limit(180s)
  tab = started()
  tab.set_frame_rate(20)
  point_at_floor(tab, 110.0, 605.0)
  tab.pointer_down()
  wait(1s)
  for _ in 0..30 {
    needed = reached_by(drawn_arrows(tab))
    here = position_of(tab, ".sweeper")
    garbage =
      holders(tab).filter(((name, at)) => not needed.has(name) and (at.y == 130.0 or at.y == 520.0))
    if garbage.min_by(((_, at)) => at.distance_to(here)) is some((_, at)) {
      fetch(tab, at)
    } else {
      wait(3s)
    }

    if tab.is_visible("10 to go") { break }
  }

  expect tab.texts(css(".level h2, .promotion")) == ["Level 2 ./file_tree", "Level 2 ./file_tree"]
  expect tab.is_visible("Mark, 3 left")
}
