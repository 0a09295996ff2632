// These read the picture back by its geometry, and compare it with what the page says in words.
import test_tabs { BrowserTab, becomes_true, css, wait }
import ../helpers { box_names, numbers_in, position_of, started }

with test_tabs

// The name and the place of each root and box.
fn holders(tab: BrowserTab) -> List<(Text, Vector)> {
  var things: List<(Text, Vector)> = [
    ("stack", Vector { x: 0.0, y: 260.0 }),
    ("globals", Vector { x: 650.0, y: 0.0 }),
    ("threads", Vector { x: 1170.0, y: 390.0 }),
  ]

  for name in box_names(tab) {
    things.push((name, position_of(tab, ".box[data-name={name}]")))
  }

  things
}

fn name_near(things: [(Text, Vector)], place: Vector) -> Text {
  things.first_where(((_, at)) => at.distance_to(place) < 46.0)?.0 else "nothing"
}

// Each arrow as "from>to", by where its line starts and where its head is.
fn drawn_arrows(tab: BrowserTab) -> List<Text> {
  things = holders(tab)
  var found = List<Text>()
  for number in 1..=tab.count(css(".arrow")) {
    arrow = ".arrow:nth-child({number})"
    start = position_of(tab, arrow)
    angle = numbers_in(tab, arrow, "transform")[2].to_radians()
    tip = start + Vector.along(angle) * numbers_in(tab, "{arrow} .head", "d")[0]
    found.push("{name_near(things, start)}>{name_near(things, tip)}")
  }

  found.sorted()
}

const opening_code = """
  stack.next = user; user.next = cart; cart.next = tea; globals.next = page; page.next = font;
  threads.next = job; job.next = log; temp.next = tea; echo.next = ping; ping.next = pong;
  pong.next = echo
  """

// The arrows that these lines of code leave, as "from>to".
fn arrows_after(lines: [Text]) -> List<Text> {
  var targets = Map<Text, Text>()
  for line in lines {
    words = line.words().list()
    targets[words[0]] = words[words.size - 1]
  }

  targets.retain((_, target) => target != "null")
  targets.map((pointer, target) => "{pointer.cut('.').0}>{target}").sorted()
}

test "the arrows on the floor are the ones that the listing says were made" {
  tab = started()
  tab.set_frame_rate(20)
  opening_lines = opening_code.split(';').list().map(line => copy line)
  expect drawn_arrows(tab) == arrows_after(opening_lines)

  wait(35s)
  lines = tab.texts(css(".listing code"))
  expect lines.size == 18 and lines.any(line => line.ends_with("null"))
  expect drawn_arrows(tab) == arrows_after(opening_lines + lines)

  used = 11 + lines.count(line => line.contains("= new "))
  expect box_names(tab).size == used and tab.is_visible("{used} used + {32 - used} free = 32")
}

// The names that can be reached from the roots by following these arrows.
fn reached_by(arrows: [Text]) -> List<Text> {
  var found: List<Text> = ["stack", "globals", "threads"]
  for _ in arrows {
    for arrow in arrows {
      (from, some(to)) = arrow.cut('>') else continue
      if found.has(from) and not found.has(to) { found.push(to) }
    }
  }

  found[3..].sorted()
}

test "a full floor is warned of, ends the run, and then shows which boxes were garbage" {
  tab = started()
  tab.set_frame_rate(20)
  expect becomes_true(90s, () => tab.count(css(".alarm")) == 1)
  expect tab.is_visible("28 used + 4 free = 32")
  expect tab.count(css(".cells .used.red")) == 1 and tab.count(css(".memory.low")) == 1
  wait(7s)
  expect not tab.is_visible("Out of memory")
  wait(1100ms)
  expect tab.is_visible("Out of memory") and tab.count(css(".alarm")) == 0

  names = box_names(tab)
  needed = reached_by(drawn_arrows(tab))
  expect tab.texts(css(".box.live .name")).sorted() == needed
  expect tab.texts(css(".box.garbage .name")) == names.filter(name => not needed.has(name))
  expect tab.texts(css(".cause p")) == [
    "The program needed only {needed.size} of its {names.size} boxes. "
      + "The {names.size - needed.size} gray ones were garbage, and yours to sweep.",
  ]
}

fn steer_to(tab: BrowserTab, x: F64, y: F64) {
  tab.point_at(css(".stage svg"), x, y)
  expect becomes_true(6s, () => position_of(tab, ".sweeper").distance_to(Vector { x, y }) < 25.0)
}

// Dips in to a box in the top or the bottom row, from the lane that runs around the floor.
fn fetch(tab: BrowserTab, box: Vector) {
  here = position_of(tab, ".sweeper")
  (lane, edge) = if box.y < 325.0 { (45.0, 105.0) } else { (605.0, 545.0) }
  if (here.y - lane).abs() > 200.0 {
    side = if here.x + box.x < 1170.0 { 45.0 } else { 1125.0 }
    steer_to(tab, side, here.y)
    steer_to(tab, side, lane)
  }

  for y in [lane, edge, lane] { steer_to(tab, box.x, y) }
}

test "a player who only reads the drawn arrows can reach the second level" {
  set_time_limit(180s)
  tab = started()
  tab.set_frame_rate(20)
  tab.point_at(css(".stage svg"), 110.0, 605.0)
  tab.pointer_down()
  wait(1s)
  for _ in 0..30 {
    needed = reached_by(drawn_arrows(tab))
    here = position_of(tab, ".sweeper")
    garbage =
      holders(tab).filter(((name, at)) => not needed.has(name) and (at.y == 130.0 or at.y == 520.0))
    if garbage.min_by(((_, at)) => at.distance_to(here)) is some((_, at)) {
      fetch(tab, at)
    } else {
      wait(3s)
    }

    if tab.is_visible("10 to go") { break }
  }

  expect tab.texts(css(".level h2, .promotion")) == ["Level 2 ./file_tree", "Level 2 ./file_tree"]
  expect tab.is_visible("Mark, 3 left")
}
