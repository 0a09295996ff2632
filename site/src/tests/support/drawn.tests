// Reads the picture back by its geometry, to compare it with what the page says in words.
import test_tabs { BrowserTab, css }
import ../../rules/vector { Vector }
import ./steps { box_names, numbers_in, position_of }

// The name and the place of each root and box.
pub fn holders(tab: BrowserTab) -> List<(Text, Vector)> {
  var things: List<(Text, Vector)> = [
    ("stack", Vector { x: 0.0, y: 260.0 }),
    ("globals", Vector { x: 650.0, y: 0.0 }),
    ("threads", Vector { x: 1170.0, y: 390.0 }),
  ]

  for name in box_names(tab) {
    things.push((name, position_of(tab, ".box[data-name={name}]")))
  }

  things
}

pub fn name_near(things: [(Text, Vector)], place: Vector) -> Text {
  things.first_where(((_, at)) => at.distance_to(place) < 46.0)?.0 else "nothing"
}

// Where on the floor an arrow's line starts, and where the tip of its head is.
pub fn ends_of(tab: BrowserTab, arrow: Str) -> (Vector, Vector) {
  [x, y, degrees] = numbers_in(tab, arrow, "transform") else panic("{arrow} has no place")
  ahead = Vector.along(degrees.to_radians())
  lane = position_of(tab, "{arrow} > g")
  origin = Vector { x, y } + ahead * lane.x + ahead.turned_right() * lane.y
  shaft = numbers_in(tab, "{arrow} .shaft", "d")
  head = numbers_in(tab, "{arrow} .head", "d")

  // The line runs all the way in to the head.
  expect head[0] + head[2] < shaft[2] < head[0]
  (origin + ahead * shaft[0], origin + ahead * head[0])
}

// Each arrow that has this class, as "from>to".
pub fn drawn_arrows(tab: BrowserTab, class: Str = "arrow") -> List<Text> {
  things = holders(tab)
  var found = List<Text>()
  for number in 1..=tab.count(css(".arrow")) {
    arrow = ".arrow:nth-child({number})"
    if tab.count(css("{arrow}.{class}")) == 0 { continue }
    (tail, tip) = ends_of(tab, arrow)
    found.push("{name_near(things, tail)}>{name_near(things, tip)}")
  }

  found.sorted()
}

// The names that can be reached from the roots by following these arrows.
pub fn reached_by(arrows: [Text]) -> List<Text> {
  var found: List<Text> = ["stack", "globals", "threads"]
  for _ in arrows {
    for arrow in arrows {
      (from, some(to)) = arrow.cut('>') else continue
      if found.has(from) and not found.has(to) { found.push(to) }
    }
  }

  found[3..].sorted()
}

const opening_code = """
  stack.next = user; user.next = cart; cart.next = tea; globals.next = page; page.next = font;
  threads.next = job; job.next = log; temp.next = tea; echo.next = ping; ping.next = pong;
  pong.next = echo
  """

pub const opening_lines: List<Text> = opening_code.split(';').list().map(line => copy line)

// The arrows that these lines of code leave, as "from>to", or else just the weak ones.
pub fn arrows_after(lines: [Text], only_weak: Bool = false) -> List<Text> {
  var targets = Map<Text, Text>()
  for line in lines {
    words = line.words().list()
    targets[words[0]] = if only_weak and words[2] != "weak" {
      "null"
    } else {
      words[words.size - 1]
    }
  }

  targets.retain((_, target) => target != "null")
  targets.map((pointer, target) => "{pointer.cut('.').0}>{target}").sorted()
}
