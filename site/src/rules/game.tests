import ./floor
import ./staging { arrow_for, changes_for, parsed, pointer_named, run_line, space_named, staged }
import ./vector { Vector }
import ./wording

const frame = 1.0 / 30.0

fn Game.idle(edit self, seconds: F64) -> List<Event> {
  var events = List<Event>()
  for _ in 0..(seconds / frame).round().to_int_clamped() { events += @advance(Controls {}, frame) }
  events
}

// Sets the sweeper down on a box, for one frame.
fn Game.visit(edit self, name: Str) -> List<Event> {
  @sweeper = Sweeper { position: floor.center(space_named(@memory, name)) }
  @advance(Controls {}, frame)
}

// What the listing says of the frame that has just ended.
fn Game.lines_of(self, events: [Event]) -> List<Text> {
  events.flat_map(event => wording.lines_for(event, @memory)).map(((_, code)) => code)
}

test "the sweeper has to touch a live box to crash" {
  var game = Game(1)
  game.sweeper = Sweeper { position: Vector { x: 390.0, y: 260.0 + 27.0 + 30.0 } }
  _ = game.idle(0.5)
  expect game.ending is none
  game.sweeper.position.y -= 2.0
  _ = game.idle(frame)
  expect game.ending is some(:crashed(space, chain))
    and space == space_named(game.memory, "tea")
    and chain.size == 3
}

test "garbage is picked up from a little further off" {
  var game = Game(1)
  game.sweeper = Sweeper { position: Vector { x: 390.0, y: 520.0 + 27.0 + 38.0 } }
  expect game.idle(0.5).is_empty()
  game.sweeper.position.y -= 2.0
  expect game.idle(frame) is [:swept(_, "temp", _, [])]
}

test "a box that's taken sideways earns the bonus for a drift" {
  var game = Game(1)
  game.sweeper = Sweeper { position: Vector { x: 390.0, y: 460.0 }, velocity: Vector { y: 200.0 } }
  expect game.idle(frame) is [:swept(_, "temp", award, [])] and award.points == 150
}

test "the first program runs a statement every 1.8 seconds" {
  var game = Game(each(0..3))
  expect game.idle(3.9).is_empty()
  expect game.idle(18.0).count(event => event is :ran(_, _)) == 10
}

test "the program hurries once the floor is clean" {
  var game = Game(1)
  _ = game.idle(4.1)
  for space in game.memory.garbage() { _ = game.memory.sweep(space) }
  expect game.idle(0.7).size == 1
}

test "a decoy's lines come right after it, in alphabetical order, and take no beat" {
  pointers = ["user.ref", "threads.ref", "tea.ref", "globals.ref", "user.next"]
  lines = pointers.map(pointer => "{pointer} = weak cart")
  var game = Game(1, from: Start { level: 5, changes: changes_for(lines) })
  cart = space_named(game.memory, "cart")

  // tea is garbage, so its arrow goes without a line.
  game.swept_in_level = 15
  events = game.visit("cart")
  [:swept(space, "cart", award, _), :promoted(level)] = events else panic("cart wasn't swept")
  expect space == cart and level == levels.numbered(6)
  expect award == Award { points: 250, multiplier: 1, style: Style { is_decoy: true } }
  expect game.lines_of(events) == [
    "free(cart)",
    "// globals.ref = null",
    "// threads.ref = null",
    "// user.next = null",
    "// user.ref = null",
    "// ./production",
  ]

  expect game.memory.arrows.all(arrow => not arrow.is_weak) and game.score.decoys == 1
  expect game.idle(3.9).is_empty() and game.idle(0.2) is [:ran(_, _)]
}

test "the eighth box swept starts the second level, and earns a mark" {
  var game = Game(1)
  game.swept_in_level = 6
  expect game.visit("temp").size == 1 and game.level.number == 1
  expect game.visit("ping").last() == :promoted(levels.numbered(2))
  expect (game.level.number, game.swept_in_level) == (2, 0) and game.marks.left == 3
}

test "level 4's last box brings thumbnails and a mark, and sixteen more bring production" {
  var game = Game(1, from: Start { level: 4 })
  game.swept_in_level = 13
  expect game.visit("temp").last() is some(:promoted(level)) and level.app == :thumbnails
  expect (game.level.number, game.level.quota, game.swept_in_level, game.marks.left)
    == (5, 16, 0, 3)
  game.swept_in_level = 15
  expect game.visit("ping").last() is some(:promoted(next)) and next.app == :production
  expect (game.level.number, game.marks.left) == (6, 3)
}

test "a sweeper that's left parked never crashes, and the program runs out of memory" {
  var game = Game(each(0..3))
  game.sweeper = Sweeper { position: each(opening.parking_place, Vector { x: 455.0, y: 325.0 }) }
  _ = game.idle(90.0)
  expect game.ending == :out_of_memory and game.score.boxes == 0
}

test "a box in any space is swept if it's garbage, and crashes the run if it's live" {
  space = Space(each(0..arrows.capacity))
  var game = Game(1)
  game.memory = Memory()
  expect run_line(edit game.memory, "globals.ref = new jam at 0x{space.hex(2)}")

  var careless = copy game
  expect careless.visit("jam").is_empty()
  expect careless.ending == :crashed(space, [arrow_for(game.memory, "globals.ref = jam")])

  expect run_line(edit game.memory, "globals.ref = null")
  expect game.visit("jam") is [:swept(swept, "jam", _, [])] and swept == space
  expect game.memory.boxes.is_empty() and game.score.points == 100
}

test "a box that lands under the opening's long arrow doesn't get an arrow along it" {
  // On this seed, the floor fills up around the arrow from temp to tea, which skips a space.
  var game = Game(10, from: Start { level: 5 })
  _ = game.idle(90.0)
  (temp, tea) = (space_named(game.memory, "temp"), space_named(game.memory, "tea"))
  between = space_named(game.memory, "0x12")
  links = game.memory.arrows.map(arrow => (arrow.from.holder, arrow.to))
  expect links.has((:box(temp), tea)) and game.memory.boxes.has(between)
  expect not links.has((:box(between), tea))
}

test "a program that has no room to build still runs a statement" {
  var game = Game(0)
  game.sweeper = Sweeper { position: Vector { x: 585.0, y: 325.0 } }
  _ = game.advance(Controls {}, 4.0)
  while game.ending is none {
    expect game.advance(Controls {}, 1.8) is [:ran(_, _)] or game.ending == :out_of_memory
  }
}

test "a program that has no room and no live box still runs a statement" {
  var game = Game(1)
  game.sweeper = Sweeper { position: Vector { x: 585.0, y: 325.0 } }
  game.memory = Memory()
  for space in arrows.all_spaces {
    expect run_line(edit game.memory, "stack.next = new box{space} at 0x{space.hex(2)}")
  }

  expect run_line(edit game.memory, "stack.next = null") and game.memory.garbage().size == 32
  events = game.advance(Controls {}, 4.0)
  expect events is [:ran(_, none)] and game.lines_of(events) == ["stack.next = null"]
}

// The claims don't say how often the program runs, or that it ever fills the floor.
test "wherever the sweeper parks, every program keeps its beat until it's out of memory" (
  seed: u32,
  level: u8,
  corner: u8,
) {
  set_time_limit(120s)
  var game = Game(seed, from: Start { level: level % 7 + 1 })
  between_spaces = Vector { x: F64(corner % 9) + 0.5, y: F64(corner / 9 % 5) + 0.5 }
  game.sweeper = Sweeper { position: between_spaces * floor.pitch }
  _ = game.advance(Controls {}, 4.0)
  for _ in 0..200 {
    events = game.advance(Controls {}, game.level.beat)
    if game.ending is not none { break }
    expect events is [:ran(_, _)]
  }

  expect game.ending == :out_of_memory
}

// Level 5, with these lines already run and its tenth statement due next.
fn before_tenth(lines: [Str]) -> Game {
  var game = Game(1, from: Start { level: 5, changes: changes_for(lines), statements_counted: 9 })
  game.marks.pass_time(4.0)
  game
}

fn Game.next_line(edit self) -> Text {
  loop {
    events = @advance(Controls {}, frame)
    if events is [:ran(_, _)] { return @lines_of(events)[0] }
    expect @ending is none
  }
}

fn Game.weak_arrows(self) -> List<Arrow> { @memory.arrows.filter(arrow => arrow.is_weak) }

test "a hit is no cut, scores nothing and takes a beat" {
  var game = before_tenth(["user.ref = weak tea"])
  events = game.advance(Controls {}, frame)
  expect events is [:ran(_, none)] and game.lines_of(events) == ["user.ref = strong tea"]
  expect game.memory == staged(["user.ref = tea"])
  expect game.score == Score()

  // A beat on level 5 is 1.05 seconds.
  expect game.idle(0.95).is_empty() and game.idle(0.1) is [:ran(_, _)]
}

test "a hit takes the arrow that has been weak longest, and leaves the other" {
  (to_tea, to_font) = ("user.ref = weak tea", "log.next = weak font")
  (older, newer) = each((to_tea, to_font), (to_font, to_tea))
  var game = before_tenth([older, newer])
  expect game.next_line() == older.replace("weak", "strong")
  expect game.weak_arrows() == [arrow_for(game.memory, newer)]
}

test "an arrow that's weakened where it lies counts from then" {
  var game = before_tenth(["user.ref = tea", "log.next = weak font", "cart.next = weak tea"])
  expect game.next_line() == "log.next = strong font"
}

test "a hit passes over older arrows to garbage and from it, so a decoy stays garbage" {
  var game = before_tenth([
    "tea.next = weak user",
    "cart.next = weak tea",
    "log.next = weak font",
    "user.ref = weak page",
  ])

  expect game.next_line() == "log.next = strong font"
  expect game.memory.is_garbage(space_named(game.memory, "tea")) and game.weak_arrows().size == 3
}

test "an arrow that a hit has taken can close a ring" {
  var game = before_tenth(["tea.next = weak user"])
  expect game.next_line() == "tea.next = strong user"
  expect run_line(edit game.memory, "stack.next = null")
  expect game.visit("user") is [:swept(_, "user", _, [])]
  expect (game.score.points, game.score.rings, game.score.decoys) == (300, 1, 0)
}

test "an arrow that a hit has taken no longer counts toward the six" {
  var game = before_tenth([
    "user.ref = weak tea",
    "cart.ref = weak user",
    "tea.ref = weak cart",
    "font.ref = weak page",
    "log.next = weak font",
    "log.ref = weak job",
  ])

  seventh = parsed(game.memory, "font.next = weak log")
  expect not game.memory.allows(seventh)
  expect game.next_line() == "user.ref = strong tea" and game.weak_arrows().size == 5
  expect game.memory.run(seventh)
}

test "with no arrow to take, the tenth statement is the usual one, and the next hit is the twentieth" {
  var game = before_tenth(each([], ["cart.next = weak tea"]))
  var usual = Game { ..game, program: Program(1, 0) }
  expect game.next_line() == usual.next_line()

  // Each of the next ten has an arrow that it could take.
  for number in 11..=20 {
    game.memory = staged(["user.ref = weak tea"])
    expect (game.next_line() == "user.ref = strong tea") == (number == 20)
  }
}
