import ./staging { arrow_for, parsed, pointer_named, run_line, space_named, staged }

fn with_ring() -> Memory {
  var memory = Memory()
  expect memory.runs("stack.next = new tea at 0x01")
  expect memory.runs("tea.next = new mug at 0x02")
  expect memory.runs("mug.next = new jam at 0x03")
  expect memory.runs("jam.next = tea")
  memory
}

fn Memory.runs(edit self, line: Str) -> Bool { run_line(edit self, line) }
fn Memory.sweep_box(edit self, name: Str) -> Sweep { @sweep(space_named(self, name)) }
fn Memory.live_names(self) -> List<Text> { @names_where(space => @is_live(space)) }
fn Memory.garbage_names(self) -> List<Text> { @names_where(space => @is_garbage(space)) }

// This asks about the free spaces too, and panics if one is chosen.
fn Memory.names_where(self, is_chosen: fn(Space) -> Bool) -> List<Text> {
  arrows.all_spaces.filter(is_chosen).map(space => @name_of(:box(space))).sorted()
}

fn Memory.arrows_from(self, pointer: Str) -> List<Arrow> {
  @arrows.filter(arrow => arrow.from == pointer_named(self, pointer))
}

test "a whole ring becomes garbage when its last arrow from outside goes" {
  var memory = with_ring()
  expect memory.live_names() == ["jam", "mug", "tea"]
  expect memory.runs("stack.next = null")
  expect memory.garbage_names() == ["jam", "mug", "tea"]
}

test "the program can't link to garbage, write in it, or build over it" {
  var memory = with_ring()
  expect memory.runs("tea.next = jam")
  expect not memory.runs("stack.next = mug")
  expect not memory.runs("mug.next = tea")
  expect not memory.runs("stack.next = new cup at 0x02")
}

test "a new box in a swept space inherits none of the old one's arrows" {
  var memory = with_ring()
  expect memory.runs("stack.next = null")
  expect memory.sweep_box("mug") == :collected
  expect memory.sweep_box("0x02") == :nothing_there
  expect memory.runs("stack.next = new cup at 0x02")
  expect memory.arrows_from("cup.next") == [] and memory.arrows_from("tea.next") == []
  expect (memory.boxes.size, memory.free.size) == (3, 29)
}

test "sweeping a live box gives the chain that needs it" {
  var memory = with_ring()
  chain = ["stack.next = tea", "tea.next = mug"].map(line => arrow_for(memory, line))
  expect memory.sweep_box("mug") == :needed(chain)
}

test "an arrow that's weakened where it lies strands all beyond it" {
  memory = staged(["user.next = weak cart"])
  expect memory.live_names().has("user")
  expect memory.garbage_names() == ["cart", "echo", "ping", "pong", "tea", "temp"]
  expect memory.arrows_from("user.next")
    == [Arrow { ..arrow_for(memory, "user.next = cart"), is_weak: true }]
}

test "a weak arrow can't be set to garbage, from garbage, or to the box that holds it" {
  (from, to) = each(("user", "temp"), ("temp", "user"), ("user", "user"), ("user", "0x19"))
  var memory = staged([])
  expect not memory.runs("{from}.ref = weak {to}")
  expect memory == staged([])
}

test "either kind of arrow replaces either" {
  var memory = staged(["user.ref = weak tea", "user.ref = new mug at 0x19"])
  from = pointer_named(memory, "user.ref")
  expect memory.arrows_from("user.ref") == [Arrow { from, to: 0x19 }]
  for name in ["tea", "cart"] {
    expect memory.runs("user.ref = weak {name}")
    expect memory.arrows_from("user.ref")
      == [Arrow { from, to: space_named(memory, name), is_weak: true }]
  }
}

test "losing an ordinary arrow is a cut, even to a weak one, and losing a weak one isn't" {
  var memory = staged(["user.ref = weak tea"])
  expect memory.arrow_cut_by(parsed(memory, "user.ref = null")) is none
  expect memory.arrow_cut_by(parsed(memory, "user.ref = page")) is none
  weakening = parsed(memory, "page.next = weak font")
  expect memory.arrow_cut_by(weakening) == arrow_for(memory, "page.next = font")

  // That makes font a decoy.
  expect memory.run(weakening)
  font = space_named(memory, "font")
  expect memory.is_garbage(font) and memory.is_decoy(font)
  expect memory.weak_pointers_to(font) == [pointer_named(memory, "page.next")]
}

test "a seventh weak arrow is refused, though one of the six can be moved" {
  var memory = staged([])
  for name in memory.live_names().filter(name => name != "tea") {
    expect memory.runs("{name}.ref = weak tea")
  }

  expect memory.arrows.count(arrow => arrow.is_weak) == 6
  expect not memory.runs("tea.next = weak user") and not memory.runs("stack.next = weak user")
  expect memory.runs("user.ref = weak cart")

  // Those that start at garbage count until it's swept.
  expect memory.runs("user.next = null") and not memory.runs("stack.next = weak user")
  expect memory.sweep_box("cart") == :collected and memory.runs("stack.next = weak user")
}

test "a swept box takes its weak arrows with it, and the next box there gets none" {
  var memory = staged(["tea.next = weak user", "user.ref = weak tea", "cart.next = null"])
  expect memory.sweep_box("tea") == :collected and memory.runs("cart.next = new cup at 0x0a")
  expect memory.arrows.all(arrow => not arrow.is_weak) and memory.arrows_from("user.ref") == []
}

test "a hit makes a weak arrow ordinary, and it then keeps its box alive" {
  var memory = staged(["user.ref = weak tea"])
  expect memory.runs("user.ref = strong tea")
  expect memory == staged(["user.ref = tea"])

  garbage = memory.garbage_names()
  expect memory.runs("user.next = null")
  expect memory.garbage_names().filter(name => not garbage.has(name)) == ["cart"]
}

test "a hit needs a weak arrow that's in that field, and points at that box" {
  memory = staged(["user.ref = weak tea"])
  line = each("user.ref = strong cart", "user.next = strong cart", "tea.next = strong user")
  expect not memory.allows(parsed(memory, line))
}

test "a hit can't take a weak arrow that points at garbage, or starts there" {
  (from, to) = each(("user", "tea"), ("tea", "user"), ("cart", "tea"))
  var memory = staged(["{from}.ref = weak {to}"])
  cache_hit = parsed(memory, "{from}.ref = strong {to}")
  expect memory.allows(cache_hit)
  expect memory.runs("user.next = null") and not memory.allows(cache_hit)
}
