import ./arrows { Field }
import ./opening

const stack = Pointer { holder: :root(:stack), field: :next }

fn field_of(space: Space, field: Field = :next) -> Pointer {
  Pointer { holder: :box(space), field }
}

// stack → 1 → 2 → 3 → 1
fn with_ring() -> Memory {
  var memory = Memory()
  expect memory.run(:allocate(stack, 1, "tea"))
  expect memory.run(:allocate(field_of(1), 2, "mug"))
  expect memory.run(:allocate(field_of(2), 3, "jam"))
  expect memory.run(:link(field_of(3), 1))
  memory
}

test "a whole ring becomes garbage when its last arrow from outside goes" {
  var memory = with_ring()
  expect memory.is_live(1) and memory.is_live(2) and memory.is_live(3)
  expect memory.run(:unlink(stack))
  expect memory.is_garbage(1) and memory.is_garbage(2) and memory.is_garbage(3)
  expect not memory.is_garbage(4)
}

test "the program can't link to garbage, write in it, or build over it" {
  var memory = with_ring()
  expect memory.run(:link(field_of(1), 3))
  expect not memory.run(:link(stack, 2))
  expect not memory.run(:link(field_of(2), 1))
  expect not memory.run(:allocate(stack, 2, "new"))
}

test "a new box in a swept space inherits none of the old one's arrows" {
  var memory = with_ring()
  expect memory.run(:unlink(stack))
  expect memory.sweep(2) == :collected
  expect memory.sweep(2) == :nothing_there
  expect memory.run(:allocate(stack, 2, "new"))
  expect memory.arrow_in(field_of(2)) is none and memory.arrow_in(field_of(1)) is none
  expect (memory.boxes.size, memory.free.size) == (3, 29)
}

test "sweeping a live box gives the chain that needs it" {
  var memory = with_ring()
  expect memory.sweep(2)
    == :needed([Arrow { from: stack, to: 1 }, Arrow { from: field_of(1), to: 2 }])
}

// These are spaces of the opening floor, and one that's free there.
const user = 8
const cart = 1
const tea = 10
const temp = 26
const mug = 0x19

test "an arrow that's weakened where it lies strands all beyond it" {
  var memory = opening.first_memory()
  expect memory.run(:weak_link(field_of(user), cart))
  expect memory.is_live(user) and memory.is_garbage(cart) and memory.is_garbage(tea)
  expect memory.arrow_in(field_of(user)) == Arrow { from: field_of(user), to: cart, is_weak: true }
}

test "a weak arrow can't be set to garbage, from garbage, or to the box that holds it" {
  (from, to) = each((user, temp), (temp, user), (user, user), (user, mug))
  var memory = opening.first_memory()
  expect not memory.run(:weak_link(field_of(from, field: :ref), to))
  expect memory == opening.first_memory()
}

test "either kind of arrow replaces either" {
  ref = field_of(user, field: :ref)
  var memory = opening.first_memory(changes: [:weak_link(ref, tea), :allocate(ref, mug, "mug")])
  expect memory.arrows.filter(arrow => arrow.from == ref) == [Arrow { from: ref, to: mug }]
  for to in [tea, cart] {
    expect memory.run(:weak_link(ref, to))
    expect memory.arrows.filter(arrow => arrow.from == ref)
      == [Arrow { from: ref, to, is_weak: true }]
  }
}

test "a seventh weak arrow is refused, though one of the six can be moved" {
  var memory = opening.first_memory()
  for space in memory.chains.keys().filter(space => space != tea) {
    expect memory.run(:weak_link(field_of(space, field: :ref), tea))
  }

  expect memory.arrows.count(arrow => arrow.is_weak) == 6
  expect not memory.run(:weak_link(field_of(tea), user)) and not memory.run(:weak_link(stack, user))
  expect memory.run(:weak_link(field_of(user, field: :ref), cart))

  // Those that start at garbage count until it's swept.
  expect memory.run(:unlink(field_of(user))) and not memory.run(:weak_link(stack, user))
  expect memory.sweep(cart) == :collected and memory.run(:weak_link(stack, user))
}

test "a swept box takes its weak arrows with it, and the next box there gets none" {
  ref = field_of(user, field: :ref)
  var memory = opening.first_memory(changes: [
    :weak_link(field_of(tea), user),
    :weak_link(ref, tea),
    :unlink(field_of(cart)),
  ])

  expect memory.sweep(tea) == :collected and memory.run(:allocate(field_of(cart), tea, "new"))
  expect memory.arrows.all(arrow => not arrow.is_weak) and memory.arrow_in(ref) is none
}

test "a hit makes a weak arrow ordinary, and it then keeps its box alive" {
  ref = field_of(user, field: :ref)
  var memory = opening.first_memory(changes: [:weak_link(ref, tea)])
  expect memory.run(:strong_link(ref, tea))
  expect memory == opening.first_memory(changes: [:link(ref, tea)])

  garbage = memory.garbage()
  expect memory.run(:unlink(field_of(user)))
  expect memory.garbage().filter(space => not garbage.has(space)) == [cart]
}

test "a hit needs a weak arrow that's in that field, and points at that box" {
  ref = field_of(user, field: :ref)
  memory = opening.first_memory(changes: [:weak_link(ref, tea)])
  (from, to) = each((ref, cart), (field_of(user), cart), (field_of(tea), user))
  expect not memory.allows(:strong_link(from, to))
}

test "a hit can't take a weak arrow that points at garbage, or starts there" {
  (from, to) = each((user, tea), (tea, user), (cart, tea))
  ref = field_of(from, field: :ref)
  var memory = opening.first_memory(changes: [:weak_link(ref, to)])
  expect memory.allows(:strong_link(ref, to))
  expect memory.run(:unlink(field_of(user))) and not memory.allows(:strong_link(ref, to))
}
