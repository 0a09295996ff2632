import ./arrows { Field }

const stack = Pointer { holder: :root(:stack), field: :next }

fn field_of(space: Space, field: Field = :next) -> Pointer {
  Pointer { holder: :box(space), field }
}

// stack → 1 → 2 → 3 → 1
fn with_ring() -> Memory {
  var memory = Memory()
  expect memory.run(:allocate(stack, 1, "tea"))
  expect memory.run(:allocate(field_of(1), 2, "mug"))
  expect memory.run(:allocate(field_of(2), 3, "jam"))
  expect memory.run(:link(field_of(3), 1))
  memory
}

test "a whole ring becomes garbage when its last arrow from outside goes" {
  var memory = with_ring()
  expect memory.is_live(1) and memory.is_live(2) and memory.is_live(3)
  expect memory.run(:unlink(stack))
  expect memory.is_garbage(1) and memory.is_garbage(2) and memory.is_garbage(3)
  expect not memory.is_garbage(4)
}

test "the program can't link to garbage, write in it, or build over it" {
  var memory = with_ring()
  expect memory.run(:link(field_of(1), 3))
  expect not memory.run(:link(stack, 2))
  expect not memory.run(:link(field_of(2), 1))
  expect not memory.run(:allocate(stack, 2, "new"))
}

test "a new box in a swept space inherits none of the old one's arrows" {
  var memory = with_ring()
  expect memory.run(:unlink(stack))
  expect memory.sweep(2) == :collected
  expect memory.sweep(2) == :nothing_there
  expect memory.run(:allocate(stack, 2, "new"))
  expect memory.target(field_of(2)) is none and memory.target(field_of(1)) is none
  expect (memory.boxes.size, memory.free.size) == (3, 29)
}

test "sweeping a live box gives the chain that needs it" {
  var memory = with_ring()
  expect memory.sweep(2)
    == :needed([Arrow { from: stack, to: 1 }, Arrow { from: field_of(1), to: 2 }])
}
