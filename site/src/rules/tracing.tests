import ./arrows { Field, Pointer }

fn from_root(to: Space) -> Arrow {
  Arrow { from: Pointer { holder: :root(:stack), field: :next }, to }
}

fn link(from: Space, to: Space, field: Field = :next) -> Arrow {
  Arrow { from: Pointer { holder: :box(from), field }, to }
}

fn reached(arrows: [Arrow]) -> List<Space> { trace_roots(arrows).keys().sorted() }

expect reached([]) == []
expect reached([link(2, 3), link(1, 2), from_root(1)]) == [1, 2, 3]

test "a ring is garbage unless a root reaches it" {
  ring: List<Arrow> = [link(1, 2), link(2, 3), link(3, 1)]
  expect reached(ring) == []
  expect reached(ring + [from_root(2)]) == [1, 2, 3]
}

test "pointing at a live box, or at itself, doesn't keep a box alive" {
  expect reached([from_root(1), link(2, 1), link(3, 3)]) == [1]
}

test "a box is given its shortest chain" {
  arrows = [from_root(1), link(1, 2), link(2, 3), link(3, 4), link(1, 4, field: :ref)]
  expect trace_roots(arrows).get(4) == [from_root(1), link(1, 4, field: :ref)]
}

test "no chain uses a weak arrow, even where that would be shorter" {
  (to_three, to_four) = (link(1, 3, field: :ref), link(3, 4))
  chain: List<Arrow> = [from_root(1), link(1, 2), link(2, 3)]
  arrows = [Arrow { ..to_three, is_weak: true }, Arrow { ..to_four, is_weak: true }] + chain
  expect reached(arrows) == [1, 2, 3] and trace_roots(arrows).get(3) == chain
}
