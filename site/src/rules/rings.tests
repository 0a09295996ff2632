import ./arrows { Pointer, all_spaces }

fn links(pairs: [(Space, Space)]) -> List<Arrow> {
  pairs.map(((from, to)) => Arrow { from: Pointer { holder: :box(from), field: :next }, to })
}

test "the boxes that lead into a ring, or out of it, aren't in it" {
  arrows = links([(0, 1), (1, 2), (2, 3), (3, 1), (3, 4)])
  expect all_spaces.filter(space => is_in_ring(arrows, space)) == [1, 2, 3]
}

test "two ways to the same box don't make a ring" {
  expect not is_in_ring(links([(0, 1), (0, 2), (1, 3), (2, 3)]), each(0..4))
}
