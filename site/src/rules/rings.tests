import ./arrows { Field, Pointer, all_spaces }

fn links(pairs: [(Space, Space)]) -> List<Arrow> {
  pairs.map(((from, to)) => Arrow { from: Pointer { holder: :box(from), field: :next }, to })
}

test "the boxes that lead into a ring, or out of it, aren't in it" {
  arrows = links([(0, 1), (1, 2), (2, 3), (3, 1), (3, 4)])
  expect all_spaces.filter(space => is_in_ring(arrows, space)) == [1, 2, 3]
}

test "two ways to the same box don't make a ring" {
  expect not is_in_ring(links([(0, 1), (0, 2), (1, 3), (2, 3)]), each(0..4))
}

test "a loop with a weak arrow in it is no ring" {
  var arrows = links([(0, 1), (1, 2), (2, 0)])
  arrows[each(0..3)].is_weak = true
  expect not is_in_ring(arrows, each(0..3))
}

// Whether some way of following up to this many ordinary arrows leads from one box to the other.
fn leads_to(arrows: [Arrow], from: Space, to: Space, steps: Int) -> Bool {
  steps > 0 and arrows.any(arrow => {
    not arrow.is_weak
      and arrow.from.holder == :box(from)
      and (arrow.to == to or leads_to(arrows, arrow.to, to, steps - 1))
  })
}

test "rings are found through either field, however three boxes are linked" {
  // Each of the six fields is a digit in base 4, where a 3 points out to a fourth box.
  weak_field = each(0..=6)  // With a 6, none is weak.
  for layout in 0..(4).pow(6) {
    arrows = List.filled_by(6, i => Arrow {
      from: Pointer { holder: :box(i / 2), field: Field.all[i % 2] },
      to: layout / (4).pow(i) % 4,
      is_weak: i == weak_field,
    })

    for space in 0..4 {
      expect is_in_ring(arrows, space) == leads_to(arrows, space, space, 3)
    }
  }
}
