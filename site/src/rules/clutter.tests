import ./arrows { Pointer }
import ./opening
import ./staging { parsed, staged }

fn arrow(from: Space, to: Space) -> Arrow {
  Arrow { from: Pointer { holder: :box(from), field: :next }, to }
}

// The steps from a space to the next one in line that an arrow takes, as it crosses the floor.
fn steps_of(from: Space, to: Space) -> List<(Int, Int)> {
  (across, down) = (to % 8 - from % 8, to / 8 - from / 8)
  var count = 7
  while across % count != 0 or down % count != 0 { count -= 1 }
  step = (to - from) / count
  List.filled_by(count, i => (from + i * step, from + (i + 1) * step))
}

// The claims rest on lies_along, so it's compared with an answer that's worked out in whole spaces.
test "any two arrows that share a step lie along each other, and short ones do only then" {
  from = Space(each(0..32))
  for to in all_spaces.filter(space => space != from) {
    for start in all_spaces {
      for end in all_spaces.filter(space => space != start) {
        (one, other) = (arrow(from, to), arrow(start, end))
        if steps_of(from, to).any(step => steps_of(start, end).has(step)) {
          expect lies_along(one, other)
        } else if is_near(:box(start), end) {
          expect not lies_along(one, other)
        }
      }
    }
  }
}

test "a short arrow lies along a long one that's only nearly in line with it" {
  expect lies_along(arrow(0, 1), arrow(0, 15)) and not lies_along(arrow(0, 1), arrow(0, 11))
}

test "no arrow of the opening lies along another" {
  arrows = opening.first_memory().arrows
  expect arrows.all(one => arrows.all(other => one == other or not lies_along(one, other)))
}

test "an arrow can be weakened where it lies, but neither kind can be laid along the other" {
  expect is_legible_after([], "user.next = weak cart")
  expect not is_legible_after([], "user.ref = weak cart")
  expect not is_legible_after(
    ["user.next = weak cart"],
    each("user.ref = cart", "user.ref = weak cart"),
  )
}

fn is_legible_after(lines: [Str], line: Str) -> Bool {
  memory = staged(lines)
  is_legible(memory, parsed(memory, line))
}
