import ./arrows { Field, Holder, Pointer, Root }
import ./game { Game }
import ./opening { Start }
import ./playing { play }
import ./rings

// Where each chain ends that goes on from this holder, and visits no box twice. This is a slow and
// plain answer, which shares no code with the real one.
fn ends_from(arrows: [Arrow], holder: Holder, visited: [Space]) -> List<Space> {
  arrows
    .filter(
      arrow => not arrow.is_weak and arrow.from.holder == holder and not visited.has(arrow.to)
    )
    .flat_map(arrow => [arrow.to] + ends_from(arrows, :box(arrow.to), visited + [arrow.to]))
}

fn has_box_with_two_chains(arrows: [Arrow]) -> Bool {
  ends = Root.all.flat_map(root => ends_from(arrows, :root(root), []))
  Set.of(ends).size < ends.size
}

test "shared boxes are found, and no ring is taken for one, however three boxes are linked" {
  // Each of the eight fields is a digit in base 4, where a 3 is no arrow.
  holders: List<Holder> = [:root(:stack), :box(0), :box(1), :box(2)]
  weak_field = each(0, 2, 8)  // These are the root's, a box's and none.
  for layout in 0..(4).pow(8) {
    arrows = List
      .filled_by(8, i => Arrow {
        from: Pointer { holder: holders[i / 2], field: Field.all[i % 2] },
        to: layout / (4).pow(i) % 4,
        is_weak: i == weak_field,
      })
      .filter(arrow => arrow.to != 3)

    expect has_no_shared_box(arrows) != has_box_with_two_chains(arrows)
  }
}

test "the opening has no shared box" {
  expect not has_box_with_two_chains(opening.first_memory().arrows)
}

// Shows the floor after each frame that changed it, up to the end of this level.
fn watch_floors(edit run: Game, last_level: Int, is_driven: Bool, look: fn(Memory)) {
  play(edit run, last_level, is_driven: is_driven, (now, events) => {
    if not events.is_empty() and now.level.number <= last_level { look(now.memory) }
  })
}

test "driven or parked, no frame of levels 1 to 3 has a box with two chains" (seed: u32) {
  set_time_limit(120s)
  (level, is_driven) = each((1, true), (1, false), (2, false), (3, false))
  var run = Game(seed, from: Start { level })
  watch_floors(edit run, 3, is_driven, memory => {
    expect not has_box_with_two_chains(memory.arrows)
  })
}

test "rings still form on level 3, and shared boxes on level 4" {
  (seed, level) = (each(0..4), each(2, 3, 4))
  var run = Game(seed, from: Start { level }), has_ring = false, has_shared_box = false
  watch_floors(edit run, level, false, memory => {
    if memory.chains.keys().any(space => rings.is_in_ring(memory.arrows, space)) { has_ring = true }
    if has_box_with_two_chains(memory.arrows) { has_shared_box = true }
  })

  expect has_shared_box == (level == 4)
  if level < 4 { expect has_ring == (level == 3) }
}
