import random
import ./levels
import ./opening
import ./vector { Vector }

const parked = Sweeper { position: Vector { x: 585.0, y: 325.0 } }

const everything = Habits {
  live_boxes: 13,
  rings: 0.6,
  sharing: 0.5,
  moving: 0.5,
  weak_arrows: 1.0,
}

// A slow and plain answer to compare with, which shares no code with the real one.
fn plain_live_spaces(memory: Memory) -> List<Space> {
  var found = Set<Space>()
  for _ in 0..32 {
    for arrow in memory.arrows {
      if arrow.is_weak or (arrow.from.holder is :box(from) and not found.has(from)) { continue }
      found.add(arrow.to)
    }
  }

  found.keys().sorted()
}

// Runs the program, sweeping up now and then, and shows each statement before it's carried out.
fn watch(seed: Int, habits: Habits, count: Int, look: fn(Memory, Statement)) {
  var rng = random.new(seed), memory = opening.first_memory()
  for turn in 0..count {
    statement = propose(edit rng, memory, habits, parked)
    look(memory, statement)
    expect memory.run(statement)
    if turn % 12 == 11 {
      for space in memory.boxes.keys() { _ = memory.sweep(space) }
    }
  }
}

test "the program touches only live boxes, and builds well away from the sweeper" {
  watch(each(0..6), everything, 100, (memory, statement) => {
    live_spaces = plain_live_spaces(memory)
    expect memory.chains.keys().sorted() == live_spaces and live_spaces.size <= 15
    if statement.pointer().holder is :box(space) { expect live_spaces.has(space) }
    match statement {
      :link(_, space) | :weak_link(_, space) | :cache_hit(_, space) => expect live_spaces.has(space)
      :allocate(_, space, name) =>
        expect not [11, 12, 19, 20].has(space) and not memory.boxes.values().has(name)
      :unlink(pointer) => expect memory.arrow_in(pointer) is not none
    }
  })
}

test "it strands rings if it's in the habit, and not otherwise" {
  habit = each(0.0, 1.0)
  var stranded_rings = 0
  watch(1, Habits { live_boxes: 11, rings: habit }, 100, (memory, statement) => {
    lost = stranded_by(memory, statement)
    if lost.any(space => rings.is_in_ring(memory.arrows, space)) { stranded_rings += 1 }
  })

  expect if habit == 0.0 { stranded_rings == 0 } else { stranded_rings >= 8 }
}

test "nearly every arrow is short" {
  var long_arrows = 0
  watch(each(0..3), everything, 100, (_, statement) => {
    if statement.arrow() is some(arrow) and not clutter.is_near(arrow.from.holder, arrow.to) {
      long_arrows += 1
    }
  })

  expect long_arrows <= 3
}

test "the levels bring lists, trees, rings, shared boxes, weak arrows and then all of them" {
  (level, expected) = each(
    (1, ""),
    (2, "branch"),
    (3, "branch ring"),
    (4, "branch ring share"),
    (5, "branch ring share weak weaken"),
    (6, "branch ring share weak weaken"),
  )

  var seen = Set<Text>()
  watch(1, levels.numbered(level).habits, 100, (memory, statement) => {
    match statement {
      :allocate(pointer, _, _) if pointer.field == :ref => seen.add("branch")
      :link(pointer, to) if memory.arrow_in(pointer) is none => {
        is_ring = rings.is_in_ring(memory.arrows + [arrows.Arrow { from: pointer, to }], to)
        seen.add(if is_ring { "ring" } else { "share" })
      }
      :weak_link(pointer, to) => {
        is_in_place = memory.arrow_in(pointer) == Arrow { from: pointer, to }
        seen.add(if is_in_place { "weaken" } else { "weak" })
      }
      else => {}
    }
  })

  expect seen.keys().sorted().join(" ") == expected
}
