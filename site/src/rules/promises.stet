// The terms in which game.stet's claims say what a frame may do. None of this runs, and it spells
// out README.md's numbers, so that a slip in the code can't change it too.
import ./arrows { Space, is_rooted }
import ./game { Event, Game }
import ./memory { Memory }
import ./pressure
import ./program
import ./sweeper { Sweeper }

pub spec fn has_kept_live_boxes(before: Memory, after: Memory) -> Bool {
  every space: Space {
    if before.is_live(space) { after.boxes.get(space) == before.boxes.get(space) }
  }
}

pub spec fn has_kept_garbage(before: Memory, after: Memory, space: Space) -> Bool {
  not before.is_garbage(space)
    or (after.is_garbage(space) and after.boxes.get(space) == before.boxes.get(space))
}

pub spec fn has_only_lost_garbage(before: Memory, after: Memory) -> Bool {
  (every arrow in after.arrows { before.arrows.has(arrow) })
    and (every space: Space { before.boxes.has(space) or not after.boxes.has(space) })
    and (every space: Space { after.is_live(space) == before.is_live(space) })
}

pub spec fn is_garbage_in_reach(memory: Memory, truck: Sweeper, space: Space) -> Bool {
  memory.is_garbage(space) and truck.brushes(space)
}

pub spec fn is_decoy(memory: Memory, space: Space) -> Bool {
  memory.is_garbage(space) and any arrow in memory.arrows {
    arrow.is_weak and arrow.to == space and is_rooted(memory.arrows, arrow.from.holder)
  }
}

pub spec fn has_linked_no_garbage(before: Memory, after: Memory) -> Bool {
  every arrow in after.arrows { before.arrows.has(arrow) or not before.is_garbage(arrow.to) }
}

pub spec fn has_built_clear_of(truck: Sweeper, before: Memory, after: Memory) -> Bool {
  every space: Space {
    before.boxes.has(space) or not after.boxes.has(space) or truck.is_clear_of(space)
  }
}

pub spec fn has_no_new_weak_arrow(before: Memory, after: Memory) -> Bool {
  every arrow in after.arrows { not arrow.is_weak or before.arrows.has(arrow) }
}

pub spec fn has_weak_arrows_to_old_boxes(before: Memory, after: Memory) -> Bool {
  every arrow in after.arrows {
    not arrow.is_weak or after.boxes.get(arrow.to) == before.boxes.get(arrow.to)
  }
}

pub spec fn is_fair_if_hit(after: Game, event: Event) -> Bool {
  if event is :ran(:cache_hit(_, _), cut_arrow) {
    after.level.number >= 5 and after.program.statements_counted % 10 == 0 and cut_arrow is none
  } else {
    true
  }
}

// The statements count from level 5's first, and each tenth is a hit if it has an arrow to take.
pub spec fn is_on_schedule(before: Game, after: Game, event: Event) -> Bool {
  (count, is_counted) = (after.program.statements_counted, before.level.number >= 5)
  is_due = is_counted and count % 10 == 0 and program.has_arrow_to_take(before.memory.arrows)
  :ran(statement, _) = event else return true
  count == before.program.statements_counted + (if is_counted { 1 } else { 0 })
    and (statement is :cache_hit(_, _)) == is_due
    and (not is_due or program.takes_oldest(before.memory.arrows, statement))
}

// Each level comes with the box that fills the last one's quota, and with one mark, up to three.
pub spec fn has_paid_for_levels(before: Game, after: Game) -> Bool {
  if after.score.boxes > before.score.boxes and before.swept_in_level + 1 >= before.level.quota {
    after.level.number == before.level.number + 1
      and after.marks.left == min(before.marks.left + 1, 3)
  } else {
    identical(after.level, before.level) and after.marks.left == before.marks.left
  }
}

// The run ends for lack of memory exactly when its time in the red runs out.
pub spec fn has_run_the_clock(before: Game, after: Game, used: Int, seconds: F64) -> Bool {
  pressure.has_counted(before.pressure, after.pressure, used, seconds)
    and (after.ending is some(:out_of_memory))
      == (used >= 28 and after.pressure.seconds_left == 0.0)
}
