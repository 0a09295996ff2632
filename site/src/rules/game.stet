// One run, from the opening to its end.
import ./arrows { Arrow, Pointer, Space, is_chain, is_rooted }
import ./clutter { are_distinct }
import ./levels { Level }
import ./marks { Marks }
import ./memory { Memory, Statement }
import ./opening { Start }
import ./pressure { Pressure }
import ./program { Program }
import ./rings
import ./score { Award, Score, Style }
import ./sharing { is_unshared }
import ./sweeper { Controls, Sweeper }

// While the floor is clean, the program runs this much faster, so that a quick player isn't kept
// waiting.
const hurry = 3.0

pub type Ending = crashed(space: Space, chain: List<Arrow>) | out_of_memory

// What happened in a frame, for the page to show and to sound.
pub type Event =
  | ran(statement: Statement, cut_arrow: Arrow?)
  // `cleared` has the fields whose weak arrows made the box a decoy, and went with it.
  | swept(space: Space, name: Text, award: Award, cleared: List<Pointer>)
  | promoted(level: Level)

pub type Game {
  pub readonly memory: Memory,
  pub readonly sweeper: Sweeper = Sweeper { position: opening.parking_place },
  pub readonly level: Level,
  pub readonly score: Score = Score(),
  pub readonly swept_in_level: Int = 0,
  pub readonly pressure: Pressure = Pressure(),
  pub readonly marks: Marks = Marks(),
  pub readonly ending: Ending? = none,
  pub readonly program: Program,
  until_statement: F64 = 0.0,
}
  // A crash always comes with a chain that really leads from a root to the box.
  claim if @ending is some(:crashed(space, chain)) { is_chain(@memory.arrows, chain, space) }
  claim if @ending is some(:out_of_memory) { @memory.boxes.size >= pressure.red_line }
  claim if @level.habits.sharing > 0.0 { @level.number >= 4 }
  claim if @level.habits.weak_arrows > 0.0 { @level.number >= 5 }
  claim @level.habits.has_cache_hits == (@level.number >= 5)

pub fn Game.new(seed: Int, from: Start = Start {}) -> Game {
  claim result.ending is none and result.pressure.seconds_left == 8.0

  Game {
    memory: opening.first_memory(changes: from.changes),
    level: levels.numbered(from.level),
    program: Program(seed, from.statements_counted),
  }
}

pub fn Game.advance(edit self, controls: Controls, seconds: F64) -> List<Event> {
  claim if old @ending is not none { identical(self, old self) }

  // The run ends in a crash exactly when the sweeper touches a box that a root reaches.
  claim if old @ending is none {
    (@ending is some(:crashed(_, _)))
      == any space: Space { (old @memory).is_live(space) and @sweeper.touches(space) }
  }

  claim if old @ending is none and @ending is some(:crashed(hit, _)) { @sweeper.touches(hit) }

  // No live box ever leaves the floor.
  claim has_kept_live_boxes(old @memory, @memory)

  // Garbage stays where it is, and stays garbage, until the brooms reach it.
  claim every space: Space {
    @sweeper.brushes(space) or has_kept_garbage(old @memory, @memory, space)
  }

  // Then it's swept in that same frame, and nothing else counts as a box swept.
  claim if old @ending is none {
    every space: Space {
      if is_garbage_in_reach(old @memory, @sweeper, space) { @memory.free.has(space) }
    }
  }

  claim if old @ending is none
      and (any space: Space { is_garbage_in_reach(old @memory, @sweeper, space) }) {
    @score.boxes == old @score.boxes + 1
  } else {
    @score.boxes == old @score.boxes and @score.points == old @score.points
  }

  // A decoy counts once as it's swept, however many arrows make it one, and nothing else does.
  claim if old @ending is none
      and (any space: Space { is_decoy(old @memory, space) and @sweeper.brushes(space) }) {
    @score.decoys == old @score.decoys + 1
  } else {
    @score.decoys == old @score.decoys
  }

  // A new level gives a mark, and nothing else in a frame changes how many there are.
  claim has_paid_for_levels(old self, self)

  // The program links to no garbage, and drops no box on the sweeper or in its way.
  claim has_linked_no_garbage(old @memory, @memory)
  claim has_built_clear_of(@sweeper, old @memory, @memory)

  // No arrow is hidden by another, which could make a live box look like garbage.
  claim if are_distinct(old @memory.arrows) { are_distinct(@memory.arrows) }

  // Before level 4, no box gets a second chain.
  claim if @level.number < 4 and is_unshared(old @memory.arrows) { is_unshared(@memory.arrows) }

  // Before level 5, no weak arrow appears. None ever points at a box that has only just been put
  // down.
  claim @level.number >= 5 or has_no_new_weak_arrow(old @memory, @memory)
  claim has_weak_arrows_to_old_boxes(old @memory, @memory)

  // No hit comes before level 5, or between two tenth statements, and none shows as a cut.
  claim every event in result { is_fair_if_hit(self, event) }

  // A mark stops the program and the clock. Otherwise the clock goes by what's left after the
  // sweep.
  claim if old @ending is not none or @ending is some(:crashed(_, _)) or @marks.is_showing() {
    identical(@pressure, old @pressure)
      and has_only_lost_garbage(old @memory, @memory)
      and (@ending is some(:out_of_memory)) == (old @ending is some(:out_of_memory))
  } else {
    has_run_the_clock(
      old self,
      self,
      old @memory.boxes.size - (@score.boxes - old @score.boxes),
      seconds,
    )
  }

  var events = List<Event>()
  if @ending is not none { return events }
  @sweeper.drive(controls, seconds)
  @score.pass_time(seconds)
  @marks.pass_time(seconds)

  // It sweeps before the program moves, so that a box is judged by the arrows that the player saw.
  if @box_under_brooms() is some(space) { @sweep(space, edit events) }
  if @ending is none and not @marks.is_showing() { @run_program(seconds, edit events) }
  events
}

spec fn has_kept_live_boxes(before: Memory, after: Memory) -> Bool {
  every space: Space {
    if before.is_live(space) { after.boxes.get(space) == before.boxes.get(space) }
  }
}

spec fn has_kept_garbage(before: Memory, after: Memory, space: Space) -> Bool {
  not before.is_garbage(space)
    or (after.is_garbage(space) and after.boxes.get(space) == before.boxes.get(space))
}

spec fn has_linked_no_garbage(before: Memory, after: Memory) -> Bool {
  every arrow in after.arrows { before.arrows.has(arrow) or not before.is_garbage(arrow.to) }
}

spec fn has_no_new_weak_arrow(before: Memory, after: Memory) -> Bool {
  every arrow in after.arrows { not arrow.is_weak or before.arrows.has(arrow) }
}

spec fn has_weak_arrows_to_old_boxes(before: Memory, after: Memory) -> Bool {
  every arrow in after.arrows {
    not arrow.is_weak or after.boxes.get(arrow.to) == before.boxes.get(arrow.to)
  }
}

spec fn is_fair_if_hit(after: Game, event: Event) -> Bool {
  if event is :ran(:strong_link(_, _), cut_arrow) {
    after.level.number >= 5 and after.program.statements_counted % 10 == 0 and cut_arrow is none
  } else {
    true
  }
}

// The statements count from level 5's first, and each tenth is a hit if it has an arrow to take.
spec fn is_on_schedule(before: Game, after: Game, event: Event) -> Bool {
  :ran(statement, _) = event else return false
  (count, is_counted) = (after.program.statements_counted, before.level.number >= 5)
  count == before.program.statements_counted + (if is_counted { 1 } else { 0 })
    and if is_counted and count % 10 == 0 and program.has_arrow_to_take(before.memory.arrows) {
      program.takes_oldest(before.memory.arrows, statement)
    } else {
      statement is not :strong_link(_, _)
    }
}

spec fn has_built_clear_of(truck: Sweeper, before: Memory, after: Memory) -> Bool {
  every space: Space {
    before.boxes.has(space) or not after.boxes.has(space) or truck.is_clear_of(space)
  }
}

spec fn has_only_lost_garbage(before: Memory, after: Memory) -> Bool {
  (every arrow in after.arrows { before.arrows.has(arrow) })
    and (every space: Space { before.boxes.has(space) or not after.boxes.has(space) })
    and (every space: Space { after.is_live(space) == before.is_live(space) })
}

// Each level comes with the box that fills the last one's quota, and with one mark, up to three.
spec fn has_paid_for_levels(before: Game, after: Game) -> Bool {
  if after.score.boxes > before.score.boxes and before.swept_in_level + 1 >= before.level.quota {
    after.level.number == before.level.number + 1
      and after.marks.left == min(before.marks.left + 1, 3)
  } else {
    identical(after.level, before.level) and after.marks.left == before.marks.left
  }
}

// The run ends for lack of memory exactly when its time in the red runs out.
spec fn has_run_the_clock(before: Game, after: Game, used: Int, seconds: F64) -> Bool {
  pressure.has_counted(before.pressure, after.pressure, used, seconds)
    and (after.ending is some(:out_of_memory))
      == (used >= 28 and after.pressure.seconds_left == 0.0)
}

spec fn is_garbage_in_reach(memory: Memory, truck: Sweeper, space: Space) -> Bool {
  memory.is_garbage(space) and truck.brushes(space)
}

spec fn is_decoy(memory: Memory, space: Space) -> Bool {
  memory.is_garbage(space) and any arrow in memory.arrows {
    arrow.is_weak and arrow.to == space and is_rooted(memory.arrows, arrow.from.holder)
  }
}

// Returns false if there's no mark to spend just now.
pub fn Game.mark(edit self) -> Bool {
  claim result == (old @ending is none and old @marks.left > 0 and not (old @marks).is_showing())
  claim if result {
    @marks.left == old @marks.left - 1 and @marks.is_showing()
  } else {
    identical(@marks, old @marks)
  }

  claim identical(self, Game { ..old self, marks: @marks })

  @ending is none and @marks.spend()
}

// The spaces are further apart than the sweeper is wide, so there's one at most.
fn Game.box_under_brooms(self) -> Space? {
  claim every space: Space {
    (result == space)
      == ((@memory.is_live(space) and @sweeper.touches(space))
        or is_garbage_in_reach(@memory, @sweeper, space))
  }

  proof sweeper.brushes_one_at_most(@sweeper)
  @memory.chains.keys().first_where(space => @sweeper.touches(space))
    else @memory.garbage().first_where(space => @sweeper.brushes(space))
}

fn Game.sweep(edit self, space: Space, edit events: List<Event>) {
  proved require @ending is none

  // The run ends if the box is live, and only then.
  claim if (old @memory).is_live(space) {
    @ending is some(:crashed(hit, _)) and hit == space
  } else {
    @ending is none
  }

  claim identical(@sweeper, old @sweeper) and has_kept_live_boxes(old @memory, @memory)
  claim has_only_lost_garbage(old @memory, @memory)
  claim if (old @memory).is_garbage(space) {
    @memory.free.has(space) and @score.boxes == old @score.boxes + 1
  } else {
    identical(@memory, old @memory) and identical(@score, old @score)
  }

  claim every other: Space {
    other == space or has_kept_garbage(old @memory, @memory, other)
  }

  claim @memory.boxes.size + @score.boxes == old @memory.boxes.size + old @score.boxes
  claim @score.decoys == old @score.decoys + if is_decoy(old @memory, space) { 1 } else { 0 }
  claim has_paid_for_levels(old self, self)
  claim if is_unshared(old @memory.arrows) { is_unshared(@memory.arrows) }
  claim every event in events { (old events).has(event) or event is not :ran(_, _) }

  name = @memory.name_of(:box(space))
  cleared = @memory.weak_pointers_to(space)
  style = Style {
    breaks_ring: rings.is_in_ring(@memory.arrows, space),
    is_decoy: @memory.is_decoy(space),
    is_drifting: @sweeper.is_drifting(),
  }

  match @memory.sweep(space) {
    :nothing_there => {}
    :needed(chain) => @ending = :crashed(space, chain)
    :collected => {
      events.push(:swept(space, name, @score.add_box(style), cleared))
      @count_toward_quota(edit events)
    }
  }
}

fn Game.count_toward_quota(edit self, edit events: List<Event>) {
  @swept_in_level += 1
  if @swept_in_level < @level.quota { return }
  @level = levels.numbered(@level.number + 1)
  @swept_in_level = 0
  @marks.earn()
  events.push(:promoted(@level))
}

fn Game.run_program(edit self, seconds: F64, edit events: List<Event>) {
  proved require @ending is none
  claim @ending is not some(:crashed(_, _))
  claim identical(@sweeper, old @sweeper) and has_kept_live_boxes(old @memory, @memory)
  claim every space: Space { has_kept_garbage(old @memory, @memory, space) }
  claim has_linked_no_garbage(old @memory, @memory)
  claim has_built_clear_of(@sweeper, old @memory, @memory)
  claim if are_distinct(old @memory.arrows) { are_distinct(@memory.arrows) }
  claim if @level.number < 4 and is_unshared(old @memory.arrows) { is_unshared(@memory.arrows) }
  claim @level.number >= 5 or has_no_new_weak_arrow(old @memory, @memory)
  claim has_weak_arrows_to_old_boxes(old @memory, @memory)
  claim has_run_the_clock(old self, self, old @memory.boxes.size, seconds)
  claim every event in events { (old events).has(event) or is_fair_if_hit(self, event) }
  claim every event in events {
    (old events).has(event) or is_on_schedule(old self, self, event)
  }

  if @pressure.build(@memory.boxes.size, seconds) {
    @ending = :out_of_memory
    return
  }

  @until_statement -= if @memory.garbage().is_empty() { seconds * hurry } else { seconds }
  if @until_statement > 0.0 { return }
  @until_statement += @level.beat

  statement = @program.next_statement(@memory, @level.habits, @sweeper)
  cut_arrow = @memory.arrow_cut_by(statement)
  spec before = @memory
  if @memory.run(statement) {
    prove if are_distinct(before.arrows) { are_distinct(@memory.arrows) } by {
      clutter.stays_distinct(before, statement, @memory.arrows)
    }

    prove if @level.number < 4 and is_unshared(before.arrows) { is_unshared(@memory.arrows) } by {
      sharing.stays_unshared(before, statement, @memory.arrows)
    }

    events.push(:ran(statement, cut_arrow))
  }
}
