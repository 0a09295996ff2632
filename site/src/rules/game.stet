// One run, from the opening to its end.
import ./arrows { Arrow, Pointer, Space, is_chain }
import ./clutter { are_distinct }
import ./levels { Level }
import ./marks { Marks }
import ./memory { Memory, Statement }
import ./opening { Start }
import ./pressure { Pressure }
import ./program { Program }
import ./promises {
  has_built_clear_of, has_kept_garbage, has_kept_live_boxes, has_linked_no_garbage,
  has_no_new_weak_arrow, has_only_lost_garbage, has_paid_for_levels, has_run_the_clock,
  has_weak_arrows_to_old_boxes, is_decoy, is_fair_if_hit, is_garbage_in_reach, is_on_schedule,
}
import ./rings
import ./score { Award, Score, Style }
import ./sharing { is_unshared }
import ./sweeper { Controls, Sweeper }

// While the floor is clean, the program runs this much faster, so that a quick player isn't kept
// waiting.
const hurry = 3.0

pub type Ending = crashed(space: Space, chain: List<Arrow>) | out_of_memory

// What happened in a frame, for the page to show and to sound.
pub type Event =
  | ran(statement: Statement, cut_arrow: Arrow?)
  // `cleared` has the fields whose weak arrows made the box a decoy, and went with it.
  | swept(space: Space, name: Text, award: Award, cleared: List<Pointer>)
  | promoted(level: Level)

pub type Game {
  pub readonly memory: Memory,
  pub readonly sweeper: Sweeper = Sweeper { position: opening.parking_place },
  pub readonly level: Level,
  pub readonly score: Score = Score(),
  pub readonly swept_in_level: Int = 0,
  pub readonly pressure: Pressure = Pressure(),
  pub readonly marks: Marks = Marks(),
  pub readonly ending: Ending? = none,
  pub readonly program: Program,
  until_statement: F64 = 0.0,
}
  // A crash always comes with a chain that really leads from a root to the box.
  claim if @ending is some(:crashed(space, chain)) { is_chain(@memory.arrows, chain, space) }
  claim if @ending is some(:out_of_memory) { @memory.boxes.size >= pressure.red_line }
  claim if @level.habits.sharing > 0.0 { @level.number >= 4 }
  claim if @level.habits.weak_arrows > 0.0 { @level.number >= 5 }
  claim @level.habits.has_cache_hits == (@level.number >= 5)

pub fn Game.new(seed: Int, from: Start = Start {}) -> Game {
  claim result.ending is none and result.pressure.seconds_left == 8.0

  Game {
    memory: opening.first_memory(changes: from.changes),
    level: levels.numbered(from.level),
    program: Program(seed, from.statements_counted),
  }
}

pub fn Game.advance(edit self, controls: Controls, seconds: F64) -> List<Event> {
  claim if old @ending is not none { identical(self, old self) }

  // The run ends in a crash exactly when the sweeper touches a box that a root reaches.
  claim if old @ending is none {
    (@ending is some(:crashed(_, _)))
      == any space: Space { (old @memory).is_live(space) and @sweeper.touches(space) }
  }

  claim if old @ending is none and @ending is some(:crashed(struck, _)) { @sweeper.touches(struck) }

  // No live box ever leaves the floor.
  claim has_kept_live_boxes(old @memory, @memory)

  // Garbage stays where it is, and stays garbage, until the brooms reach it.
  claim every space: Space {
    @sweeper.brushes(space) or has_kept_garbage(old @memory, @memory, space)
  }

  // Then it's swept in that same frame, and nothing else counts as a box swept.
  claim if old @ending is none {
    every space: Space {
      if is_garbage_in_reach(old @memory, @sweeper, space) { @memory.free.has(space) }
    }
  }

  claim if old @ending is none
      and (any space: Space { is_garbage_in_reach(old @memory, @sweeper, space) }) {
    @score.boxes == old @score.boxes + 1
  } else {
    @score.boxes == old @score.boxes and @score.points == old @score.points
  }

  // A decoy counts once as it's swept, however many arrows make it one, and nothing else does.
  claim if old @ending is none
      and (any space: Space { is_decoy(old @memory, space) and @sweeper.brushes(space) }) {
    @score.decoys == old @score.decoys + 1
  } else {
    @score.decoys == old @score.decoys
  }

  // A new level gives a mark, and nothing else in a frame changes how many there are.
  claim has_paid_for_levels(old self, self)

  // The program links to no garbage, and drops no box on the sweeper or in its way.
  claim has_linked_no_garbage(old @memory, @memory)
  claim has_built_clear_of(@sweeper, old @memory, @memory)

  // No arrow is hidden by another, which could make a live box look like garbage.
  claim if are_distinct(old @memory.arrows) { are_distinct(@memory.arrows) }

  // Before level 4, no box gets a second chain.
  claim if @level.number < 4 and is_unshared(old @memory.arrows) { is_unshared(@memory.arrows) }

  // Before level 5, no weak arrow appears. None ever points at a box that has only just been put
  // down.
  claim @level.number >= 5 or has_no_new_weak_arrow(old @memory, @memory)
  claim has_weak_arrows_to_old_boxes(old @memory, @memory)

  // No hit comes before level 5, or between two tenth statements, and none shows as a cut.
  claim every event in result { is_fair_if_hit(self, event) }

  // A mark stops the program and the clock. Otherwise the clock goes by what's left after the
  // sweep.
  claim if old @ending is not none or @ending is some(:crashed(_, _)) or @marks.is_showing() {
    identical(@pressure, old @pressure)
      and has_only_lost_garbage(old @memory, @memory)
      and (@ending is some(:out_of_memory)) == (old @ending is some(:out_of_memory))
  } else {
    has_run_the_clock(
      old self,
      self,
      old @memory.boxes.size - (@score.boxes - old @score.boxes),
      seconds,
    )
  }

  var events = List<Event>()
  if @ending is not none { return events }
  @sweeper.drive(controls, seconds)
  @score.pass_time(seconds)
  @marks.pass_time(seconds)

  // It sweeps before the program moves, so that a box is judged by the arrows that the player saw.
  if @box_under_brooms() is some(space) { @sweep(space, edit events) }
  if @ending is none and not @marks.is_showing() { @run_program(seconds, edit events) }
  events
}

// Returns false if there's no mark to spend just now.
pub fn Game.mark(edit self) -> Bool {
  claim result == (old @ending is none and old @marks.left > 0 and not (old @marks).is_showing())
  claim if result {
    @marks.left == old @marks.left - 1 and @marks.is_showing()
  } else {
    identical(@marks, old @marks)
  }

  claim identical(self, Game { ..old self, marks: @marks })

  @ending is none and @marks.spend()
}

// The spaces are further apart than the sweeper is wide, so there's one at most.
fn Game.box_under_brooms(self) -> Space? {
  claim every space: Space {
    (result == space)
      == ((@memory.is_live(space) and @sweeper.touches(space))
        or is_garbage_in_reach(@memory, @sweeper, space))
  }

  proof sweeper.brushes_one_at_most(@sweeper)
  @memory.chains.keys().first_where(space => @sweeper.touches(space))
    else @memory.garbage().first_where(space => @sweeper.brushes(space))
}

fn Game.sweep(edit self, space: Space, edit events: List<Event>) {
  proved require @ending is none

  // The run ends if the box is live, and only then.
  claim if (old @memory).is_live(space) {
    @ending is some(:crashed(struck, _)) and struck == space
  } else {
    @ending is none
  }

  claim identical(@sweeper, old @sweeper) and has_kept_live_boxes(old @memory, @memory)
  claim has_only_lost_garbage(old @memory, @memory)
  claim if (old @memory).is_garbage(space) {
    @memory.free.has(space) and @score.boxes == old @score.boxes + 1
  } else {
    identical(@memory, old @memory) and identical(@score, old @score)
  }

  claim every other: Space {
    other == space or has_kept_garbage(old @memory, @memory, other)
  }

  claim @memory.boxes.size + @score.boxes == old @memory.boxes.size + old @score.boxes
  claim @score.decoys == old @score.decoys + if is_decoy(old @memory, space) { 1 } else { 0 }
  claim has_paid_for_levels(old self, self)
  claim if is_unshared(old @memory.arrows) { is_unshared(@memory.arrows) }
  claim every event in events { (old events).has(event) or event is not :ran(_, _) }

  name = @memory.name_of(:box(space))
  cleared = @memory.weak_pointers_to(space)
  style = Style {
    breaks_ring: rings.is_in_ring(@memory.arrows, space),
    is_decoy: @memory.is_decoy(space),
    is_drifting: @sweeper.is_drifting(),
  }

  match @memory.sweep(space) {
    :nothing_there => {}
    :needed(chain) => @ending = :crashed(space, chain)
    :collected => {
      events.push(:swept(space, name, @score.add_box(style), cleared))
      @count_toward_quota(edit events)
    }
  }
}

fn Game.count_toward_quota(edit self, edit events: List<Event>) {
  @swept_in_level += 1
  if @swept_in_level < @level.quota { return }
  @level = levels.numbered(@level.number + 1)
  @swept_in_level = 0
  @marks.earn()
  events.push(:promoted(@level))
}

fn Game.run_program(edit self, seconds: F64, edit events: List<Event>) {
  proved require @ending is none
  claim @ending is not some(:crashed(_, _))
  claim identical(@sweeper, old @sweeper) and has_kept_live_boxes(old @memory, @memory)
  claim every space: Space { has_kept_garbage(old @memory, @memory, space) }
  claim has_linked_no_garbage(old @memory, @memory)
  claim has_built_clear_of(@sweeper, old @memory, @memory)
  claim if are_distinct(old @memory.arrows) { are_distinct(@memory.arrows) }
  claim if @level.number < 4 and is_unshared(old @memory.arrows) { is_unshared(@memory.arrows) }
  claim @level.number >= 5 or has_no_new_weak_arrow(old @memory, @memory)
  claim has_weak_arrows_to_old_boxes(old @memory, @memory)
  claim has_run_the_clock(old self, self, old @memory.boxes.size, seconds)
  claim every event in events { (old events).has(event) or is_fair_if_hit(self, event) }
  claim every event in events {
    (old events).has(event) or is_on_schedule(old self, self, event)
  }

  if @pressure.build(@memory.boxes.size, seconds) {
    @ending = :out_of_memory
    return
  }

  @until_statement -= if @memory.garbage().is_empty() { seconds * hurry } else { seconds }
  if @until_statement > 0.0 { return }
  @until_statement += @level.beat

  statement = @program.next_statement(@memory, @level.habits, @sweeper)
  cut_arrow = @memory.arrow_cut_by(statement)
  spec before = @memory
  if @memory.run(statement) {
    prove if are_distinct(before.arrows) { are_distinct(@memory.arrows) } by {
      clutter.stays_distinct(before, statement, @memory.arrows)
    }

    prove if @level.number < 4 and is_unshared(before.arrows) { is_unshared(@memory.arrows) } by {
      sharing.stays_unshared(before, statement, @memory.arrows)
    }

    events.push(:ran(statement, cut_arrow))
  }
}
