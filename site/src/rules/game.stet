// One run, from the opening to its end.
import ./arrows { Arrow, Space, is_chain }
import ./memory { Memory }
import ./opening
import ./sweeper { Controls, Sweeper }

pub type Ending = crashed(space: Space, chain: List<Arrow>)

pub type Game {
  pub readonly memory: Memory,
  pub readonly sweeper: Sweeper,
  pub readonly swept: Int = 0,
  pub readonly ending: Ending? = none,
}
  // A crash always comes with a chain that really leads from a root to the box.
  claim if @ending is some(:crashed(space, chain)) { is_chain(@memory.arrows, chain, space) }

pub fn Game.new() -> Game {
  Game { memory: opening.first_memory(), sweeper: Sweeper { position: opening.start } }
}

pub fn Game.advance(edit self, controls: Controls, seconds: F64) {
  claim if old @ending is not none { identical(self, old self) }

  if @ending is not none { return }
  @sweeper.drive(controls, seconds)

  // The spaces are further apart than the sweeper is wide, so it touches one box at most.
  if @memory.boxes.keys().first_where(space => @sweeper.touches(space)) is some(space) {
    @sweep(space)
  }
}

fn Game.sweep(edit self, space: Space) {
  proved require @ending is none

  // The run ends if the box is live, and only then.
  claim (@ending is not none) == (old @memory).is_live(space)
  claim if (old @memory).is_garbage(space) { @memory.free.has(space) and @swept == old @swept + 1 }

  match @memory.sweep(space) {
    :nothing_there => {}
    :collected => @swept += 1
    :needed(chain) => @ending = :crashed(space, chain)
  }
}
