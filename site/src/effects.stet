// What's drawn on the floor for a moment and then fades. None of it changes the game.
import ./rules/arrows { Arrow, Space }
import ./rules/game { Event }
import ./rules/levels { Level }
import ./rules/memory { Statement }
import ./rules/score { Award }
import ./rules/sweeper { Sweeper }
import ./rules/vector { Vector }

// The style sheet fades each effect out within this many seconds.
const lifetime = 3.0

const trail_spacing = 12.0
const trail_length = 45

pub type Picture =
  | cross(arrow: Arrow)
  | trace(arrow: Arrow)
  | swept(space: Space, toward: Vector, award: Award)
  | banner(level: Level)
  | skid(from: Sweeper, to: Sweeper)

pub data Effect { key id: Int, born: F64, picture: Picture }

pub var effects: List<Effect> = []

// Where the sweeper has lately been, oldest first.
pub var trail: List<Sweeper> = []

var clock = 0.0
var next_id = 0

pub fn clear() {
  @effects = []
  @trail = []
}

pub fn record(event: Event, sweeper: Sweeper) {
  match event {
    :ran(statement, some(arrow)) => {
      add(:cross(arrow))

      // A trace would muddle the dashes of an arrow that's still there.
      if not only_weakens(statement, arrow) { add(:trace(arrow)) }
    }
    :ran(_, none) => {}
    :swept(space, _, award, _) => add(:swept(space, sweeper.position, award))
    :promoted(level) => add(:banner(level))
  }
}

// If a cut arrow's field still points at the same box, the arrow was just weakened where it lies.
fn only_weakens(statement: Statement, cut_arrow: Arrow) -> Bool {
  statement.arrow()?.to == cut_arrow.to
}

pub fn follow(sweeper: Sweeper, seconds: F64) {
  @clock += seconds
  while @effects.first() is some(oldest) and @clock - oldest.born > lifetime {
    _ = @effects.remove(0)
  }

  if @trail.last() is some(last) {
    if last.position.distance_to(sweeper.position) < trail_spacing { return }
    if sweeper.is_drifting() { add(:skid(last, sweeper)) }
  }

  @trail.push(sweeper)
  if @trail.size > trail_length { _ = @trail.remove(0) }
}

fn add(picture: Picture) {
  @effects.push(Effect { id: @next_id, born: @clock, picture })
  @next_id += 1
}
