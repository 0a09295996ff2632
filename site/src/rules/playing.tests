// Plays whole runs, for the tests of what turns up in them.
import ./autopilot
import ./game { Event, Game }
import ./sweeper { Controls }

// Plays until the run or its last level is over, and shows the run and its events after each frame.
// The autopilot drives, or else the sweeper stays parked.
pub fn play(
  edit run: Game,
  last_level: Int,
  is_driven: Bool = true,
  frame: F64 = 0.05,
  look: fn(Game, [Event]),
) {
  while run.ending is none and run.level.number <= last_level {
    controls = if is_driven { autopilot.controls_for(run.sweeper, run.memory) } else { Controls {} }
    events = run.advance(controls, frame)
    look(run, events)
  }
}
