// Where a run begins. This is a port so that a page test can begin on a later level, or on a floor
// that would take minutes of lucky play to reach.
import ./rules/game { Event }
import ./rules/memory { Statement }

// `changes` are made to the opening floor before the run starts, and `statements_counted` brings
// its first cache hit that much nearer. `events` are shown as if they had just happened.
pub data Start {
  level: Int = 1,
  changes: List<Statement> = [],
  statements_counted: Int = 0,
  events: List<Event> = [],
}

pub port Setup {
  start() -> Start
}

pub data FromTheTop {}

pub FromTheTop is Setup {
  fn start(self) -> Start { Start {} }
}
