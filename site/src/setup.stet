// Where a run begins. This is a port so that a page test can begin on a later level, or on a floor
// that would take minutes of lucky play to reach.
import ./rules/game { Event }
import ./rules/opening { Start }

pub port Setup {
  start() -> Start

  // These are shown as the run begins, as if they had just happened.
  events() -> List<Event>
}

pub data FromTheTop {}

pub FromTheTop is Setup {
  fn start(self) -> Start { Start {} }
  fn events(self) -> List<Event> { [] }
}
