import ./autopilot
import ./game { Game }

// What turned up on one level of one run.
data Tally { rings: Int = 0 }

// The autopilot's tallies, by the level's number. A run that ends early leaves the rest at zero.
fn tallies_for(seed: Int, last_level: Int) -> List<Tally> {
  var run = Game(seed), tallies = List.filled(last_level + 1, Tally {})
  while run.level.number <= last_level and run.ending is none {
    edit tally = tallies[run.level.number]
    for event in run.advance(autopilot.controls_for(run.sweeper, run.memory), 0.05) {
      if event is :swept(_, _, award) and award.style.breaks_ring { tally.rings += 1 }
    }
  }

  tallies
}

test "each trap really turns up in a hundred runs of the autopilot" {
  set_time_limit(180s)
  runs = List.filled_by(100, seed => tallies_for(seed, 3))
  expect runs.count(tallies => tallies[3].rings > 0) >= 90
}
