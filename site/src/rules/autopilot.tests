import ./game { Game }

// This also shows that the game can be played: every kind of program leaves garbage that a careful
// driver can reach, and no box lands where it can't be avoided.
test "the autopilot gets through the first five programs without a crash" {
  var run = Game(each(0..3))
  while run.level.number <= 5 and run.ending is none {
    _ = run.advance(controls_for(run.sweeper, run.memory), 0.05)
  }

  expect run.ending is none and run.score.boxes == 8 + 10 + 12 + 14 + 16
}
