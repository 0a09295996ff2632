import ./game { Game }
import ./playing { play }

// This also shows that the game can be played: every kind of program leaves garbage that a careful
// driver can reach, and no box lands where it can't be avoided.
test "the autopilot gets through the six programs without a crash" {
  var run = Game(each(0..3))
  play(edit run, 6, (_, _) => {})
  expect run.ending is none and run.score.boxes == 8 + 10 + 12 + 14 + 16 + 16
}

// On these seeds it once came to rest with its back to the garbage, and wavered there.
test "the autopilot never stands for long while there's garbage" {
  var run = Game(each(2, 35, 49)), frames_stood = 0
  play(edit run, 2, frame: 1.0 / 60.0, (now, _) => {
    is_standing = now.sweeper.velocity.length() < 10.0 and not now.memory.garbage().is_empty()
    frames_stood = if is_standing { frames_stood + 1 } else { 0 }
    expect frames_stood < 3 * 60
  })

  expect run.ending is none
}
