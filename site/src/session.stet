// The run that's on the screen, and the loop that moves it on.
import ./input
import ./listing
import ./rules/game { Game }
import ./saved

// A gap between frames counts as this many milliseconds at most, so that a stall can't carry the
// sweeper into a box.
const longest_frame = 50.0

pub type Phase = title | playing | over

pub var phase = Phase.title
pub var game = new_game()
pub var is_new_best = false

// Whether the floor gives away which boxes are garbage.
pub live is_revealed = @phase != :playing

fn new_game() -> Game { Game(Random.below(1 << 32)) }

pub fn start() {
  @game = new_game()
  listing.clear()
  @phase = :playing
  input.release_all()
}

task play {
  run while @phase == :playing

  var last_frame = await Window.next_frame()
  while @game.ending is none {
    now = await Window.next_frame()
    seconds = min(now - last_frame, longest_frame) / 1000.0
    for event in @game.advance(input.controls_for(@game.sweeper), seconds) { listing.record(event) }
    last_frame = now
  }

  @is_new_best = saved.submit_score(@game.score.points)
  @phase = :over
}

// A key that's let go in another window is never reported.
task notice_leaving {
  loop {
    await Window.wait_for(["blur"])
    input.release_all()
  }
}
