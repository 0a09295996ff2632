// The run that's on the screen, and the loop that moves it on.
import ./input
import ./listing
import ./rules/game { Game }
import ./saved

// A gap between frames counts as this many milliseconds at most, so that a stall can't carry the
// sweeper into a box.
const longest_frame = 50.0

pub type Phase = title | playing | paused | over

pub var phase = Phase.title
pub var game = new_game()
pub var is_new_best = false

// Whether the floor gives away which boxes are garbage.
pub live is_revealed = @phase is :title | :over or @game.marks.is_showing()

fn new_game() -> Game { Game(Random.below(1 << 32)) }

pub fn start() {
  if @phase == :paused { _ = saved.submit_score(@game.score.points) }
  @game = new_game()
  listing.clear()
  @phase = :playing
  input.release_all()
}

pub fn pause() {
  if @phase == :playing { @phase = :paused }
  input.release_all()
}

pub fn resume() {
  if @phase == :paused { @phase = :playing }
}

pub fn mark() { _ = @game.mark() }

task play {
  run while @phase == :playing

  var last_frame = await Window.next_frame()
  while @game.ending is none {
    now = await Window.next_frame()
    seconds = min(now - last_frame, longest_frame) / 1000.0
    for event in @game.advance(input.controls_for(@game.sweeper), seconds) { listing.record(event) }
    last_frame = now
  }

  @is_new_best = saved.submit_score(@game.score.points)
  @phase = :over
}

// The run waits for a player who has gone to another window or tab.
task pause_on_leaving {
  loop {
    await Window.wait_for(["blur", "visibilitychange"])
    pause()
  }
}
