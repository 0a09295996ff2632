// The run that's on the screen, and the loop that moves it on.
import ./effects
import ./input
import ./listing
import ./rules/autopilot
import ./rules/game { Event, Game }
import ./rules/opening { Start }
import ./rules/pressure
import ./rules/sweeper { Controls }
import ./saved
import ./setup { Setup }
import ./sound

// A gap between frames counts as this many milliseconds at most, so that a stall can't carry the
// sweeper into a box.
const longest_frame = 50.0

// The demo starts where the program is busy enough to be worth watching.
const demo = Start { level: 9 }

// For someone who has asked for less motion, the first screen's floor stands still.
pub var has_demo = not Window.matches_media("(prefers-reduced-motion: reduce)")

// A pause is followed by a count, which gives the player time to take the wheel again.
pub type Phase = title | playing | paused | counting | over

const count_from = 3
const count_step = 500ms

pub var phase = Phase.title
pub var count = count_from
pub var game = new_game(demo)
var has_set_best = false

// Another tab may have done better since.
pub live is_new_best = @has_set_best and @game.score.points == saved.best_score

// The page can be closed at any moment, so the player's points are never ahead of the saved best.
tested claim @phase == :title or @game.score.points <= saved.best_score

// Whether the floor gives away which boxes are garbage. A pause stops a mark's clock, so it has to
// put out the mark's lights too.
pub live is_revealed = match @phase {
  :title | :over => true
  :playing => @game.marks.is_showing()
  :paused | :counting => false
}

// Whether the run is standing still. Its arrows are put away, or they could be traced at leisure.
pub live is_stopped = @phase is :paused | :counting

// Whether the keys and the pointer are for driving. They can be got ready during the count.
pub live is_at_the_wheel = @phase is :playing | :counting

// Whether the player is on the clock to free some memory. A mark stops that clock.
pub live is_running_out = @phase == :playing
  and pressure.is_in_the_red(@game.memory.boxes.size)
  and not @game.marks.is_showing()

fn new_game(from: Start) -> Game { Game(Random.below(1 << 32), from: from) }

pub fn start() {
  @game = new_game(Setup.start())
  @has_set_best = false
  listing.clear()
  effects.clear()
  for event in Setup.events() { show(event) }
  @phase = :playing
  input.release_all()
  sound.make_ready()
}

pub fn pause() {
  if @is_at_the_wheel { @phase = :paused }
}

pub fn resume() {
  if @phase != :paused { return }
  @phase = :counting
  @count = count_from

  // A phone may have put the sound to sleep while the player was away.
  sound.make_ready()
}

pub fn mark() {
  if @phase == :playing and @game.mark() { sound.play_mark() }
}

task count_down {
  run while @phase == :counting

  while @count > 0 {
    await sleep(count_step)
    @count -= 1
  }

  @phase = :playing
}

task play {
  run while @phase == :playing

  await play_to_the_end()
  if @game.ending is some(ending) { sound.play_ending(ending) }
  @phase = :over
}

task sound_the_alarm {
  run while @is_running_out

  loop {
    sound.play_alarm()
    await sleep(500ms)
  }
}

task demonstrate {
  run while @phase == :title and @has_demo

  loop {
    await play_to_the_end()
    @game = new_game(demo)
    effects.clear()
  }
}

fn play_to_the_end() {
  var last_frame = await Window.next_frame()
  while @game.ending is none {
    now = await Window.next_frame()
    seconds = min(now - last_frame, longest_frame) / 1000.0
    for event in @game.advance(controls(), seconds) {
      show(event)
      if @phase != :playing { continue }
      sound.play_event(event)
      if event is :swept(_, _, _, _) { @has_set_best = saved.submit_score(@game.score.points) }
    }

    effects.follow(@game.sweeper, seconds)
    last_frame = now
  }
}

fn show(event: Event) {
  listing.record(event, @game.memory)
  effects.record(event, @game.sweeper)
}

fn controls() -> Controls {
  if @phase == :title {
    autopilot.controls_for(@game.sweeper, @game.memory)
  } else {
    input.controls_for(@game.sweeper)
  }
}

// The run waits for a player who has gone to another window or tab. A key that's let go there is
// never reported.
task pause_on_leaving {
  loop {
    await Window.wait_for(["blur", "visibilitychange"])
    pause()
    input.release_all()
  }
}
