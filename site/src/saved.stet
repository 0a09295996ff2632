// What the browser remembers from one visit to the next.
import storage

// Both are saved during a run, when a notice of failure would move the floor or cover it.
live best = storage.slot("memory-sweeper.best", 0, shows_notice: false)
live sound = storage.slot("memory-sweeper.sound", true, shows_notice: false)

pub live best_score = @best.value
pub live is_best_unsaved = @best.has_failed
pub live has_sound = @sound.value

pub fn toggle_sound() { @sound.set(not @sound.value) }

// Returns true if this is a new best.
pub fn submit_score(points: Int) -> Bool {
  if points <= @best.value { return false }
  @best.change(it => it = max(it, points))
  true
}
