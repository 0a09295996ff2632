// What the browser remembers from one visit to the next.
import storage

live best = storage.slot("memory-sweeper.best", 0)

pub live best_score = @best.value

// Returns true if this is a new best.
pub fn submit_score(points: Int) -> Bool {
  if points <= @best.value { return false }
  @best.change(it => it = max(it, points))
  true
}
