// The best score, for the first screen and the results. A narrow header has no room for it.
import ../saved

pub view BestScore() {
  if saved.best_score > 0 {
    <p class="best-score">"Best score " <b>{saved.best_score.with_commas()}</b></p>
  }
}
