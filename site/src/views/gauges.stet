// The figures above the floor.
import ../rules/arrows { capacity }
import ../rules/pressure
import ../rules/score { Score, streak_window }
import ../saved
import ../session

pub view Gauges() {
  <dl class="gauges">
    <div><dt>"Score"</dt><dd class="score">{session.game.score.points.with_commas()}</dd></div>
    <Streak score={session.game.score}/>
    <div class="record">
      <dt>"Best"</dt><dd class="best">{saved.best_score.with_commas()}</dd>
    </div>
    <MemoryGauge used={session.game.memory.boxes.size} free={session.game.memory.free.size}/>
  </dl>
}

view Streak(score: Score) {
  <div class="streak" class.hot={score.streak > 0}>
    <dt>"Streak"</dt>
    <dd style.--left={(score.streak_seconds_left / streak_window).round_to(2)}>
      "×{score.multiplier()}"
    </dd>
  </div>
}

view MemoryGauge(used: Int, free: Int) {
  <div class="memory" class.low={pressure.is_in_the_red(used)}>
    <dt>"Memory"</dt>
    <dd class="sum">"{used} used + {free} free = {used + free}"</dd>
    <dd class="cells" aria-hidden="true">
      for i in 0..capacity {
        <span class.used={i < used} class.red={pressure.is_in_the_red(i + 1)}></span>
      }
    </dd>
  </div>
}
