// The figures above the floor.
import ../rules/arrows { capacity }
import ../rules/pressure
import ../session

pub view Gauges() {
  <dl class="gauges">
    <div><dt>"Swept"</dt><dd class="swept">{session.game.swept}</dd></div>
    <MemoryGauge used={session.game.memory.boxes.size} free={session.game.memory.free.size}/>
  </dl>
}

view MemoryGauge(used: Int, free: Int) {
  <div class="memory" class.low={pressure.is_in_the_red(used)}>
    <dt>"Memory"</dt>
    <dd class="sum">"{used} used + {free} free = {used + free}"</dd>
    <dd class="cells" aria-hidden="true">
      for i in 0..capacity {
        <span class.used={i < used} class.red={pressure.is_in_the_red(i + 1)}></span>
      }
    </dd>
  </div>
}
