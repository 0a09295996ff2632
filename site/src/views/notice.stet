// The one line under the floor, which says whatever is most pressing.
import ../effects
import ../session

pub view Notice() {
  live is_playing = session.phase == :playing

  if session.phase == :title and session.has_demo {
    <p class="notice">"Demo: the autopilot is driving"</p>
  } else if session.phase == :counting {
    <p class="notice" role="alert">"Get ready: " <b>{session.count}</b></p>
  } else if @is_playing and session.game.marks.is_showing() {
    <p class="notice marking"><b>"Green is live."</b> " Sweep the gray!"</p>
  } else if session.is_running_out {
    <p class="notice alarm">
      <span role="alert">"Running out of memory! "</span>
      <b>"{session.game.pressure.seconds_left.to_fixed(1)} s"</b>
    </p>
  } else if @is_playing
      and effects.effects.last_where(effect => effect.picture is :banner(_))?.picture
        is some(:banner(level)) {
    <p class="notice promotion"><b>"Level {level.number}"</b> " ./{level.app.name}"</p>
  }
}
