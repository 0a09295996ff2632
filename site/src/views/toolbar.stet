// The buttons above the floor.
import icons { Icon }
import widgets/tooltips { Tooltips }
import ../rules/marks { most_marks }
import ../saved
import ../session

pub view Toolbar() {
  live marks = session.game.marks
  live is_playing = session.phase == :playing

  // The focus goes back to the page after a press, since a disabled button would swallow its keys.
  <div class="toolbar" on.click={if session.phase == :playing { Window.focus("game") }}>
    <button
      aria-label="Mark, {@marks.left} left"
      data-tip="Stop the program, and light up the live boxes"
      data-tip-keys="M"
      disabled={not @is_playing or not @marks.can_spend()}
      on.click={session.mark()}
    >
      "Mark"
      for i in 0..most_marks { <span class="pip" class.full={i < @marks.left}></span> }
    </button>
    <button
      class="icon"
      aria-label="Pause"
      data-tip="Pause"
      data-tip-keys="P"
      disabled={not @is_playing}
      on.click={session.pause()}
    >
      <Icon name={icons.pause}/>
    </button>
    <button
      class="icon"
      aria-label="Sound"
      aria-pressed={saved.has_sound}
      data-tip="Sound"
      on.click={saved.toggle_sound()}
    >
      <Icon name={if saved.has_sound { icons.volume_2 } else { icons.volume_x }}/>
    </button>
  </div>
  <Tooltips/>
}
