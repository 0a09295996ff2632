// The buttons above the floor.
import icons { Icon }
import widgets/tooltips { Tooltips }
import ../input
import ../rules/marks { most_marks }
import ../saved
import ../session

pub view Toolbar() {
  live marks = session.game.marks
  live is_playing = session.phase == :playing

  // The focus goes back to the page after a press, since a disabled button would swallow its keys.
  <div class="toolbar" on.click={if session.phase == :playing { Window.focus("game") }}>
    <Tool
      aria-label="Mark, {@marks.left} left"
      data-tip="Stop the program, and light up the live boxes"
      data-tip-keys="M"
      disabled={not @is_playing or not @marks.can_spend()}
      on.press={session.mark()}
    >
      "Mark"
      for i in 0..most_marks { <span class="pip" class.full={i < @marks.left}></span> }
    </Tool>
    <Tool
      class="icon"
      aria-label="Pause"
      data-tip="Pause"
      data-tip-keys="P"
      disabled={not @is_playing}
      on.press={session.pause()}
    >
      <Icon name={icons.pause}/>
    </Tool>
    <Tool
      class="icon"
      aria-label="Sound"
      aria-pressed={saved.has_sound}
      data-tip="Sound"
      on.press={saved.toggle_sound()}
    >
      <Icon name={if saved.has_sound { icons.volume_2 } else { icons.volume_x }}/>
    </Tool>
  </div>
  <Tooltips/>
}

// A browser makes no click of a tap while another finger is down, so then the touch itself counts.
view Tool(on.press, children: view(), ...button) {
  <button
    ...
    on.click={on.press()}
    on.pointerdown={if event.touch and input.is_finger_steering { on.press() }}
  >
    children()
  </button>
}
