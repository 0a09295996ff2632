// The buttons above the floor.
import icons { Icon }
import widgets/tooltips { Tooltips }
import ../rules/marks { most_marks }
import ../saved
import ../session
import ../sound
import ./button { Button }

pub view Toolbar() {
  live marks = session.game.marks

  <div class="toolbar">
    <Tool
      aria-label="Mark, {@marks.left} left"
      data-tip="Stop the program, and light up the live boxes"
      data-tip-keys="M"
      disabled={session.phase != :playing or not @marks.can_spend()}
      on.press={session.mark()}
    >
      "Mark"
      for i in 0..most_marks { <span class="pip" class.full={i < @marks.left}></span> }
    </Tool>
    <Tool
      class="icon"
      aria-label="Pause"
      data-tip="Pause"
      data-tip-keys="P"
      disabled={not session.is_at_the_wheel}
      on.press={session.pause()}
    >
      <Icon name={icons.pause}/>
    </Tool>
    <Tool
      class="icon"
      aria-label="Sound"
      aria-pressed={saved.has_sound}
      data-tip="Sound"
      on.press={
        saved.toggle_sound()
        sound.make_ready()
      }
    >
      <Icon name={if saved.has_sound { icons.volume_2 } else { icons.volume_x }}/>
    </Tool>
  </div>
  <Tooltips/>
}

view Tool(on.press, disabled: Bool = false, children: view(), ...button) {
  // The focus goes back to the page after a press, since a disabled button would swallow its keys.
  fn press() {
    on.press()
    if session.is_at_the_wheel { Window.focus("game") }
  }

  <Button ... class="tool" disabled={disabled} on.press={press()}>children()</Button>
}
