// The list of controls, and the dialog that shows it during a pause.
import widgets/dialog { Dialog }
import widgets/shortcuts { KeyCaps }
import ../input
import ../taps
import ./button { Button }

pub view ControlList() {
  <dl class="controls">
    <dt>
      <KeyCaps keys="left"/> <KeyCaps keys="up"/> <KeyCaps keys="down"/> <KeyCaps keys="right"/>
    </dt>
    <dd>"Drive, or use WASD"</dd>
    <dt><KeyCaps keys="space"/></dt>
    <dd>"Brake"</dd>
    <dt><KeyCaps keys="m"/></dt>
    <dd>"Mark the live boxes"</dd>
    <dt><KeyCaps keys="p"/></dt>
    <dd>"Pause"</dd>
  </dl>
  <p class="pointer">"With a mouse or a finger, press and hold where you want to go."</p>
}

pub view PauseDialog(on.resume, on.restart) {
  // The dialog closes at a click outside it, so a second finger's tap there has to be found too.
  // The rest of a double tap on Pause doesn't count.
  var landing: PointerEvent? = none

  <Dialog
    class="pause"
    aria-label="Paused"
    on.close={on.resume()}
    on.pointerdown={if is_outside(event) and not taps.is_repeat(event) { @landing = event }}
    on.pointerup={if taps.finish(@landing, event) { on.resume() }}
    on.keydown={
      input.ignore_if_held(event)
      input.note_key(event)
      if input.shortcut_for(event) == :pause { on.resume() }
    }
  >
    <h2>"Paused"</h2>
    <ControlList/>
    <Button class="primary" autofocus on.press={on.resume()}>"Keep sweeping"</Button>
    <Button class="ghost" on.press={on.restart()}>"Start over"</Button>
  </Dialog>
}

fn is_outside(event: PointerEvent) -> Bool {
  not (0.0 <= event.x <= event.width and 0.0 <= event.y <= event.height)
}
