// The list of controls, and the dialog that shows it during a pause.
import page
import widgets/dialog { Dialog }
import widgets/shortcuts { KeyCaps }
import ../keys
import ../taps { Tap }
import ./button { Button }

pub view ControlList() {
  <dl class="controls">
    <dt>
      <KeyCaps keys="left"/> <KeyCaps keys="up"/> <KeyCaps keys="down"/> <KeyCaps keys="right"/>
    </dt>
    <dd>"Drive, or use WASD"</dd>
    <dt><KeyCaps keys="space"/></dt>
    <dd>"Brake"</dd>
    <dt><KeyCaps keys="m"/></dt>
    <dd>"Mark the live boxes"</dd>
    <dt><KeyCaps keys="p"/></dt>
    <dd>"Pause"</dd>
  </dl>
  <p class="pointer">"With a mouse or a finger, press and hold where you want to go."</p>
}

pub view PauseDialog(on.resume, on.restart) {
  <Dialog
    class="pause"
    aria-label="Paused"
    on.close={on.resume()}
    // A click outside closes it, so a second finger's tap must too, unless it's a double on Pause.
    on.touchend={
      if taps.finish(event) is some(tap) and is_outside(tap) and not tap.is_repeat { on.resume() }
    }
    // The page doesn't hear a key that's pressed in a dialog.
    on.keydown={keys.press(event)}
  >
    <h2>"Paused"</h2>
    <ControlList/>
    <Button class="primary" autofocus on.press={on.resume()}>"Keep sweeping"</Button>
    <Button class="ghost" on.press={on.restart()}>"Start over"</Button>
  </Dialog>
}

fn is_outside(tap: Tap) -> Bool {
  box = page.rect(".pause") else return false
  not (0.0 <= tap.place.x - box.x <= box.width and 0.0 <= tap.place.y - box.y <= box.height)
}
