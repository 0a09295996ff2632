// The list of controls, and the dialog that shows it during a pause.
import widgets/dialog { Dialog }
import widgets/shortcuts { KeyCaps }
import ../input

pub view ControlList() {
  <dl class="controls">
    <dt>
      <KeyCaps keys="left"/> <KeyCaps keys="up"/> <KeyCaps keys="down"/> <KeyCaps keys="right"/>
    </dt>
    <dd>"Drive, or use WASD"</dd>
    <dt><KeyCaps keys="space"/></dt>
    <dd>"Brake"</dd>
    <dt><KeyCaps keys="m"/></dt>
    <dd>"Mark the live boxes"</dd>
    <dt><KeyCaps keys="p"/></dt>
    <dd>"Pause"</dd>
  </dl>
  <p class="pointer">"With a mouse or a finger, press and hold where you want to go."</p>
}

pub view PauseDialog(on.resume, on.restart) {
  <Dialog
    class="pause"
    aria-label="Paused"
    on.close={on.resume()}
    on.keydown={
      input.ignore_if_held(event)
      input.note_key(event)
      if input.shortcut_for(event) == :pause { on.resume() }
    }
  >
    <h2>"Paused"</h2>
    <ControlList/>
    <button class="primary" autofocus on.click={on.resume()}>"Keep sweeping"</button>
    <button class="ghost" on.click={on.restart()}>"Start over"</button>
  </Dialog>
}
