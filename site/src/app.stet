// The page: a panel of words on one side, and the floor with its gauges on the other.
import widgets/shortcuts { Command }
import ./input
import ./session
import ./setup { FromTheTop, Setup }
import ./views/gauges { Gauges }
import ./views/help { PauseDialog }
import ./views/report { Report }
import ./views/running { Running }
import ./views/stage { Stage }
import ./views/toolbar { Toolbar }
import ./views/welcome { Welcome }

with Setup = FromTheTop {}

type Shortcut = mark | pause

const commands: List<Command<Shortcut>> = [
  Command { id: :mark, label: "Mark the live boxes", keys: "m" },
  Command { id: :pause, label: "Pause", keys: "p" },
  Command { id: :pause, label: "Pause", keys: "escape" },
]

var listener = shortcuts.Listener()

fn press_key(event: KeyEvent) {
  if session.phase == :playing {
    if event.repeat { return input.press_key(event) }
    match @listener.press(event, commands) {
      some(:mark) => session.mark()
      some(:pause) => session.pause()
      none => input.press_key(event)
    }
  } else if event.repeat and event.code == "Space" {
    // A brake that's still held from the last run mustn't press the button for the next one.
    event.prevent_default()
  }
}

view Page() {
  <main
    id="game"
    tabindex="-1"
    class="dark phase-{session.phase.name}"
    on.keydown={press_key(event)}
    on.keyup={input.release_key(event)}
  >
    <h1><small>"The"</small> " Memory " <em>"Sweeper"</em></h1>
    <header><Gauges/><Toolbar/></header>
    <Stage/>
    <aside>
      match session.phase {
        :title => <Welcome on.start={session.start()}/>
        :playing | :paused => <Running/>
        :over => <Report
          game={session.game}
          is_new_best={session.is_new_best}
          on.restart={session.start()}
        />
      }
    </aside>
    if session.phase == :paused {
      <PauseDialog on.resume={session.resume()} on.restart={session.start()}/>
    }
  </main>
}
