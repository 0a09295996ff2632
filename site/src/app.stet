// The page: a panel of words on one side, and the floor with its gauges on the other.
import ./input
import ./session
import ./views/gauges { Gauges }
import ./views/report { Report }
import ./views/running { Running }
import ./views/stage { Stage }
import ./views/welcome { Welcome }

fn press_key(event: KeyEvent) {
  if session.phase == :playing {
    input.press_key(event)
  } else if event.repeat and event.code == "Space" {
    // A brake that's still held from the last run mustn't press the button for the next one.
    event.prevent_default()
  }
}

view Page() {
  <main
    class="dark phase-{session.phase.name}"
    on.keydown={press_key(event)}
    on.keyup={input.release_key(event)}
  >
    <h1><small>"The"</small> " Memory " <em>"Sweeper"</em></h1>
    <header><Gauges/></header>
    <Stage/>
    <aside>
      match session.phase {
        :title => <Welcome on.start={session.start()}/>
        :playing => <Running/>
        :over => <Report
          game={session.game}
          is_new_best={session.is_new_best}
          on.restart={session.start()}
        />
      }
    </aside>
  </main>
}
