// The page: a panel of words on one side, and the floor with its gauges on the other.
import ./input
import ./keys
import ./session
import ./setup { FromTheTop, Setup }
import ./taps
import ./views/gauges { Gauges }
import ./views/help { PauseDialog }
import ./views/report { Report }
import ./views/running { Running }
import ./views/stage { Stage }
import ./views/toolbar { Toolbar }
import ./views/welcome { Welcome }

with Setup = FromTheTop {}

view Page() {
  <main
    id="game"
    tabindex="-1"
    class="dark phase-{session.phase.name}"
    on.keydown={keys.press(event)}
    on.keyup={input.release_key(event)}
    on.pointerup={input.release_pointer(event.id)}
    on.pointercancel={input.release_pointer(event.id)}
    on.touchstart={taps.note_landing(event)}
  >
    <h1><small>"The"</small> " Memory " <em>"Sweeper"</em></h1>
    <header><Gauges/><Toolbar/></header>
    <Stage/>
    <aside>
      match session.phase {
        :title => <Welcome on.start={session.start()}/>
        :playing | :paused | :counting => <Running/>
        :over => <Report
          game={session.game}
          is_new_best={session.is_new_best}
          on.restart={session.start()}
        />
      }
    </aside>
    if session.phase == :paused {
      <PauseDialog on.resume={session.resume()} on.restart={session.start()}/>
    }
  </main>
}
