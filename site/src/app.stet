// The page: a panel of words on one side, and the floor with its gauges on the other.
import ./input
import ./session
import ./views/gauges { Gauges }
import ./views/report { Report }
import ./views/running { Running }
import ./views/stage { Stage }
import ./views/welcome { Welcome }

view Page() {
  <main
    class="dark phase-{session.phase.name}"
    on.keydown={if session.phase == :playing { input.press_key(event) }}
    on.keyup={input.release_key(event)}
  >
    <h1><small>"The"</small> " Memory " <em>"Sweeper"</em></h1>
    <header><Gauges/></header>
    <Stage/>
    <aside>
      match session.phase {
        :title => <Welcome on.start={session.start()}/>
        :playing => <Running/>
        :over => <Report game={session.game} on.restart={session.start()}/>
      }
    </aside>
  </main>
}
