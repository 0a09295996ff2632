import ./input
import ./session
import ./views/stage { Stage }

view Page() {
  <main
    class="dark"
    on.keydown={if session.phase == :playing { input.press_key(event) }}
    on.keyup={input.release_key(event)}
  >
    <h1>"The Memory Sweeper"</h1>
    if session.phase != :playing {
      <button class="primary" autofocus on.click={session.start()}>"Start sweeping"</button>
    }
    <Stage/>
  </main>
}
