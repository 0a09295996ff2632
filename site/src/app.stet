import ./rules/opening
import ./views/stage { Stage }

view Page() {
  <main class="dark">
    <h1>"The Memory Sweeper"</h1>
    <Stage memory={opening.first_memory()}/>
  </main>
}
