// What went wrong, shown beside the floor so that the floor can still be read.
import ../rules/arrows { Arrow, Space }
import ../rules/game { Game }
import ../rules/memory { Memory }

pub view Report(game: Game, on.restart) {
  <section class="report" aria-label="How the run ended">
    <div class="cause" role="alert">
      match game.ending {
        some(:crashed(space, chain)) => <Crash memory={game.memory} space={space} chain={chain}/>
        some(:out_of_memory) => <OutOfMemory memory={game.memory}/>
        none => {}
      }
    </div>
    <button class="primary" autofocus on.click={on.restart()}>"Sweep again"</button>
  </section>
}

view OutOfMemory(memory: Memory) {
  <h2>"Out of memory"</h2>
  <p>
    "The program needed only {memory.chains.size} of its {memory.boxes.size} boxes. "
    "The {memory.garbage().size} gray ones were garbage, and yours to sweep."
  </p>
}

view Crash(memory: Memory, space: Space, chain: List<Arrow>) {
  <h2>"Segmentation fault"</h2>
  <p>"You swept " <code>{memory.name_of(:box(space))}</code> ", and this chain still needed it:"</p>
  <ol class="chain">
    for i, arrow in chain {
      <li style.--step={i}>
        "{memory.name_of(arrow.from.holder)}.{arrow.from.field.name} → "
        <b>{memory.name_of(:box(arrow.to))}</b>
      </li>
    }
  </ol>
}
