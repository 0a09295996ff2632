// What went wrong, shown beside the floor so that the floor can still be read.
import ../rules/arrows { Arrow, Space }
import ../rules/game { Game }
import ../rules/memory { Memory }
import ../saved
import ./best { BestScore }
import ./button { Button }

pub view Report(game: Game, is_new_best: Bool, on.restart) {
  // Space is the brake, so the button mustn't take the focus while the player is still stamping on
  // it.
  var is_settled = false
  task settle {
    await sleep(800ms)
    @is_settled = true
  }

  <section class="report" aria-label="How the run ended">
    <div class="cause" role="alert">
      match game.ending {
        some(:crashed(space, chain)) => <Crash memory={game.memory} space={space} chain={chain}/>
        some(:out_of_memory) => <OutOfMemory memory={game.memory}/>
        none => {}
      }
    </div>
    <Results game={game} is_new_best={is_new_best}/>
    <Button class="primary" autofocus={@is_settled} on.press={on.restart()}>"Sweep again"</Button>
  </section>
}

view Results(game: Game, is_new_best: Bool) {
  <div class="scores">
    <p class="total">
      <b>{game.score.points.with_commas()}</b>
      if is_new_best { <mark>"New best!"</mark> } else { " points" }
    </p>
    <BestScore/>
  </div>
  if is_new_best and saved.is_best_unsaved { <p>"This browser wouldn't save it."</p> }
  <dl class="results">
    <div><dt>"Level reached"</dt><dd>{game.level.number}</dd></div>
    <div><dt>"Boxes swept"</dt><dd>{game.score.boxes}</dd></div>
    <div><dt>"Rings broken"</dt><dd>{game.score.rings}</dd></div>
    <div><dt>"Longest streak"</dt><dd>{game.score.longest_streak}</dd></div>
    <div><dt>"Decoys swept"</dt><dd>{game.score.decoys}</dd></div>
  </dl>
}

view OutOfMemory(memory: Memory) {
  <h2>"Out of memory"</h2>
  <p>
    "The program needed only {memory.chains.size} of its {memory.boxes.size} boxes. "
    "The {memory.garbage().size} gray ones were garbage, and yours to sweep."
  </p>
}

view Crash(memory: Memory, space: Space, chain: List<Arrow>) {
  <h2>"Segmentation fault"</h2>
  <p>"You swept " <code>{memory.name_of(:box(space))}</code> ", and this chain still needed it:"</p>
  <ol class="chain">
    for i, arrow in chain key i {
      <li style.--step={i}>
        "{memory.name_of(arrow.from.holder)}.{arrow.from.field.name} → "
        <b>{memory.name_of(:box(arrow.to))}</b>
      </li>
    }
  </ol>
}
