// The first screen's words.
import ./best { BestScore }
import ./button { Button }
import ./help { ControlList }

pub view Welcome(on.start) {
  <section class="welcome" aria-label="How to play">
    <BestScore/>
    <p class="lead">"You are the garbage collector, and your brakes aren't great."</p>
    <ul>
      <li class="live">
        <b>"Live. "</b>
        "A chain of arrows reaches it from a root. Touch it, and the program crashes."
      </li>
      <li class="garbage">
        <b>"Garbage. "</b>
        "No chain reaches it, even if its neighbors point at it. Sweep it before memory fills."
      </li>
      <li class="dashed">
        <svg viewBox="0 0 40 32" role="img" aria-label="A dashed arrow with a hollow head">
          <path stroke-dasharray="5 3" d="M 0 16 H 23"/>
          <path d="M 38 16 l -14 -8 v 16 z"/>
        </svg>
        <b>"Weak. "</b>
        "A dashed arrow keeps nothing alive, so it's never part of a chain."
      </li>
      <li>
        <b>"The catch. "</b>
        "Once you're driving, all boxes look like this. Follow the arrows, or spend a Mark to peek."
      </li>
    </ul>
    <Button class="primary" autofocus on.press={on.start()}>"Start sweeping"</Button>
    <ControlList/>
    <p class="scoring">
      "Sweep box after box to multiply your score. Rings and drifts earn extra, and so do "
      "decoys: garbage that a root or a live box points at weakly."
    </p>
  </section>
}
